import ./all_references
import ./samples { french }
import ./search { Method }
import ./wording { Wording }

fn found_by(method: Method, text: Str, wording: Wording = french) -> Found {
  all_references.find(Lexer(text, wording, method), 0, text.size)
}

fn found_in(text: Str, wording: Wording = french) -> Text {
  found_by(:masks, text, wording).references
    .map(one => "{text[one.start..one.end]}: {one.verdict}")
    .join("; ")
}

expect found_in("L'article 8 bis, les ARTICLES 12 À 15 ; l'art. 3 de la loi.")
  == "article 8 bis: own; ARTICLES 12 À 15: own; art. 3: other"

expect found_in("de l'article 12 à l'article 15")
  == "article 12: doubtful(spelled_range); article 15: doubtful(spelled_range)"

expect found_in("à l'art. 12, alinéa 2, à l'art. 15 et à l'art. 20")
  == "art. 12: own; art. 15: own; art. 20: own"

expect found_in("l'article 1, l'article 2 et le II de l'article 3 du code civil")
  == "article 1: doubtful(unclear_owner); article 2: doubtful(unclear_owner); article 3: other"

expect found_in("l'article 2 déroge à l'article 3 du code civil")
  == "article 2: own; article 3: other"

expect found_in("l'article 2 est modifié par l'article 3 de la loi")
  == "article 2: own; article 3: other"

expect found_in("l'article 2 (taux) et l'article 3 du code civil")
  == "article 2: doubtful(unclear_owner); article 3: other"

expect found_in("l'article [à vérifier] 12") == "article [à vérifier] 12: doubtful(marked)"
expect found_in("l'article 12-1.") == "article 12-1: doubtful(odd_number)"
expect found_in("règles de l'art.\n2. Les") == "art.\n2: doubtful(unclear_list)"

test "a reference that's only wrapped is read as on one line" {
  (text, verdict) = each(
    ("l'article\n2. Le", Verdict.own),
    ("(voir article\n2)", :own),
    ("articles 1 et\n2. Le", :own),
    ("articles 1,\n2 et 3. Le", :own),
    ("article 1, alinéa\n2, du code", :other),
    ("article 1\ndu code", :other),
  )

  expect found_by(:masks, text).references.map(one => one.verdict) == [verdict]
}

test "a keyword alone, or inside a word, isn't a reference" {
  text = each(
    "le présent article",
    "particle 12",
    "éart. 12",
    "articlez 12",
    "l'article L. 12 du code",
    "l'article\n\n12",
    "œuvres d'art. 20 % du prix",
  )

  expect found_in(text) == ""
}

test "the drafters' own keywords and names are used" {
  wording =
    samples.with_lines(french, "singular: règle, §\nown: code des taxes\ndocument: pacte, CC")
  expect found_in("(l'art. 3 CC)", wording) == "art. 3: doubtful(unclear_owner)"
  expect found_in("RÈGLE 3 du code des taxes ; § 4 du Pacte", wording) == "RÈGLE 3: own; § 4: other"
}

test "\"ann.\" names another document, even after our own name" {
  wording = samples.with_lines(french, "own: CDT")
  expect found_in("CDT, art. 12", wording) == "art. 12: own"
  text = each("CDT, ann. II, art. 12", "CDT, ann.\nII, art. 12", "art. 12, ann. II")
  expect found_in(text, wording) == "art. 12: doubtful(unclear_owner)"
}

test "\"du même code\" is skipped only if the last code that was named is another one" {
  text = "l'article 1 du même code ; article 2 dudit code"
  expect found_in("Le Code civil et le présent article ; {text}")
    == "article 1: other; article 2: other"
  lead = each("", "Le code civil, le présent code et la loi ; ", "La loi ; ")
  expect found_in("{lead}{text}")
    == "article 1: doubtful(unclear_owner); article 2: doubtful(unclear_owner)"
}

test "a point's bracket ends the phrase if it's the only one to close an open one" {
  text = "le taux (voir l'article 12, point b) du règlement"
  expect found_in(text + each("", " (UE).", ". Voir a)")) == "article 12: doubtful(unclear_owner)"
  expect found_in(text + each(")", " (UE) n° 1) est dû", ".)")) == "article 12: other"
}

test "a reference stops at the end of its stretch" {
  text = "articles 1 et 2 et 3"
  expect all_references.find(Lexer(text, french, :masks), 0, 15).references.map(one => one.end)
    == [15]
}

const pieces: List<Text> = [
  "article ",
  "Articles\u{a0}",
  "art.",
  "l'",
  "12",
  "8",
  "1er",
  " bis",
  "\u{202f}",
  " ",
  "\n",
  ", ",
  " à ",
  " et ",
  " ou ",
  " du ",
  "code",
  "présent",
  " du même ",
  " alinéa ",
  " sous ",
  "b)",
  "(",
  ")",
  "[",
  " supprimé]",
  "-",
  " %",
  ".",
  "é",
  "A",
  "son ",
  "[à vérifier] ",
]

test "the masks find the same references as a plain scan" (choices: List<u8>, noise: Text) {
  phrase = choices.map(choice => pieces[Int(choice) % pieces.size]).join("")
  text = "articles {phrase}{noise} art. 3{phrase}".repeat(3)
  found = found_by(:masks, text)
  expect found == found_by(:plain, text)
  in_order = found.references
  for i in 1..in_order.size { expect in_order[i - 1].end <= in_order[i].start }
}

test "the shortcuts find the same references as a plain scan" (size: u8) {
  wording = samples.any_wording()
  text = samples.any_rulebook(1 + size % 4, prose_words: 12)
  trace(text)
  expect found_by(:masks, text, wording) == found_by(:plain, text, wording)
}

test "the shortcuts find the same references under a wording of the user's own" (size: u8) {
  text = samples.any_rulebook(1 + size % 3, prose_words: 8) + " ".repeat(40 * (size % 2))
  trace(text)
  wording = samples.any_wording_for(text)
  expect found_by(:masks, text, wording) == found_by(:plain, text, wording)
}

// Both scans use these filters, so comparing the scans wouldn't show a keyword that they drop.
test "no keyword is filtered out, under a wording of the user's own" (count: u8) {
  text = samples.any_prose(1 + count % 12)
  trace(text)
  wording = samples.any_wording_for(text)
  lexer = Lexer(text, wording, :plain)
  candidates = Method.plain.candidates(text, 0, text.size, wording.openings)
  for at in 0..text.size {
    if lexer.is_letter_before(at) or not lexer.token_at(at).role.is_keyword() { continue }
    expect candidates.has(at) and wording.keyword_openings.may_match(lexer.head_at(at))
  }
}

// The proof of a rewritten reference takes this for granted.
test "each reference of ours is handed its own items, in order" (size: u8) {
  text = samples.any_rulebook(1 + size % 4, prose_words: 6)
  trace(text)
  found = found_by(:masks, text)
  for reference in found.references {
    if reference.verdict is not :own { continue }
    var done = reference.keyword_end
    for item in found.items_of(reference) {
      expect done <= item.start < item.end
      done = item.end
    }

    expect done == reference.end and done > reference.keyword_end
  }
}
