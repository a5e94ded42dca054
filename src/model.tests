// Revises generated rulebooks several times over, and checks each text with a slow reader of its
// own, written from the rules. Each article carries a name that never changes, so the reader can
// tell which articles a reference means, whatever their numbers are.
import sim
import ./in_memory
import ./moves
import ./owners { Kind, Reader }
import ./places { Place, Readers, with_both_names }
import ./samples { french }
import ./search { Method }

// Every label that a rulebook here may use, in order.
const slots: List<Text> = [
  "1er", "1er bis", "2", "3", "3 bis", "3 ter", "3 quater", "4", "9", "9 decies", "10", "11", "100",
]

const foreign = "Sauf les articles 2 à 4 et 9 du code civil ; 3 bis, 10 à 11."

// Returns a rulebook whose articles each have a name, a reference, and text that must not change.
fn any_rulebook() -> Text {
  var present = slots.filter(_ => Sim.below(4) > 0)
  if present.size < 2 { present = copy slots }
  var text = "Chapitre 1\n"
  for index, label in present {
    text.add("Article {label}\nNom {index}\n{any_reference(present)}\n{foreign}\n")
    if Sim.below(5) == 0 { text.add("Chapitre {index + 2}\n") }
  }

  text
}

fn any_reference(present: [Text]) -> Text {
  space = sim.one_of([" ", "\u{a0}", "\u{202f}"])
  count = 1 + Sim.below(3)
  var list = ""
  for index in 0..count {
    if index > 0 {
      list.add(if index < count - 1 { ", " } else { sim.one_of([" et ", " ou "]) })
    }

    first = Sim.below(present.size)
    last = if Sim.below(3) == 0 { first } else { first + Sim.below(present.size - first) }
    list.add(if last == first { present[first] } else { "{present[first]} à {present[last]}" })
  }

  keyword = if count == 1 and not list.contains("à") { "l'article" } else { "les articles" }
  "Voir {keyword}{space}{list.replace(" ", space)}."
}

data Article { label: Text, name: Text, reference: Text, rest: Text }

// Each article's label is on its heading, and its next three lines are as `any_rulebook` made them.
fn articles_in(text: Str) -> List<Article> {
  lines = text.lines()
  var articles = List<Article>()
  for at, line in lines {
    label = line.strip_prefix("Article ") else continue
    if (lines.get(at + 1) else "").starts_with("Nom ") {
      articles.push(Article {
        label,
        name: lines[at + 1],
        reference: lines[at + 2],
        rest: lines[at + 3],
      })
    } else {
      articles.push(Article { label, name: "new", reference: "", rest: "" })
    }
  }

  articles
}

// The names that a reference's live items mean, and how its struck ones are written.
data Meaning { names: List<Text>, struck: List<Text> }

fn meaning_of(reference: Str, articles: [Article]) -> Meaning {
  plain = reference.replace("\u{a0}", " ").replace("\u{202f}", " ")
  list = plain.trim_prefix("Voir l'article ").trim_prefix("Voir les articles ").trim_suffix(".")
  var names = List<Text>(), struck = List<Text>()
  for item in list.replace(" et ", ", ").replace(" ou ", ", ").split_text(", ") {
    if item.starts_with("[") {
      struck.push(item)
    } else {
      for article in between(item, articles) { names.push(article.name) }
    }
  }

  Meaning { names: names.sorted(), struck }
}

fn between(item: Str, articles: [Article]) -> List<Article> {
  (first, last) = item.cut_text(" à ")
  from = articles.find_where(one => one.label == first) else panic("no article {first}")
  to = articles.find_where(one => one.label == (last else first)) else panic("no article in {item}")
  copy articles[from..to + 1]
}

// Returns a list of moves, and the articles that it should leave, in order.
fn any_moves(articles: [Article]) -> (Text, List<(Text, Text)>) {
  var text = "", kept = Map<Text, Text>(), moving = List<Article>()
  for article in articles {
    match Sim.below(8) {
      0 if not kept.is_empty() => text.add("remove {article.label}\n")
      1 | 2 => moving.push(article)
      else => kept[article.label] = article.name
    }
  }

  for article in moving {
    label = sim.one_of(slots.filter(slot => not kept.has(slot)))
    kept[label] = article.name
    text.add("move {article.label} to {label}\n")
  }

  for slot in slots {
    if not kept.has(slot) and Sim.below(3) == 0 {
      kept[slot] = "new"
      text.add("insert {slot}\n")
    }
  }

  (text, slots.filter_map(slot => kept.get(slot).map(name => (copy slot, copy name))))
}

fn titles_in(text: Str) -> List<Str> { text.lines().filter(line => line.starts_with("Chapitre")) }

// Returns whether the reference now has a struck item.
fn check_reference(original: Str, before: [Article], revised: Str, after: [Article]) -> Bool {
  (was, now) = (meaning_of(original, before), meaning_of(revised, after))
  survives = was.names.filter(name => after.any(one => one.name == name))
  expect now.names == survives

  // What was struck before still is, and what's newly struck is just what was removed.
  var newly_struck = copy now.struck
  for item in was.struck {
    _ = newly_struck.remove(newly_struck.find(item) else panic("{item} is lost"))
  }

  lost = newly_struck.flat_map(item => {
    inside = item.trim_prefix("[").trim_suffix(" supprimé]").trim_suffix(" supprimés]")
    between(inside, before).map(one => one.name)
  })

  expect (lost + survives).sorted() == was.names
  not now.struck.is_empty()
}

// Returns the revised text.
fn check_revision(text: Str) -> Text {
  before = articles_in(text)
  (moves_text, expected) = any_moves(before)
  trace((text, moves_text))
  revised = in_memory.revise(text, moves.parse(moves_text), french, :masks)
  after = articles_in(revised.text)
  expect after.map(one => (one.label, one.name)) == expected
  expect titles_in(revised.text) == titles_in(text)

  var flags = 0
  for article in after {
    if article.name == "new" { continue }
    original = before.first_where(one => one.name == article.name) else panic("a name is kept")
    if check_reference(original.reference, before, article.reference, after) { flags += 1 }
    expect article.rest == foreign
  }

  expect revised.changes.flagged == flags
  take revised.text
}

test "references keep their meaning through one revision after another" (rounds: u8) {
  var text = any_rulebook()
  for _ in 0..=rounds % 3 { text = check_revision(text) }
}

fn last_item(list: Str) -> Text {
  (first, last) = list.replace(" et ", ", ").replace(" ou ", ", ").cut_last(',')
  copy (last else first).trim()
}

// Whether a list's last article survives, and one from its range is removed or comes after it.
fn would_end_elsewhere(list: Str, before: [Article], after: [Article]) -> Bool {
  if list.ends_with("]") { return false }
  places =
    between(last_item(list), before).map(was => after.find_where(now => now.name == was.name))
  end = places[places.size - 1] else return false
  places.any(place => (place else after.size) > end)
}

// The name of the article that a list ends with. A struck one has its old label.
fn last_named(list: Str, articles: [Article], old_articles: [Article]) -> Text {
  item = last_item(list)
  inside = item.trim_prefix("[").trim_suffix(" supprimé]").trim_suffix(" supprimés]")
  all = between(inside, if item.starts_with("[") { old_articles } else { articles })
  copy all[all.size - 1].name
}

// Words after a list, and whether they name a part of its last article.
fn any_sequel() -> (Text, Bool) {
  whole: Text = sim.one_of([
    "", "", "", " inclus", " précités", " ci-dessus", ", modifiés", " (Taux)", " du CDT",
    " susmentionnés", "**",
  ])
  if Sim.below(3) == 0 {
    return (whole + sim.one_of(["", ", sous réserve", ". Alinéa 2"]), false)
  }

  part = sim.one_of([
    "alinéa 2",
    "al. 2",
    "§ 3",
    "premier alinéa",
    "1er alinéa",
    "onzième alinéa",
    "2°",
    "II",
    "avant-dernière phrase",
    "in fine",
    "sous a)",
    "point 5)",
    "b)",
    "rubrique 2",
  ])

  // A number after a dash has its list in doubt whatever the moves.
  dashed: Text = if part[0].is_digit() { ", X" } else { " – X" }
  form = sim.one_of([Text(", X"), ",\nX", " (X)", dashed, ", *X*"])
  (whole + form.replace("X", part), true)
}

const with_parts = Readers("own: CDT\naside: rubrique")

test "a list before a part of an article is flagged just if it would end with another one" (
  is_commentary: Bool,
  method: Method,
) {
  rulebook = any_rulebook()
  before = articles_in(rulebook)
  (list, moves_text) = (any_list(before.map(one => one.label)), any_moves(before).0)
  (sequel, is_part) = any_sequel()
  trace((list, sequel, rulebook, moves_text))
  place: Place = if is_commentary { :commentary } else { :rulebook }
  [(usual, _), (revised, rows)] = ["", sequel].list().map(words => {
    revision = with_parts.revise(place, "Voir art. {list}{words};\n", moves_text, method, rulebook)
    (Text(revision.text.cut(';').0.trim_prefix("Voir art. ")), copy revision.changes.text)
  }) else panic("there are two")

  // "3 et 1er précités" has rules of its own, since that 1er may be an ordinal.
  if list.ends_with(" 1er") or usual.ends_with(" 1er") { return }
  after = articles_in(in_memory.revise(rulebook, moves.parse(moves_text), french, method).text)
  if is_part and last_named(usual, after, before) != last_named(list, before, before) {
    expect revised == "[à vérifier] {list}{sequel}"
    expect rows.lines()[1].ends_with("\tit doesn't name a definite set of current articles")
  } else {
    expect revised == usual + sequel
  }
}

type Fate = revised | kept | marked

// A line of a text is `before`, a space, a list and `after`.
table Form   | before: Str                         | after: Str                        | in_annex: Fate | in_commentary: Fate {
  linked     | "Voir l'art."                       | " du code des taxes."             | :revised       | :revised
  aside      | "La loi (art."                      | ", alinéa 2, du CDT)."            | :revised       | :revised
  name_first | "Source : CDT, art."                | "."                               | :revised       | :revised
  recalled   | "Le CDT vaut. Voir l'art."          | " du même code."                  | :revised       | :revised
  unnamed    | "Voir l'art."                       | "."                               | :kept          | :revised
  loose      | "Voir l'art."                       | " (taux) du CDT."                 | :marked        | :revised
  in_marks   | "Voir l'art."                       | " du « *code des taxes* »."       | :marked        | :marked
  in_clause  | "Le CDT le fixe (art."              | ")."                              | :marked        | :revised
  itself     | "Selon le CDT, l'art."              | " de la présente annexe."         | :kept          | :kept
  self_first | "La présente annexe (art."          | ")."                              | :kept          | :kept
  self_loose | "Voir l'art."                       | " susdits de la présente notice." | :kept          | :marked
  other      | "CDT, art."                         | " du code civil."                 | :kept          | :kept
  other_code | "Le CDT et le code civil, à l'art." | " de ce code."                    | :kept          | :kept
  history    | "Décret n°2020-12 - art."           | "."                               | :kept          | :marked
  same_code  | "Voir l'art."                       | " du présent code."               | :marked        | :marked
  no_code    | "Le CDT et la loi, à l'art."        | " dudit code."                    | :marked        | :marked
  its_annex  | "CDT, ann. II, art."                | "."                               | :marked        | :marked
}

fn any_list(present: [Text]) -> Text {
  reference =
    any_reference(present).trim_suffix(".").replace("\u{a0}", " ").replace("\u{202f}", " ")
  copy reference.trim_prefix("Voir l'article ").trim_prefix("Voir les articles ")
}

// The text has a line for each form, and each has a line above it that has to stay as it is.
// Returns the revised rulebook and text.
fn check_text(rulebook: Str, text: Str, forms: [Form], reader: Reader) -> (Text, Text) {
  before = articles_in(rulebook)
  moves_text = any_moves(before).0
  trace(rulebook)
  trace((text, moves_text))
  all_moves = moves.parse(moves_text)
  new_rulebook = in_memory.revise(rulebook, all_moves, french, :masks).text
  after = articles_in(new_rulebook)
  (method, piece_bytes) = (sim.one_of(Method.all.list()), sim.one_of([30, 10_000]))
  revised = in_memory.revise_companion(rulebook, all_moves, reader, text, method, piece_bytes)

  (old_lines, new_lines) = (text.lines(), revised.text.lines())
  expect new_lines.size == old_lines.size
  var flags = 0
  for index, form in forms {
    expect new_lines[2 * index] == old_lines[2 * index]
    [was, now] = [old_lines, new_lines].map(lines => {
      list = lines[2 * index + 1].strip_prefix("{form.before} ")?.strip_suffix(form.after)
      Text(list else panic("the words around a list are kept"))
    }) else panic("there are two")

    loses_aside = form is :aside
      and (was.starts_with("[à vérifier]") or would_end_elsewhere(was, before, after))
    usual_fate = if reader.kind is :annex { form.in_annex } else { form.in_commentary }
    match if loses_aside { Fate.marked } else { usual_fate } {
      :revised => flags += Int(check_reference(was, before, now, after))
      :kept => expect now == was
      :marked => {
        expect now == "[à vérifier] " + was.trim_prefix("[à vérifier] ")
        flags += 1
      }
    }
  }

  expect revised.changes.flagged == flags
  (new_rulebook, take revised.text)
}

test "a text's references to the rulebook keep their meaning, and its others their numbers" (
  kind: Kind,
  rounds: u8,
) {
  var rulebook = any_rulebook(), text = ""
  present = articles_in(rulebook).map(one => one.label)
  forms = List.filled_by(1 + Sim.below(8), _ => sim.one_of(Form.all.list()))
  for form in forms {
    heading = "Article {sim.one_of(slots)}{sim.one_of(["", " A", "-1", " : Du code des taxes."])}"
    above = sim.one_of(["", "Sans objet.", if kind is :annex { heading } else { "Chapitre 2" }])
    text.add("{above}\n{form.before} {any_list(present)}{form.after}\n")
  }

  for _ in 0..=rounds % 3 {
    (rulebook, text) = check_text(rulebook, text, forms, with_both_names.of(kind))
  }
}
