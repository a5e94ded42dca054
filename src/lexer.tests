import ./buffer { Buffer }
import ./samples { french }

// Lists the tokens up to the first stop.
fn tokens(text: Str) -> Text {
  lexer = Lexer(text, french, :masks)
  var found = List<Text>(), token = lexer.token_after(0)
  while token.role is not :stop {
    found.push("{token.role.name}({text[token.start..token.end]})")
    token = lexer.token_after(token.end)
  }

  found.join(" ")
}

fn label_in(text: Str) -> Text? {
  lexer = Lexer(text, french, :masks)
  (written, _) = try lexer.label_from(lexer.token_at(0))
  "{written.label}|{text[written.end..]}"
}

expect tokens("ARTICLES\u{a0}12 À 15") == "plural(ARTICLES) number(12) through(À) number(15)"

expect tokens("art.8bis, artisan")
  == "abbreviation(art.) number(8) suffix(bis) comma(,) ordinary(artisan)"

expect tokens("de l’ARRÊTÉ") == "link(de l’) document(ARRÊTÉ)"
expect tokens("de\r\n  la même loi") == "back_link(de\r\n  la même) document(loi)"
expect tokens("et état étés etœ") == "also(et) ordinary(état) ordinary(étés) ordinary(etœ)"

expect tokens("12-1 5,5 1\u{202f}000 4 56")
  == "figure(12-1) figure(5,5) figure(1\u{202f}000) number(4) number(56)"

expect tokens("L. IV b quadragies d'or")
  == "initials(L.) initials(IV) initials(b) latin(quadragies) ordinary(d)"

expect tokens("12\net\n \n13") == "number(12) also(et)"

expect label_in("8\u{a0}ter du") == "8 ter| du"
expect label_in("8\nbis.") == "8 bis|."
expect label_in("8 terrains") == "8| terrains"
expect label_in("1er bis") == "1er bis|"
expect label_in("1ᵉʳ,") == "1er|,"
expect label_in("1 er bis") == "1er bis|"
expect label_in("1 erreur") == "1er| erreur"
expect label_in("premier") == "1er|"
expect label_in("12-1") is none
expect label_in("99999999999999999999") is none

test "a token always moves forward" (text: Text) {
  lexer = Lexer(text, french, :masks)
  for at in 0..text.size { expect at < lexer.token_at(at).end <= text.size }
}

test "the masks read the same token as a plain scan, from any byte" (count: u8, noise: Text) {
  check_tokens(samples.any_prose(count % 40) + noise, samples.any_wording())
}

test "the masks read the same token under a wording of the user's own" (count: u8, noise: Text) {
  start = samples.any_prose(count % 12) + noise
  check_tokens(start, samples.any_wording_for(start))
}

fn check_tokens(start: Str, wording: Wording) {
  text = start + samples.any_prose(10)
  trace(text)
  masked = Lexer(text, wording, :masks).up_to(start.size)
  plain = Lexer(start, wording, :plain)
  for at in 0..=start.size {
    (token, expected) = (masked.token_after(at), plain.token_after(at))
    expect Token { ..token, next: 0 } == expected
    expect Token { ..masked.after(token), next: 0 } == plain.token_after(token.end)
    expect masked.label_from(token)?.0 == plain.label_from(expected)?.0
  }
}

test "every phrase is found by its first word, in either case" {
  wording = samples.odd
  for byte in 0..256 {
    for phrase in wording.phrases_from(u8(byte)) {
      for spelling in [copy phrase.spelling, phrase.spelling.upper_ascii()] {
        token = Lexer(concat([spelling, "!".repeat(20)]), wording, :masks).token_at(0)
        expect (token.role, token.end) == (phrase.role, spelling.size)
      }
    }
  }
}

test "a number of any length has its value" (number: Size, zeros: u8) {
  text = "{"0".repeat(zeros % 4)}{number}{" ".repeat(20)}"
  expect label_in(text) == "{Label { number }}|{" ".repeat(20)}"
}

// The proofs of what's written and of what's read meet here.
test "every label that a revision writes is read back" {
  (space, method) = (each(" ", "\u{a0}", "\u{202f}"), each(Method.all))
  for number in [0, 1, 2, 11, 99_999_999, 100_000_000, Int.max_value()] {
    for rank in 0..labels.suffixes.size {
      label = Label { number, rank: u8(rank) }
      var text = Buffer()
      label.write_bytes(space, edit text)
      end = text.size
      text.extend(" et la suite de la phrase.")
      lexer = Lexer(text.bytes(), french, method)
      expect lexer.label_from(lexer.token_at(0))?.0 == Written { label, start: 0, end }
    }
  }
}

// A shortcut that always gave up would meet its claims too.
test "the usual tokens are read at a glance" {
  text = each("12 et", ", 13", "du code", "alinéa\u{a0}2", "lorsque l'option") + "!".repeat(20)
  expect Lexer(text, french, :masks).glance_at(0) is not none
}
