fn Wording.role_of(self, spelling: Str) -> Role? {
  @phrases_from(spelling[0]).first_where(phrase => phrase.spelling == spelling.bytes)?.role
}

fn reason_for(lines: Str) -> Text {
  var wording = Wording.french()
  wording.add_lines(lines) catch e { return "{e.line}: {e.reason}" }
  "accepted"
}

test "the usual keywords share one opening" {
  expect Wording.french().openings == [Opening { first: 'a', second: 'r' }]
}

test "a file adds phrases, and gives known ones new roles" {
  var wording = Wording.french()
  wording.add_lines(
    "\u{feff}# Ours\r\nown : Code  de\u{a0}l’ÉTAT, loi # no other\r\n\r\nsingular: Règle"
  )
  expect wording.role_of("code de l'état") == :own
  expect wording.role_of("loi") == :own
  expect wording.role_of("code") == :document
  expect wording.openings.has(Opening { first: 'r', second: 0xe3 })
}

test "a mistake is reported with its line" {
  expect reason_for("\nown code") == "2: expected ROLE: PHRASE, PHRASE…"
  expect reason_for("own: code,") == "1: a phrase is empty"
  expect reason_for("comma: virgule") == "1: there's no role called \"comma\""
  expect reason_for("unit: ET") == "1: the role of \"ET\" is fixed"
  expect reason_for("unit: 2e") == "1: \"2e\" can't start with a digit or a bracket"
  expect reason_for("singular: a") == "1: \"a\" is too short for a keyword"
  expect reason_for("singular: l'article") == "1: \"l'article\" is too short for a keyword"
}

test "no wording file causes a panic" (role: Role, phrases: Text) {
  expect reason_for("{role.name}: {phrases}").size > 0
}

test "every kind of gap in a phrase becomes one plain space" {
  gaps = [" ", "\t", "\r", "\u{c}", "\u{a0}", "\u{202f}", "\u{2009}"]
  for one in gaps {
    for other in gaps {
      gap = one + other
      expect with_plain_spaces("{gap}tarif{gap}d’État{gap}") == "tarif d’État"
    }

    expect reason_for("document:{one}tarif{one} d’État{one},{one}pacte") == "accepted"
  }
}
