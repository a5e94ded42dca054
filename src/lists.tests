import ./samples { french }

// Shows the items that were read, and then the text that was left.
fn listed(text: Str) -> Text {
  lexer = Lexer(text, french, :masks)
  keyword = lexer.token_at(0)
  var items = List<Item>()
  next = read_list(lexer, keyword.role, lexer.token_after(keyword.end), edit items)
  expect next?.start == items.last().map(item => lexer.token_after(item.end).start)
  shown = items.map(item => {
    range = if item.is_range() { "..{item.last.label}" } else { "" }
    "{item.joint.name} {if item.is_struck { "struck " } else { "" }}{item.first.label}{range}"
  })

  "{shown.join("; ")}|{text[(items.last()?.end else keyword.end)..]}"
}

expect listed("articles 12 à 15.") == "leading 12..15|."
expect listed("articles 8 bis, 12 à 15 ter et 20") == "leading 8 bis; comma 12..15 ter; also 20|"
expect listed("art. premier ou\n2, et 3") == "leading 1er; otherwise 2; also 3|"
expect listed("articles 3 et 4, les") == "leading 3; also 4|, les"
expect listed("articles 3 et 4 à la date") == "leading 3; also 4| à la date"
expect listed("articles suivants") == "| suivants"

test "a singular keyword takes one label" {
  expect listed("article 12 à 500 euros") == "leading 12| à 500 euros"
  expect listed("article 12 et 13") == "leading 12| et 13"
}

test "a quantity, a date or an ordinal isn't an item" {
  rest = each(
    ", 30 jours",
    " et 10 %",
    ", 2°",
    ", 2e alinéa",
    ", 1er alinéa",
    ", premier alinéa",
    " à 1 500 €",
    ", 1er mai",
  )
  expect listed("articles 3 et 4{rest}") == "leading 3; also 4|{rest}"
}

test "the list goes on past what an earlier revision struck" {
  expect listed("articles [4 à 6 supprimés], [8 supprimé] et 9")
    == "leading struck 4..6; comma struck 8; also 9|"
  expect listed("article [4 et plus]") == "| [4 et plus]"
}
