import sim
import ./samples

fn any_list() -> Text {
  var text = samples.any_gap()
  for _ in 0..=Sim.below(4) {
    text.add(sim.one_of(["2", "12", "12", "345", "01", "1", "1er", "12345678", "123456789"]))
    if Sim.below(4) == 0 { text.add(samples.any_gap() + sim.one_of(["bis", "TER"])) }
    text.add(samples.any_gap())
    text.add(
      if Sim.below(5) == 0 { samples.any_word() } else { sim.one_of([",", "et", "à", "ou"]) }
    )
    text.add(samples.any_gap())
  }

  text
}

test "what's read of a usual list is what tokens give" (cut: u8) {
  wording = samples.any_wording()
  start = sim.one_of(["articles", "Articles", "article", "art.", "arts.", "§"]) + any_list()
  text = start + any_list() + " ".repeat(window_size)
  trace(text)
  end = if cut % 2 == 0 { start.size } else { start.first_bytes(cut).size }
  (lexer, plain) = (Lexer(text, wording, :masks).up_to(end), Lexer(text[..end], wording, :plain))
  keyword = keyword_at(lexer, 0) else return
  expect Token { ..keyword, next: 0 } == plain.token_at(0)

  var items = List<Item>(), expected = List<Item>()
  next = read_list(lexer, keyword, edit items) else return
  expect Token { ..next, next: 0 }
    == lists.read_list(plain, keyword.role, plain.after(keyword), edit expected)
  expect items == expected
}

test "the usual lists are read here" {
  list = each("12 et 13", "8\u{a0}bis, 12 à 15 ter et 20")
  lexer = Lexer("articles\u{a0}{list}.{" ".repeat(window_size)}", samples.french, :masks)
  var items = List<Item>()
  keyword = keyword_at(lexer, 0) else panic("it's a short keyword")
  expect read_list(lexer, keyword, edit items)?.start == 10 + list.size
}
