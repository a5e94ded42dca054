import ./samples

test "the nearest name gives the same answer as reading every token" (count: u8, cut: u8) {
  check_names(samples.any_prose(10 + count % 60), samples.any_wording(), cut)
}

test "the nearest name gives the same answer under any wording" (count: u8, cut: u8) {
  text = samples.any_prose(20 + count % 30)
  check_names(text, samples.any_wording_for(text), cut)
}

fn check_names(text: Str, words: wording.Wording, cut: u8) {
  trace(text)
  lexer = Lexer(text, words, :masks)
  from = text.first_bytes(cut % 64).size
  for start in from..text.size {
    if lexer.is_letter_before(start) or not lexer.is_letter_at(start) { continue }
    end = gap_start(text, start)
    expect follows_name(lexer, from, end, start) == plain_follows_name(lexer, from, end)
  }
}

test "a usual line of history is settled by its nearest name" {
  lead =
    "Le taux est fixé à 20 % du prix de vente.\nModifié par LOI n°2020-1721 du 29 décembre 2020 -"
  lexer = Lexer("{lead} art. 12 (V)\n\nArticle 13", samples.french, :masks)
  expect answer_from_nearest(lexer, 0, lead.size, lead.size + 1) == true
}
