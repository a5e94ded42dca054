// Why the usual verdicts and determiners are what a full walk and a full look back would give.
part of context

import ../spellings

// What the usual words after a list settle: that it's another document's, or that only the list
// itself could cast doubt.
type Settled = by_document | by_list

// `start` is that of a token, and `is_next` says that it's the first after the list's end at
// `from`. `has_comma` says that a comma has been passed.
spec fn settled_at(
  lexer: Lexer,
  from: Int,
  start: Int,
  is_next: Bool,
  has_comma: Bool,
) -> Settled? {
  decreases lexer.text.size - start

  token = token_of(lexer.text, lexer.wording, start)
  next = lexer.prose().after(token.end)
  if not points.is_no_point(lexer.text, token) { return none }
  match token.role {
    :comma | :also | :otherwise | :determiner | :close_round =>
      settled_at(lexer, from, next.start, false, has_comma or token.role is :comma)
    :stop | :ordinary if not interruptions.is_ruled_out(lexer, token, has_comma) => none
    :stop if not (is_next and byte_at(lexer.text, start) == ';') => Settled.by_list
    :ordinary if start != from => Settled.by_list
    :link if is_next and next.role is :document => Settled.by_document
    :link if is_next and next.role is :own => Settled.by_list
    else => none
  }
}

spec fn Settled.verdict(self, doubt_of_list: Doubt?) -> Verdict {
  if self is :by_document { return :other }
  if doubt_of_list is some(doubt) { :doubtful(doubt) } else { :own }
}

// Whether a walk has passed nothing but the usual words.
spec fn Walk.is_usual(self, doubt_of_list: Doubt?) -> Bool {
  @doubt == doubt_of_list
    and @has_only_usual_words()
    and (@passed > 0
      or (@passed == 0 and @previous is none and not @has_moved_on and not @is_joined_on))
}

spec fn Walk.has_only_usual_words(self) -> Bool {
  @previous is none | some(:comma | :also | :otherwise | :determiner | :close_round)
    and not (@is_in_brackets or @is_unsure or @has_skipped_words)
}

spec fn follows(text: [u8], start: Int, word: [u8]) -> Bool {
  appears_at(text, word, start - word.size)
}

spec fn follows_elision(text: [u8], start: Int) -> Bool {
  follows(text, start, " l'")
    or follows(text, start, " l’")
    or follows(text, start, " L'")
    or follows(text, start, " L’")
}

spec fn follows_plural(text: [u8], start: Int) -> Bool {
  follows(text, start, " aux ")
    or follows(text, start, " les ")
    or follows(text, start, " des ")
    or follows(text, start, " Les ")
}

spec fn start_of_word(text: [u8], end: Int) -> Int {
  decreases end

  if not letter_before(text, end) { return end }
  start_of_word(text, end - if byte_at(text, end - 1) < 0x80 { 1 } else { 2 })
}

// No wording can make one of these plurals the start of a phrase that casts doubt.
proof fn plural_casts_no_doubt(text: [u8], words: wording.Wording, start: Int) {
  require follows_plural(text, start)
  claim start_of_word(text, start - 1) == start - 4,
    token_of(text, words, start - 4).role is not :possessive | :vague

  prove reading.end_of_word(text, start - 4) == start - 1

  prove every phrase in words.bucket_for(text[start - 4]) {
    if reading.stands_at(text, start - 4, phrase.spelling) {
      phrase.role is not :possessive | :vague
    }
  } by {
    spellings.first_word_stands(text, start - 4, phrase.spelling)
    prove wording.is_fit(phrase),
      every k in 0..3 { phrase.spelling[k] == text[start - 4 + k].lower_ascii() }
  }
}
