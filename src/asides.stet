// Tells what an aside or a point after a list, as in "articles 20, 21 et 22, alinéa 2", means for
// its rewriting. It may be about the last article alone.
import ./context { is_short_word }
import ./corrections { corrected, is_short_alinea }
import ./interruptions { reach_bytes }
import ./lexer { Lexer, Token }
import ./marks
import ./numerals
import ./odd_numbers
import ./owners { is_present }
import ./points
import ./wording { Role, qualifiers }

// How the words after a list limit its rewriting. Each limit guards against a harm of its own, so
// each looks for different words. asides.tests has a table that compares them.
pub data Limits {
  // An aside touches the list, and "3, 1er alinéa 2" would be read as a part of article 3.
  needs_comma_after_1er: Bool = false,

  // The list ends with a range, and `pin_last_article` found a part, as in "10 à 15, alinéa 2".
  must_keep_last_article: Bool = false,

  // Ranges are wanted, and `forbid_shortening` found nothing.
  may_shorten: Bool = false,
}

// Whether any aside or point follows a list, with only punctuation between. Its last article then
// has to stay an item of its own. To be wrong only leaves a list long, so even "précités" counts.
pub fn forbid_shortening(lexer: Lexer, list_end: Size) -> Bool {
  var at = list_end
  while at - list_end < reach_bytes {
    token = token_after_marks(lexer, at)
    inner = if token.role is :open_round | :open_square { lexer.after(token) } else { token }
    if starts_aside(lexer, marks.inner_token(lexer, inner)) { return true }
    at = punctuation_end(lexer, token) else return false
  }

  false
}

// Whether a part of an article is named after a list, whose last article then has to stay the last.
// To miss one would hand it to another article, so this looks further: past qualifiers, a
// document's name and lone unlisted words, as in "susmentionnés du présent code, alinéa 2". To see
// one wrongly raises a flag, so "précités" doesn't count.
pub fn pin_last_article(lexer: Lexer, list_end: Size) -> Bool {
  var at = list_end, previous = Role.number
  while at - list_end < reach_bytes {
    token = corrected(lexer, token_after_marks(lexer, at))
    is_part = if token.role is :aside {
      not is_among(lexer, token, qualifiers)
    } else {
      previous is not :ordinary | :link and starts_aside(lexer, token)  // not "du présent titre II"
    }

    if is_part { return true }
    is_lone_word = token.role is :ordinary and previous is not :ordinary
    at = punctuation_end(lexer, token)
      else known_words_end(lexer, token)
      else if is_lone_word { token.end } else { return false }
    if token.role is :open_round | :open_square and pin_last_article(lexer.up_to(at), token.end) {
      return true
    }

    previous = token.role
  }

  false
}

inline fn token_after_marks(lexer: Lexer, from: Size) -> Token {
  lexer.token_after(marks.closing_end(lexer, from))
}

// As in "en son alinéa 2" and "dans sa dernière phrase".
const part_leads: List<Text> = ["dans", "son", "sa", "ses"]

// Passes over a qualifier, a word that may lead to a part, or a link and its name.
fn known_words_end(lexer: Lexer, token: Token) -> Size? {
  if token.role is :aside or is_among(lexer, token, part_leads) { return token.end }
  if token.role is not :link | :back_link { return none }
  name = lexer.after(token)
  if is_present(lexer, name) { return lexer.after(name).end }
  if name.role.is_name() { name.end } else { none }
}

fn is_among(lexer: Lexer, token: Token, words: [Text]) -> Bool {
  words.any(word => lexer.phrase_end(token.start, word) == token.end)
}

// Passes over one mark, or over all that's in brackets or in quotes.
fn punctuation_end(lexer: Lexer, token: Token) -> Size? {
  match corrected(lexer, token).role {
    :comma | :dash => token.end
    :open_round => marks.bracket_end(lexer, token.end, "(", ")")
    else => interruptions.group_end(lexer, token.start) else marks.pre_link_end(lexer, token.start)
  }
}

pub fn starts_aside(lexer: Lexer, token: Token) -> Bool {
  if points.point_at(lexer, token) is not none { return true }
  spelling = lexer.text[token.start..token.end]
  match token.role {
    :aside | :first => true
    :ordinary => spelling.ends_with("ième") or is_short_alinea(lexer, token)
    :initials => points.is_lettering(spelling) and not is_short_word(lexer, token)
    :number => is_ordinal(lexer, token)
    else => false
  }
}

// As in "1er alinéa", "2e phrase" and "2°", but not "1er janvier".
fn is_ordinal(lexer: Lexer, number: Token) -> Bool {
  ending = lexer.after(number)
  has_ending = lexer.is_letter_at(number.end)
    or lexer.ordinal_end(number) > number.end
    or ["°", "º", "ᵉ"].any(mark => lexer.text[number.end..].starts_with(mark))
  has_ending and lexer.after(ending).role is not :unit
}
