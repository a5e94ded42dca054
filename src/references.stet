// Finds the references in a stretch of text.
import ./context { Mentions, Verdict }
import ./lexer { Lexer, Token }
import ./lists { Item }

pub data Reference {
  start: Size,  // of the keyword
  keyword_end: Size,
  end: Size,          // of the last item
  items: List<Item>,  // empty only if the first number can't be read
  verdict: Verdict,
  is_marked: Bool,      // An earlier revision's marker follows the keyword.
  next_keyword: Size?,  // where one follows in the same phrase
}

// Returns the references in `from..to`, in order. None of them reaches past `to`.
pub fn find(whole: Lexer, from: Size, to: Size) -> List<Reference> {
  require from <= to <= whole.text.size

  lexer = whole.up_to(to)
  var found = List<Reference>(), done = from, mentions = Mentions(from)
  for candidate in whole.method.candidates(whole.text, from, to, whole.wording.openings) {
    if candidate < done { continue }
    reference = reference_at(lexer, from, candidate, edit mentions) else continue
    done = reference.end
    found.push(reference)
  }

  share_doubts(edit found)
  found
}

fn reference_at(lexer: Lexer, from: Size, start: Size, edit mentions: Mentions) -> Reference? {
  keyword = try keyword_at(lexer, start)
  var token = lexer.token_after(keyword.end)
  is_marked = token.role is :marker
  if is_marked { token = lexer.token_after(token.end) }

  items = lists.read_list(lexer, keyword.role, token)
  if items.is_empty() and token.role is not :number | :figure { return none }
  end = items.last()?.end else token.end
  tail = context.read_tail(lexer, keyword.role, items, end)

  is_owner_unknown = tail.recalled is some(noun) and not mentions.recalls_other(lexer, noun)
  verdict: Verdict = if is_owner_unknown {
    :doubtful(:unclear_owner)
  } else if tail.verdict is :other {
    :other
  } else if is_marked {
    :doubtful(:marked)
  } else if context.doubt_before(lexer, from, start) is some(doubt) {
    :doubtful(doubt)
  } else if keyword.role is :abbreviation and lexer.text[keyword.end..token.start].has('\n') {
    :doubtful(:unclear_list)  // It may be "les règles de l'art." above a numbered paragraph.
  } else {
    tail.verdict
  }

  next_keyword = tail.next_keyword
  Reference { start, keyword_end: keyword.end, end, items, verdict, is_marked, next_keyword }
}

fn keyword_at(lexer: Lexer, start: Size) -> Token? {
  if lexer.is_letter_before(start) { return none }
  token = lexer.token_at(start)
  if not token.role.is_keyword() { return none }

  // "les œuvres d'art." ends a sentence.
  before = lexer.text[..start]
  if token.role is :abbreviation and (before.ends_with("d'") or before.ends_with("d’")) {
    return none
  }

  token
}

// References in one phrase depend on each other. In "de l'article 12 à l'article 15" neither stands
// alone, and in "l'article 12 et l'article 13 du code civil" the first may be the code's too.
fn share_doubts(edit found: [Reference]) {
  for i in reverse 1..found.size {
    if found[i - 1].next_keyword != found[i].start { continue }
    if found[i - 1].verdict is :doubtful(:spelled_range) and found[i].verdict is :own {
      found[i].verdict = :doubtful(:spelled_range)
    } else if found[i - 1].verdict is :own
        and found[i].verdict is :other | :doubtful(:unclear_owner) {
      found[i - 1].verdict = :doubtful(:unclear_owner)
    }
  }
}
