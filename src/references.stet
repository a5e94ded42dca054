// Finds the references in a stretch of text.
import ./context { Mentions, Verdict }
import ./lexer { Lexer, Token }
import ./lists { Item }

pub data Reference {
  start: Size,  // of the keyword
  keyword_end: Size,
  end: Size,         // of the last item
  items_from: Size,  // in `Found.items`. Only a reference that's ours has any.
  items_to: Size,
  verdict: Verdict,
  is_marked: Bool,      // An earlier revision's marker follows the keyword.
  next_keyword: Size?,  // where one follows in the same phrase
}

// References, in order. They share one list of items, so that finding them needn't allocate.
pub type Found {
  pub readonly references: List<Reference> = [],
  pub readonly items: List<Item> = [],
}

pub fn Found.new() -> Found { Found {} }

pub fn Found.clear(edit self) {
  @references.clear()
  @items.clear()
}

pub inline fn Found.items_of(self, reference: Reference) -> [Item] {
  @items[reference.items_from..reference.items_to]
}

// Returns the references in `from..to`. None of them reaches past `to`.
pub fn find(whole: Lexer, from: Size, to: Size) -> Found {
  require from <= to <= whole.text.size

  var found = Found()
  candidates = whole.method.candidates(whole.text, from, to, whole.wording.openings)
  _ = found.add(whole.up_to(to), from, candidates)
  found
}

// Adds the references from `from` to the end of the lexer's text. `candidates` may begin sooner and
// go on further, and the result is how many of them were passed.
pub simd fn Found.add(edit self, lexer: Lexer, from: Size, candidates: [Size]) -> Size {
  first = @references.size
  var done = from, mentions = Mentions(from), passed: Size = 0
  while passed < candidates.size and candidates[passed] < lexer.text.size {
    candidate = candidates[passed]
    passed += 1
    if candidate < done { continue }
    reference = reference_at(lexer, from, candidate, edit mentions, edit @items) else continue
    done = reference.end
    @references.push(reference)
  }

  share_doubts(edit @references[first..])
  passed
}

inline fn reference_at(
  lexer: Lexer,
  from: Size,
  start: Size,
  edit mentions: Mentions,
  edit all_items: List<Item>,
) -> Reference? {
  keyword = try keyword_at(lexer, start)
  var token = lexer.after(keyword)
  is_marked = token.role is :marker
  if is_marked { token = lexer.after(token) }

  items_from = all_items.size
  after = lists.read_list(lexer, keyword.role, token, edit all_items)
  if after is none and token.role is not :number | :figure { return none }
  items = all_items[items_from..]
  end = items.last()?.end else token.end
  tail = context.read_tail(lexer, keyword.role, items, end, after else lexer.token_after(end))

  is_owner_unknown = tail.recalled is some(noun) and not mentions.recalls_other(lexer, noun)
  verdict: Verdict = if is_owner_unknown {
    :doubtful(:unclear_owner)
  } else if tail.verdict is :other {
    :other
  } else if is_marked {
    :doubtful(:marked)
  } else if context.doubt_before(lexer, from, start) is some(doubt) {
    :doubtful(doubt)
  } else if keyword.role is :abbreviation and lexer.text[keyword.end..token.start].has('\n') {
    :doubtful(:unclear_list)  // It may be "les règles de l'art." above a numbered paragraph.
  } else {
    tail.verdict
  }

  if verdict is not :own { all_items.truncate(items_from) }
  Reference {
    start,
    keyword_end: keyword.end,
    end,
    items_from,
    items_to: all_items.size,
    verdict,
    is_marked,
    next_keyword: tail.next_keyword,
  }
}

inline fn keyword_at(lexer: Lexer, start: Size) -> Token? {
  if not lexer.wording.keyword_openings.may_match(lexer.head_at(start)) { return none }
  if lexer.is_letter_before(start) { return none }
  token = lexer.token_at(start)
  if not token.role.is_keyword() { return none }

  // "les œuvres d'art." ends a sentence.
  before = lexer.text[..start]
  if token.role is :abbreviation and (before.ends_with("d'") or before.ends_with("d’")) {
    return none
  }

  token
}

// References in one phrase depend on each other. In "de l'article 12 à l'article 15" neither stands
// alone, and in "l'article 12 et l'article 13 du code civil" the first may be the code's too.
fn share_doubts(edit found: [Reference]) {
  for i in reverse 1..found.size {
    if found[i - 1].next_keyword != found[i].start { continue }
    if found[i - 1].verdict is :doubtful(:spelled_range) and found[i].verdict is :own {
      found[i].verdict = :doubtful(:spelled_range)
    } else if found[i - 1].verdict is :own
        and found[i].verdict is :other | :doubtful(:unclear_owner) {
      found[i - 1].verdict = :doubtful(:unclear_owner)
    }
  }
}
