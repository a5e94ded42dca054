// Finds the references in a stretch of text. shared_keywords.stet, heading_lines.stet and ties.stet
// then amend a few of them.
import ./asides { Limits }
import ./context { Doubt, Judgment, Mentions, Tail, Verdict }
import ./heading_lines
import ./headings
import ./later_lists
import ./leads { Leads }
import ./lexer { Lexer, Token }
import ./lists { Item, seen }
import ./marks
import ./odd_numbers
import ./owners { Reader }
import ./paragraphs { Paragraph }
import ./rare_spaces { rare_space_end }
import ./reading { Seen }
import ./sentences { is_art_itself }
import ./shared_keywords
import ./ties
import ./usual

pub data Reference {
  start: Size,  // of the keyword
  keyword_end: Size,
  end: Size,         // of the last item
  items_from: Size,  // in `Found.items`. Only a reference that's ours has any.
  items_to: Size,
  verdict: Verdict,
  is_marked: Bool,      // An earlier revision's marker follows the keyword.
  next_keyword: Size?,  // where one follows in the same phrase
  limits: Limits = Limits {},
}

// One that the scan passed over, and that's only there to be flagged.
pub inline fn Reference.in_doubt(
  start: Size,
  keyword_end: Size,
  end: Size,
  doubt: Doubt,
  is_marked: Bool = false,
) -> Reference {
  Reference {
    start,
    keyword_end,
    end,
    items_from: 0,
    items_to: 0,
    verdict: :doubtful(doubt),
    is_marked,
    next_keyword: none,
  }
}

// References, in order. They share one list of items, so that finding them needn't allocate.
pub type Found {
  pub readonly references: List<Reference> = [],
  pub readonly items: List<Item> = [],
  wants_ranges: Bool,
}

pub fn Found.new(wants_ranges: Bool = false) -> Found { Found { wants_ranges } }

pub fn Found.clear(edit self) {
  @references.clear()
  @items.clear()
}

pub inline fn Found.items_of(self, reference: Reference) -> [Item] {
  @items[reference.items_from..reference.items_to]
}

// Puts more references in their places. They have to be in order.
inline fn Found.insert(edit self, take more: List<Reference>) {
  first_start = more.first()?.start else return
  from = @references.partition_point(one => one.start < first_start)
  @references.append(more)
  @references[from..].sort_by(one => one.start)
}

// Adds the references from `from` to the end of the lexer's text. `candidates` may begin sooner and
// go on further, and the result is how many of them were passed.
pub simd fn Found.add(edit self, lexer: Lexer, from: Size, candidates: [Size]) -> Size {
  first = @references.size
  var mentions = Mentions(from)
  passed = @add_judged(lexer, from, candidates, (_, tail) => Judgment {
    verdict: tail.verdict,
    next_keyword: tail.next_keyword,
    names_from: from,
    is_owner_unknown: tail.recalled is some(noun) and not mentions.recalls_other(lexer, noun),
  })

  @doubt_shared_keywords(lexer, from, candidates[..passed], first)
  passed
}

// Does the same in a text that cites the rulebook. Only a reference to the rulebook is `:own`.
pub simd fn Found.add_in_text(
  edit self,
  reader: Reader,
  lexer: Lexer,
  from: Size,
  candidates: [Size],
  edit paragraph: Paragraph,
) -> Size {
  first = @references.size
  var has_own_tie = List<Bool>(), leads = Leads(from)
  passed = @add_judged(lexer, from, candidates, (start, tail) => {
    judgment = reader.judge(lexer, from, start, tail, edit leads, edit paragraph)
    has_own_tie.push(judgment.is_tied)
    judgment
  })

  if reader.kind is :annex { ties.leave_untied(edit @references[first..], has_own_tie) }
  @doubt_shared_keywords(lexer, from, candidates[..passed], first)
  passed
}

// `judge` is asked once for each reference, and is told where its keyword starts.
inline fn Found.add_judged(
  edit self,
  lexer: Lexer,
  from: Size,
  candidates: [Size],
  judge: fn(Size, Tail) -> Judgment,
) -> Size {
  first = @references.size
  var done = from, passed: Size = 0
  while passed < candidates.size and candidates[passed] < lexer.text.size {
    candidate = candidates[passed]
    passed += 1
    if candidate < done { continue }
    reference = reference_at(lexer, candidate, edit @items, judge) else continue
    done = reference.end
    @references.push(reference)
  }

  share_doubts(edit @references[first..])
  if @wants_ranges { allow_ranges(lexer, edit @references[first..]) }
  passed
}

// One item has nothing to join, since a range that breaks is already in as few parts as can be.
fn allow_ranges(lexer: Lexer, edit found: [Reference]) {
  for edit reference in found {
    reference.limits.may_shorten = reference.items_to - reference.items_from > 1
      and not asides.forbid_shortening(lexer, reference.end)
  }
}

// The references from `first` on are those of the candidates. They've been judged, so this changes
// no neighbor's verdict.
inline fn Found.doubt_shared_keywords(
  edit self,
  lexer: Lexer,
  from: Size,
  candidates: [Size],
  first: Size,
) {
  shared_keywords.doubt_skipped(lexer, edit @references[first..])
  if @references.size - first < candidates.size {
    @insert(shared_keywords.find_lettered(lexer, from, candidates, @references[first..]))
  }
}

pub inline fn may_start_keyword(lexer: Lexer, start: Size) -> Bool {
  lexer.wording.keyword_openings.may_match(lexer.head_at(start))
    and not lexer.is_letter_before(start)
}

// These lines would be refused as unclear headings, unless they're marked.
pub fn Found.doubt_lines(edit self, lexer: Lexer, line_starts: [Size]) {
  hidden = heading_lines.doubt_in_rulebook(lexer, line_starts, edit @references)
  @insert(hidden)
}

pub fn Found.doubt_annex_line(edit self, text: [u8], line_start: Size) {
  heading_lines.doubt_in_annex(text, line_start, edit @references)
}

inline fn reference_at(
  lexer: Lexer,
  start: Size,
  edit all_items: List<Item>,
  judge: fn(Size, Tail) -> Judgment,
) -> Reference? {
  if not may_start_keyword(lexer, start) { return none }
  items_from = all_items.size
  listed = try read_listed(lexer, start, edit all_items)
  Listed { keyword, first_start, end, next, is_marked } = listed
  items = all_items[items_from..]
  tail = if items.is_empty() and marks.may_open(lexer.text, first_start) {
    tail_after_marks(lexer, keyword, end)
  } else {
    context.read_tail(lexer, keyword.role, items, end, next)
  }

  judged = judge(start, tail)
  verdict: Verdict = if judged.is_owner_unknown {
    :doubtful(:unclear_owner)
  } else if judged.is_surely_other {
    :other
  } else if not is_marked and context.may_end_in_paragraph(lexer, start, items, next) {
    :doubtful(:unclear_list)
  } else if judged.verdict is :other {
    :other
  } else if is_marked {
    :doubtful(:marked)
  } else if context.doubt_before(lexer, judged.names_from, start) is some(doubt) {
    :doubtful(doubt)
  } else if keyword.role is :abbreviation and lexer.text[keyword.end..first_start].has('\n') {
    :doubtful(:unclear_list)  // It may be "les règles de l'art." above a numbered paragraph.
  } else {
    judged.verdict
  }

  ends_with_range = items.last()?.is_range() == true
  if verdict is not :own { all_items.truncate(items_from) }
  Reference {
    start,
    keyword_end: keyword.end,
    end,
    items_from,
    items_to: all_items.size,
    verdict,
    is_marked,
    next_keyword: judged.next_keyword,
    limits: Limits {
      needs_comma_after_1er: next.role is :aside,
      must_keep_last_article: verdict is :own
        and ends_with_range
        and asides.pin_last_article(lexer, end),
    },
  }
}

// The marks that close a number, as in "**12** du code", don't come between it and its document.
fn tail_after_marks(lexer: Lexer, keyword: Token, digits_end: Size) -> Tail {
  end = odd_numbers.number_end(lexer, digits_end)
  context.read_tail(lexer, keyword.role, [], end, lexer.token_after(end))
}

// A keyword and its numbers. `next` is the token after `end`.
data Listed { keyword: Token, first_start: Size, end: Size, next: Token, is_marked: Bool = false }

// Whichever way it goes, it finds the keyword and the items that a plain reading does.
inline fn read_listed(lexer: Lexer, start: Size, edit items: List<Item>) -> Listed? {
  claim if lexer.is_whole() { is_listed_at(lexer, start, old items, items, result) }

  items_from = items.size
  usual_list_at(lexer, start, edit items) else list_at(lexer, start, items_from, edit items)
}

// What's found depends only on the text and the wording.
spec fn is_listed_at(
  lexer: Lexer,
  start: Int,
  before: [Item],
  now: [Item],
  found: Listed?,
) -> Bool {
  prose = lexer.prose()
  keyword = reading.token_of(lexer.text, lexer.wording, start)
  follower = prose.after(keyword.end)
  first = first_after(lexer, keyword)
  expected = prose.list(:leading, first, keyword.role is not :singular)
  number = if marks.may_open(lexer.text, first.start) {
    reading.token_of(lexer.text, lexer.wording, marks.opening_end(lexer.text, first.start))
  } else {
    first
  }

  is_art = keyword.role is :abbreviation
    and (appears_at(lexer.text, "d'", start - 2) or appears_at(lexer.text, "d’", start - 4))
  is_reference = keyword.role.is_keyword()
    and not is_art
    and (expected.size > 0 or number.role is :number | :figure | :first)

  listed = found else return not is_reference and now == before
  is_reference
    and listed.keyword.seen() == keyword
    and listed.is_marked == (follower.role is :marker)
    and listed.first_start == first.start
    and listed.end == (expected.last()?.end else number.end)
    and lexer.is_after(listed.next, listed.end)
    and seen(now) == seen(before) + expected
}

// The token after a keyword and any marker.
spec fn first_after(lexer: Lexer, keyword: Seen) -> Seen {
  follower = lexer.prose().after(keyword.end)
  if follower.role is :marker { lexer.prose().after(follower.end) } else { follower }
}

inline fn usual_list_at(lexer: Lexer, start: Size, edit items: List<Item>) -> Listed? {
  claim (old items).is_prefix_of(items)
  claim if lexer.is_whole() and result is not none {
    is_listed_at(lexer, start, old items, items, result)
  }

  keyword = try usual.keyword_at(lexer, start)
  if is_art_itself(lexer, keyword) { return none }
  next = try usual.read_list(lexer, keyword, edit items)
  Listed { keyword, first_start: keyword.next, end: items[items.size - 1].end, next }
}

// Its items replace any from `items_from` on.
fn list_at(lexer: Lexer, start: Size, items_from: Size, edit items: List<Item>) -> Listed? {
  proved require items_from <= items.size
  claim if lexer.is_whole() {
    is_listed_at(lexer, start, (old items)[..items_from], items, result)
  }

  items.truncate(items_from)
  keyword = lexer.token_at(start)
  if not keyword.role.is_keyword() or is_art_itself(lexer, keyword) { return none }
  var token = lexer.after(keyword)
  is_marked = token.role is :marker
  if is_marked { token = lexer.after(token) }

  // Without this step, the proof takes a long search.
  prove if lexer.is_whole() { token.seen() == first_after(lexer, keyword.seen()) }

  if lists.read_list(lexer, keyword.role, token, edit items) is some(next) {
    end = items[items.size - 1].end
    return Listed { keyword, first_start: token.start, end, next, is_marked }
  }

  number = marks.inner_token(lexer, token)
  if number.role is not :number | :figure | :first { return none }
  Listed {
    keyword,
    first_start: token.start,
    end: number.end,
    next: lexer.after(number),
    is_marked,
  }
}

// References in one phrase depend on each other. In "de l'article 12 à l'article 15" neither stands
// alone, and in "l'article 12 et l'article 13 du code civil" the first may be the code's too.
fn share_doubts(edit found: [Reference]) {
  // It only casts doubt on our own, so no reference becomes ours here.
  claim every at, was in old found { is_same_or_doubted(was, found[at]) }

  for i in reverse 1..found.size {
    if found[i - 1].next_keyword != found[i].start { continue }
    if found[i - 1].verdict is :doubtful(:spelled_range) and found[i].verdict is :own {
      found[i].verdict = :doubtful(:spelled_range)
    } else if found[i - 1].verdict is :own
        and found[i].verdict is :other | :doubtful(:unclear_owner) {
      found[i - 1].verdict = :doubtful(:unclear_owner)
    }
  }
}

spec fn is_same_or_doubted(was: Reference, now: Reference) -> Bool {
  now == was
    or (was.verdict is :own
      and now.verdict is :doubtful(_)
      and now == Reference { ..was, verdict: now.verdict })
}
