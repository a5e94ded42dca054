// Decides from the words around a reference whether it's to the rulebook or to another document,
// and whether its list was read in full. Where the words could mean either, it says so.
part proofs/context

import ./corrections { corrected }
import ./interruptions { Sequel }
import ./lexer { Lexer, Token }
import ./links
import ./lists { Item }
import ./marks
import ./odd_numbers
import ./points { Point }
import ./reading { byte_at, letter_before, token_of }
import ./sentences { citation_bytes, ends_sentence, follows_name, gap_start }
import ./wording { Role }

pub table Doubt | reason: Str {
  odd_number    | "a number isn't in a form that can be revised"
  unclear_list  | "it isn't clear which of the numbers are articles"
  unclear_owner | "it isn't clear which document is meant"
  vague         | "it doesn't name a definite set of current articles"
  spelled_range | "it may be one end of a range; write that as \"articles X à Y\""
  like_heading  | "it could be taken for the heading of a missing article"
  marked        | "an earlier revision marked it, so its numbers may be out of date"
}

pub type Verdict = own | other | doubtful(Doubt)

pub data Tail {
  verdict: Verdict,
  next_keyword: Size? = none,  // where one follows in the same phrase, as in "… et à l'article"
  recalled: Token? = none,     // the noun of "du même code", whose owner `Mentions` has to confirm
  naming: Naming? = none,
}

// The words after a list that say whose it is, and what the walk had found by then.
pub data Naming {
  start: Size,               // of the link, or of a name that has none
  is_firm: Bool,             // It's a link, and only asides and points come before it.
  has_turned: Bool = false,  // Before the link, the sentence may have turned to something else.
  doubt: Doubt?,
}

// What the verdict would be if the reference were surely the rulebook's.
pub fn Tail.verdict_on_list(self) -> Verdict {
  naming = @naming else return @verdict
  if naming.doubt is some(doubt) { :doubtful(doubt) } else { :own }
}

// What a tail means in the kind of text that it's in.
pub data Judgment {
  verdict: Verdict,
  next_keyword: Size?,
  names_from: Size,               // A document's name before this casts no doubt.
  is_owner_unknown: Bool,         // It isn't clear what "du même code" recalls.
  is_surely_other: Bool = false,  // It isn't the rulebook's, wherever its list ends.
  is_tied: Bool = false,          // Its words may lead to the rulebook. Only an annex asks.
}

// What has been passed over since the end of a list.
type Walk {
  takes_many: Bool,
  is_list_open: Bool,  // Its last joint is a comma, so "et" may still be to come.
  previous: Role? = none,
  passed: Int = 0,
  has_aside: Bool = false,
  has_point: Bool = false,
  is_in_brackets: Bool = false,
  has_moved_on: Bool = false,  // The sentence has turned to something else, as in "… et le".
  is_joined_on: Bool = false,  // The first token was one such as "et".
  has_comma: Bool = false,
  is_comma_joined_on: Bool = false,  // The last comma came after a word such as "et".
  is_unsure: Bool = false,           // A document that it finds may belong to something else.
  has_skipped_words: Bool = false,   // An unlisted word may have been a verb.
  doubt: Doubt? = none,
}

// Reads on from `from`, the end of a list, through asides such as ", alinéa 2," and points such as
// ", sous a),". `first` is the token after `from`. What may be a heading's title could look like
// anything, so there only the listed asides are passed.
pub inline fn read_tail(
  lexer: Lexer,
  keyword: Role,
  items: [Item],
  from: Size,
  first: Token,
  may_be_title: Bool = false,
) -> Tail {
  claim if lexer.has_read(first) {
    if walk_tail(lexer, keyword, items, from, first, may_be_title) returns tail { result == tail }
  }

  if lexer.method is :masks and usual_verdict(lexer, keyword, items, from, first) is some(verdict) {
    return usual_tail(verdict, first, doubt_about_list(keyword, items))
  }

  walk_tail(lexer, keyword, items, from, first, may_be_title)
}

// The usual words have a link only as their first.
inline fn usual_tail(verdict: Verdict, first: Token, doubt: Doubt?) -> Tail {
  naming = Naming { start: first.start, is_firm: true, doubt }
  Tail { verdict, naming: if first.role is :link { naming } else { none } }
}

// What `walk_tail` would decide, where only joints and determiners come before the token that
// settles it.
inline fn usual_verdict(
  lexer: Lexer,
  keyword: Role,
  items: [Item],
  from: Size,
  first: Token,
) -> Verdict? {
  spec settled = settled_at(lexer, from, first.start, true, false)
  claim if lexer.has_read(first) and result is some(verdict) {
    settled is some(how) and verdict == how.verdict(doubt_about_list(keyword, items))
  }

  var token = first, has_comma = false
  while token.role is :comma | :also | :otherwise | :determiner | :close_round {
    invariant if lexer.has_read(first) {
      lexer.has_read(token)
        and token.start >= first.start
        and settled_at(lexer, from, token.start, token.start == first.start, has_comma) == settled
    }

    if points.may_start_point(lexer, token) { return none }
    has_comma |= token.role is :comma
    token = lexer.after(token)
  }

  if points.may_start_point(lexer, token) { return none }
  is_next = token.start == first.start
  match token.role {
    :stop | :ordinary if interruptions.may_start(lexer, token, has_comma) => return none
    :stop => if is_next and lexer.text.get(token.start) == ';' { return none }
    :ordinary => if token.start == from { return none }
    :link if is_next => match lexer.after(token).role {
      :document => return :other
      :own => {}
      else => return none
    }
    else => return none
  }

  if doubt_about_list(keyword, items) is some(doubt) { :doubtful(doubt) } else { :own }
}

simd fn walk_tail(
  lexer: Lexer,
  keyword: Role,
  items: [Item],
  from: Size,
  first: Token,
  may_be_title: Bool,
) -> Tail {
  spec settled = settled_at(lexer, from, first.start, true, false)
  claim if lexer.has_read(first) and settled is some(how) {
    doubt = doubt_about_list(keyword, items)
    result == usual_tail(how.verdict(doubt), first, doubt)
  }

  var walk = Walk {
    takes_many: keyword is not :singular,
    is_list_open: items.last()?.joint == :comma,
    doubt: doubt_about_list(keyword, items),
  }

  var at = from, token = first
  loop {
    invariant if lexer.has_read(first) and settled is not none {
      lexer.has_read(token)
        and walk.is_usual(doubt_about_list(keyword, items))
        and (if walk.passed > 0 { first.role is not :link } else { at == from and token == first })
        and settled_at(lexer, from, token.start, walk.passed == 0, walk.has_comma) == settled
    }

    // None of the usual words is read as anything else.
    prove if lexer.has_read(first) and settled is not none { corrected(lexer, token) == token }
    token = corrected(lexer, token)
    walk.doubt = walk.doubt else walk.doubt_about(lexer, token, runs_on(lexer, at, token))
    if walk.may_take_suffix(token) and odd_numbers.suffix_end(lexer, token) is some(suffix_end) {
      walk.doubt = walk.doubt else :odd_number
      walk.pass(:aside)
      at = odd_numbers.number_end(lexer, suffix_end)
      token = lexer.token_after(at)
      continue
    }

    starts_line = lexer.text[at..token.start].has('\n')
    if starts_line and walk.may_be_next_item(token) { walk.is_unsure = true }
    if not may_be_title and points.point_at(lexer, token) is some(point) {
      is_whole = not point.has_lone_bracket
        or (walk.is_surely_point(lexer, point, starts_line)
          and not closes_bracket(lexer, from, point.end))
      walk.pass(:aside)
      if is_whole { walk.has_point = true } else { walk.pass(:close_round) }
      (at, token) = (point.end, lexer.token_after(point.end))
      continue
    }

    match token.role {
      :singular | :plural | :abbreviation => {
        if walk.has_skipped_words { return Tail { verdict: walk.verdict() } }
        if not may_be_title and is_lettered_citation(lexer, token) {
          walk.doubt = walk.doubt else :unclear_owner
        }

        return Tail { verdict: walk.verdict(), next_keyword: token.start }
      }
      :link | :back_link => {
        target = links.target(lexer, token)
        is_in_marks = links.document_in_marks(lexer, target) is not none
        if walk.verdict_at_link(target.role, is_in_marks) is some(verdict) {
          is_recalled = token.role is :back_link and verdict is :other
          is_firm = walk.is_firm() and not walk.is_unsure
          return Tail {
            verdict,
            recalled: if is_recalled { target } else { none },
            naming: Naming {
              start: token.start,
              is_firm,
              has_turned: walk.has_turned(),
              doubt: walk.doubt,
            },
          }
        }
      }
      :vague => walk.doubt = :vague
      :aside if may_end_sentence(lexer, token) => {
        if lexer.after(token).role is :determiner { return Tail { verdict: walk.verdict() } }
        walk.is_unsure = true
      }
      // As in "art. 12 CGI", "art. 12, al. 2, CGI" and "article 12 (code civil)".
      :document | :present
          if (walk.passed == 0 or not (may_be_title or walk.has_moved_on))
            and (token.role is :document or lexer.after(token).role.is_name()) => {
        naming = Naming { start: token.start, is_firm: false, doubt: walk.doubt }
        return Tail { verdict: :doubtful(:unclear_owner), naming }
      }
      :document | :own | :present | :ordinary | :possessive | :struck | :marker | :open_square
          | :stop => {
        may_skip = not may_be_title and token.start - from < interruptions.reach_bytes
        end = (if may_skip { walk.skip(lexer, token) } else { none })
          else return Tail { verdict: walk.verdict() }
        (walk.is_unsure, walk.has_aside) = (true, false)
        (at, token) = (end, lexer.token_after(end))
        continue
      }
      else => {}
    }

    walk.pass(token.role)
    (at, token) = (token.end, lexer.after(token))
  }
}

// A word after "&nbsp;", a tag or a backquote is no part of the number before it.
inline fn runs_on(lexer: Lexer, at: Size, token: Token) -> Bool {
  token.start == at and lexer.text[..at] is not [.., ';' | '>' | '`' | '~']
}

// As in "article 12 préc. Le code civil" and "article 12 préc. Du code civil".
fn may_end_sentence(lexer: Lexer, aside: Token) -> Bool {
  if not lexer.text[..aside.end].ends_with(".") { return false }
  next = lexer.after(aside)
  next.role is :link | :back_link | :determiner
    and lexer.text[next.start..] is ['A'..='Z', second, ..]
    and second is not 'A'..='Z'
}

// "article L. 13" is never ours, so a reference in the same phrase may not be either.
fn is_lettered_citation(lexer: Lexer, keyword: Token) -> Bool {
  follower = lexer.after(keyword)
  letter = if follower.role is :marker { lexer.after(follower) } else { follower }
  letter.role is :initials and lexer.after(letter).role is :number | :figure
}

// Goes past an interruption that starts with this token, and returns where it ends.
fn Walk.skip(edit self, lexer: Lexer, token: Token) -> Size? {
  claim if (old self).has_only_usual_words()
      and lexer.has_read(token)
      and interruptions.is_ruled_out(lexer, token.seen(), old @has_comma) {
    result is none and @doubt == old @doubt
  }

  if @is_in_brackets {
    end = try marks.bracket_end(lexer, token.start, "(", ")")
    @pass(:close_round)
    @has_moved_on = false
    return end
  }

  if interruptions.group_end(lexer, token.start) is some(end) {
    @pass(:aside)
    return end
  }

  if marks.pre_link_end(lexer, token.start) is some(end) { return end }

  // The period of "article 12, I. du code".
  if @previous is some(:initials | :number) and lexer.text[token.start..token.end] is ['.'] {
    if ends_sentence(lexer, token) { return none }
    @pass(:aside)
    return token.end
  }

  end = try @words_end(lexer, token)
  (@has_skipped_words, @has_moved_on) = (true, false)
  end
}

fn Walk.words_end(self, lexer: Lexer, token: Token) -> Size? {
  claim if lexer.has_read(token) and interruptions.is_ruled_out(lexer, token.seen(), @has_comma) {
    result is none
  }

  if token.role is :ordinary
      and not @has_moved_on
      and interruptions.word_at(lexer, token) is some(word)
      and (word.sequel is not :number or @is_after_joint())
      and @may_go_on(word.sequel, @is_after_conjunction()) {
    return word.end
  }

  if not @has_comma { return none }
  clause = try interruptions.clause_at(lexer, token.start)
  if @may_go_on(clause.sequel, @is_comma_joined_on) { clause.end } else { none }
}

// After "et", a link starts another part of the sentence, as in "… et, en outre, du code civil".
fn Walk.may_go_on(self, sequel: Sequel, is_joined_on: Bool) -> Bool {
  match sequel {
    :owner => not is_joined_on
    :number => @takes_many or is_joined_on
    :joint => @takes_many
  }
}

inline fn doubt_about_list(keyword: Role, items: [Item]) -> Doubt? {
  last = items.last() else return :odd_number
  if last.is_range() or last.is_struck { return none }

  // Part of the list wasn't understood, as in "articles 12 (2°) et 15".
  if keyword is :plural and items.size == 1 { return :unclear_list }

  // The list may have ended sooner, as in "articles 12 et 13, 3 exemplaires".
  if last.joint is :comma and items.any(item => item.joint is :also | :otherwise) {
    return :unclear_list
  }

  none
}

fn Walk.doubt_about(self, lexer: Lexer, token: Token, is_attached: Bool) -> Doubt? {
  is_next = @passed == 0
  match token.role {
    :initials if not is_attached and is_short_word(lexer, token) => none
    :stop if is_next and @takes_many and is_semicolon_in_list(lexer, token) => :unclear_list
    :initials | :latin | :unit | :suffix if is_next => :odd_number         // 8 A, 2e or 8 bis ter
    :dash | :ordinary if is_next and is_attached => :odd_number            // 8-A or 8abc
    :latin | :suffix if @passed == 1 and @is_after_joint() => :odd_number  // 8 bis et ter
    :through if @may_start_range() and is_before_one_article(lexer, token) => :spelled_range
    :number | :figure if @could_be_article(lexer, token) => :unclear_list
    :stop | :open_square if not is_next and @could_open_article(lexer, token) => :unclear_list
    else => none
  }
}

// As in "8 (bis)", "8ᵇⁱˢ" and "8 bis et *ter*".
fn Walk.may_take_suffix(self, token: Token) -> Bool {
  token.role is :stop | :ordinary | :aside | :open_round | :open_square
    and (@passed == 0 or (@passed == 1 and @is_after_joint()))
}

// After a joint, "à" goes on with a list, as in "à l'article 12, à l'article 15 et à l'article 20".
fn Walk.may_start_range(self) -> Bool {
  not (@is_after_joint() or @has_moved_on or @has_skipped_words)
}

fn is_before_one_article(lexer: Lexer, through: Token) -> Bool {
  next = lexer.after(through)
  keyword = if next.role is :determiner { lexer.after(next) } else { next }
  keyword.role is :singular | :abbreviation
}

// "a" and "y" are words in "a pour objet" and "y pourvoit", and not parts of a label.
pub fn is_short_word(lexer: Lexer, token: Token) -> Bool {
  lexer.text[token.start..token.end] is ['a' | 'y']
    and lexer.after(token).role is :ordinary | :determiner
}

// As in "articles 12, 13 ; 14", but not before a numbered paragraph on the next line, or "2°".
fn is_semicolon_in_list(lexer: Lexer, token: Token) -> Bool {
  if lexer.text[token.start..token.end] is not [';'] { return false }
  next = lexer.token_at(lexer.spaces_end(token.end))
  next.role is :number and lexer.after(next).role is not :unit
}

// Whether a number that the list didn't take could still have been meant as one of its items.
fn Walk.could_be_article(self, lexer: Lexer, number: Token) -> Bool {
  end = lexer.ordinal_end(number)
  follower = lexer.token_after(end).role
  if follower is :aside and end > number.end and @previous == :comma { return false }  // 1er alinéa
  if follower is :unit {
    return @passed == 1 and @is_list_open and @previous is some(:also | :otherwise)
  }

  if @previous is some(:aside | :open_round) { return false }
  if @has_skipped_words and @is_joined_on { return true }  // 12 ou, selon le cas, 13
  @passed <= 1 or (@takes_many and (@is_after_joint() or @previous is some(:dash | :initials)))
}

// Likewise for one behind marks, as in "articles 3, 8 et « 12 »".
fn Walk.could_open_article(self, lexer: Lexer, mark: Token) -> Bool {
  claim mark.role is :number | :figure or marks.may_open(lexer.text, mark.start) or not result

  number = marks.inner_token(lexer, mark)
  number.role is :number | :figure and @could_be_article(lexer, number)
}

// Whether a token that starts a line may be the mark of an enumeration's next item, as in "- de
// l'article 12" above "- du code civil".
fn Walk.may_be_next_item(self, token: Token) -> Bool {
  is_awaited =
    @previous == :aside or @is_after_conjunction() or (@has_point and @previous == :comma)
  token.role is :dash | :number | :figure | :initials | :open_round and not is_awaited
}

// A "b)" with no lead may instead be the next item of "a) de l'article 12, b) du code civil", or
// the end of "(a et b)".
fn Walk.is_surely_point(self, lexer: Lexer, point: Point, starts_line: Bool) -> Bool {
  if point.has_lead { return true }
  if @has_point and (not starts_line or @is_after_conjunction()) { return true }

  follower = corrected(lexer, lexer.token_after(point.end)).role
  not @is_in_brackets and follower is :comma | :also | :otherwise | :through
}

// Whether a bracket is open at `from`, and is left for the ")" before `end` to close, as in "le
// taux (voir l'article 12, point b) du règlement".
fn closes_bracket(lexer: Lexer, from: Size, end: Size) -> Bool {
  if not is_bracket_open(lexer.text, from) { return false }

  var depth = 0, token = lexer.token_after(end)
  while not ends_sentence(lexer, token) {
    match token.role {
      :open_round => depth += 1
      :close_round if depth == 0 => return false
      :close_round => depth -= 1
      // A reference in brackets of its own is left to do its own search.
      else => if depth > 0 and token.role.is_keyword() { return true }
    }

    token = lexer.after(token)
  }

  lexer.after(token).role is not :close_round
}

fn is_bracket_open(text: [u8], at: Size) -> Bool {
  before = text[..at].last_items(citation_bytes)
  before.find_last('(') is some(opening) and not before[opening..].has(')')
}

// Whether a list's last number may be the next paragraph's own, as in "du présent article" or "des
// articles 1 à 5," above "2. Le taux". `start` is that of the keyword.
pub inline fn may_end_in_paragraph(lexer: Lexer, start: Size, items: [Item], next: Token) -> Bool {
  last = items.last() else return false
  last.joint is :leading | :comma
    and lexer.text[start..last.start].has('\n')
    and is_paragraph_number(lexer, start, last, next)
}

fn is_paragraph_number(lexer: Lexer, start: Size, item: Item, next: Token) -> Bool {
  text = lexer.text
  if item.is_range() or not text[gap_start(text, item.start)..item.start].has('\n') { return false }

  // After "l'article", a number is awaited.
  before = text[..gap_start(text, start)]
  if item.joint is :leading
      and ["l'", "l’", "les", "aux", "des"].any(word => before.ends_with_no_case_ascii(word)) {
    return false
  }

  match next.role {
    :dash => true
    :close_round => not is_bracket_open(text, start)
    else => text[next.start..next.end] is ['.'] | [0xc2, 0xb0 | 0xba]
  }
}

// Returns none if the link starts another part of the sentence, as in "… et du tarif".
fn Walk.verdict_at_link(self, target: Role, is_document_in_marks: Bool) -> Verdict? {
  if @is_after_conjunction() { return none }
  is_firm = @is_firm()
  match target {
    :own => @verdict()
    :document | :present => if is_firm and not @is_unsure {
      :other
    } else {
      :doubtful(:unclear_owner)
    }
    else => if is_firm or is_document_in_marks { :doubtful(:unclear_owner) } else { none }
  }
}

// Whether a link here would go with the list.
fn Walk.is_firm(self) -> Bool {
  is_after_bare_comma = @previous == :comma and not @has_aside
  not @has_turned() and not is_after_bare_comma
}

// "12 et 30 % du règlement" has turned to a payment, while "12 et 13-1 du code" is still a list.
fn Walk.has_turned(self) -> Bool {
  @has_moved_on or @has_skipped_words or (@is_joined_on and @doubt is none)
}

fn Walk.pass(edit self, role: Role) {
  match role {
    :determiner | :link | :back_link => @has_moved_on = true
    :close_round if not @is_in_brackets => @has_moved_on = true
    :open_round | :close_round => @is_in_brackets = role is :open_round
    :also | :otherwise | :through if @passed == 0 => @is_joined_on = true
    :comma => (@has_comma, @is_comma_joined_on) = (true, @is_after_conjunction())
    :also | :otherwise | :through | :dash => {}
    else => @has_aside = true
  }

  @previous = role
  @passed += 1
}

fn Walk.is_after_conjunction(self) -> Bool { @previous is some(:also | :otherwise | :through) }

fn Walk.is_after_joint(self) -> Bool { @previous == :comma or @is_after_conjunction() }

fn Walk.verdict(self) -> Verdict {
  if @doubt is some(doubt) { :doubtful(doubt) } else { :own }
}

// Looks before the keyword at `start`, for "son article", "ancien article", "ex-article" or
// "code civil (article". What stands before `from` is in another article or title.
pub inline fn doubt_before(lexer: Lexer, from: Size, start: Size) -> Doubt? {
  claim if lexer.is_whole() { result == any_doubt_before(lexer, from, start) }

  if lexer.method is :masks and has_usual_determiner(lexer.text, start) { return none }
  any_doubt_before(lexer, from, start)
}

// Most keywords come straight after one of these, which leave no doubt.
const usual_determiners = [" l'", " l’", " L'", " L’", " aux ", " les ", " des ", " Les "].map(
  word => (concat([List.filled(8 - word.size, u8(0)), word]).load_le64(0), 64 - 8 * word.size)
)

inline fn has_usual_determiner(text: [u8], start: Size) -> Bool {
  claim if result { follows_elision(text, start) or follows_plural(text, start) }

  if start < 8 { return false }
  before = text.load_le64(start - 8)
  var is_found = false
  for (bytes, unused_bits) in usual_determiners { is_found |= (before ^ bytes) >> unused_bits == 0 }
  is_found
}

fn any_doubt_before(lexer: Lexer, from: Size, start: Size) -> Doubt? {
  claim if lexer.is_whole()
      and (follows_elision(lexer.text, start) or follows_plural(lexer.text, start)) {
    result is none
  }

  end = gap_start(lexer.text, start)
  prove if follows_plural(lexer.text, start) {
    start_of_word(lexer.text, start - 1) == start - 4
      and token_of(lexer.text, lexer.wording, start - 4).role is not :possessive | :vague
  } by {
    plural_casts_no_doubt(lexer.text, lexer.wording, start)
  }

  if is_bare(lexer, end) and follows_name(lexer, from, end, start) { return :unclear_owner }
  if follows_ex(lexer, end) { return :vague }

  word_end = if end == start { emphasis_start(lexer.text, end) } else { end }
  word = word_start(lexer, word_end) else return none
  match lexer.token_at(word).role {
    :possessive => :unclear_owner
    :vague => :vague
    else => none
  }
}

// Goes back over any emphasis that opens at `end`, and over the spaces before that.
fn emphasis_start(text: [u8], end: Size) -> Size {
  claim if follows_elision(text, end) { result == end }

  gap_start(
    text,
    text[..end].find_last_where(byte => byte is not '*' | '_').map(at => at + 1) else 0,
  )
}

// Whether the word "ex" stands before `end`, with only hyphens, emphasis and spaces between.
fn follows_ex(lexer: Lexer, end: Size) -> Bool {
  claim if follows_elision(lexer.text, end) or follows_plural(lexer.text, end + 1) { not result }

  var at = end
  loop {
    match lexer.text[..at] {
      [.., '-' | '*' | '_'] => at = gap_start(lexer.text, at - 1)
      [.., 0xe2, 0x80, 0x90..=0x94] => at = gap_start(lexer.text, at - 3)
      [.., 'e' | 'E', 'x' | 'X'] => return not lexer.is_letter_before(at - 2)
      else => return false
    }
  }
}

// A keyword is bare unless it comes straight after one of these, or after l' or d'.
const determiners: List<Text> = [
  "les", "aux", "des", "le", "la", "au", "du", "un", "une", "ce", "cet", "cette", "ces", "ledit",
  "ladite", "lesdits", "lesdites", "audit", "auxdits", "auxdites", "dudit", "desdits", "desdites",
  "présent", "présente", "présents", "présentes",
]

// `end` is where the spaces before the keyword start.
pub fn is_bare(lexer: Lexer, end: Size) -> Bool {
  claim if follows_elision(lexer.text, end) or follows_plural(lexer.text, end + 1) { not result }

  before = lexer.text[..end]
  elided = before.strip_suffix("'") else before.strip_suffix("’")
  word_end = elided?.size else end
  word = before[(word_start(lexer, word_end) else return true)..word_end]
  if elided is not none { return word is not ['l' | 'L' | 'd' | 'D'] }

  // The end of "directive 2006/112/CE" isn't "ce".
  word is ['C', 'E'] or not determiners.any(known => word.equals_no_case_ascii(known))
}

// Returns where the word that ends at `end` starts, if one does.
pub fn word_start(lexer: Lexer, end: Size) -> Size? {
  claim (result else end) == start_of_word(lexer.text, end), result != end

  var at = end
  while lexer.is_letter_before(at) {
    invariant at <= end, start_of_word(lexer.text, at) == start_of_word(lexer.text, end)

    at -= if lexer.text[at - 1] < 0x80 { 1 } else { 2 }
  }

  if at < end { at } else { none }
}

// The kinds of document, such as "code", whose latest mention in an article was of another one.
pub type Mentions { read_to: Size, others: Set<List<u8>> = Set() }

pub fn Mentions.new(from: Size) -> Mentions { Mentions { read_to: from } }

// Whether "du même code" recalls another document, and not "le présent code". Each call has to be
// for a later noun than the last.
pub fn Mentions.recalls_other(edit self, lexer: Lexer, noun: Token) -> Bool {
  var previous = Role.stop, token = lexer.token_after(@read_to)
  while token.start < noun.start {
    if token.role is :own | :document and previous is not :back_link {
      name = lexer.text[token.start..token.end].lower_ascii()
      if token.role is :own or previous is :own {
        @others.retain(other => not name.starts_with(other))
      } else {
        _ = @others.add(name)
      }
    }

    previous = token.role
    token = lexer.after(token)
  }

  @read_to = noun.end
  @others.has(lexer.text[noun.start..noun.end].lower_ascii())
}
