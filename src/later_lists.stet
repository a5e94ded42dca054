// Finds a list of ours that shares its keyword with another document's, as the 13 of "articles 15
// du code civil et 13 du présent code" does.
import masks
import ./context
import ./lexer { Lexer, Token }
import ./links
import ./lists { Item }
import ./marks
import ./numerals
import ./odd_numbers
import ./search { case_bit }
import ./sentences { ends_sentence, gap_start, is_art_itself }

// How far from the end of the first list a later one may start.
pub const reach_bytes = 200

// Returns where such a list starts. `from` is the end of any item of the first list.
pub simd fn find_ours(lexer: Lexer, from: Size) -> Size? {
  first_end = list_end(lexer, from)
  to = min(first_end + reach_bytes + 1, lexer.text.size)
  if may_have_list(lexer, from, to) { search_tokens(lexer, from, first_end, to) } else { none }
}

// False only if no number in `from..to` follows a joint. A plain scan has no window, and so reads
// every token.
inline fn may_have_list(lexer: Lexer, from: Size, to: Size) -> Bool {
  for at in from..to by 64 {
    block = lexer.window_at(at - 1, 68) else return true
    var starts = masks.bitmask_x64(k => (block[k] -% '0' > 9) & (block[k + 1] -% '0' <= 9))
      | masks.bitmask_x64(k => {
        ((block[k + 1] | case_bit) == 'p') & ((block[k + 4] | case_bit) == 'm')  // "premier"
      })

    while starts != 0 {
      start = at + masks.first_set_bit(starts)
      if start >= to { return false }
      if may_end_in_joint(lexer.text[..gap_start(lexer.text, start)]) { return true }
      starts = masks.clear_first_set_bit(starts)
    }
  }

  false
}

// One may also be behind the marks that open a number.
inline fn may_end_in_joint(text: [u8]) -> Bool {
  text is [.., ',' | '*' | '_' | '[' | 0xab]
    | [.., 'e' | 'E', 't' | 'T']
    | [.., 'o' | 'O', 'u' | 'U']
}

simd fn search_tokens(lexer: Lexer, from: Size, first_end: Size, to: Size) -> Size? {
  var token = lexer.token_after(from), follows_joint = false
  while token.start < to and not ends_search(lexer, token) {
    if follows_joint and starts_list(lexer, token, to) {
      if is_ours(lexer, token) { return token.start }

      // The rest of the first list leads to the same place.
      if token.start < first_end {
        (token, follows_joint) = (lexer.token_after(first_end), false)
        continue
      }
    }

    is_blank_line = lexer.text[token.start] is '\r' | '\n'
    if not is_blank_line { follows_joint = is_joint(lexer, token) }
    token = lexer.after(token)
  }

  none
}

inline fn ends_search(lexer: Lexer, token: Token) -> Bool {
  if not token.role.is_keyword() { return ends_sentence(lexer, token) }
  not is_art_itself(lexer, token) or ends_sentence(lexer, Token { ..token, start: token.end - 1 })
}

inline fn is_joint(lexer: Lexer, token: Token) -> Bool {
  token.role is :comma | :also
    or (token.role is :otherwise and lexer.text[..token.end].ends_with_no_case_ascii("ou"))
}

fn starts_list(lexer: Lexer, token: Token, to: Size) -> Bool {
  number = marks.inner_token(lexer, token)
  number.start < to and is_article_number(lexer, number)
}

// A quantity or a date isn't one.
fn is_article_number(lexer: Lexer, token: Token) -> Bool {
  token.role is :number | :figure | :first
    and lexer.token_after(lexer.ordinal_end(token)).role is not :unit
}

fn is_ours(lexer: Lexer, first: Token) -> Bool {
  var items = List<Item>()
  _ = lists.read_list(lexer, :abbreviation, first, edit items)
  end = items.last()?.end else odd_numbers.number_end(lexer, marks.inner_token(lexer, first).end)
  tail = context.read_tail(lexer, :abbreviation, items, end, lexer.token_after(end))
  tail.naming is some(naming)
    and not naming.has_turned
    and links.leads_to_rulebook(lexer, lexer.token_at(naming.start))
}

// Returns where a list ends that has been read up to `from`. It may have any document's labels.
pub inline fn list_end(lexer: Lexer, from: Size) -> Size {
  var end = from
  loop {
    joint = lexer.token_after(end)
    next = if joint.role is :through {
      lexer.after(joint)
    } else {
      lists.read_joint(lexer, joint)?.1
    }

    end = label_end(lexer, next else return end) else return end
  }
}

const letter_marks = ascii_set(".*")

// Returns where a label such as "12-1", "L. 80 A", "R*. 196-1" or "XIII" ends, if this token starts
// one.
pub fn label_end(lexer: Lexer, first: Token) -> Size? {
  start = marks.inner_token(lexer, first)
  if is_article_number(lexer, start) { return suffixes_end(lexer, start) }
  spelling = lexer.text[start.start..start.end]
  if start.role is not :initials or spelling is ['a' | 'y'] { return none }

  var token = start
  while token.role is :initials {
    end = lexer.text.skip(token.end, letter_marks)

    // An unlisted period ends the sentence if it ends the line.
    has_period = lexer.text[token.end..end].has('.')
    token = lexer.token_at(if has_period { lexer.spaces_end(end) } else { lexer.gap_end(end) })
  }

  if token.role is :number | :figure { return suffixes_end(lexer, token) }
  if numerals.is_roman(spelling) { suffixes_end(lexer, start) } else { none }
}

fn suffixes_end(lexer: Lexer, number: Token) -> Size {
  var end = lexer.ordinal_end(number)
  loop {
    next = lexer.token_after(end)
    is_lettered = next.role is :initials | :unit  // "E" is a unit, as in "2e".
      and lexer.text[next.start..next.end] is ['A'..='Z'] | ['A'..='Z', 'A'..='Z']
    if next.role is not :suffix and not is_lettered { return end }
    end = next.end
  }
}
