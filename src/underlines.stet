// Finds Markdown's other kind of title, which has a line of "===" or "---" under it.
import ./lexer { Lexer }
import ./outline { byte_order_mark }
import ./sentences { gap_start }

// False only if the line that has this head is no underline.
pub inline fn may_start(head: u64) -> Bool {
  three = head & 0xff_ffff
  (three == '=' * 0x01_0101) | (three == '-' * 0x01_0101)
}

// Returns how many "#" the line `start..end` counts as having. The lexer's text has to hold its
// neighbors, and stands at `offset` in the whole.
pub fn depth_of(lexer: Lexer, start: Size, end: Size, offset: Size) -> Size {
  text = lexer.text
  if end == text.size or not may_start(lexer.head_at(end + 1)) { return 0 }
  below = trimmed(text[end + 1..].cut('\n').0)
  if below.size < 3 or below.any(byte => byte != below[0]) { return 0 }

  line = text[start..end]
  if trimmed(line).ends_with(".") or line.has('\t') or line.contains("  ") { return 0 }
  above_end = gap_start(text, start)
  is_first = offset == 0 and (above_end == 0 or text[..above_end] == byte_order_mark.bytes)
  if not is_first and text[above_end..start].count(byte => byte == '\n') < 2 { return 0 }
  if below[0] == '=' { 1 } else { 2 }
}

fn trimmed(line: [u8]) -> [u8] { line[..gap_start(line, line.size)] }

// Whether a text that's cut from a longer one may have lost the start of a blank line above `from`.
// What's left of a character doesn't say that the line has words.
pub fn may_lack_above(text: [u8], from: Size) -> Bool {
  gap_start(text, from) < 3 and not text[..from - 1].has('\n')
}

// Likewise for the end of an underline that starts at `to`.
pub fn may_lack_below(text: [u8], to: Size) -> Bool {
  text[to..] is ['=' | '-', ..] and not text[to..].has('\n')
}
