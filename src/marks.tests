import ./odd_numbers
import ./samples { french }

// Returns those of the characters that a place passes, when a letter follows them.
fn passed_by(end_of: fn(Lexer) -> Size?) -> Text {
  all = "*_`~^#>()[]«»“”\"'‹›‘’„¹⁴\u{2003}\u{200b}\u{c}\u{feff}<&a1,"
  all.char_list()
    .map(character => "{character}")
    .filter(one => end_of(Lexer("{one}x", french, :plain)) == one.size)
    .join("")
}

test "each place passes its own set of marks" {
  expect passed_by(lexer => opening_end(lexer.text, 0)) == "*_«"
  expect passed_by(lexer => closing_end(lexer, 0)) == "*_`~^]»"
  expect passed_by(lexer => pre_suffix_end(lexer, 0)) == "*_`~^([]«»“”\"¹⁴\u{2003}\u{200b}"
  expect passed_by(lexer => pre_link_end(lexer, 0)) == "*_`]»”\"¹⁴\u{2003}\u{200b}"
  expect passed_by(lexer => pre_name_end(lexer, 0)) == "*_`~>[«“\"'‹‘„"
  expect passed_by(lexer => decoration_end(lexer, 0)) == "*_#\u{2003}\u{200b}\u{c}\u{feff}"
}

test "a star between spaces opens no number or suffix, and hides no link" {
  lexer = Lexer("12 * 3", french, :plain)
  expect opening_end(lexer.text, 3) == 3
  expect pre_suffix_end(lexer, 3) is none and pre_link_end(lexer, 3) is none
}

test "the filters on first bytes let through each mark of the table" {
  for code in 0..0x1_0000 {
    text = "{Char.of(u32(code)) else continue}"
    if mark_end(text, 0, mark => mark.opening) is not none { expect may_open(text, 0) }
    if mark_end(text, 0, mark => mark.suffix) is not none {
      expect odd_numbers.may_be_suffix(text, 0, text.size)
    }
  }
}
