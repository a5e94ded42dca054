// Why each way of reading a token gives the one that `reading` defines.
part of lexer

proof fn spaces_are_cut_whole(text: [u8], whole: [u8], from: Int) {
  require has_whole_characters(text), text.is_prefix_of(whole), 0 <= from <= text.size
  claim min(end_of_spaces(whole, from), text.size) == end_of_spaces(text, from)
  decreases text.size - from

  if from < text.size {
    prove space_size(whole, from) == space_size(text, from)
    if space_size(text, from) > 0 {
      spaces_are_cut_whole(text, whole, from + space_size(text, from))
    }
  }
}
