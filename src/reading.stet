// How a text is read, a byte at a time. All of this is for claims, which hold both scans to it.

// The byte at a place, or 0 outside the text.
pub spec fn byte_at(text: [u8], at: Int) -> u8 { text.get(at) else 0 }

pub spec fn letter_at(text: [u8], at: Int) -> Bool {
  match byte_at(text, at) {
    'a'..='z' | 'A'..='Z' => true
    0xc3 => at + 1 < text.size and text[at + 1] is not 0x97 | 0xb7
    0xc4 | 0xc5 | 0xcc => at + 1 < text.size
    else => false
  }
}
