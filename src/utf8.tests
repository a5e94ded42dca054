test "every kind of sequence is judged as it should be, wherever a block ends" {
  edges: List<u8> = [0x41, 0x7f, 0x80, 0x9f, 0xa0, 0xbf, 0xc0, 0xc2]
  leads: List<u8> = [0x80, 0xc1, 0xc2, 0xdf, 0xe0, 0xe1, 0xec, 0xed, 0xef, 0xf0, 0xf5]
  (before, after) = (".".repeat(each(0, 61, 62, 63)), ".".repeat(each(0, 70)))
  for lead in leads {
    for second in edges {
      for third in edges {
        text = concat([before, [lead, second, third], after])
        expect is_valid(text) == plain_is_valid(text)
      }
    }
  }
}

test "text with one byte changed is judged as it should be" (noise: Text, at: u8, byte: u8) {
  var text = (noise + "l’œuvre à 5 €, ".repeat(12)).into_bytes()
  expect is_valid(text)
  text[Int(at) % text.size] = byte
  expect is_valid(text) == plain_is_valid(text)
}
