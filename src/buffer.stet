// Bytes that are built up from many short pieces. There's always room past their end, so a piece
// can be copied in whole blocks, with few branches on its size.

pub type Buffer { room: List<u8>, pub readonly size: Size = 0 }

const block = 32

pub fn Buffer.new(expected_size: Size = 0) -> Buffer {
  Buffer { room: List.filled(expected_size + block, u8(0)) }
}

pub inline fn Buffer.bytes(self) -> [u8] { @room[..@size] }

// The bytes, and after them some that mean nothing.
pub inline fn Buffer.with_room(self) -> [u8] { @room }

pub inline fn Buffer.truncate(edit self, size: Size) { @size = min(@size, size) }

inline fn Buffer.make_room(edit self, more: Size) {
  if @size + more + block > @room.size { @grow(more) }
}

fn Buffer.grow(edit self, more: Size) { @room.grow_to(@size + more + block + @room.size / 2, 0) }

pub inline fn Buffer.push(edit self, byte: u8) {
  if @size == @room.size { @grow(1) }
  @room[@size] = byte
  @size += 1
}

pub inline fn Buffer.extend(edit self, more: [u8]) {
  @make_room(more.size)
  @room[@size..@size + more.size].copy_from(more)
  @size += more.size
}

// Adds `text[from..to]`, and is quickest if the text goes on for a block past that.
pub inline fn Buffer.extend_from(edit self, text: [u8], from: Size, to: Size) {
  require from <= to

  if to + block > text.size { return @extend(text[from..to]) }
  size = to - from
  @make_room(size)
  source = text[from..to + block]
  edit target = @room[@size..@size + size + block]
  var at: Size = 0
  loop {
    target[at..at + block].copy_from(source[at..at + block])
    at += block
    if at >= size { break }
  }

  @size += size
}

// Adds a number that isn't negative, in decimal.
pub inline fn Buffer.add_number(edit self, number: Int) {
  if not 0 < number < 100_000_000 { return @extend("{number}") }

  // It's split into fours, pairs and then digits, which stand side by side in a word.
  fours = u64(number / 10_000) | (u64(number % 10_000) << 32)
  hundreds = ((fours *% 10_486) >> 20) & 0x0000_007f_0000_007f
  pairs = hundreds | ((fours -% (hundreds *% 100)) <<% 16)
  tens = ((pairs *% 103) >> 10) & 0x000f_000f_000f_000f
  digits = tens | ((pairs -% (tens *% 10)) <<% 8)
  zeros = min(digits.trailing_zeros() / 8, 7)
  @add_word((digits | 0x3030_3030_3030_3030) >> (8 * zeros), 8 - zeros)
}

// Adds the first `size` bytes of a word, from the lowest.
pub inline fn Buffer.add_word(edit self, word: u64, size: Size) {
  require size <= 8

  if @size + 8 > @room.size { @grow(8) }
  @room.store_le64(@size, word)
  @size += size
}
