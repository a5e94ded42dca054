// Bytes that are built up from many short pieces. There's always room past their end, so a piece
// can be copied in whole blocks, with few branches on its size.
import ./digits { bytes_of }

pub type Buffer { room: List<u8>, pub readonly size: Size = 0 }
  claim @size <= @room.size

pub spec fn Buffer.held(self) -> [u8] {
  claim result.size == @size

  @room[..@size]
}

const block = 32

pub fn Buffer.new(expected_size: Size = 0) -> Buffer {
  claim result.size == 0

  Buffer { room: List.filled(expected_size + block, u8(0)) }
}

pub inline fn Buffer.bytes(self) -> [u8] {
  claim result == @held()

  @room[..@size]
}

// The bytes, and after them some that mean nothing.
pub inline fn Buffer.with_room(self) -> [u8] { @room }

pub inline fn Buffer.truncate(edit self, size: Size) {
  claim @held() == (old self).held()[..min(old @size, size)]

  @size = min(@size, size)
}

inline fn Buffer.make_room(edit self, more: Size) {
  if @size + more + block > @room.size { @grow(more) }
}

fn Buffer.grow(edit self, more: Size) { @room.grow_to(@size + more + block + @room.size / 2, 0) }

pub inline fn Buffer.push(edit self, byte: u8) {
  claim @held() == (old self).held() + [byte]

  if @size == @room.size { @grow(1) }
  @room[@size] = byte
  @size += 1
}

pub inline fn Buffer.extend(edit self, more: [u8]) {
  claim @held() == (old self).held() + more

  @make_room(more.size)
  @room[@size..@size + more.size].copy_from(more)
  @size += more.size
}

// Adds `text[from..to]`, and is quickest if the text goes on for a block past that.
pub inline fn Buffer.extend_from(edit self, text: [u8], from: Size, to: Size) {
  require from <= to
  claim to <= text.size, @held() == (old self).held() + text[from..to]

  if to + block > text.size { return @extend(text[from..to]) }
  size = to - from
  @make_room(size)
  source = text[from..to + block]
  edit target = @room[@size..@size + size + block]
  var at: Size = 0
  loop {
    target[at..at + block].copy_from(source[at..at + block])
    at += block
    if at >= size { break }
  }

  @size += size
}

// Adds a number that isn't negative, in decimal.
pub inline fn Buffer.add_number(edit self, number: Int) {
  claim @held() == (old self).held() + signed_decimal(number)

  if not 0 < number < 100_000_000 { return @extend("{number}") }
  (word, size) = digits.short_decimal(number)
  @add_word(word, size)
}

// Adds the first `size` bytes of a word, from the lowest.
pub inline fn Buffer.add_word(edit self, word: u64, size: Size) {
  require size <= 8
  claim @held() == (old self).held() + bytes_of(word)[..size]

  if @size + 8 > @room.size { @grow(8) }
  @room.store_le64(@size, word)
  @size += size
}
