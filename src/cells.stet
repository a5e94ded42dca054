// Short parts of a text, as in the table's cells. The text around a cell lets masks test it whole.
import masks

// It's `text[from..to]`.
pub data Cell { text: [u8], from: Size, to: Size }

pub fn Cell.new(text: [u8]) -> Cell { Cell { text, from: 0, to: text.size } }

pub inline fn Cell.bytes(self) -> [u8] { @text[@from..@to] }

// How many bytes two cells start with that are the same.
pub inline fn Cell.common_size(self, other: Cell) -> Size {
  if @from + 32 <= @text.size and other.from + 32 <= other.text.size {
    (a, b) = (@text[@from..@from + 32], other.text[other.from..other.from + 32])
    differences = masks.bitmask_x32(k => a[k] != b[k])
    if differences != 0 {
      return min(differences.trailing_zeros(), min(@to - @from, other.to - other.from))
    }
  }

  @bytes().common_prefix(other.bytes()).size
}

const separators = ascii_set("\t\r\n")

pub inline fn Cell.has_separator(self) -> Bool {
  if @to - @from < 64 and @from + 64 <= @text.size {
    block = @text[@from..@from + 64]
    if masks.first_set_bit(masks.bitmask_x64(k => block[k] <= '\r')) >= @to - @from { return false }
  }

  @bytes().find_in(separators) is not none
}

pub fn Cell.on_one_line(self) -> List<u8> {
  if not @has_separator() { return copy @bytes() }
  @bytes().utf8_lossy().words().list().join(" ").into_bytes()
}

pub inline fn Cell.count_lines(self) -> Int {
  if @to + 64 > @text.size { return @bytes().count(byte => byte == '\n') }
  var count = 0, at = @from
  loop {
    block = @text[at..at + 64]
    breaks = masks.bitmask_x64(k => block[k] == '\n')
    if @to - at < 64 {
      return count + (breaks & ((u64(1) << (@to - at)) - 1)).count_ones()
    }

    count += breaks.count_ones()
    at += 64
  }
}
