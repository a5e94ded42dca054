// The table of changes, with tabs between its columns. It's printed only once the text is saved, so
// its rows wait in a packed form.
import ./buffer { Buffer }
import ./cells { Cell }
import ./labels { Label }
import ./rewrite { Flag }

pub const header = "old line\tnew line\tchange\tbefore\tafter\tnote\n"

pub type Change = inserted | moved | renumbered | removed | rewritten | flagged

// A row starts with its change, the steps from the last row's lines, and any flag. An article's row
// then has two labels. A reference's has its old text, and what differs in the new.
pub type Rows {
  packed: Buffer = Buffer(),
  flags: List<Flag> = [],
  last: Lines = Lines { old_line: 0, new_line: 0 },
}

pub type PackedRows { bytes: List<u8>, flags: List<Flag> }

// The old line of an inserted article is ignored, and so is the new line of a removed one.
pub data Lines { old_line: Int, new_line: Int }

// The bits of a row's first byte, above its change.
const has_own_step: u8 = 0x08  // The new line has moved on by more or less than the old one.
const has_stem: u8 = 0x10      // The old text starts with `stem`, which is left out.
const stem = "article"
const stem_word = stem.bytes.load_le64_padded()

pub fn Rows.new(expected_size: Size = 0) -> Rows { Rows { packed: Buffer(expected_size) } }

pub fn Rows.finish(self) -> PackedRows {
  PackedRows { bytes: copy @packed.bytes(), flags: copy @flags }
}

pub fn Rows.add_article(edit self, change: Change, lines: Lines, before: Label, after: Label) {
  @start_row(u8(Int(change)), lines)
  put_label(edit @packed, before)
  put_label(edit @packed, after)
}

// `common` is how many bytes the cells start with that are the same. Neither may have a separator.
pub inline fn Rows.add_reference(
  edit self,
  lines: Lines,
  before: Cell,
  after: Cell,
  common: Size,
  flag: Flag?,
) {
  change: Change = if flag is none { :rewritten } else { :flagged }
  starts_with_stem = before.bytes().starts_with(stem)
  @start_row(u8(Int(change)) | (has_stem * u8(starts_with_stem)), lines)
  if flag is some(reason) { put_number(edit @packed, @index_of(reason)) }
  put_bytes(edit @packed, before, stem.size * Int(starts_with_stem))
  put_number(edit @packed, common)
  put_bytes(edit @packed, after, common)
}

inline fn Rows.start_row(edit self, first_byte: u8, lines: Lines) {
  old_step = lines.old_line - @last.old_line
  new_step = lines.new_line - @last.new_line
  @last = lines
  if new_step == old_step and 0 <= old_step < 0x40 {
    return @packed.add_word(u64(first_byte) | (u64(old_step) << 9), 2)
  }

  @packed.push(first_byte | has_own_step)
  put_step(edit @packed, old_step)
  put_step(edit @packed, new_step)
}

// Flags that name a label may all differ, so only the first few are searched.
fn Rows.index_of(edit self, flag: Flag) -> Size {
  if @flags.first_items(12).find(flag) is some(index) { return index }
  @flags.push(flag)
  @flags.size - 1
}

// Each change's cell, with its tabs, at every 32 bytes.
const change_cells =
  Change.all.map(change => "\t{change.name}\t".pad_end(32)).join("") + " ".repeat(32)

// Returns the rows as they're printed, after `lead`, with `lines_above` added to each new line.
pub simd fn PackedRows.text(self, lines_above: Int, lead: [u8] = []) -> Buffer {
  notes = @flags.map(flag => flag.note())
  var reader = Reader { bytes: @bytes }, old_line = 0, new_line = lines_above
  var text = Buffer(3 * @bytes.size)
  while reader.at < @bytes.size {
    first_byte = reader.byte()
    change = Change.all[first_byte % has_own_step]
    old_step = reader.step()
    old_line += old_step
    new_line += if first_byte & has_own_step != 0 { reader.step() } else { old_step }
    if not lead.is_empty() { text.extend(lead) }
    if change is not :inserted { text.add_number(old_line) }
    text.push('\t')
    if change is not :removed { text.add_number(new_line) }
    text.extend_from(change_cells, 32 * Int(change), 32 * Int(change) + change.name.size + 2)
    if change is :rewritten | :flagged {
      flag = if change is :flagged { reader.number() } else { none }
      add_reference_cells(edit reader, first_byte & has_stem != 0, edit text)
      if flag is some(index) { text.extend(notes[index]) }
    } else {
      add_label_cell(reader.label(), change is not :inserted, edit text)
      add_label_cell(reader.label(), change is not :removed, edit text)
    }

    text.push('\n')
  }

  text
}

inline fn add_reference_cells(edit reader: Reader, starts_with_stem: Bool, edit text: Buffer) {
  stem_size = stem.size * Int(starts_with_stem)
  (from, to) = reader.span()
  text.add_word(stem_word, stem_size)
  text.extend_from(reader.bytes, from, to)
  text.push('\t')

  common = reader.number()
  text.add_word(stem_word, min(stem_size, common))
  text.extend_from(reader.bytes, from, from + max(common - stem_size, 0))
  (rest_from, rest_to) = reader.span()
  text.extend_from(reader.bytes, rest_from, rest_to)
  text.push('\t')
}

inline fn add_label_cell(label: Label, is_shown: Bool, edit text: Buffer) {
  if is_shown {
    text.extend("article ")
    label.write_bytes(" ", edit text)
  }

  text.push('\t')
}

// Seven bits at a time, from the lowest.
inline fn put_number(edit packed: Buffer, number: Int) {
  var rest = number
  while rest >= 0x80 {
    packed.push(u8(rest & 0x7f) | 0x80)
    rest >>= 7
  }

  packed.push(u8(rest))
}

// A step may be negative, and has its sign in the lowest bit.
inline fn put_step(edit packed: Buffer, step: Int) {
  put_number(edit packed, 2 * step.abs() + Int(step < 0))
}

inline fn put_label(edit packed: Buffer, label: Label) {
  put_number(edit packed, label.number)
  packed.push(label.rank)
}

inline fn put_bytes(edit packed: Buffer, cell: Cell, left_out: Size) {
  put_number(edit packed, cell.to - cell.from - left_out)
  packed.extend_from(cell.text, cell.from + left_out, cell.to)
}

type Reader { bytes: [u8], at: Size = 0 }

inline fn Reader.byte(edit self) -> u8 {
  @at += 1
  @bytes[@at - 1]
}

inline fn Reader.number(edit self) -> Int {
  var byte = @byte(), number = Int(byte & 0x7f), shift = 7
  while byte >= 0x80 {
    byte = @byte()
    number |= Int(byte & 0x7f) << shift
    shift += 7
  }

  number
}

inline fn Reader.step(edit self) -> Int {
  number = @number()
  if number & 1 == 0 { number >> 1 } else { -(number >> 1) }
}

inline fn Reader.label(edit self) -> Label {
  number = @number()
  Label { number, rank: @byte() }
}

// Passes over what `put_bytes` put, and returns where that starts and ends.
inline fn Reader.span(edit self) -> (Size, Size) {
  size = @number()
  @at += size
  (@at - size, @at)
}
