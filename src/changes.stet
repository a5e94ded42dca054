// The table of changes, with tabs between its columns. It's printed only once the text is saved, so
// its rows wait in a packed form.
import ./labels { Label }
import ./rewrite { Flag }

pub const header = "old line\tnew line\tchange\tbefore\tafter\tnote\n"

pub type Change = inserted | moved | renumbered | removed | rewritten | flagged

// A row starts with its change, the steps from the last row's lines, and any flag. An article's row
// then has two labels. A reference's has its old text, and what differs in the new.
pub type Rows {
  bytes: List<u8> = [],
  flags: List<Flag> = [],
  last: Lines = Lines { old_line: 0, new_line: 0 },
}

// The old line of an inserted article is ignored, and so is the new line of a removed one.
pub data Lines { old_line: Int, new_line: Int }

// The bits of a row's first byte, above its change.
const has_own_step: u8 = 0x08  // The new line has moved on by more or less than the old one.
const has_stem: u8 = 0x10      // The old text starts with `stem`, which is left out.
const stem = "article"

pub fn Rows.new() -> Rows { Rows {} }

// Gives back the room for more rows.
pub fn Rows.shrink(edit self) { @bytes = copy @bytes[..] }

pub fn Rows.add_article(edit self, change: Change, lines: Lines, before: Label, after: Label) {
  @start_row(u8(Int(change)), lines)
  for label in [before, after] {
    put_number(edit @bytes, label.number)
    @bytes.push(label.rank)
  }
}

// Neither text may have a tab or a line break.
pub inline fn Rows.add_reference(edit self, lines: Lines, before: [u8], after: [u8], flag: Flag?) {
  change: Change = if flag is none { :rewritten } else { :flagged }
  stem_size = if before.starts_with(stem) { stem.size } else { 0 }
  @start_row(u8(Int(change)) | (if stem_size > 0 { has_stem } else { 0 }), lines)
  if flag is some(reason) { put_number(edit @bytes, @index_of(reason)) }
  common = before.common_prefix(after).size
  put_bytes(edit @bytes, before[stem_size..])
  put_number(edit @bytes, common)
  put_bytes(edit @bytes, after[common..])
}

inline fn Rows.start_row(edit self, first_byte: u8, lines: Lines) {
  old_step = lines.old_line - @last.old_line
  new_step = lines.new_line - @last.new_line
  @bytes.push(if new_step == old_step { first_byte } else { first_byte | has_own_step })
  put_step(edit @bytes, old_step)
  if new_step != old_step { put_step(edit @bytes, new_step) }
  @last = lines
}

// Flags that name a label may all differ, so only the first few are searched.
fn Rows.index_of(edit self, flag: Flag) -> Size {
  if @flags.first_items(12).find(flag) is some(index) { return index }
  @flags.push(flag)
  @flags.size - 1
}

// Returns the rows as they're printed, with `lines_above` added to each new line.
pub fn Rows.text(self, lines_above: Int) -> List<u8> {
  notes = @flags.map(flag => flag.note())
  var reader = Reader { bytes: @bytes }, old_line = 0, new_line = lines_above, text = List<u8>()
  text.reserve(4 * @bytes.size)
  while reader.at < @bytes.size {
    first_byte = reader.byte()
    change = Change.all[first_byte % has_own_step]
    old_step = reader.step()
    old_line += old_step
    new_line += if first_byte & has_own_step != 0 { reader.step() } else { old_step }
    if change is not :inserted { text.extend_number(old_line, 10) }
    text.push('\t')
    if change is not :removed { text.extend_number(new_line, 10) }
    text.push('\t')
    text.extend(change.name)
    text.push('\t')
    note: Str = if change is :flagged { notes[reader.number()] } else { "" }
    if change is :rewritten | :flagged {
      add_reference_cells(edit reader, first_byte & has_stem != 0, edit text)
    } else {
      add_label_cell(reader.label(), change is not :inserted, edit text)
      add_label_cell(reader.label(), change is not :removed, edit text)
    }

    text.extend(note)
    text.push('\n')
  }

  text
}

inline fn add_reference_cells(edit reader: Reader, starts_with_stem: Bool, edit text: List<u8>) {
  start = text.size
  if starts_with_stem { text.extend(stem) }
  reader.copy_bytes(edit text)
  text.push('\t')
  (common, end) = (reader.number(), text.size)
  text.grow_by(common, 0)
  text.copy_items(start, end, common)
  reader.copy_bytes(edit text)
  text.push('\t')
}

inline fn add_label_cell(label: Label, is_shown: Bool, edit text: List<u8>) {
  if is_shown {
    text.extend("article ")
    label.write_bytes(" ", edit text)
  }

  text.push('\t')
}

// Seven bits at a time, from the lowest.
inline fn put_number(edit bytes: List<u8>, number: Int) {
  var rest = number
  while rest >= 0x80 {
    bytes.push(u8(rest & 0x7f) | 0x80)
    rest >>= 7
  }

  bytes.push(u8(rest))
}

// A step may be negative, and has its sign in the lowest bit.
inline fn put_step(edit bytes: List<u8>, step: Int) {
  put_number(edit bytes, 2 * step.abs() + Int(step < 0))
}

inline fn put_bytes(edit bytes: List<u8>, more: [u8]) {
  put_number(edit bytes, more.size)
  bytes.extend(more)
}

type Reader { bytes: [u8], at: Size = 0 }

inline fn Reader.byte(edit self) -> u8 {
  @at += 1
  @bytes[@at - 1]
}

inline fn Reader.number(edit self) -> Int {
  var byte = @byte(), number = Int(byte & 0x7f), shift = 7
  while byte >= 0x80 {
    byte = @byte()
    number |= Int(byte & 0x7f) << shift
    shift += 7
  }

  number
}

inline fn Reader.step(edit self) -> Int {
  number = @number()
  if number & 1 == 0 { number >> 1 } else { -(number >> 1) }
}

inline fn Reader.label(edit self) -> Label {
  number = @number()
  Label { number, rank: @byte() }
}

inline fn Reader.copy_bytes(edit self, edit text: List<u8>) {
  size = @number()
  text.extend(@bytes[@at..@at + size])
  @at += size
}
