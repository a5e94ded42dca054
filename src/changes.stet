// The table of changes, with tabs between its columns.

pub type Change = inserted | moved | renumbered | removed | rewritten | flagged

pub data Row {
  old_line: Int?,
  new_line: Int?,
  change: Change,
  before: Str = "",
  after: Str = "",
  note: Str = "",
}

pub type Table {
  pub readonly text: Text = "old line\tnew line\tchange\tbefore\tafter\tnote\n",
  pub readonly rewritten: Int = 0,
  pub readonly flagged: Int = 0,
}

pub fn Table.new() -> Table { Table {} }

pub fn Table.add(edit self, row: Row) {
  if row.change is :rewritten { @rewritten += 1 }
  if row.change is :flagged { @flagged += 1 }
  for line in [row.old_line, row.new_line] {
    if line is some(number) { @text.add_int(number) }
    @text.push('\t')
  }

  @text.add(row.change.name)
  for cell in [row.before, row.after, row.note] {
    @text.push('\t')
    add_on_one_line(cell, edit @text)
  }

  @text.push('\n')
}

const separators = ascii_set("\t\r\n")

fn add_on_one_line(cell: Str, edit text: Text) {
  text.add(if cell.find_in(separators) is none { cell } else { cell.words().list().join(" ") })
}
