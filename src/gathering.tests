// Gathers scattered articles, so that generated lists come to have runs, and compares each revision
// that has --ranges with the same one without it.
import sim
import ./all_references
import ./in_memory
import ./labels { Label }
import ./lexer { Lexer }
import ./lists { Item }
import ./moves { Move }
import ./owners { Kind, Reader }
import ./places { with_short_name }
import ./plain_revision { Revision }
import ./references { Found }
import ./samples { any_of }
import ./search { Method }

const words = with_short_name.words

// Rising ones, with a few suffixes and gaps.
fn any_labels(count: Size) -> List<Label> {
  var label = Label { number: 1 }, all = List<Label>()
  for _ in 0..count {
    all.push(label)
    label = match Sim.below(10) {
      7 | 8 => Label { ..label, rank: label.rank + 1 }
      9 => Label { number: label.number + 2 }
      else => Label { number: label.number + 1 }
    }
  }

  all
}

// `sources` are the old labels of the articles that are kept, in their new order.
data Gathering {
  headings: Text,
  all_moves: List<Move>,
  sources: List<Label>,
  new_labels: List<Label>,
}

fn any_gathering() -> Gathering {
  var left = any_labels(12), sources = List<Label>(), moves_text = ""
  headings = left.map(label => "Article {label}\n").join("")
  new_labels = any_labels(11)
  for label in new_labels {
    if not sources.is_empty() and Sim.below(12) == 11 {
      moves_text.add("insert {label}\n")
    } else {
      was = left.remove(if Sim.below(4) == 3 { Sim.below(left.size) } else { 0 })
      sources.push(was)
      moves_text.add("move {was} to {label}\n")
    }
  }

  for label in left { moves_text.add("remove {label}\n") }
  trace(moves_text)
  Gathering { headings, all_moves: moves.parse(moves_text), sources, new_labels }
}

fn any_gap() -> Text {
  if Sim.below(3) < 2 { " " } else { any_of(["", "\u{a0}", "  ", "\t", "\n", "\r\n"]) }
}

// Most of its items come to follow the one before.
fn any_list(sources: [Label]) -> Text {
  var text = "", at = 0
  count = 1 + Sim.below(7)
  for index in 0..count {
    at = if index == 0 or Sim.below(5) == 4 {
      Sim.below(sources.size)
    } else {
      (at + 1) % sources.size
    }

    if index > 0 {
      usual: Text = if index == count - 1 { " et" } else { "," }
      text.add(if Sim.below(6) < 5 { usual } else { any_of([",", "\n,", "ET", ", et", " ou"]) })
    }

    text.add("{any_gap()}{sources[at]}")
    last = min(at + Sim.below(4), sources.size - 1)
    if Sim.below(3) == 2 and sources[at] < sources[last] {
      text.add("{any_gap()}à{any_gap()}{sources[last]}")
      at = last
    }
  }

  text
}

fn any_prose(sources: [Label]) -> Text {
  var text = ""
  for _ in 0..=Sim.below(12) {
    text.add(any_of(["Voir les articles", "Articles", "Art.", "Selon le CDT, art."]))
    text.add(any_list(sources))
    text.add(any_of([
      "", " du CDT", " du CDT", " sont modifiés", ", alinéa 2, du CDT", " du code civil",
    ]))
    text.add(".\n")
  }

  trace(text)
  text
}

fn references_in(text: Str) -> Found {
  all_references.find(Lexer(text, words, :plain), 0, text.size)
}

fn named_by(items: [Item], articles: [Label]) -> List<Label> {
  articles.filter(label => items.any(item => item.first.label <= label <= item.last.label))
}

// Has, in place of each list of ours, the articles that it names and its line breaks.
fn spelled_out(text: Str, articles: [Label]) -> Text {
  found = references_in(text)
  var result = "", done = 0
  for reference in found.references {
    items = found.items_of(reference)
    start = items.first()?.start else continue
    named = named_by(items, articles)
    result.add("{text[done..start]}{named}{"\n".repeat(text[start..reference.end].count("\n"))}")
    done = reference.end
  }

  result + text[done..]
}

fn check_only_lists_differ(short: Revision, long: Revision, articles: [Label]) {
  expect spelled_out(short.text, articles) == spelled_out(long.text, articles)
  expect Revision {
    ..short,
    text: long.text,
    changes: plain_revision.Table { ..short.changes, text: long.changes.text },
  } == long

  (rows, long_rows) = (short.changes.text.lines(), long.changes.text.lines())
  expect rows.size == long_rows.size
  for index, row in rows {
    if row == long_rows[index] { continue }
    (cells, long_cells) = (row.split('\t').list(), long_rows[index].split('\t').list())
    expect cells[..4] == long_cells[..4] and cells[2] == "rewritten" and cells[5] == ""
    expect short.text.words().list().join(" ").contains(cells[4].words().list().join(" "))
  }
}

test "a rulebook's lists are shortened as plainly, and name the same articles" (method: Method) {
  gathering = any_gathering()
  (all_moves, articles) = (gathering.all_moves, gathering.new_labels)

  // A small letter keeps "Art. 3." from being a heading.
  rulebook = any_prose(gathering.sources).replace("Art.", "art.") + gathering.headings
  short = in_memory.revise(rulebook, all_moves, words, method, sim.one_of([40, 10_000]), true)
  expect short == plain_revision.revise(rulebook, all_moves, words, wants_ranges: true)
  check_only_lists_differ(short, in_memory.revise(rulebook, all_moves, words, method), articles)
}

test "a text's lists are shortened alike in any pieces, and keep their meaning" (kind: Kind) {
  gathering = any_gathering()
  (rulebook, all_moves, articles) = (gathering.headings, gathering.all_moves, gathering.new_labels)
  (text, reader) = (any_prose(gathering.sources), with_short_name.of(kind))
  long = in_memory.revise_companion(rulebook, all_moves, reader, text, :masks)
  short = in_memory.revise_companion(rulebook, all_moves, reader, text, :plain, wants_ranges: true)
  expect in_memory.revise_companion(rulebook, all_moves, reader, text, :masks, 30, true) == short
  check_only_lists_differ(short, long, articles)

  // An annex's line such as "Art. 1er ET 2 et 3" looks like a heading, which its range doesn't.
  (again, long_again) =
    (shifted(short.text, articles, reader), shifted(long.text, articles, reader))
  expect again.size == long_again.size
  for index, reading in again {
    expect reading == long_again[index] or (long_again[index].is_marked and not reading.is_marked)
  }
}

data Reading { is_marked: Bool, named: List<Label> }

// Returns how each reference reads after one more revision, which renumbers every article.
fn shifted(text: Str, articles: [Label], reader: Reader) -> List<Reading> {
  rulebook = articles.map(label => "Article {label}\n").join("")
  shift = moves.parse("renumber 1..{articles[articles.size - 1]} to 21")
  revised = in_memory.revise_companion(rulebook, shift, reader, text, :masks).text
  unmarked = revised.replace(" [à vérifier]", "")
  (marked, found) = (references_in(revised).references, references_in(unmarked))
  old_and_new = articles + articles.map(one => Label { ..one, number: one.number + 20 })
  List.filled_by(marked.size, index => Reading {
    is_marked: marked[index].is_marked,
    named: named_by(found.items_of(found.references[index]), old_and_new),
  })
}
