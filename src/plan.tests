import sim
import ./concordance { Span }
import ./plain_plan { PlainPlan }

// Shows each new label with the old one, or the reason why the moves are refused.
fn planned(moves_text: Str) -> Text {
  old_labels = ["1", "2", "2 bis", "3", "5"].filter_map(text => labels.parse(text))
  plan = Plan(Labels(old_labels), moves.parse(moves_text)) catch e { return "{e.line}: {e.reason}" }
  old_of = plan.old_of()
  List
    .filled_by(old_of.size, position => {
      source = old_of[position].map(at => "{plan.old_label(at)}") else "new"
      "{plan.new_label(position)}={source}"
    })
    .join(", ")
}

// Each new position's old one, as the concordance has it.
fn Plan.old_of(self) -> List<Size?> {
  var old_of = List<Size?>()
  old_of.grow_to(@new_cuts.end(), none)
  for at in 0..@old_index.labels.size() {
    for span in @concordance.follow(Span { first: at, last: at }).kept { old_of[span.first] = at }
  }

  old_of
}

expect planned("") == "1er=1er, 2=2, 2 bis=2 bis, 3=3, 5=5"
expect planned("remove 2..3\ninsert 2") == "1er=1er, 2=new, 5=5"
expect planned("insert 2\nrenumber 2..3 to 3") == "1er=1er, 2=new, 3=2, 3 bis=2 bis, 4=3, 5=5"
expect planned("move 1 to 5\nmove 5 to 1") == "1er=5, 2=2, 2 bis=2 bis, 3=3, 5=1er"
expect planned("renumber 2 bis to 3\nrenumber 3 to 4") == "1er=1er, 2=2, 3=2 bis, 4=3, 5=5"
expect planned("move 2 bis..3 to 7 bis") == "1er=1er, 2=2, 5=5, 7 bis=2 bis, 8=3"

test "moves that don't fit the rulebook are refused" {
  expect planned("remove 3..4") == "1: there's no article 4"
  expect planned("insert 4\nmove 4 to 6") == "2: there's no article 4"
  expect planned("remove 2..3\nmove 2 bis to 9") == "2: line 1 already deals with article 2 bis"
  expect planned("\ninsert 3") == "2: there would be two articles 3"
  expect planned("move 1 to 9\nmove 2 to 9") == "2: there would be two articles 9"
  expect planned("renumber 2 to 4")
    == "1: article 4 would stand above article 2 bis; use move for that"
  expect planned("move 3..5 to 9223372036854775807")
    == "1: the new number of article 5 is too large"
}

fn any_label() -> Label {
  base = if Sim.below(12) == 0 { sim.one_of([1 << 27, Int.max_value() - 30]) } else { 0 }
  Label { number: base + Sim.below(30), rank: u8(Sim.below(3)) }
}

fn any_move(old_labels: [Label], line: Int) -> Move {
  first = Sim.below(old_labels.size)
  last = if Sim.below(30) == 0 { none } else { old_labels.get(first + Sim.below(2) * Sim.below(4)) }
  block = Block { first: old_labels[first], last: last else max(any_label(), old_labels[first]) }
  near = Label { ..block.first, number: block.first.number + Sim.below(2) }
  action: moves.Action = match Sim.below(4) {
    0 => :insert(any_label())
    1 => :remove(block)
    2 => :move(block, any_label())
    else => :renumber(block, near)
  }

  Move { line, action }
}

test "a plan is the same as the plain one, or is refused for the same reason" (size: u8) {
  var old_labels = List.filled_by(1 + size % 20, _ => any_label()).sorted()
  old_labels.dedup()
  all_moves = List.filled_by(Sim.below(5), at => any_move(old_labels, at + 1))
  trace((old_labels, all_moves))
  plain = PlainPlan(old_labels, all_moves) catch e {
    refused = "{e.line}: {e.reason}"
    _ = Plan(Labels(old_labels), all_moves) catch also {
      expect "{also.line}: {also.reason}" == refused
      return
    }

    panic("it should be refused: {refused}")
  }

  plan = Plan(Labels(old_labels), all_moves)
  expect plan.old_of() == plain.old_of
  expect List.filled_by(plain.old_of.size, at => plan.new_label(at)) == plain.new_labels
  expect List.filled_by(old_labels.size, at => plan.change_at(at).fate) == plain.fates
  for label in old_labels + plain.new_labels {
    expect plan.find_new(label) == plain.new_labels.find(label)
  }
}
