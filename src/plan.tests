// Shows each new label with the old one, or the reason why the moves are refused.
fn planned(moves_text: Str) -> Text {
  old_labels = ["1", "2", "2 bis", "3", "5"].filter_map(text => labels.parse(text))
  plan = Plan(old_labels, moves.parse(moves_text)) catch e { return "{e.line}: {e.reason}" }
  List
    .filled_by(plan.new_labels.size, position => {
      source = plan.concordance.old_of[position].map(at => "{plan.old_labels[at]}") else "new"
      "{plan.new_labels[position]}={source}"
    })
    .join(", ")
}

expect planned("") == "1er=1er, 2=2, 2 bis=2 bis, 3=3, 5=5"
expect planned("remove 2..3\ninsert 2") == "1er=1er, 2=new, 5=5"
expect planned("insert 2\nrenumber 2..3 to 3") == "1er=1er, 2=new, 3=2, 3 bis=2 bis, 4=3, 5=5"
expect planned("move 1 to 5\nmove 5 to 1") == "1er=5, 2=2, 2 bis=2 bis, 3=3, 5=1er"
expect planned("renumber 2 bis to 3\nrenumber 3 to 4") == "1er=1er, 2=2, 3=2 bis, 4=3, 5=5"
expect planned("move 2 bis..3 to 7 bis") == "1er=1er, 2=2, 5=5, 7 bis=2 bis, 8=3"

test "moves that don't fit the rulebook are refused" {
  expect planned("remove 3..4") == "1: there's no article 4"
  expect planned("insert 4\nmove 4 to 6") == "2: there's no article 4"
  expect planned("remove 2..3\nmove 2 bis to 9") == "2: line 1 already deals with article 2 bis"
  expect planned("\ninsert 3") == "2: there would be two articles 3"
  expect planned("move 1 to 9\nmove 2 to 9") == "2: there would be two articles 9"
  expect planned("renumber 2 to 4")
    == "1: article 4 would stand above article 2 bis; use move for that"
  expect planned("move 3..5 to 9223372036854775807")
    == "1: the new number of article 5 is too large"
}
