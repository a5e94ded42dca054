// Shortens a list that has been rewritten, by writing its runs of consecutive numbers as ranges.
import ./buffer { Buffer }
import ./concordance { Span, covers }
import ./labels { Label }
import ./lexer { Lexer }
import ./lists { Item }
import ./plan { Plan, new_labels_rise }
import ./wording { Wording }

// The list is all of the output from `start` on, and has the new rulebook's labels.
pub fn shorten(edit output: Buffer, start: Size, plan: Plan, words: Wording) {
  claim (old output).held()[..start].is_prefix_of(output.held())

  list = copy output.bytes()[start..]
  items = read_items(Lexer(list, words, :plain)) else return
  if items.any(item => item.joint is :otherwise) { return }

  output.truncate(start)
  var done: Size = 0
  for run in runs_in(list, items, plan) {
    (first, last) = (items[run.first], items[run.last])
    takes_last_et =
      run.last == items.size - 1 and items[run.first + 1..].any(item => item.joint is :also)
    if takes_last_et and first.joint is :comma {
      joint_start = items[run.first - 1].end
      output.extend(list[done..joint_start])
      write_as_et(list[joint_start..first.start], edit output)
      done = first.start
    }

    output.extend(list[done..first.first.end])
    output.extend(" à ")
    done = last.last.start
  }

  output.extend(list[done..])
}

// Returns none if a phrase of the user's own, such as "et 3", hides a part of the new list.
fn read_items(lexer: Lexer) -> List<Item>? {
  var items = List<Item>()
  next = try lists.read_list(lexer, :plural, lexer.token_at(0), edit items)
  if next.start == lexer.text.size { items } else { none }
}

// The joint is a comma, and keeps any spaces and line breaks around it.
fn write_as_et(joint: [u8], edit output: Buffer) {
  comma = joint.find_or_end(',')
  output.extend(if comma > 0 { joint[..comma] } else { " " })
  output.extend("et")
  output.extend(if comma + 1 < joint.size { joint[comma + 1..] } else { " " })
}

// The indexes of the first and the last of some items that become one range.
data Run { first: Size, last: Size }

// Whether the range loses no article of the run's items, and takes in none from outside the list.
spec fn is_exact(items: [Item], first: Int, last: Int, plan: Plan) -> Bool {
  if not 0 <= first <= last < items.size { return false }
  (from, to) = (items[first].first.label.key(), items[last].last.label.key())
  (every index in first..last + 1 {
    from <= items[index].first.label.key() <= items[index].last.label.key() <= to
  }) and names_all(items, from, to, plan)
}

// Whether the list names every article of the new rulebook between two keys.
spec fn names_all(items: [Item], from: Int, to: Int, plan: Plan) -> Bool {
  every position in 0..plan.new_count() {
    if from <= plan.new_key(position) <= to { names(items, plan.new_key(position)) }
  }
}

spec fn names(items: [Item], key: Int) -> Bool {
  any item in items { item.first.label.key() <= key <= item.last.label.key() }
}

fn runs_in(list: [u8], items: [Item], plan: Plan) -> List<Run> {
  // Runs are in order, and share no item.
  claim every index in 1..result.size { result[index - 1].last < result[index].first }
  claim every run in result {
    run.first < run.last and is_exact(items, run.first, run.last, plan)
  }

  // Most lists have no consecutive numbers, and so need no lookups.
  if not has_consecutive(items) { return [] }

  named = named_positions(items, plan)
  var runs = List<Run>(), first: Size = 0
  while first < items.size {
    invariant every run in runs {
      run.first < run.last < first and is_exact(items, run.first, run.last, plan)
    }

    var last = first
    while last + 1 < items.size and may_join(list, items[last], items[last + 1], named, plan) {
      invariant is_exact(items, first, last, plan)

      last += 1
    }

    has_three_numbers = items[last].last.label.number - items[first].first.label.number >= 2
    if last > first and has_three_numbers { runs.push(Run { first, last }) }
    first = last + 1
  }

  runs
}

fn has_consecutive(items: [Item]) -> Bool {
  for index in 1..items.size {
    if are_consecutive(items[index - 1], items[index]) { return true }
  }

  false
}

fn are_consecutive(item: Item, next: Item) -> Bool {
  not has_suffix(item)
    and not has_suffix(next)
    and next.first.label.number - 1 == item.last.label.number
}

fn has_suffix(item: Item) -> Bool { item.first.label.rank > 0 or item.last.label.rank > 0 }

// A range from 20 to 21 also names any 20 bis, so that has to be among the positions that the list
// has `named` already.
fn may_join(list: [u8], item: Item, next: Item, named: [Span], plan: Plan) -> Bool {
  claim if result {
    item.last.label.key() < next.first.label.key() and every position in 0..plan.new_count() {
      if item.last.label.key() <= plan.new_key(position) <= next.first.label.key() {
        covers(named, position)
      }
    }
  }

  if not are_consecutive(item, next) or list[item.start..next.end].has('\n') { return false }
  between = span_of(plan, item.last.label, next.first.label)
  around = named[named.partition_point(span => span.last < between.last)]
  around.first <= between.first and between.last <= around.last
}

fn named_positions(items: [Item], plan: Plan) -> List<Span> {
  claim every item in items { item.first.label.key() <= item.last.label.key() }
  claim every position in 0..plan.new_count() {
    covers(result, position) == names(items, plan.new_key(position))
  }

  concordance.joined(items.map(item => span_of(plan, item.first.label, item.last.label)))
}

fn span_of(plan: Plan, first: Label, last: Label) -> Span {
  require first <= last
  claim result.first <= result.last
  claim every position in 0..plan.new_count() {
    (result.first <= position <= result.last)
      == (first.key() <= plan.new_key(position) <= last.key())
  }

  prove every later in 0..plan.new_count() {
    every earlier in 0..later { plan.new_key(earlier) < plan.new_key(later) }
  } by {
    new_labels_rise(plan, earlier, later)
  }

  Span { first: position_of(plan, first), last: position_of(plan, last) }
}

fn position_of(plan: Plan, label: Label) -> Size {
  plan.find_new(label) else panic("a rewritten list has only the new rulebook's labels")
}
