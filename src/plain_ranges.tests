// The plain version of shortening a list. It tries every run, and reads each range an article at a
// time.
import ./labels { Label }
import ./lexer { Lexer }
import ./lists { Item }
import ./wording { Wording }

// `articles` are those of the new rulebook.
pub fn shortened(list: Str, articles: [Label], wording: Wording) -> Text {
  lexer = Lexer(list, wording, :plain)
  var items = List<Item>()
  is_read = lists.read_list(lexer, :plural, lexer.token_at(0), edit items)?.start == list.size
  if not is_read or not items[1..].all(item => item.joint is :comma | :also) { return list }

  var text = "", first = 0, done = 0
  while first < items.size {
    var end = items.size
    while end > first + 1 and not is_run(list, items[first..end], items, articles) { end -= 1 }
    (head, tail) = (items[first], items[end - 1])
    joint = list[done..head.start]
    has_last_et = items.find_last_where(item => item.joint is :also) is some(at) and at > first
    text.add(
      if end == items.size and has_last_et and head.joint is :comma { as_et(joint) } else { joint }
    )
    text.add(
      if end == first + 1 {
        list[head.start..head.end]
      } else {
        "{list[head.start..head.first.end]} à {list[tail.last.start..tail.end]}"
      }
    )

    (first, done) = (end, tail.end)
  }

  text + list[done..]
}

fn is_run(list: Str, run: [Item], items: [Item], articles: [Label]) -> Bool {
  for index in 1..run.size {
    if run[index].first.label.number - run[index - 1].last.label.number != 1 { return false }
  }

  (from, to) = (run[0].first, run[run.size - 1].last)
  in_range = articles.filter(label => from.label <= label <= to.label)
  to.label.number - from.label.number + 1 >= 3
    and run.all(item => (item.first.label.rank, item.last.label.rank) == (0, 0))
    and list[from.start..to.end].lines().size == 1
    and in_range.all(label => items.any(item => item.first.label <= label <= item.last.label))
}

fn as_et(comma: Str) -> Text {
  before = if comma.starts_with(",") { " " } else { "" }
  after = if comma.ends_with(",") { " " } else { "" }
  comma.replace(",", "{before}et{after}")
}
