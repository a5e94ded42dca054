fn span(first: Size, last: Size) -> Span { Span { first, last } }

fn singles(count: Size) -> Cuts { Cuts(List.filled_by(count + 1, at => Position(at))) }

test "a range breaks where an article is inserted, moved away or removed" {
  concordance = Concordance(singles(6), [0, none, 1, 4, 5, 2])
  expect concordance.follow(span(0, 4))
    == Followed { kept: [span(0, 0), span(2, 3), span(5, 5)], removed: [span(3, 3)] }
  expect concordance.follow(span(3, 3)) == Followed { kept: [], removed: [span(3, 3)] }
}

test "articles that trade places are still one span" {
  expect Concordance(singles(4), [0, 2, 1, 3]).follow(span(0, 3)).kept == [span(0, 3)]
}

expect joined([span(7, 7), span(2, 3), span(0, 4), span(5, 5)]) == [span(0, 5), span(7, 7)]

type Small = Int where 0 <= it < 10

fn positions(spans: [Span]) -> List<Int> {
  spans.flat_map(one => List.filled_by(one.last - one.first + 1, i => one.first + i))
}

test "every range is followed as it would be an article at a time" (
  sources: List<Small?>,
  joins: List<Small>,
) {
  starts =
    List.filled_by(11, at => Position(at)).filter(at => at == 0 or not joins.any(one => one == at))
  var order = List<Position?>(), old_of = List<Position?>()
  for source in sources {
    segment = Position((source else 0) % (starts.size - 1))
    if source is none {
      order.push(none)
      old_of.push(none)
    } else if not order.has(segment) {
      order.push(segment)
      for at in starts[segment]..starts[segment + 1] { old_of.push(Position(at)) }
    }
  }

  concordance = Concordance(Cuts(starts), order)
  for first in 0..10 {
    for last in first..10 {
      var kept = List<Int>(), removed = List<Int>()
      for at in first..=last {
        if old_of.find(Position(at)) is some(position) {
          kept.push(position)
        } else {
          removed.push(at)
        }
      }

      followed = concordance.follow(span(first, last))
      expect positions(followed.kept) == kept.sorted()
      expect positions(followed.removed) == removed
      is_whole = removed.is_empty() and kept == List.filled_by(kept.size, i => kept[0] + i)
      expect concordance.stays_whole(span(first, last)) == is_whole
      for i in 1..followed.kept.size {
        expect followed.kept[i - 1].last + 1 < followed.kept[i].first
      }
    }
  }
}
