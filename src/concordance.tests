fn span(first: Size, last: Size) -> Span { Span { first, last } }

test "a range breaks where an article is inserted, moved away or removed" {
  concordance = Concordance([0, none, 1, 4, 5, 2], 6)
  expect concordance.follow(span(0, 4))
    == Followed { kept: [span(0, 0), span(2, 3), span(5, 5)], removed: [span(3, 3)] }
  expect concordance.follow(span(3, 3)) == Followed { kept: [], removed: [span(3, 3)] }
}

test "articles that trade places are still one span" {
  expect Concordance([0, 2, 1, 3], 4).follow(span(0, 3)).kept == [span(0, 3)]
}

type Small = Int where 0 <= it < 10

fn positions(spans: [Span]) -> List<Int> {
  spans.flat_map(one => List.filled_by(one.last - one.first + 1, i => one.first + i))
}

test "every range is followed as it would be an article at a time" (sources: List<Small?>) {
  var old_of = List<Position?>()
  for source in sources {
    if source is some(at) { old_of.push_unique(Position(at)) } else { old_of.push(none) }
  }

  concordance = Concordance(old_of, 10)
  for first in 0..10 {
    for last in first..10 {
      var kept = List<Int>(), removed = List<Int>()
      for at in first..=last {
        if old_of.find(Position(at)) is some(position) {
          kept.push(position)
        } else {
          removed.push(at)
        }
      }

      followed = concordance.follow(span(first, last))
      expect positions(followed.kept) == kept.sorted()
      expect positions(followed.removed) == removed
      if concordance.follow_whole(span(first, last)) is some(start) {
        expect followed == Followed { kept: [span(start, start + last - first)], removed: [] }
      }

      for i in 1..followed.kept.size {
        expect followed.kept[i - 1].last + 1 < followed.kept[i].first
      }
    }
  }
}
