test "a label is found where a plain search finds it" (
  given: List<(u8, u8)>,
  step: u32,
  far: Size,
) {
  var labels = given.map(((number, rank)) => Label { number: Int(number) * step, rank: rank % 3 })
  labels.push(Label { number: far })
  labels.sort()
  labels.dedup()
  index = LabelIndex(Labels(labels))
  for known in labels {
    for number in known.number - 1..=known.number + 1 {
      for rank in 0..4 {
        label = Label { number, rank: u8(rank) }
        expect index.find(label) == labels.find(label)
      }
    }
  }
}

expect LabelIndex(Labels([Label { number: 0 }, Label { number: Int.max_value() }]))
    .find(Label { number: Int.max_value() })
  == 1
