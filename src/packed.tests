test "labels come back as they were pushed" (labels: List<Label>) {
  packed = Labels(labels)
  expect List.filled_by(packed.size(), at => packed.at(at)) == labels
}

test "a large label may come among small ones" {
  number = each((1 << 27) - 1, 1 << 27, Int.max_value())
  labels = [Label { number: 1 }, Label { number, rank: 29 }, Label { number: 2, rank: 1 }]
  packed = Labels(labels)
  for at, label in labels { expect packed.at(at) == label }
}

test "numbers come back as they were pushed" (given: List<Size>) {
  numbers: List<Size> = [1, 0xffff_ffff] + given + [0x1_0000_0000, 2]
  var packed = Numbers()
  for number in numbers { packed.push(number) }
  expect List.filled_by(numbers.size, at => packed.at(at)) == numbers
}
