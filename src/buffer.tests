type Step = push(u8) | extend(List<u8>) | part(from: u8, size: u8) | number(Size) | truncate(u8)

const text = List.filled_by(300, at => u8(at % 251))

test "a buffer holds what a plain list does" (steps: List<Step>) {
  var buffer = Buffer(), list = List<u8>()
  for step in steps {
    match step {
      :push(byte) => {
        buffer.push(byte)
        list.push(byte)
      }
      :extend(more) => {
        buffer.extend(more)
        list.extend(more)
      }
      :part(from, size) => {
        to = min(Int(from) + size, text.size)
        buffer.extend_from(text, from, to)
        list.extend(text[from..to])
      }
      :number(number) => {
        buffer.add_number(number)
        list.extend("{number}")
      }
      :truncate(size) => {
        buffer.truncate(size)
        list.truncate(size)
      }
    }

    expect buffer.bytes() == list
  }
}

// The two halves of a number are converted apart, so this tries every value of each.
test "every four digits are written as they should be" {
  for four in 0..10_000 {
    for number in [four, four * 10_000 + 9_999 - four] {
      var buffer = Buffer()
      buffer.add_number(number)
      expect buffer.bytes() == "{number}".bytes
    }
  }
}
