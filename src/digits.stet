// Numbers of up to eight digits, which stand side by side in a word.
import ./reading { lane, shows }

// From the lowest.
pub spec fn bytes_of(word: u64) -> [u8] {
  claim result.size == 8

  [
    u8.wrap(word),
    u8.wrap(word >> 8),
    u8.wrap(word >> 16),
    u8.wrap(word >> 24),
    u8.wrap(word >> 32),
    u8.wrap(word >> 40),
    u8.wrap(word >> 48),
    u8.wrap(word >> 56),
  ]
}

// Returns a word that starts with the number's digits, and how many they are.
pub inline fn short_decimal(number: Int) -> (u64, Size) {
  require 0 < number < 100_000_000
  claim result.1 <= 8, bytes_of(result.0)[..result.1] == signed_decimal(number)

  digits = split_fours(u64(number / 10_000), u64(number % 10_000))
  zeros = min(digits.trailing_zeros() / 8, 7)
  word = (digits | 0x3030_3030_3030_3030) >> (8 * zeros)
  proof drops_zeros(digits, zeros, word)
  proof one_decimal(bytes_of(word)[..8 - zeros])
  (word, 8 - zeros)
}

// Splits two numbers of four digits into pairs, and then into a byte for each digit.
inline fn split_fours(high: u64, low: u64) -> u64 {
  require high < 10_000, low < 10_000
  claim are_digits(result), four_at(result, 0) == high, four_at(result, 32) == low by bits

  fours = high | (low << 32)
  hundreds = ((fours *% 10_486) >> 20) & 0x0000_007f_0000_007f
  pairs = hundreds | ((fours -% (hundreds *% 100)) <<% 16)
  tens = ((pairs *% 103) >> 10) & 0x000f_000f_000f_000f
  tens | ((pairs -% (tens *% 10)) <<% 8)
}

// Adds up the digits that a word starts with: in pairs, then in fours, and then all together.
pub inline fn short_value(word: u64, size: Size) -> Int {
  require 0 < size <= 8
  claim if every k in 0..size { lane(word, k) is '0'..='9' } {
    result == value_of_digits(bytes_of(word)[..size], 10)
  }

  digits = (word & 0x0f0f_0f0f_0f0f_0f0f) <<% (64 - 8 * size)
  prove if every k in 0..size { lane(word, k) is '0'..='9' } {
    are_digits(digits)
      and value_of_digits(bytes_of(word)[..size], 10)
        == 10_000 * four_at(digits, 0) + four_at(digits, 32)
  } by {
    pads_with_zeros(word, size, digits)
  }

  fours = join_fours(digits)
  join_halves(fours)
}

inline fn join_fours(digits: u64) -> u64 {
  claim if are_digits(digits) {
    result & 0xffff_ffff == four_at(digits, 0) and result >> 32 == four_at(digits, 32)
  } by bits

  pairs = ((digits *% (10 * 0x100 + 1)) >> 8) & 0x00ff_00ff_00ff_00ff
  ((pairs *% (100 * 0x1_0000 + 1)) >> 16) & 0x0000_ffff_0000_ffff
}

inline fn join_halves(fours: u64) -> Int {
  claim if fours & 0xffff_ffff < 10_000 and fours >> 32 < 10_000 {
    result == 10_000 * (fours & 0xffff_ffff) + (fours >> 32)
  }

  Int((fours *% (10_000 * 0x1_0000_0000 + 1)) >> 32)
}

// A word that shows a text's digits has the value that they're parsed as.
pub proof fn shown_digits_parse(word: u64, text: [u8], start: Int, size: Int) {
  require shows(word, text, start), 0 < size <= 8, start + size <= text.size
  require every at in start..start + size { text[at] is '0'..='9' }
  claim every k in 0..size { lane(word, k) is '0'..='9' }
  claim text[start..start + size].parse_digits(10) == value_of_digits(bytes_of(word)[..size], 10)

  prove bytes_of(word)[..size] == text[start..start + size]
}

proof fn pads_with_zeros(word: u64, size: Int, digits: u64) {
  require 0 < size <= 8, every k in 0..size { lane(word, k) is '0'..='9' }
  require digits == (word & 0x0f0f_0f0f_0f0f_0f0f) <<% (64 - 8 * size)
  claim are_digits(digits)
  claim value_of_digits(bytes_of(word)[..size], 10)
    == 10_000 * four_at(digits, 0) + four_at(digits, 32)

  prove every k in 0..8 { k >= size or lane(word, k) is '0'..='9' }
  prove every k in 0..8 {
    byte_at(digits, 8 * k) == if k < 8 - size { 0 } else { byte_at(word, 8 * (k + size - 8)) - 48 }
  } by bits

  prove every k in 0..8 {
    bytes_of(word)[k] == byte_at(word, 8 * k) and lane(word, k) == byte_at(word, 8 * k)
  }

  value_by_places(bytes_of(word), size)
  prove value_of_digits(bytes_of(word)[..size], 10)
      == 10_000 * four_at(digits, 0) + four_at(digits, 32) by {
    cases size
  }
}

spec fn byte_at(word: u64, bit: Int) -> Int {
  if 0 <= bit < 64 { (word >> bit) & 0xff } else { 0 }
}

spec fn are_digits(word: u64) -> Bool {
  every k in 0..8 { byte_at(word, 8 * k) <= 9 }
}

spec fn four_at(word: u64, bit: Int) -> Int {
  1000 * byte_at(word, bit)
    + 100 * byte_at(word, bit + 8)
    + 10 * byte_at(word, bit + 16)
    + byte_at(word, bit + 24)
}

proof fn drops_zeros(digits: u64, zeros: Int, word: u64) {
  require are_digits(digits), digits != 0, zeros == digits.trailing_zeros() / 8, 0 <= zeros < 8
  require word == (digits | 0x3030_3030_3030_3030) >> (8 * zeros)
  claim bytes_of(word)[0] != '0', every byte in bytes_of(word)[..8 - zeros] { '0' <= byte <= '9' }
  claim value_of_digits(bytes_of(word)[..8 - zeros], 10)
    == 10_000 * four_at(digits, 0) + four_at(digits, 32)

  prove every k in 0..8 {
    if k < zeros {
      byte_at(digits, 8 * k) == 0
    } else {
      byte_at(word, 8 * (k - zeros)) == byte_at(digits, 8 * k) + 48
    }
  } by bits

  prove byte_at(word, 0) != 48 by bits
  prove every k in 0..8 { bytes_of(word)[k] == byte_at(word, 8 * k) }

  value_by_places(bytes_of(word), 8 - zeros)
  prove value_of_digits(bytes_of(word)[..8 - zeros], 10)
      == 10_000 * four_at(digits, 0) + four_at(digits, 32) by {
    cases zeros
  }
}

// The digit that's `back` places before `end`, or 0.
spec fn place(text: [u8], end: Int, back: Int) -> Int {
  if 0 <= end - back < text.size { digit_of(text[end - back]) } else { 0 }
}

proof fn value_by_places(text: [u8], size: Int) {
  require 0 <= size <= 8, size <= text.size
  claim value_of_digits(text[..size], 10)
    == place(text, size, 1)
      + 10 * place(text, size, 2)
      + 100 * place(text, size, 3)
      + 1000 * place(text, size, 4)
      + 10_000 * place(text, size, 5)
      + 100_000 * place(text, size, 6)
      + 1_000_000 * place(text, size, 7)
      + 10_000_000 * place(text, size, 8)
  decreases size

  if size > 0 { value_by_places(text, size - 1) }
}
