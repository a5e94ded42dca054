// Checks that bytes are UTF-8, faster than `Bytes.utf8` does where nearly all of the characters are
// those of French.
import masks

pub simd fn is_valid(text: [u8]) -> Bool {
  claim same as plain_is_valid

  // `due` has a bit for each of a block's bytes that has to continue a character from the last one.
  var at: Size = 0, due: u64 = 0, faults: u64 = 0
  while at + 64 <= text.size {
    invariant at <= text.size, carries(due, text, at), faults != 0 or is_usual_up_to(text, at)

    (more_faults, next_due) = check_block(text, at, due)
    (at, due, faults) = (at + 64, next_due, faults | more_faults)
  }

  // The leads that were left out have narrower rules, so those are no proof of a fault.
  if faults != 0 { return plain_is_valid(text) }
  last_lead = text[..at].find_last_where(byte => byte is not 0x80..=0xbf) else 0
  proof only_rest_matters(text, last_lead)
  plain_is_valid(text[last_lead..])
}

// Returns the faults in the block at `at`, and what's due in the next.
inline fn check_block(text: [u8], at: Size, due: u64) -> (u64, u64) {
  require at + 64 <= text.size
  proved require carries(due, text, at)
  claim carries(result.1, text, at + 64)
  claim if result.0 == 0 {
    every k in 0..64 { is_usual(text, at + k) }
  }

  block = text[at..at + 64]
  high = masks.bitmask_x64(k => block[k] >= 0x80)
  leads = masks.bitmask_x64(k => block[k] >= 0xc0)
  twos = masks.bitmask_x64(k => block[k] -% 0xc2 <= 0xdf - 0xc2)
  threes = masks.bitmask_x64(k => block[k] -% 0xe1 <= 0xec - 0xe1)
  continuing = due | (leads <<% 1) | (threes <<% 2)
  prove every k in 0..64 { has_bit(continuing, k) == is_due(text, at + k) }
  faults = (leads ^ (twos | threes)) | ((high ^ leads) ^ continuing)
  (faults, (leads >> 63) | (threes >> 62))
}

fn plain_is_valid(text: [u8]) -> Bool { text.utf8() is not none }

// The rest of this file is only for the proof.

spec fn starts_three(text: [u8], at: Int) -> Bool {
  0 <= at < text.size and 0xe1 <= text[at] <= 0xec
}

spec fn is_due(text: [u8], at: Int) -> Bool {
  (0 < at <= text.size and text[at - 1] >= 0xc0) or starts_three(text, at - 2)
}

spec fn carries(due: u64, text: [u8], at: Int) -> Bool {
  due < 4 and has_bit(due, 0) == is_due(text, at) and has_bit(due, 1) == starts_three(text, at - 1)
}

// Whether a byte continues a character just if it's due to, and isn't a lead with narrower rules.
spec fn is_usual(text: [u8], at: Int) -> Bool {
  0 <= at < text.size
    and is_continuation_byte(text, at) == is_due(text, at)
    and (text[at] < 0xc0 or 0xc2 <= text[at] <= 0xdf or starts_three(text, at))
}

spec fn is_usual_up_to(text: [u8], end: Int) -> Bool {
  every at in 0..end { is_usual(text, at) }
}

// What comes before a character's start is valid, if it's all usual.
proof fn only_rest_matters(text: [u8], start: Int) {
  require start == 0
    or (0 < start and is_usual_up_to(text, start + 1) and not is_continuation_byte(text, start))
  claim is_utf8(text) == is_utf8(text[start..])

  // Nothing is due at `start`, so the last character before it is complete.
  prove is_utf8(text[..start])
}
