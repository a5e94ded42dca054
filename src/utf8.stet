// Checks that bytes are UTF-8, faster than `Bytes.utf8` does where nearly all of the characters are
// those of French.
import masks

pub simd fn is_valid(text: [u8]) -> Bool {
  tested claim same as plain_is_valid

  // `due` has a bit for each of a block's bytes that has to continue a character from the last one.
  var at: Size = 0, due: u64 = 0, faults: u64 = 0
  while at + 64 <= text.size {
    block = text[at..at + 64]
    high = masks.bitmask_x64(k => block[k] >= 0x80)
    leads = masks.bitmask_x64(k => block[k] >= 0xc0)
    twos = masks.bitmask_x64(k => block[k] -% 0xc2 <= 0xdf - 0xc2)
    threes = masks.bitmask_x64(k => block[k] -% 0xe1 <= 0xec - 0xe1)
    faults |= (leads ^ (twos | threes)) | ((high ^ leads) ^ (due | (leads <<% 1) | (threes <<% 2)))
    due = (leads >> 63) | (threes >> 62)
    at += 64
  }

  // The leads that were left out have narrower rules, so those are no proof of a fault.
  if faults != 0 { return plain_is_valid(text) }
  last_lead = text[..at].find_last_where(byte => byte is not 0x80..=0xbf) else 0
  plain_is_valid(text[last_lead..])
}

fn plain_is_valid(text: [u8]) -> Bool { text.utf8() is not none }
