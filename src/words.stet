// Helpers for text that's held in a word, with its first byte lowest.

// Multiplying a byte by this repeats it through a word.
pub const each_byte: u64 = 0x0101_0101_0101_0101

// XOR with this turns each digit into its value, and back.
pub const zero_digits: u64 = 0x30 * each_byte

// These shift by any amount, as vector instructions do.
pub inline fn shifted_up(word: u64, bits: u64) -> u64 {
  if bits < 64 { word <<% Int(bits) } else { 0 }
}

pub inline fn shifted_down(word: u64, bits: u64) -> u64 {
  if bits < 64 { word >> Int(bits) } else { 0 }
}
