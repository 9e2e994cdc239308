// Helpers for text that's held in a word, with its first byte lowest.

// Multiplying a byte by this repeats it through a word.
pub const each_byte: u64 = 0x0101_0101_0101_0101

// XOR with this turns each digit into its value, and back.
pub const zero_digits: u64 = 0x30 * each_byte

pub spec fn byte_of(word: u64, i: Int) -> u8 {
  require 0 <= i < 8

  u8.wrap(word >> (8 * i))
}

pub spec fn byte_in(low: u64, high: u64, i: Int) -> u8 {
  require 0 <= i < 16

  if i < 8 { byte_of(low, i) } else { byte_of(high, i - 8) }
}

pub proof fn loads_bytes(text: [u8], at: Int) {
  require 0 <= at, at + 8 <= text.size

  claim every i in 0..8 { byte_of(text.load_le64(at), i) == text[at + i] }
}

pub spec fn is_digits(text: [u8]) -> Bool {
  every byte in text { '0' <= byte <= '9' }
}

// The number that some digits stand for.
pub spec fn number_of(digits: [u8]) -> Int {
  last = digits.last() else return 0
  10 * number_of(digits[..digits.size - 1]) + (Int(last) - Int('0'))
}

// These shift by any amount, as vector instructions do.
pub inline fn shifted_up(word: u64, bits: u64) -> u64 {
  if bits < 64 { word <<% Int(bits) } else { 0 }
}

pub inline fn shifted_down(word: u64, bits: u64) -> u64 {
  if bits < 64 { word >> Int(bits) } else { 0 }
}
