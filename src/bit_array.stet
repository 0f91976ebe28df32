// Packed arrays of bits, in which bit i is bit i % 64 of word i / 64.

pub spec fn bit_of(words: [u64], at: Int) -> Bool {
  0 <= at < 64 * words.size and has_bit(words[at / 64], at % 64)
}

pub inline fn is_set(words: [u64], at: Size) -> Bool {
  require at < 64 * words.size
  claim result == bit_of(words, at)

  (words[at >> 6] >> (at & 63)) & 1 == 1
}

// Compares the first `length` bits a whole word at a time, in the places that `mask` has set.
pub inline fn first_difference(a: [u64], b: [u64], length: Size, mask: u64) -> Size? {
  require length <= 64 * a.size, length <= 64 * b.size
  claim if result is some(at) { at < length and differ(a, b, mask, at) }
  claim every at in 0..(result else length) { not differ(a, b, mask, at) }

  for i in 0..(length + 63) >> 6 {
    differences = (a[i] ^ b[i]) & mask
    if differences != 0 {
      at = 64 * i + differences.trailing_zeros()
      return if at < length { at } else { none }
    }
  }

  none
}

spec fn differ(a: [u64], b: [u64], mask: u64, at: Int) -> Bool {
  has_bit(mask, at % 64) and bit_of(a, at) != bit_of(b, at)
}
