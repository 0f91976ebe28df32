// A packed array of bits that's read and written up to 64 at a time, at any offset.

pub type RunLength = Int where 1 <= it <= 64

// Bit i is bit i % 64 of word i / 64. There's a spare word at the end, so that any run can be read
// from two words without a branch.
pub type BitArray { pub readonly size: Size, words: List<u64> } where words.size == size / 64 + 2
  // Nothing is ever set past the end, or it would spoil a comparison of whole words.
  claim every at in @size..64 * @words.size { not bit_of(@words, at) }

spec fn bit_of(words: [u64], at: Int) -> Bool {
  0 <= at < 64 * words.size and has_bit(words[at / 64], at % 64)
}

pub spec fn BitArray.bit(self, at: Int) -> Bool { bit_of(@words, at) }

pub fn BitArray.zeros(size: Size) -> BitArray {
  claim result.size == size and every at in 0..size { not result.bit(at) }

  BitArray { size, words: List.filled(size / 64 + 2, u64(0)) }
}

pub fn BitArray.has(self, at: Int) -> Bool {
  require 0 <= at < @size
  claim result == @bit(at)

  (@words[at >> 6] >> (at & 63)) & 1 == 1
}

// Returns the 64 bits from `at` on, lowest first. Those past the end are zero.
pub inline fn BitArray.word_at(self, at: Int) -> u64 {
  require 0 <= at < @size
  claim every i in 0..64 { has_bit(result, i) == @bit(at + i) }

  // The second shift is made in two parts, since one of 64 isn't allowed.
  (@words[at >> 6] >> (at & 63)) | ((@words[(at >> 6) + 1] <<% 1) <<% (63 - (at & 63)))
}

// Sets those of the `length` bits from `at` on that are set in the low bits of `word`.
pub inline fn BitArray.set_run(edit self, at: Int, length: RunLength, word: u64) {
  require 0 <= at <= @size - length
  claim @size == old @size
  claim every i in 0..@size {
    @bit(i) == ((old self).bit(i) or (at <= i < at + length and has_bit(word, i - at)))
  }

  run = word & low_mask(length)
  @words[at >> 6] |= run <<% (at & 63)
  @words[(at >> 6) + 1] |= (run >> 1) >> (63 - (at & 63))
}

// Compares a whole word at a time.
pub fn BitArray.equals(self, other: BitArray) -> Bool {
  claim result == (@size == other.size and every at in 0..@size { @bit(at) == other.bit(at) })

  if @size != other.size { return false }
  for i, word in @words {
    if word != other.words[i] { return false }
  }

  true
}

// Equal arrays have equal fingerprints, and others seldom do.
pub fn BitArray.fingerprint(self) -> u64 {
  var hash: u64 = 0
  for word in @words {
    hash = (hash.rotate_left(23) ^ word) *% 0x9e37_79b9_7f4a_7c15
  }

  hash
}

pub inline fn low_mask(length: RunLength) -> u64 { u64.max_value() >> (64 - length) }

pub inline fn is_set(words: [u64], at: Size) -> Bool {
  require at < 64 * words.size
  claim result == bit_of(words, at)

  (words[at >> 6] >> (at & 63)) & 1 == 1
}

// Compares the first `length` bits a whole word at a time, in the places that `mask` has set.
pub inline fn first_difference(a: [u64], b: [u64], length: Size, mask: u64) -> Size? {
  require length <= 64 * a.size, length <= 64 * b.size
  tested claim if result is some(at) { at < length and differ(a, b, mask, at) }
  tested claim every at in 0..(result else length) { not differ(a, b, mask, at) }

  for i in 0..(length + 63) >> 6 {
    differences = (a[i] ^ b[i]) & mask
    if differences != 0 {
      at = 64 * i + differences.trailing_zeros()
      return if at < length { at } else { none }
    }
  }

  none
}

spec fn differ(a: [u64], b: [u64], mask: u64, at: Int) -> Bool {
  has_bit(mask, at % 64) and bit_of(a, at) != bit_of(b, at)
}
