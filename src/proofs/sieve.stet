// Why a sieve picks the same bits as a loop over its pairs would.
part of sieve

spec fn ones_below(word: u64, at: Int) -> Int {
  if at <= 0 { 0 } else if at >= 64 { word.count_ones() } else { (word <<% (64 - at)).count_ones() }
}

spec fn has_whole_pairs(word: u64) -> Bool { (word ^ (word >> 1)) & 0x5555_5555_5555_5555 == 0 }

// Each bit that's kept goes, by itself, to just above those that are kept below it.
spec fn sends_each_bit(word: Word) -> Bool {
  opaque

  every at in 0..64 {
    if has_bit(word.kept, at) {
      word.pack(u64(1) <<% at) == u64(1) <<% ones_below(word.kept, at)
    }
  }
}

proof fn new_word_sends_a_bit(kept: u64, at: Int) {
  require has_whole_pairs(kept), 0 <= at < 64, has_bit(kept, at)
  claim Word.new(kept).pack(u64(1) <<% at) == u64(1) <<% ones_below(kept, at) by bits
}

proof fn new_word_sends_each_bit(kept: u64) {
  require has_whole_pairs(kept)
  claim sends_each_bit(Word.new(kept))

  prove Word.new(kept).kept == kept
  prove every at in 0..64 {
    if has_bit(kept, at) {
      Word.new(kept).pack(u64(1) <<% at) == u64(1) <<% ones_below(kept, at)
    }
  } by {
    new_word_sends_a_bit(kept, at)
  }
}

spec fn low_bits(word: u64, count: Int) -> u64 {
  if count <= 0 { 0 } else if count >= 64 { word } else { word & ((u64(1) <<% count) -% 1) }
}

proof fn one_more_bit(word: u64, at: Int) {
  require 0 <= at < 64
  claim ones_below(word, at + 1) == ones_below(word, at) + Int(has_bit(word, at)) by bits
  claim 0 <= ones_below(word, at) <= at by bits
}

proof fn bits_are_packed_apart(word: Word, bits: u64, at: Int) {
  require 0 <= at < 64

  spec one = u64(1) <<% at
  spec added = if has_bit(bits, at) and has_bit(word.kept, at) { word.pack(one) } else { 0 }
  claim word.pack(low_bits(bits, at + 1)) == word.pack(low_bits(bits, at)) | added

  prove low_bits(bits, at + 1)
    == low_bits(bits, at) | (if has_bit(bits, at) { one } else { 0 }) by bits
  packing_keeps_or(word, low_bits(bits, at), one)
  prove if not has_bit(word.kept, at) { one & word.kept == 0 } by bits
  packing_nothing(word, one)
}

proof fn packing_keeps_or(word: Word, a: u64, b: u64) {
  claim word.pack(a | b) == word.pack(a) | word.pack(b) by bits
}

proof fn packing_nothing(word: Word, bits: u64) {
  claim if bits & word.kept == 0 { word.pack(bits) == 0 } by bits
}

// `packed` has the bits that are kept of the first `count`, and no others.
spec fn is_packed(packed: u64, kept: u64, bits: u64, count: Int) -> Bool {
  (every at in ones_below(kept, count)..64 { not has_bit(packed, at) }) and every at in 0..count {
    if has_bit(kept, at) {
      0 <= ones_below(kept, at) < ones_below(kept, count)
        and has_bit(packed, ones_below(kept, at)) == has_bit(bits, at)
    }
  }
}

proof fn word_packs(word: Word, bits: u64, count: Int) {
  require sends_each_bit(word), 0 <= count <= 64
  decreases count
  claim is_packed(word.pack(low_bits(bits, count)), word.kept, bits, count)

  if count == 0 { return }

  at = count - 1
  word_packs(word, bits, at)
  one_more_bit(word.kept, at)
  bits_are_packed_apart(word, bits, at)
  is_on = has_bit(bits, at) and has_bit(word.kept, at)
  (before, after) = (word.pack(low_bits(bits, at)), word.pack(low_bits(bits, count)))
  prove after == before | (if is_on { u64(1) <<% ones_below(word.kept, at) } else { 0 })
  set_bit_if(before, ones_below(word.kept, at), is_on)
}

// Counts the bits that are kept below a place in the whole array.
spec fn kept_below(words: [Word], at: Int) -> Int {
  decreases at
  claim result >= 0

  if at <= 0 { 0 } else { kept_below(words, at - 1) + Int(keeps(words, at - 1)) }
}

spec fn keeps(words: [Word], at: Int) -> Bool {
  0 <= at < 64 * words.size and has_bit(words[at / 64].kept, at % 64)
}

proof fn kept_below_in_word(words: [Word], i: Int, at: Int) {
  require 0 <= i < words.size, 0 <= at <= 64
  decreases at
  claim kept_below(words, 64 * i + at) == kept_below(words, 64 * i) + ones_below(words[i].kept, at)

  if at > 0 {
    kept_below_in_word(words, i, at - 1)
    one_more_bit(words[i].kept, at - 1)
  }
}

proof fn kept_below_rises(words: [Word], low: Int, high: Int) {
  require low <= high
  decreases high - low
  claim kept_below(words, low) <= kept_below(words, high)
  claim if every at in low..high { not keeps(words, at) } {
    kept_below(words, low) == kept_below(words, high)
  }

  if low < high { kept_below_rises(words, low, high - 1) }
}

spec fn is_rising(pairs: [u32]) -> Bool {
  every j in 0..pairs.size {
    every i in 0..j { pairs[i] < pairs[j] }
  }
}

spec fn keeps_just(words: [Word], pairs: [u32]) -> Bool {
  (every pair in pairs { pair < 32 * words.size }) and every at in 0..64 * words.size {
    keeps(words, at) == any pair in pairs { pair == at / 2 }
  }
}

proof fn pair_is_placed(words: [Word], pairs: [u32], i: Int) {
  require is_rising(pairs), keeps_just(words, pairs), 0 <= i < pairs.size
  decreases i
  claim kept_below(words, 2 * pairs[i]) == 2 * i
  claim kept_below(words, 2 * pairs[i] + 1) == 2 * i + 1
  claim kept_below(words, 2 * pairs[i] + 2) == 2 * i + 2
  claim keeps(words, 2 * pairs[i]), keeps(words, 2 * pairs[i] + 1)

  if i > 0 { pair_is_placed(words, pairs, i - 1) }
  from = if i > 0 { 2 * pairs[i - 1] + 2 } else { 0 }
  kept_below_rises(words, from, 2 * pairs[i])
}

// The bits that have been picked so far, of which the last few are still in `partial`.
spec fn holds(picked: [u64], partial: u64, end: Int, at: Int) -> Bool {
  if at / 64 == end / 64 { has_bit(partial, at % 64) } else { bit_of(picked, at) }
}

// All the bits that are kept of the first few words are in their places.
spec fn has_picked(
  words: [Word],
  bits: [u64],
  count: Int,
  picked: [u64],
  partial: u64,
  end: Int,
) -> Bool {
  end == kept_below(words, 64 * count)
    and (every at in end % 64..64 { not has_bit(partial, at) })
    and every at in 0..64 * count {
      if keeps(words, at) {
        holds(picked, partial, end, kept_below(words, at)) == bit_of(bits, at)
      }
    }
}

proof fn picks_a_word(words: [Word], bits: [u64], i: Int, picked: [u64], partial: u64, at: Int) {
  require 0 <= i < words.size, i < bits.size, sends_each_bit(words[i]), 0 <= at < 64 * picked.size
  require has_picked(words, bits, i, picked, partial, at)

  spec packed = words[i].pack(bits[i])
  spec full = partial | (packed <<% (at % 64))
  spec next = at + words[i].kept.count_ones()
  spec carried = if next / 64 == at / 64 { full } else { (packed >> 1) >> (63 - at % 64) }
  claim has_picked(words, bits, i + 1, picked.with_item_at(at / 64, full), carried, next)

  written = picked.with_item_at(at / 64, full)
  word_packs(words[i], bits[i], 64)
  kept_below_in_word(words, i, 64)

  prove every n in at..next { holds(written, carried, next, n) == has_bit(packed, n - at) }
  prove every p in 0..64 * i {
    if keeps(words, p) {
      holds(written, carried, next, kept_below(words, p)) == bit_of(bits, p)
    }
  } by {
    kept_below_rises(words, p + 1, 64 * i)
  }

  prove every p in 64 * i..64 * i + 64 {
    if keeps(words, p) {
      holds(written, carried, next, kept_below(words, p)) == bit_of(bits, p)
    }
  } by {
    kept_below_in_word(words, i, p - 64 * i)
  }
}

proof fn sets_a_pair(word: u64, pair: Int) {
  require 0 <= pair < 32

  spec after = word | (u64(3) <<% (2 * pair))
  claim every k in 0..64 { has_bit(after, k) == (has_bit(word, k) or k / 2 == pair) } by bits
  claim if has_whole_pairs(word) { has_whole_pairs(after) } by bits
}

proof fn is_picked(
  words: [Word],
  pairs: [u32],
  bits: [u64],
  done: Int,
  picked: [u64],
  partial: u64,
  end: Int,
  n: Int,
) {
  require is_rising(pairs),
    keeps_just(words, pairs),
    has_picked(words, bits, done, picked, partial, end)
  require 0 <= n < 2 * pairs.size, 0 <= done, n < end or done == words.size

  spec source = 2 * pairs[n / 2] + n % 2
  claim n < end, holds(picked, partial, end, n) == bit_of(bits, source)

  pair_is_placed(words, pairs, n / 2)
  prove keeps(words, source), kept_below(words, source) == n
  if source < 64 * done { kept_below_rises(words, source + 1, 64 * done) }
}
