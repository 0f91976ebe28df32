// Picks some pairs of bits out of an array, and packs them together, a word at a time.
//
// This is "compress" from Hacker's Delight, section 7-4. A pair moves down by the number of bits
// that are dropped below it, in one step for each binary digit of that number.
part proofs/sieve

import ./bit_array { bit_of }

pub type Sieve { words: List<Word>, pub readonly pairs: ProofOnly<List<u32>> }
  claim is_rising(@pairs), keeps_just(@words, @pairs)
  claim every word in @words { sends_each_bit(word) }

type Word {
  kept: u64,
  moved: [u64; 5],  // the bits that move down by 2, then by 4, and so on
}

// The numbers of the pairs to keep have to rise.
pub fn Sieve.new(pairs: [u32]) -> Sieve {
  require every i in 1..pairs.size { pairs[i - 1] < pairs[i] }
  claim result.pairs == pairs

  prove is_rising(pairs)
  var kept = List.filled(if pairs.last() is some(last) { last / 32 + 1 } else { 0 }, u64(0))
  for done, pair in pairs {
    invariant every mask in kept { has_whole_pairs(mask) }
    invariant every at in 0..64 * kept.size {
      bit_of(kept, at) == any i in 0..done { pairs[i] == at / 2 }
    }

    proof sets_a_pair(kept[pair >> 5], pair & 31)
    kept[pair >> 5] |= u64(3) << (2 * Int(pair & 31))
  }

  prove every mask in kept { sends_each_bit(Word.new(mask)) } by { new_word_sends_each_bit(mask) }
  Sieve { words: kept.map(mask => Word.new(mask)), pairs: proof_only(pairs) }
}

fn Word.new(kept: u64) -> Word {
  var moved = [u64(0); 5], mask = kept, gaps = (~kept & 0x5555_5555_5555_5555) <<% 2
  for step in 0..5 {
    // Each bit of `odd` says whether there's an odd number of gaps below it.
    var odd = gaps
    for i in 0..6 { odd ^= odd <<% (1 << i) }
    moved[step] = odd & mask
    mask = (mask ^ moved[step]) | (moved[step] >> (2 << step))
    gaps &= ~odd
  }

  Word { kept, moved }
}

inline fn Word.pack(self, word: u64) -> u64 {
  var bits = word & @kept
  for step in 0..5 {
    moving = bits & @moved[step]
    bits = (bits ^ moving) | (moving >> (2 << step))
  }

  bits
}

// Returns `width` words, of which the first `length` bits are the ones that it keeps.
pub simd fn Sieve.pick(self, bits: [u64], length: Size, width: Size) -> List<u64> {
  require length <= 64 * width
  claim result.size == width

  // It's what a loop over the pairs would pick.
  claim every at in 0..min(length, 2 * @pairs.size) {
    bit_of(result, at) == bit_of(bits, 2 * @pairs[at / 2] + at % 2)
  }

  var picked = List.filled(width + 1, u64(0)), at = 0, partial: u64 = 0
  spec var done = 0
  for i, word in @words {
    // All that the earlier words keep is in place, with the last few bits still in `partial`.
    invariant done == i, has_picked(@words, bits, i, picked, partial, at)

    if at >= length { break }
    packed = word.pack(bits[i])
    proof picks_a_word(@words, bits, i, picked, partial, at)
    spec done += 1
    partial |= packed <<% (at & 63)
    picked[at >> 6] = partial

    // The second shift is made in two parts, since one of 64 isn't allowed.
    next = at + word.kept.count_ones()
    partial = if next >> 6 == at >> 6 { partial } else { (packed >> 1) >> (63 - (at & 63)) }
    at = next
  }

  prove every n in 0..min(length, 2 * @pairs.size) {
    n < at and holds(picked, partial, at, n) == bit_of(bits, 2 * @pairs[n / 2] + n % 2)
  } by {
    is_picked(@words, @pairs, bits, done, picked, partial, at, n)
  }

  picked[at >> 6] = partial
  picked.truncate(width)
  picked
}
