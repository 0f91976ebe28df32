// Picks some pairs of bits out of an array, and packs them together, a word at a time.
//
// This is "compress" from Hacker's Delight, section 7-4. A pair moves down by the number of bits
// that are dropped below it, in one step for each binary digit of that number.

pub type Sieve { words: List<Word> }

type Word {
  kept: u64,
  moved: [u64; 5],  // the bits that move down by 2, then by 4, and so on
}

// The numbers of the pairs to keep have to rise.
pub fn Sieve.new(pairs: [u32]) -> Sieve {
  var kept = List.filled(if pairs.last() is some(last) { last / 32 + 1 } else { 0 }, u64(0))
  for pair in pairs { kept[pair >> 5] |= u64(3) << (2 * Int(pair & 31)) }
  Sieve { words: kept.map(mask => Word.new(mask)) }
}

fn Word.new(kept: u64) -> Word {
  var moved = [u64(0); 5], mask = kept, gaps = (~kept & 0x5555_5555_5555_5555) <<% 2
  for step in 0..5 {
    // Each bit of `odd` says whether there's an odd number of gaps below it.
    var odd = gaps
    for i in 0..6 { odd ^= odd <<% (1 << i) }
    moved[step] = odd & mask
    mask = (mask ^ moved[step]) | (moved[step] >> (2 << step))
    gaps &= ~odd
  }

  Word { kept, moved }
}

inline fn Word.pack(self, word: u64) -> u64 {
  var bits = word & @kept
  for step in 0..5 {
    moving = bits & @moved[step]
    bits = (bits ^ moving) | (moving >> (2 << step))
  }

  bits
}

// Returns `width` words, of which the first `length` bits are the ones that it keeps.
pub simd fn Sieve.pick(self, bits: [u64], length: Size, width: Size) -> List<u64> {
  var picked = List.filled(width + 1, u64(0)), at = 0, partial: u64 = 0
  for i, word in @words {
    if at >= length { break }
    packed = word.pack(bits[i])
    partial |= packed <<% (at & 63)
    picked[at >> 6] = partial

    // The second shift is made in two parts, since one of 64 isn't allowed.
    next = at + word.kept.count_ones()
    partial = if next >> 6 == at >> 6 { partial } else { (packed >> 1) >> (63 - (at & 63)) }
    at = next
  }

  picked[at >> 6] = partial
  picked.truncate(width)
  picked
}
