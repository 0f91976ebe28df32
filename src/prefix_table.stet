// A hash table of strings of bits, by their first `length` bits, where the length only goes down.
// It holds only their numbers, and a string is at `words[starts[number]..]`.
//
// A clash of hashes can hide a string. That wastes room, but never makes two strings count as
// equal.
import ./bit_array { bit_of }

pub type PrefixTable {
  pub readonly length: Size,
  members: List<Member> = [],
  slots: List<u32> = [0, 0],  // one more than a member's place in the list, or 0 if free
}

// `sum` adds up a hash of each whole word, so that words can be taken off. `key` has the rest too.
type Member { number: u32, sum: u64, key: u64 }

pub fn PrefixTable.new(length: Size) -> PrefixTable { PrefixTable { length } }

// Adds a string, unless one in the table begins with the same bits, and then returns that one.
pub fn PrefixTable.add(edit self, number: u32, bits: [u64], words: [u64], starts: [u32]) -> u32? {
  claim @length == old @length
  claim if result is some(other) {
    other < starts.size
      and every at in 0..@length { bit_of(words, 64 * starts[other] + at) == bit_of(bits, at) }
  }

  sum = hash_words(bits, 0, @length / 64)
  member = Member { number, sum, key: sum +% hash_rest(bits, @length) }
  if 2 * @members.size + 2 >= @slots.size { @refill() }
  other = @insert(member) else return none
  if bit_array.first_difference(bits, words[starts[other]..], @length, ~0) is none {
    other
  } else {
    none
  }
}

// Of strings that now begin alike, it keeps the first.
pub fn PrefixTable.shorten(edit self, length: Size, words: [u64], starts: [u32]) {
  require length <= @length
  claim @length == length

  if length == @length { return }
  for edit member in @members {
    bits = words[starts[member.number]..]
    member.sum -%= hash_words(bits, length / 64, @length / 64)
    member.key = member.sum +% hash_rest(bits, length)
  }

  @length = length
  @refill()
}

fn PrefixTable.refill(edit self) {
  members = replace(edit @members, [])
  @members.reserve(members.size)
  @slots = List.filled(4 * members.size + 8, u32(0))
  for member in members { _ = @insert(member) }
}

// If the key is taken, this leaves the member out, and returns the number that has it.
inline fn PrefixTable.insert(edit self, member: Member) -> u32? {
  var at = Int(member.key.mul_high(u64(@slots.size)))
  while @slots[at] != 0 {
    other = @members[@slots[at] - 1]
    if other.key == member.key { return other.number }
    at = if at + 1 == @slots.size { 0 } else { at + 1 }
  }

  @members.push(member)
  @slots[at] = u32(@members.size)
  none
}

inline fn hash_words(bits: [u64], start: Size, end: Size) -> u64 {
  var sum: u64 = 0
  for i, word in bits[start..end] { sum +%= hash_word(word, start + i) }
  sum
}

inline fn hash_rest(bits: [u64], length: Size) -> u64 {
  if length % 64 == 0 { 0 } else { hash_word(bits[length / 64] <<% (-length & 63), length / 64) }
}

inline fn hash_word(word: u64, place: Size) -> u64 {
  (salted, factor) = (word ^ (u64(place) *% 0xd6e8_feb8_6659_fd93), u64(0x9e37_79b9_7f4a_7c15))
  salted.mul_high(factor) ^ (salted *% factor)
}
