// A crit-bit tree, which finds the one string of bits that could begin with some given ones. It
// holds only their numbers. No string may be longer than those that were added before it.
import ./bit_array

pub type PrefixTree { nodes: List<Node> = [] }

// The strings below a node agree on all bits before `bit`, and `member` is one of them.
type Node { bit: u32, member: u32, children: [u32; 2] }

const leaf: u32 = 0xffff_ffff

pub fn PrefixTree.new() -> PrefixTree { PrefixTree {} }

// Returns a string that agrees with the first `length` of these bits for as long as any does.
pub inline fn PrefixTree.closest(self, bits: [u64], length: Size) -> u32? {
  if @nodes.is_empty() { none } else { @nodes[@descend(bits, length)].member }
}

// Does the same for each `width` words, and gives 0 if the tree is empty. They all take a step at a
// time, so that the processor needn't wait for one or guess where it stops.
pub simd fn PrefixTree.closest_to_each(self, bits: [u64], width: Size, length: Size) -> List<u32> {
  claim result.size == bits.size / width

  count = bits.size / width
  var places = List.filled(count, u32(0))
  nodes = @nodes[..]
  if nodes.is_empty() { return places }

  var going = List.filled_by(if nodes[0].bit < length { count } else { 0 }, i => u32(i))
  var left = going.size
  step = u32(width)
  while left > 0 {
    var kept = 0
    for j in 0..left {
      i = going[j]
      node = nodes[places[i]]
      word = bits[Int(i) * step + Int(node.bit >> 6)]
      next = node.children[Int((word >> Int(node.bit & 63)) & 1)]
      places[i] = next
      going[kept] = i
      kept += Int(nodes[next].bit < length)
    }

    left = kept
  }

  for edit place in places { place = nodes[place].member }
  places
}

// Adds a string, unless one in the tree begins with it, and then returns that one. The strings that
// are in the tree are at `words[starts[member]..]`.
pub fn PrefixTree.add(
  edit self,
  member: u32,
  bits: [u64],
  length: Size,
  words: [u64],
  starts: [u32],
) -> u32? {
  added = Node { bit: leaf, member, children: [0, 0] }
  closest = @closest(bits, length) else {
    @nodes.push(added)
    return none
  }

  difference =
    bit_array.first_difference(bits, words[starts[closest]..], length, ~0) else return closest
  at = @descend(bits, difference)
  moved = @nodes[at]
  first = u32(@nodes.size)
  children = if bit_array.is_set(bits, difference) {
    [first, first + 1]
  } else {
    [first + 1, first]
  }

  @nodes[at] = Node { bit: u32(difference), member: moved.member, children }
  @nodes.extend([moved, added])
  none
}

inline fn PrefixTree.descend(self, bits: [u64], length: Size) -> u32 {
  var at: u32 = 0
  while @nodes[at].bit < length {
    at = @nodes[at].children[Int(bit_array.is_set(bits, @nodes[at].bit))]
  }

  at
}
