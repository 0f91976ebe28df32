// A crit-bit tree, which finds the one string of bits that could begin with some given ones. It
// holds only their numbers. No string may be longer than those that were added before it.
import ./bit_array

pub type PrefixTree { nodes: List<Node> = [] }

// The strings below a node agree on all bits before `bit`, and `member` is one of them.
type Node { bit: Size, member: u32, children: [u32; 2] }

const leaf: Size = 1 << 56

pub fn PrefixTree.new() -> PrefixTree { PrefixTree {} }

// Returns a string that agrees with the first `length` of these bits for as long as any does.
pub inline fn PrefixTree.closest(self, bits: [u64], length: Size) -> u32? {
  if @nodes.is_empty() { none } else { @nodes[@descend(bits, length)].member }
}

// Adds a string, unless one in the tree begins with it, and then returns that one. The strings that
// are in the tree are at `words[starts[member]..]`.
pub fn PrefixTree.add(
  edit self,
  member: u32,
  bits: [u64],
  length: Size,
  words: [u64],
  starts: [u32],
) -> u32? {
  added = Node { bit: leaf, member, children: [0, 0] }
  closest = @closest(bits, length) else {
    @nodes.push(added)
    return none
  }

  difference =
    bit_array.first_difference(bits, words[starts[closest]..], length, ~0) else return closest
  at = @descend(bits, difference)
  moved = @nodes[at]
  first = u32(@nodes.size)
  children = if bit_array.is_set(bits, difference) {
    [first, first + 1]
  } else {
    [first + 1, first]
  }

  @nodes[at] = Node { bit: difference, member: moved.member, children }
  @nodes.extend([moved, added])
  none
}

inline fn PrefixTree.descend(self, bits: [u64], length: Size) -> u32 {
  var at: u32 = 0
  while @nodes[at].bit < length {
    at = @nodes[at].children[Int(bit_array.is_set(bits, @nodes[at].bit))]
  }

  at
}
