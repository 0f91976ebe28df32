// Remembers how far the walk has got from each pair of a class and a position, in a hash table with
// linear probing.
import ./limits { Counters }

pub type Visits { slots: List<Slot>, used: Size = 0 }

// Everything that fits in `room` has been tried, or is being, with heaps of up to `largest`. That's
// 0 in a free slot.
type Slot { position: u64 = 0, class: u32 = 0, largest: u16 = 0, room: u16 = 0 }

spec fn Slot.is_for(self, class: Int, position: u64) -> Bool {
  @class == class and @position == position
}

pub fn Visits.new() -> Visits {
  claim every slot in result.slots { slot.largest == 0 }

  Visits { slots: List.filled(256, Slot {}) }
}

// Notes a visit. Returns the size of heap up to which an earlier one has covered it, or else -1.
pub inline fn Visits.visit(
  edit self,
  class: Size,
  position: u64,
  largest: Int,
  room: Counters,
) -> Int {
  require largest > 0

  // Only a visit to the same pair, with at least as much room, can cover this one.
  claim result == -1 or any slot in old @slots {
    slot.is_for(class, position) and slot.room >= room and slot.largest == result
  }

  // It notes nothing but this visit.
  claim every slot in @slots {
    slot.largest == 0
      or (old @slots).has(slot)
      or (slot.is_for(class, position) and slot.room == room and slot.largest == largest)
  }

  at = find(@slots, u32(class), position)
  earlier = @slots[at]
  covered = if earlier.largest > 0 and room <= earlier.room { Int(earlier.largest) } else { -1 }
  if covered >= largest { return covered }

  @slots[at] = Slot { position, class: u32(class), largest: u16(largest), room: u16(room) }
  @used += Int(earlier.largest == 0)
  if 2 * @used > @slots.size { @grow() }
  covered
}

// Returns the slot that has this pair, or the free one where it belongs.
inline fn find(slots: [Slot], class: u32, position: u64) -> Int {
  hash = (position +% u64(class) *% 0xd6e8_feb8_6659_fd93) *% 0x9e37_79b9_7f4a_7c15
  var at = Int(hash.mul_high(u64(slots.size)))
  while slots[at].largest > 0 and (slots[at].position != position or slots[at].class != class) {
    at = if at + 1 == slots.size { 0 } else { at + 1 }
  }

  at
}

fn Visits.grow(edit self) {
  claim every slot in @slots { slot.largest == 0 or (old @slots).has(slot) }

  for slot in replace(edit @slots, List.filled(2 * @slots.size, Slot {})) {
    if slot.largest > 0 { @slots[find(@slots, slot.class, slot.position)] = slot }
  }
}
