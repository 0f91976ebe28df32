// Numbers the collections within some limits 0, 1, 2 and so on, with no gaps.
//
// They're ordered by how many heaps they have of the largest size, then of the next, and so on. A
// move replaces a heap with smaller ones, so it always leads to a lower rank. Collections that
// differ only in their heaps of 1 are neighbors, and we call such a run a row.
//
// A collection's "room" at a size is the counters that are left within the limit, after its heaps
// of that size and larger.
import ./collection { Collection, Heap }
import ./rules { Move }

// At a bit each, this many take 8 GiB.
pub const max_positions = 1 << 36

pub type Counters = Int where 0 <= it <= 65_535

pub data Limits { heap: Heap, counters: Counters }

pub fn Limits.contains(self, position: Collection) -> Bool {
  position.counters() <= @counters and position.heaps.all(heap => heap <= @heap)
}

pub type Ranking {
  pub readonly limits: Limits,
  pub readonly size: Size,
  // later[heap][room] counts the ways to spend some of the room on one more such heap, and on any
  // that aren't larger. Those are the collections that first differ at this size, and rank later.
  // Each list goes on with zeros past the last room, for MoveRanks.
  later: List<List<Int>>,
}

// Returns none if the limits hold more than max_positions.
pub fn Ranking.new(limits: Limits) -> Ranking? {
  // ways[room] counts the collections that fit in the room, with the sizes that we've seen so far.
  var ways = List.filled(limits.counters + 1, 1), later: List<List<Int>> = [[]]
  for heap in 1..=limits.heap {
    for room in heap..ways.size { ways[room] += ways[room - heap] }
    if ways[limits.counters] > max_positions { return none }
    later.push(List.filled_by(ways.size + limits.heap, room => {
      if heap <= room < ways.size { ways[room - heap] } else { 0 }
    }))
  }

  Ranking { limits, size: ways[limits.counters], later }
}

pub fn Ranking.rank(self, position: Collection) -> Int {
  require @limits.contains(position)

  @rank_beside(Row.first(@limits), @shares(position))
}

// Returns, for each size, the counters that a collection has in heaps of that size and larger.
pub fn Ranking.shares(self, position: Collection) -> List<Int> {
  var shares = List.filled(@limits.heap + 2, 0)
  for heap in position.heaps { shares[heap] += heap }
  for heap in reverse 1..@limits.heap { shares[heap] += shares[heap + 1] }
  shares
}

// Returns the rank of a row's first collection together with another, which is given by its shares.
// The row may belong to a ranking with fewer counters.
pub inline fn Ranking.rank_beside(self, row: Row, shares: [Int]) -> Int {
  spare = @limits.counters - row.counters
  var rank = @size - 1
  for heap in 1..=@limits.heap { rank -= @later[heap][row.rooms[heap] + spare - shares[heap]] }
  rank
}

// A cursor over the rows, in order.
pub type Row {
  counters: Counters,
  pub readonly start: Int,        // the rank of its first collection, which has no heaps of 1
  pub readonly rooms: List<Int>,  // by size, up to one more than the largest
}

pub fn Row.first(limits: Limits) -> Row {
  Row { counters: limits.counters, start: 0, rooms: List.filled(limits.heap + 2, limits.counters) }
}

pub inline fn Row.size(self) -> Int { @rooms[1] + 1 }

pub inline fn Row.has_heap(self, heap: Int) -> Bool { @rooms[heap] != @rooms[heap + 1] }

// Moves to the next row as an odometer would: it gains a heap, and loses all that are smaller.
// Returns the size of that heap, or none after the last row.
pub inline fn Row.advance(edit self) -> Int? {
  for heap in 2..@rooms.size - 1 {
    room = @rooms[heap] - heap
    if room < 0 { continue }
    @start += @size()
    @rooms[..heap + 1].fill(room)
    return heap
  }

  none
}

// Returns the row's collection that has this many heaps of 1.
pub fn Row.collection(self, ones: Size) -> Collection {
  var heaps = List<Heap>()
  for heap in 2..@rooms.size - 1 {
    heaps.grow_by((@rooms[heap + 1] - @rooms[heap]) / heap, heap)
  }

  heaps.grow_by(ones, 1)
  Collection.of(heaps)
}

// Ranks the result of any move from a row in constant time.
//
// A rank is a sum over the sizes. Turning a heap into two smaller ones cuts the sizes into four
// bands, and changes the room by the same amount throughout each. So we keep running sums for every
// such amount, and read each band as a difference. Most steps to the next row change only the sums
// of the smallest sizes.
pub type MoveRanks {
  last_rank: Int,
  width: Int,
  // sums[size * width + extra] adds up `later` over all larger sizes, with that much extra room.
  sums: List<Int>,
}

pub fn MoveRanks.new(ranking: Ranking) -> MoveRanks {
  width = ranking.limits.heap + 1
  var ranks = MoveRanks { last_rank: ranking.size - 1, width, sums: List.filled(width * width, 0) }
  ranks.follow(ranking, Row.first(ranking.limits), ranking.limits.heap)
  ranks
}

// Catches up with a row that has just gained this heap.
pub inline fn MoveRanks.follow(edit self, ranking: Ranking, row: Row, heap: Int) {
  room = row.rooms[heap]
  for size in reverse 1..heap + 1 {
    at = size * @width
    add_lists(
      edit @sums[at - @width..at],
      @sums[at..at + @width],
      ranking.later[size][room..room + @width],
    )
  }
}

inline fn add_lists(edit sums: [Int], a: [Int], b: [Int]) {
  require a.size == sums.size, b.size == sums.size

  for i in 0..sums.size { sums[i] = a[i] + b[i] }
}

// The places in MoveRanks' sums where a move's bands begin and end. They're the same for every row.
pub type Bands { starts: [u32; 4], ends: [u32; 3] }

pub fn MoveRanks.bands(self, heap: Int, move: Move) -> Bands {
  rest = heap - move.larger
  taken = rest - move.smaller
  Bands {
    starts: [
      @place(heap, 0),
      @place(move.larger, heap),
      @place(move.smaller, rest),
      @place(0, taken),
    ],
    ends: [@place(heap, heap), @place(move.larger, rest), @place(move.smaller, taken)],
  }
}

fn MoveRanks.place(self, size: Int, extra: Int) -> u32 { u32(size * @width + extra) }

// Returns the rank of the row's first collection after a move on one of its heaps.
pub inline fn MoveRanks.after(self, move: Bands) -> Int {
  var rank = @last_rank
  for start in move.starts { rank -= @sums[start] }
  for end in move.ends { rank += @sums[end] }
  rank
}
