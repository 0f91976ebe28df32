// How the output begins in several of the tests.

// This is for --heap 3 --counters 20.
pub const nim_heading = """
  Whoever makes the last move loses. A move can:
    take a whole heap of 1 to 3
    take 1 or 2 from a heap, and leave the rest as one heap

  Finished: 6 classes.
  The table agrees with direct solving for all 358 positions
  with no heap above 3 and at most 20 counters in all. Nothing is claimed beyond these limits.
  Companions tested: 11, being every collection of up to 4 counters.
  """

pub const kayles_rules = """
  Whoever makes the last move loses. A move can:
    take a whole heap of 1 or 2
    take 1 or 2 from a heap, and leave the rest as one heap
    take 1 or 2 from a heap, and split the rest into two heaps
  """
