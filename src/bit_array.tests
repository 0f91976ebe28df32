data Run { at: u8, length: RunLength, word: u64 }

const model_size = 320

test "it holds the same bits as a list of Bools" (runs: List<Run>) {
  var bits = BitArray.zeros(model_size), model = List.filled(model_size, false)
  for run in runs {
    bits.set_run(run.at, run.length, run.word)
    for i in 0..run.length {
      if (run.word >> i) & 1 == 1 { model[Int(run.at) + i] = true }
    }
  }

  for at in 0..model_size {
    var word: u64 = 0
    for i, is_set in model[at..].first_items(64) { word |= u64(Int(is_set)) << i }
    expect bits.has(at) == model[at] and bits.word_at(at) == word
  }
}

test "a difference in any one bit is noticed" {
  size = each(1, 63, 64, 65, 128, 200)
  for at in 0..size {
    var bits = BitArray.zeros(size)
    expect bits.equals(BitArray.zeros(size))
    bits.set_run(at, 1, 1)
    expect not bits.equals(BitArray.zeros(size)) and not BitArray.zeros(size).equals(bits)
  }
}

test "bits beyond a run's length don't affect a comparison" {
  var clean = BitArray.zeros(3), noisy = BitArray.zeros(3)
  clean.set_run(0, 3, 0b101)
  noisy.set_run(0, 3, 0xffff_fffd)
  expect clean.equals(noisy)
}

expect not BitArray.zeros(3).equals(BitArray.zeros(4))

test "the first difference is found, unless it's past the end or masked out" {
  length = each(1, 63, 64, 65, 128, 200)
  zeros = List.filled(4, u64(0))
  expect first_difference(zeros, zeros, length, ~0) is none
  for at in 0..255 {
    var words = copy zeros
    words[at / 64] |= u64(1) << (at % 64)
    words[3] |= 1 << 63
    expect is_set(words, at) and not is_set(zeros, at)
    expect first_difference(words, zeros, length, ~0) == if at < length { at } else { none }
    expect first_difference(zeros, words, length, ~0) == if at < length { at } else { none }
    expect first_difference(zeros, words, length, ~(u64(1) << (at % 64))) is none
  }
}
