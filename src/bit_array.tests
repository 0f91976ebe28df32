test "it holds the same bits as a list of Bools" (model: [Bool; 192]) {
  var words = [u64(0); 3]
  for at, is_on in model { words[at / 64] |= u64(Int(is_on)) << (at % 64) }
  for at, is_on in model { expect is_set(words, at) == is_on }
}

test "the first difference is found, unless it's past the end or masked out" {
  length = each(1, 63, 64, 65, 128, 200)
  zeros = List.filled(4, u64(0))
  expect first_difference(zeros, zeros, length, ~0) is none
  for at in 0..255 {
    var words = copy zeros
    words[at / 64] |= u64(1) << (at % 64)
    words[3] |= 1 << 63
    expect is_set(words, at) and not is_set(zeros, at)
    expect first_difference(words, zeros, length, ~0) == if at < length { at } else { none }
    expect first_difference(zeros, words, length, ~0) == if at < length { at } else { none }
    expect first_difference(zeros, words, length, ~(u64(1) << (at % 64))) is none
  }
}
