import ./bit_array { is_set }

test "it picks what a loop over the pairs does" (bits: [u64; 4], choices: [u32; 4], most: u8) {
  pairs = List
    .filled_by(128, pair => u32(pair))
    .filter(pair => { (choices[pair / 32] >> Int(pair % 32)) & 1 == 1 })

  length = min(most, 2 * pairs.size)
  picked = Sieve.new(pairs).pick(bits, length, length.ceil_div(64))
  for at in 0..length {
    expect is_set(picked, at) == is_set(bits, 2 * pairs[at / 2] + at % 2)
  }
}
