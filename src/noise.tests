test "a lane gets the numbers that its trial gets alone" (seed: u64, first: u32, position: u32) {
  row = Keys(seed, first).at(position)
  for k in 0..lanes { expect row[k] == at(key(seed, Int(first) + k), position) }
}

test "trials don't share keys, even under neighboring seeds" {
  var keys = Set<u64>()
  for seed in 0..4 {
    for trial in 0..5000 { keys.add(key(u64(seed), trial)) }
  }

  expect keys.size == 20_000
}

// Pearson's statistic for how evenly pairs fill a 16 by 16 grid. With 255 degrees of freedom, it
// falls outside 160 to 370 a few times in a million.
fn is_even_grid(pair: fn(Int) -> (u32, u32)) -> Bool {
  var counts = [0; 256]
  for i in 0..25_600 {
    (x, y) = pair(i)
    counts[Int((x & 15) * 16 + (y & 15))] += 1
  }

  16_000 < counts.sum(count => (count - 100) * (count - 100)) < 37_000
}

test "neighboring trials and positions are unrelated, in high bits and in low" {
  shift = each(0, 14, 28)
  one = key(1, 0)
  expect is_even_grid(i => (at(one, 2 * i) >> shift, at(one, 2 * i + 1) >> shift))
  expect is_even_grid(i => (at(key(1, 2 * i), 0) >> shift, at(key(1, 2 * i + 1), 0) >> shift))
  expect is_even_grid(i => (at(key(1, i), 5) >> shift, at(key(1, i), 6) >> shift))
}
