import ./samples
import ./textbook

type Permille = Int where 0 <= it <= 1000

test "each table holds the textbook chances, and no count above its people" {
  chance = each(1e-9, 1e-6, 0.002, 0.03, 0.5, 0.97, 1.0 - 1e-9)
  unit = radix.pow(each(0..6))
  place = Place(unit, chance, u32.max_value(), u32.max_value())
  expect place.digits() == radix
  textbook.expect_chances_in(place, unit, chance)
}

test "nobody or everybody" (people: u32, key: u64) {
  expect Binomial(0.0, people, people).draw(people, key, 0) == 0
  expect Binomial(1.0, people, people).draw(people, key, 0) == people
}

test "a lane draws what its trial draws alone" (people: [u16; lanes], odds: Permille, seed: u64) {
  most = people.max() else 0
  binomial = Binomial(F64(odds) / 1000.0, most, most)
  crowds = samples.crowds((route, k) => people[(k + route) % lanes])
  rows = binomial.draw_rows(crowds, Keys(seed, 0), 40)
  for route, row in rows {
    for k in 0..lanes {
      expect row[k] == binomial.draw(crowds[route][k], noise.key(seed, k), 40)
      expect row[k] <= crowds[route][k]
    }
  }
}

test "a draw doesn't depend on which tables were ready" (
  people: u16,
  ready: u16,
  odds: Permille,
  seed: u64,
) {
  chance = F64(odds) / 1000.0
  (whole, partial) = (Binomial(chance, 70_000, 70_000), Binomial(chance, 70_000, ready))
  expect partial.draw(people, seed, 8) == whole.draw(people, seed, 8)

  (crowds, keys) = (samples.crowds((route, k) => people / (route + k + 1)), Keys(seed, 0))
  expect partial.draw_rows(crowds, keys, 8) == whole.draw_rows(crowds, keys, 8)
}

test "draws have the right mean and variance" {
  (people, chance) = each((7, 0.5), (2003, 0.03), (2003, 0.0005), (1_234_567, 0.01))
  binomial = Binomial(chance, u32(people), u32(people))
  mean = F64(people) * chance
  variance = mean * (1.0 - chance)
  var errors = 0.0, squares = 0.0
  for trial in 0..10_000 {
    error = F64(binomial.draw(u32(people), noise.key(3, trial), 0)) - mean
    errors += error
    squares += error * error
  }

  // Both allow about four standard errors.
  expect (errors / 10_000.0).abs() < 0.04 * variance.sqrt()
  expect (squares / 10_000.0 / variance - 1.0).abs() < 0.07
}
