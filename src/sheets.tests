import ./samples

type Permille = Int where 0 <= it <= 1000

fn expect_same_draws(chance: F64, ready: u8, people: fn(Int, Int) -> Int, seed: u64) {
  (sheets, crowds) = (Sheets(Binomial(chance, 300, ready)), samples.crowds(people))
  var counts = nobody
  sheets.draw_bytes(ShortCrowds.of(crowds).low, Keys(seed, 0), 16, edit counts)
  expect counts == ShortCrowds.of(sheets.tables.draw_rows(crowds, Keys(seed, 0), 16)).low
}

test "sheets draw what their tables do" (people: ByteRow, odds: Permille, ready: u8, seed: u64) {
  expect_same_draws(F64(odds) / 1000.0, ready, (route, k) => people[(k + route) % lanes], seed)
}

test "sheets draw what their tables do for every count, even where 16 bits leave a doubt" {
  sheets = Sheets(Binomial(each(1e-9, 0.002, 0.03, 0.5, 0.97, 1.0), 255, 255))
  crowds = samples.crowds((route, k) => (route * lanes + k) % 256)
  (people, keys) = (ShortCrowds.of(crowds).low, Keys(1, 0))

  // About one draw in 60 has a lane in doubt.
  for position in 0..1000 {
    var counts = nobody
    sheets.draw_bytes(people, keys, position, edit counts)
    expect counts == ShortCrowds.of(sheets.tables.draw_rows(crowds, keys, position)).low
  }
}

test "short counts subtract as whole ones do" (counts: [u16; lanes], part: u8) {
  var rest = ShortCrowds.of(samples.crowds((_, k) => counts[k]))
  rest.subtract(ShortCrowds.of(samples.crowds((_, k) => Int(counts[k]) * part / 255)))
  for k in 0..lanes {
    expect rest.at(4, k) == Int(counts[k]) - Int(counts[k]) * part / 255
  }
}
