import ./samples

type Permille = Int where 0 <= it <= 1000

fn drawn_shorts(
  sheets: Sheets,
  tables: Binomial,
  crowds: Crowds,
  keys: Keys,
  position: Size,
) -> Crowds {
  var counts = ShortCrowds.zero()
  sheets.draw_shorts(tables, ShortCrowds.of(crowds), keys, position, edit counts)
  counts.widened()
}

// The lanes that aren't in doubt have to be right. Returns how many are in doubt.
fn expect_same_draws(
  tables: Binomial,
  sheets: Sheets,
  crowds: Crowds,
  keys: Keys,
  position: Size,
) -> Int {
  var counts = nobody
  (units, sixteens) = keys.bytes_at_both(position, position + 1)
  doubts = sheets.draw_bytes(ShortCrowds.of(crowds).low, units, sixteens, edit counts)
  for route, row in tables.draw_rows(crowds, keys, position) {
    for k in 0..lanes { expect counts[route][k] == row[k] or (doubts >> k) % 2 == 1 }
  }

  expect drawn_shorts(sheets, tables, crowds, keys, position)
    == tables.draw_rows(crowds, keys, position)

  doubts.count_ones()
}

test "sheets draw what their tables do" (people: ByteRow, odds: Permille, ready: u8, seed: u64) {
  tables = Binomial(F64(odds) / 1000.0, 300, ready)
  sheets = Sheets(tables)
  crowds = samples.crowds((route, k) => people[(k + route) % lanes])
  _ = expect_same_draws(tables, sheets, crowds, Keys(seed, 0), 16)
}

test "sheets draw what their tables do for every count, even where 16 bits leave a doubt" {
  tables = Binomial(each(1e-9, 0.002, 0.03, 0.5, 0.97, 1.0), 255, 255)
  sheets = Sheets(tables)
  crowds = samples.crowds((route, k) => (route * lanes + k) % 256)
  var doubts = 0
  for position in 0..1000 {
    doubts += expect_same_draws(tables, sheets, crowds, Keys(1, 0), position)
  }

  // Each of the 64,000 lanes makes up to 20 lookups.
  expect 0 < doubts < 60
}

test "sheets draw what their tables do for two-byte counts" (
  people: [u16; lanes],
  scale: u8,
  odds: Permille,
  all_ready: Bool,
  seed: u64,
) {
  most = u32(0xffff) >> (scale % 8)
  tables = Binomial(F64(odds) / 1000.0, most, if all_ready { most } else { most / 2 })
  sheets = Sheets(tables)
  crowds = samples.crowds((route, k) => people[(k + route) % lanes] >> (scale % 8))
  expect drawn_shorts(sheets, tables, crowds, Keys(seed, 0), 16)
    == tables.draw_rows(crowds, Keys(seed, 0), 16)
}

test "tables of 256 and 512 columns have sheets, which draw what the tables do" {
  tables = Binomial(each(0.04, 0.96), 20_000, 20_000)
  sheets = Sheets(tables)
  expect sheets.uppers[0].sheets.size == 15 * 2 and sheets.uppers[1].sheets.size == 4 * 4

  (crowds, keys) = (samples.crowds((route, k) => (route * lanes + k) * 61), Keys(1, 0))
  for position in 0..300 {
    expect drawn_shorts(sheets, tables, crowds, keys, position)
      == tables.draw_rows(crowds, keys, position)
  }
}

test "short counts subtract as whole ones do" (counts: [u16; lanes], part: u8) {
  var rest = ShortCrowds.of(samples.crowds((_, k) => counts[k]))
  rest.subtract(ShortCrowds.of(samples.crowds((_, k) => Int(counts[k]) * part / 255)))
  for k in 0..lanes {
    expect rest.at(4, k) == Int(counts[k]) - Int(counts[k]) * part / 255
  }
}

// Making a sheet checks that none of its cells gives too many.
test "sheets can be made for any chance, however near to 0 or 1" {
  most = each(u32(2), 15, 16, 17, 255, 256)
  for step in 0..=120 {
    small = if step == 120 { 0.0 } else { 0.5 * 0.84.powi(step) }
    for chance in [small, 1.0 - small] {
      expect Sheets(Binomial(chance, most, most)).sixteens.sheets.size == min(most / 16, 15)
    }
  }
}
