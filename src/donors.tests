import ./samples { page, steady }
import ./textbook

test "each visitor gives at most once" (visitors: [u8; lanes], seed: u64, all_give: Bool) {
  donors = Donors(page(if all_give { 100 } else { 90 }), steady(255))
  crowds = samples.crowds((route, k) => visitors[(k + route) % lanes])
  var gifts = [[0; lanes]; routes]
  donors.give(1, crowds, Keys(seed, 0), 0, (_, counts) => {
    for route in 0..routes {
      for k in 0..lanes { gifts[route][k] += counts[route][k] }
    }
  })

  for route in 0..routes {
    for k in 0..lanes {
      expect gifts[route][k] <= crowds[route][k]
      if all_give { expect gifts[route][k] == crowds[route][k] }
    }
  }
}

// Compares a day's totals from `give_quickly` with those from `give`.
fn expect_same_totals(donors: Donors, visitors: Crowds, keys: Keys, position: Size) {
  till = Till(:b, donors.mix.amounts, 40)
  var quick = [Totals(); books], plain = [Totals(); books]
  var tray: Tray = List.filled(till.pairs(), [[[9; lanes]; routes]; 2])
  donors.give_quickly(1, visitors, keys, position, till, edit tray, edit quick)
  donors.give(1, visitors, keys, position, (amount, counts) => till.add(amount, counts, edit plain))
  for book, edit totals in quick {
    totals.settle_all(true)
    expect totals.raised == plain[book].raised and totals.squares == plain[book].squares
  }
}

fn up_to(visitors: Int) -> Crowds {
  samples.crowds((route, k) => visitors * (k * routes + route + 1) / (routes * lanes))
}

type Percentage = Int where 0 <= it <= 100

test "giving quickly draws the same gifts" (
  counts: [u16; 12],
  sizes: u8,
  rate: Percentage,
  most: u16,
  scale: u8,
  seed: u64,
) {
  mix = List
    .filled_by(sizes % 12 + 1, at => "{at * 7 % 12 * 61}.37:{Int(counts[at]) + 1}")
    .join(",")
  visitors = ((Int(most) * 4) >> (scale % 12)) + 2
  donors = Donors(page(pages.Percent.units(rate * 10_000), mix), steady(visitors))
  expect_same_totals(donors, up_to(visitors), Keys(seed, 0), 24)
}

test "giving quickly draws the same gifts from a long tail" (
  counts: [u8; 70],
  sizes: u8,
  common: u16,
  visitors: u8,
  seed: u64,
) {
  tail =
    List.filled_by(sizes % 70 + 1, at => "{at * 37 % 71 * 9 + 1}:{counts[at] % 9 + 1}").join(",")
  donors = Donors(page(40, "25:{Int(common) / 8 + 1},{tail}"), steady(Int(visitors) + 2))
  expect_same_totals(donors, up_to(Int(visitors) + 2), Keys(seed, 0), 24)
}

test "a tail is drawn the same on the rare day that it has 16 donors or more" {
  donors = Donors(page(10, "25:1900,{samples.long_tail(160)}"), steady(340))
  expect donors.mix.sheets.size == 1

  var crowded_days = 0
  for day in 0..60 {
    (visitors, keys, position) = (samples.crowds((_, _) => 340), Keys(1, 0), day * 400)
    var rest = donors.giving_on(1).draw_rows(visitors, keys, position)
    _ = donors.mix.draw_tier(0, edit rest, keys, position)
    crowded_days += Int(binomial.largest(rest) >= 16)
    expect_same_totals(donors, visitors, keys, position)
  }

  expect crowded_days > 0
}

test "pages that share their tables draw what they do alone" {
  mix = "25:1900,{samples.long_tail(60)}"
  pair = Pair { a: page(each(1, 90), mix), b: page(9, each(mix, "25:1,30:1")) }
  (a, b) = for_both(pair, steady(300))
  for (donors, shown) in [(a, pair.a), (b, pair.b)] {
    var shared = List<(Amount, Crowds)>(), alone = List<(Amount, Crowds)>()
    donors.give(1, up_to(300), Keys(1, 0), 0, (amount, counts) => shared.push((amount, counts)))
    Donors(shown, steady(300))
      .give(1, up_to(300), Keys(1, 0), 0, (amount, counts) => alone.push((amount, counts)))
    expect shared == alone
    expect_same_totals(donors, up_to(300), Keys(1, 0), 0)
  }
}

test "each size comes as often as it should, even one gift in 10,000" {
  donors = Donors(page(4, "50:2999,9000:1,20:7000"), steady(2500))
  var by_cents = Map<Int, Int>()
  for batch in 0..16_000 / lanes {
    donors.give(1, [[2500; lanes]; routes], Keys(1, batch * lanes), 0, (amount, counts) => {
      for count in counts[0] { by_cents.get_or_insert(amount.units, 0) += count }
    })
  }

  // 16,000 days of 2,500 visitors should bring 1.6 million gifts. Allow four standard errors.
  expect by_cents.size == 3
  for (cents, due) in [(2000, 1_120_000), (5000, 479_840), (900_000, 160)] {
    expect ((by_cents.get(cents) else 0) - due).abs() < 4 * due.isqrt()
  }
}

type Millionths = Int where 0 <= it <= 1_000_000

// The size at position i is of i + 1 dollars.
fn expect_staff_chances(donors: Donors, rate: Millionths, counts: [Int]) {
  textbook.expect_chances(donors.giving_on(1), F64(rate) / 1e6)

  var left = copy counts
  for tier in donors.mix.tiers {
    at = tier.amount.units / 100 - 1
    expect left[at] > 0
    textbook.expect_chances(tier.among_rest, F64(left[at]) / F64(left.sum()))
    left[at] = 0
  }

  expect left.sum() == left[donors.mix.last_amount.units / 100 - 1] > 0
}

// The plain run draws from these same tables, so it can't tell if they're wrong.
test "both pages' tables hold the chances that staff entered" (
  rates: [Millionths; 2],
  sizes: [[(u16, u8); 5]; 2],
  same_gifts: Bool,
  scale: u8,
) {
  mixes = List.filled_by(2, side => {
    entered = sizes[if same_gifts { 0 } else { side }]
    entered[..1 + entered[0].1 % 5].map(((count, shift)) => (Int(count) + 1) << (shift % 12))
  })

  shown = List.filled_by(2, side => {
    mix = List.filled_by(mixes[side].size, at => "{at + 1}:{mixes[side][at]}").join(",")
    page(pages.Percent.units(rates[side]), mix)
  })

  (a, b) = for_both(Pair { a: shown[0], b: shown[1] }, steady(10_000_000 >> (scale % 23)))
  expect_staff_chances(a, rates[0], mixes[0])
  expect_staff_chances(b, rates[1], mixes[1])
}

test "each day's tables hold its own giving, unrounded, and are ready for its visitors" {
  // These have the lowest chance above 0 that a calendar can give, and the highest below 1.
  (rate, giving) = each((1, 1), (30_001, 333), (990_099, 101), (400_000, 250), (10_000, 10_000))
  days = [
    Day { visitors: 2, giving },
    Day { visitors: 300, giving: 0 },
    Day { visitors: 40_000, giving },
    Day { visitors: 17 },
  ]

  donors = Donors(page(pages.Percent.units(rate)), days)
  for at, day in days {
    expect donors.giving_on(at + 1).ready >= day.visitors
    textbook.expect_chances(donors.giving_on(at + 1), F64(rate) * F64(day.giving) / 100.0 / 1e6)
  }
}

// A draw that they aren't ready for would build its own tables, on every day of every batch.
test "the sizes' tables are ready for the day with the most donors" {
  days = [Day { visitors: 9000, giving: 10 }, Day { visitors: 4000, giving: 2000 }]
  expect Donors(page(3), days).mix.tiers[0].among_rest.ready > 2600
}
