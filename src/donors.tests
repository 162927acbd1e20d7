import ./samples { page }

test "each visitor gives at most once" (visitors: [u8; lanes], seed: u64, all_give: Bool) {
  donors = Donors(page(if all_give { 100 } else { 90 }), 255)
  crowds = samples.crowds((route, k) => visitors[(k + route) % lanes])
  var gifts = [[0; lanes]; routes]
  donors.give(crowds, Keys(seed, 0), 0, (_, counts) => {
    for route in 0..routes {
      for k in 0..lanes { gifts[route][k] += counts[route][k] }
    }
  })

  for route in 0..routes {
    for k in 0..lanes {
      expect gifts[route][k] <= crowds[route][k]
      if all_give { expect gifts[route][k] == crowds[route][k] }
    }
  }
}

// Each size's counts, whether they come in the tray or by themselves.
fn quick_gifts(donors: Donors, visitors: Crowds, keys: Keys) -> Map<Int, Crowds> {
  var tray: Tray = List.filled(donors.amounts.size, [[[9; lanes]; routes]; 2])
  var gifts = Map<Int, Crowds>()
  donors.give_quickly(visitors, keys, 24, edit tray, (amount, counts) => {
    add_gifts(edit gifts, amount, counts)
  })

  for slot, amount in donors.amounts {
    add_gifts(edit gifts, amount, samples.crowds((route, k) => tray[slot / 2][slot % 2][route][k]))
  }

  gifts
}

fn add_gifts(edit gifts: Map<Int, Crowds>, amount: Amount, counts: Crowds) {
  edit so_far = gifts.get_or_insert(amount.units, [[0; lanes]; routes])
  for route in 0..routes {
    for k in 0..lanes { so_far[route][k] += counts[route][k] }
  }
}

type Percentage = Int where 0 <= it <= 100

test "giving quickly draws the same gifts" (
  counts: [u16; 12],
  sizes: u8,
  rate: Percentage,
  most: u16,
  scale: u8,
  seed: u64,
) {
  mix = List.filled_by(sizes % 12 + 1, at => "{at * 7 % 5 + 1}:{Int(counts[at]) + 1}").join(",")
  visitors = ((Int(most) * 4) >> (scale % 12)) + 2
  donors = Donors(page(pages.Percent.units(rate * 10_000), mix), u32(visitors))
  crowds = samples.crowds((route, k) => visitors * (route * lanes + k + 1) / (routes * lanes))
  var gifts = Map<Int, Crowds>()
  donors.give(crowds, Keys(seed, 0), 24, (amount, given) => add_gifts(edit gifts, amount, given))
  expect quick_gifts(donors, crowds, Keys(seed, 0)) == gifts
}

test "each size comes as often as it should, even one gift in 10,000" {
  donors = Donors(page(4, "50:2999,9000:1,20:7000"), 2500)
  var by_cents = Map<Int, Int>()
  for batch in 0..16_000 / lanes {
    donors.give([[2500; lanes]; routes], Keys(1, batch * lanes), 0, (amount, counts) => {
      for count in counts[0] { by_cents.get_or_insert(amount.units, 0) += count }
    })
  }

  // 16,000 days of 2,500 visitors should bring 1.6 million gifts. Allow four standard errors.
  expect by_cents.size == 3
  for (cents, due) in [(2000, 1_120_000), (5000, 479_840), (900_000, 160)] {
    expect ((by_cents.get(cents) else 0) - due).abs() < 4 * due.isqrt()
  }
}
