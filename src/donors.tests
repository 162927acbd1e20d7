import ./samples { page }

test "each visitor gives at most once" (visitors: [u8; lanes], seed: u64, all_give: Bool) {
  donors = Donors(page(if all_give { 100 } else { 90 }), 255)
  crowds = samples.crowds((route, k) => visitors[(k + route) % lanes])
  var gifts = [[0; lanes]; routes]
  donors.give(crowds, Keys(seed, 0), 0, (_, counts) => {
    for route in 0..routes {
      for k in 0..lanes { gifts[route][k] += counts[route][k] }
    }
  })

  for route in 0..routes {
    for k in 0..lanes {
      expect gifts[route][k] <= crowds[route][k]
      if all_give { expect gifts[route][k] == crowds[route][k] }
    }
  }
}

test "each size comes as often as it should, even one gift in 10,000" {
  donors = Donors(page(4, "50:2999,9000:1,20:7000"), 2500)
  var by_cents = Map<Int, Int>()
  for batch in 0..16_000 / lanes {
    donors.give([[2500; lanes]; routes], Keys(1, batch * lanes), 0, (amount, counts) => {
      for count in counts[0] { by_cents.get_or_insert(amount.units, 0) += count }
    })
  }

  // 16,000 days of 2,500 visitors should bring 1.6 million gifts. Allow four standard errors.
  expect by_cents.size == 3
  for (cents, due) in [(2000, 1_120_000), (5000, 479_840), (900_000, 160)] {
    expect ((by_cents.get(cents) else 0) - due).abs() < 4 * due.isqrt()
  }
}
