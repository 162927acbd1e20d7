import ./samples

type Cents = Int where 1 <= it <= 100_000_000_000

// Adds the same gifts on both sides, by a till and then one size at a time.
fn both_ways(
  gifts: [(Amount, Crowds)],
  cap: Amount,
  days: Int,
) -> ([Totals; books], [Totals; books]) {
  tills = Side.all.map(side => Till(side, gifts.map(gift => gift.0), cap))
  var tray: Tray = List.filled(tills[0].pairs(), [sheets.nobody; 2])
  for at, gift in gifts { tray[at / 2][at % 2] = ShortCrowds.of(gift.1).low }

  var quick = [Totals(); books], plain = [Totals(); books]
  for day in 0..days {
    till = tills[day % 2]
    till.add_up(tray, edit quick)
    for (amount, counts) in gifts { till.add(amount, counts, edit plain) }
  }

  for at, edit total in quick {
    total.settle_all(tills[0].has_high_limbs(Book.all[at].counting))
  }

  (quick, plain)
}

test "a till adds up as a plain run does, unless it says that it may have rounded" (
  sizes: [(Cents, u8, u8); 5],
  cap: Cents,
) {
  gifts = sizes.map(((whole, shift, count)) => {
    amount: Amount = pages.Money.units(max(whole >> (shift % 40), 1))
    (amount, samples.crowds((route, k) => count / (route + k + 1)))
  })

  (quick, plain) = both_ways(gifts, pages.Money.units(cap), 3)
  for book, total in quick {
    expect total.may_have_rounded() == plain[book].may_have_rounded()
    if not total.may_have_rounded() {
      expect total.raised == plain[book].raised and total.squares == plain[book].squares
    }
  }
}

test "a book has room for the most pending gifts, at the price with the largest limb" {
  gifts: List<(Amount, Crowds)> = [(327.67, samples.crowds((_, _) => 128))]
  (quick, plain) = both_ways(gifts + gifts, 1000, most_pending_gifts / 256)
  expect quick[0].raised == plain[0].raised and quick[0].squares == plain[0].squares
}
