import ./pages { Money, Side }
import ./policy { books }
import ./samples

// One page's day.
data Turnout { visitors: Int, donors: Int }

// The lead after these days, each on A and then on B, if every gift is of this amount.
fn lead_after(amount: Amount, days: [[Turnout; 2]]) -> F64 {
  var ledgers = [Ledger(); books], totals = [Totals(); books], seen = [0, 0]
  for day in days {
    for edit ledger in ledgers { ledger.open_day() }
    for at, side in Side.all {
      (till, counts) = (Till(side, [amount], amount), samples.crowds((_, _) => day[at].donors))
      till.add(amount, counts, edit totals)
      add_gifts(till, amount, counts, edit ledgers)
      seen[at] += day[at].visitors
    }

    ledgers[0].close_day([u32(day[0].visitors); lanes], [u32(day[1].visitors); lanes])
  }

  var leads: Floats = [0.0; lanes]
  ledgers[0].find_leads([u32(seen[0]); lanes], [u32(seen[1]); lanes], totals[0], edit leads)
  leads[0]
}

test "the lead is the surpluses over s times the root of the weights" {
  days = [
    [Turnout { visitors: 50, donors: 5 }, Turnout { visitors: 50, donors: 9 }],
    [Turnout { visitors: 30, donors: 6 }, Turnout { visitors: 270, donors: 80 }],
  ]

  // The surpluses are 2 gifts and 2.6, the weights are 25 and 27, and a quarter of the visitors
  // gave.
  expect lead_after(20, days).is_near(4.6 / ((0.25 * 0.75).sqrt() * 52.0.sqrt()), 1e-12)
}

test "the lead is 0 if s is" {
  donors = each(0, 7)
  expect lead_after(19.99, [[Turnout { visitors: 7, donors }; 2]]) == 0.0
}

type Cents = Int where 1 <= it <= 100_000_000_000
type Few = Int where 1 <= it <= 2236

// Each page's visitors come in groups of one size, and each group has as many donors.
data LevelDay { size: Few, donors: u16, groups: [Few; 2] }

fn LevelDay.turnout(self, side: Side) -> Turnout {
  groups = @groups[Int(side)]
  Turnout { visitors: groups * @size, donors: groups * (@donors % (@size + 1)) }
}

test "pages that raised the same per visitor each day are exactly level, however rich" (
  cents: Cents,
  level: [LevelDay; 3],
) {
  days = level.map(day => [day.turnout(:a), day.turnout(:b)])
  expect lead_after(Money.units(cents), days) == 0.0
  expect lead_after(999_999_999.99, days) == 0.0
}

test "a day's money is read off a book as it would be added up" {
  var added = [Ledger(); books], totals = [Totals(); books], found = Ledger()
  for day in 1..4 {
    added[0].open_day()
    for side in Side.all {
      (till, counts) = (Till(side, [12.5], 100), samples.crowds((_, k) => day * k + Int(side)))
      till.add(12.5, counts, edit totals)
      add_gifts(till, 12.5, counts, edit added)
    }

    found.read_off(totals[0])
    expect found.today == added[0].today
  }
}
