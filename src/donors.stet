// Draws a day's gifts on one page: first how many visitors give, and then, a size at a time, how
// many of the donors that are left give that much.
import parallel
import ./binomial { Binomial, Crowds, positions_per_draw }
import ./noise { Keys, lanes }
import ./pages { Amount, Page }
import ./policy { routes }
import ./sheets { ByteCrowds, Sheets, ShortCrowds }

// `among_rest` draws from the donors who gave none of the earlier sizes.
pub data Tier { amount: Amount, among_rest: Sheets }

// Donors who are in none of the tiers give `last_amount`.
pub type Donors {
  pub readonly giving: Binomial,
  pub readonly tiers: List<Tier>,
  pub readonly last_amount: Amount,
}

// A count that these visitors exceed about once in a billion days, if each is counted by `chance`.
fn likely_most(visitors: u32, chance: F64) -> u32 {
  mean = F64(visitors) * chance
  u32((mean + 6.0 * mean.sqrt() + 6.0).to_int_clamped(0, visitors))
}

pub fn Donors.new(page: Page, most_visitors: u32) -> Donors {
  // With the commonest first, few donors are left for the later draws, which then have few digits.
  var sizes = page.gifts.sizes.sorted_by(size => -size.count)
  all_gifts = page.gifts.count()
  var rest = all_gifts, rests = List<Int>()
  for size in sizes {
    rests.push(rest)
    rest -= size.count
  }

  last = sizes.pop() else panic("a page has a gift size")
  tiers = parallel.filled_by(sizes.size, at => {
    ready = likely_most(most_visitors, page.giving_chance() * F64(rests[at]) / F64(all_gifts))
    among_rest = Sheets(Binomial(F64(sizes[at].count) / F64(rests[at]), most_visitors, ready))
    Tier { amount: sizes[at].amount, among_rest }
  })

  giving = Binomial(page.giving_chance(), most_visitors, most_visitors)
  Donors { giving, tiers, last_amount: last.amount }
}

// How many positions of random numbers one day on this page takes up.
pub fn Donors.positions(self) -> Size { (@tiers.size + 1) * positions_per_draw }

// Passes `receive` each size of gift, with how many each lane's visitors gave on each route.
pub inline fn Donors.give(
  self,
  visitors: Crowds,
  keys: Keys,
  position: Size,
  receive: fn(Amount, Crowds),
) {
  var rest = @giving.draw_rows(visitors, keys, position), at: Size = 0
  while at < @tiers.size and binomial.largest(rest) > 255 {
    counts =
      @tiers[at].among_rest.tables.draw_rows(rest, keys, position + (at + 1) * positions_per_draw)
    for route in 0..routes {
      for k in 0..lanes { rest[route][k] -= counts[route][k] }
    }

    receive(@tiers[at].amount, counts)
    at += 1
  }

  if at == @tiers.size {
    receive(@last_amount, rest)
    return
  }

  var few = ShortCrowds.of(rest).low, counts = sheets.nobody
  for later in at..@tiers.size {
    @tiers[later].among_rest.draw_bytes(
      few,
      keys,
      position + (later + 1) * positions_per_draw,
      edit counts,
    )
    for route in 0..routes {
      for k in 0..lanes { few[route][k] = few[route][k] -% counts[route][k] }
    }

    receive(@tiers[later].amount, widened(counts))
  }

  receive(@last_amount, widened(few))
}

inline fn widened(counts: ByteCrowds) -> Crowds {
  var wide: Crowds = [[0; lanes]; routes]
  for route in 0..routes {
    for k in 0..lanes { wide[route][k] = counts[route][k] }
  }

  wide
}
