// Draws a day's gifts on one page: first how many visitors give, and then, a size at a time, how
// many of the donors that are left give that much.
import parallel
import ./bank { Tray }
import ./binomial { Binomial, Crowds, positions_per_draw }
import ./noise { Keys, lanes }
import ./pages { Amount, Page }
import ./policy { routes }
import ./sheets { ByteCrowds, Sheets, ShortCrowds }

// `among_rest` draws from the donors who gave none of the earlier sizes. `slot` is the size's place
// in a tray.
pub data Tier { amount: Amount, slot: Size, among_rest: Sheets }

// Donors who are in none of the tiers give `last_amount`. `amounts` has each slot's amount.
pub type Donors {
  pub readonly giving: Sheets,
  pub readonly tiers: List<Tier>,
  pub readonly last_amount: Amount,
  last_slot: Size,
  pub readonly amounts: List<Amount>,
}

// A count that these visitors exceed about once in a billion days, if each is counted by `chance`.
fn likely_most(visitors: u32, chance: F64) -> u32 {
  mean = F64(visitors) * chance
  u32((mean + 6.0 * mean.sqrt() + 6.0).to_int_clamped(0, visitors))
}

pub fn Donors.new(page: Page, most_visitors: u32) -> Donors {
  // With the commonest first, few donors are left for the later draws, which then have few digits.
  var sizes = page.gifts.sizes.sorted_by(size => -size.count)
  all_gifts = page.gifts.count()
  var rest = all_gifts, rests = List<Int>()
  for size in sizes {
    rests.push(rest)
    rest -= size.count
  }

  by_amount = List.filled_by(sizes.size, at => at).sorted_by(at => sizes[at].amount)
  amounts = by_amount.map(at => sizes[at].amount)
  var slots = List.filled(sizes.size, Size(0))
  for slot, at in by_amount { slots[at] = slot }

  last = sizes.pop() else panic("a page has a gift size")
  tiers = parallel.filled_by(sizes.size, at => {
    ready = likely_most(most_visitors, page.giving_chance() * F64(rests[at]) / F64(all_gifts))
    among_rest = Sheets(Binomial(F64(sizes[at].count) / F64(rests[at]), most_visitors, ready))
    Tier { amount: sizes[at].amount, slot: slots[at], among_rest }
  })

  giving = Sheets(Binomial(page.giving_chance(), most_visitors, most_visitors))
  Donors { giving, tiers, last_amount: last.amount, last_slot: slots[sizes.size], amounts }
}

// How many positions of random numbers one day on this page takes up.
pub fn Donors.positions(self) -> Size { (@tiers.size + 1) * positions_per_draw }

// Where this tier's random numbers start, if the day's start at `position`.
fn tier_position(position: Size, tier: Size) -> Size { position + (tier + 1) * positions_per_draw }

// Draws one tier from its tables, and takes its donors from `rest`.
simd fn Donors.draw_tier(self, at: Size, edit rest: Crowds, keys: Keys, position: Size) -> Crowds {
  counts = @tiers[at].among_rest.tables.draw_rows(rest, keys, tier_position(position, at))
  for route in 0..routes {
    for k in 0..lanes { rest[route][k] -= counts[route][k] }
  }

  counts
}

// Passes `receive` each size of gift in turn, with how many each lane's visitors gave on each
// route.
pub inline fn Donors.give(
  self,
  visitors: Crowds,
  keys: Keys,
  position: Size,
  receive: fn(Amount, Crowds),
) {
  var rest = @giving.tables.draw_rows(visitors, keys, position)
  for at, tier in @tiers {
    receive(tier.amount, @draw_tier(at, edit rest, keys, position))
  }

  receive(@last_amount, rest)
}

// The most gifts that `give_quickly` puts in a tray for one lane.
pub const most_in_tray = (1 << 15) - 1

// Draws the same gifts as `give`. It puts the small counts in the tray, and passes the others to
// `receive`.
pub inline fn Donors.give_quickly(
  self,
  visitors: Crowds,
  keys: Keys,
  position: Size,
  edit tray: Tray,
  receive: fn(Amount, Crowds),
) {
  // Donors only get fewer from tier to tier, so their counts go from four bytes to two, and to one.
  var at: Size = 0
  var rest = if @giving.tables.ready <= most_in_tray {
    @giving.draw_shorts(ShortCrowds.of(visitors), keys, position)
  } else {
    var many = @giving.tables.draw_rows(visitors, keys, position)
    while binomial.largest(many) > most_in_tray {
      if at == @tiers.size {
        receive(@last_amount, many)
        many = [[0; lanes]; routes]
      } else {
        receive(@tiers[at].amount, @draw_tier(at, edit many, keys, position))
        put(edit tray, @tiers[at].slot, sheets.nobody)
        at += 1
      }
    }

    ShortCrowds.of(many)
  }

  while at < @tiers.size {
    if rest.fit_in_bytes() {
      at = @give_bytes(at, edit rest.low, keys, position, edit tray)
      if at == @tiers.size { break }
    }

    tier = @tiers[at]
    counts = tier.among_rest.draw_shorts(rest, keys, tier_position(position, at))
    rest.subtract(counts)
    put(edit tray, tier.slot, counts.low)
    if not counts.fit_in_bytes() { receive(tier.amount, counts.high_part()) }
    at += 1
  }

  if not rest.fit_in_bytes() { receive(@last_amount, rest.high_part()) }
  put(edit tray, @last_slot, rest.low)
}

inline fn put(edit tray: Tray, slot: Size, counts: ByteCrowds) { tray[slot / 2][slot % 2] = counts }

// Draws the tiers from `first` on, among fewer than 256 donors. It stops at a tier that leaves a
// lane in doubt, and returns how far it got.
simd fn Donors.give_bytes(
  self,
  first: Size,
  edit donors: ByteCrowds,
  keys: Keys,
  position: Size,
  edit tray: Tray,
) -> Size {
  var rest: ByteCrowds = [[0; lanes]; routes], counts: ByteCrowds = [[0; lanes]; routes], at = first
  for route in 0..routes { rest[route] = donors[route] }

  // Working out a tier's random numbers one tier early lets the processor do two things at once.
  var here = tier_position(position, at)
  var (next_units, next_sixteens) = keys.bytes_at_both(here, here + 1)
  while at < @tiers.size {
    (units, sixteens) = (next_units, next_sixteens)
    here += positions_per_draw
    if sheets.at_least(sheets.most_in_lane(rest), 16) != 0 {
      (next_units, next_sixteens) = keys.bytes_at_both(here, here + 1)
    } else {
      next_units = keys.bytes_at(here)
    }

    tier = @tiers[at]
    if tier.among_rest.draw_bytes(rest, units, sixteens, edit counts) != 0 { break }
    edit kept = tray[tier.slot / 2][tier.slot % 2]
    for route in 0..routes {
      kept[route] = counts[route]
      for k in 0..lanes { rest[route][k] = rest[route][k] -% counts[route][k] }
    }

    at += 1
  }

  for route in 0..routes { donors[route] = rest[route] }
  at
}
