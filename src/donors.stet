// Draws a day's gifts on one page: first how many visitors give, and then, a size at a time, how
// many of the donors that are left give that much.
part proofs/donors

import masks
import parallel
import ./bank { Till, Totals, Tray }
import ./binomial { Binomial, Crowds, positions_per_draw, radix }
import ./calendar { Day, Scale }
import ./noise { ByteRow, Keys, Row, lanes }
import ./pages { Amount, GiftSize, Page, Pair }
import ./policy { Book, Days, books, routes }
import ./rare { Tail }
import ./sheets { ByteCrowds, Sheets, ShortCrowds }

// `among_rest` draws from the donors who gave none of the earlier sizes.
pub data Tier { amount: Amount, among_rest: Binomial }

// How a page's donors are shared among its sizes. Those in none of the tiers give `last_amount`.
//
// The first tiers are common ones, which have `sheets`, and the others are in the `tail`. Each
// common size has a slot in a tray, and so does the last size. `slots` has those slots in the order
// that the sizes are drawn, and `slot_owners` has each slot's place in that order. `amounts` has
// each slot's amount.
pub type Mix {
  pub readonly tiers: List<Tier>,
  pub readonly last_amount: Amount,
  sheets: List<Sheets>,
  tail: Tail,
  slots: List<Size>,
  slot_owners: List<Size>,
  pub readonly amounts: List<Amount>,
  made_from: ProofOnly<List<GiftSize>>,
}
  where sheets.size <= tiers.size
    and slots.size == sheets.size + 1
    and amounts.size == slots.size
    and are_inverses(slots, slot_owners)

fn are_inverses(one: [Size], other: [Size]) -> Bool {
  one.size == other.size and every i in 0..one.size {
    one[i] < one.size and other[i] < one.size and other[one[i]] == i and one[other[i]] == i
  }
}

// Days of one kind have the same giving, and share the tables and the sheets that draw how many
// visitors give. `kinds` has each day's. The sheets have a list to themselves, which keeps them on
// whole cache lines.
pub type Donors {
  kinds: List<Size>,
  giving: List<Binomial>,
  giving_sheets: List<Sheets>,
  pub readonly mix: Frozen<Mix>,
}
  claim @giving_sheets.size == @giving.size and every kind in @kinds { kind < @giving.size }

pub fn Donors.days(self) -> Size { @kinds.size }

pub fn Donors.giving_on(self, day: Days) -> read Binomial {
  require day <= @days()

  @giving[@kinds[day - 1]]
}

// They were made from this page's gifts, and from its rate as each of these days scales it.
pub spec fn Donors.are_for(self, page: Page, days: [Day]) -> Bool {
  @mix.made_from == page.gifts.sizes
    and @kinds.size == days.size
    and every at, day in days { has_rate(@giving[@kinds[at]], page, day.giving) }
}

// It spells out the scales of a rate and of a day's giving, to check the code's.
spec fn has_rate(tables: Binomial, page: Page, giving: Scale) -> Bool {
  identical(tables.chance, F64(page.rate.units * giving) / 1e8)
}

// A count that's exceeded about once in a billion days, if this is its mean.
fn likely_most(mean: F64, visitors: u32) -> u32 {
  u32((mean + 6.0 * mean.sqrt() + 6.0).to_int_clamped(0, visitors))
}

// A tail is faster if it has enough sizes to pay for setting it up, if few lanes have a gift of
// each size, and if it's seldom left more than 15 donors. These are means, for all the visitors
// of the day with the most donors.
const shortest_tail = 40
const most_rare_gifts = 0.08
const most_rare_donors = 7.0

fn most_visitors_in(days: [Day]) -> u32 {
  u32(days.map(day => day.visitors).max() else panic("there's at least one day"))
}

// The page's rate only decides which draws are fast, and not what they give.
fn Mix.new(page: Page, days: [Day]) -> Mix {
  claim result.made_from == page.gifts.sizes

  most_visitors = most_visitors_in(days)
  richest = days.max_by(day => day.visitors * day.giving) else panic("there's at least one day")

  // With the commonest first, few donors are left for the later draws, which then have few digits.
  sizes = page.gifts.sizes.sorted_by(size => -size.count)
  var rest = page.gifts.count(), rests = List<Int>()
  per_count = F64(richest.visitors) * page.giving_chance(richest.giving) / F64(rest)
  for size in sizes {
    rests.push(rest)
    rest -= size.count
  }

  tiers = parallel.filled_by(sizes.size - 1, at => {
    ready = likely_most(F64(rests[at]) * per_count, most_visitors)
    among_rest = Binomial(F64(sizes[at].count) / F64(rests[at]), most_visitors, ready)
    Tier { amount: sizes[at].amount, among_rest }
  })

  var common = tiers.size
  while common > 0
      and F64(sizes[common - 1].count) * per_count <= most_rare_gifts
      and F64(rests[common - 1]) * per_count <= most_rare_donors
      and rare.can_take(tiers[common - 1].among_rest.places[0]) {
    common -= 1
  }

  if tiers.size - common < shortest_tail { common = tiers.size }

  last_amount = sizes[tiers.size].amount
  var amounts = tiers[..common].map(tier => tier.amount)
  amounts.push(last_amount)
  var slots = List.filled(amounts.size, Size(0))
  by_amount = List.filled_by(amounts.size, at => Size(at)).sorted_by(at => amounts[at])
  for slot, at in by_amount { slots[at] = slot }

  Mix {
    sheets: parallel.map(tiers[..common], tier => Sheets(tier.among_rest)),
    tail: Tail(
      tiers.size - common,
      at => tiers[common + at].amount,
      at => tiers[common + at].among_rest.places[0],
    ),
    tiers,
    last_amount,
    slots,
    slot_owners: by_amount,
    amounts: amounts.sorted(),
    made_from: proof_only(page.gifts.sizes),
  }
}

fn Donors.with_mix(page: Page, days: [Day], take mix: Frozen<Mix>) -> Donors {
  claim if mix.made_from == page.gifts.sizes { result.are_for(page, days) }

  scales = Set.of(days.map(day => day.giving)).keys()
  var giving = List.filled(scales.size, Binomial(0.0, 0, 0))
  giving.parallel_chunks(1, (kind, edit slot) => {
    invariant every done in 0..kind { has_rate(giving[done], page, scales[done]) }

    most_visitors = most_visitors_in(days.filter(day => day.giving == scales[kind]))
    slot[0] = Binomial(page.giving_chance(scales[kind]), most_visitors, most_visitors)
  })

  kinds = days.map(day => Size(scales.find(day.giving) else panic("each day's giving is listed")))
  Donors { kinds, giving_sheets: giving.map(tables => Sheets(tables)), giving, mix }
}

pub fn Donors.new(page: Page, days: [Day]) -> Donors {
  Donors.with_mix(page, days, Frozen.of(Mix(page, days)))
}

// Page A's donors and page B's, which share their tables if they have the same gifts.
pub fn for_both(pages: Pair, days: [Day]) -> (Donors, Donors) {
  claim result.0.are_for(pages.a, days) and result.1.are_for(pages.b, days)
  claim if pages.a == pages.b { identical(result.0, result.1) }

  Pair { a, b } = pages
  if a.gifts.sizes != b.gifts.sizes { return (Donors(a, days), Donors(b, days)) }

  mix = Frozen.of(Mix(if a.rate > b.rate { a } else { b }, days))
  (Donors.with_mix(a, days, mix), Donors.with_mix(b, days, mix))
}

// How many positions of random numbers one day on this page takes up.
pub fn Donors.positions(self) -> Size { (@mix.tiers.size + 1) * positions_per_draw }

// Where this tier's random numbers start, if the day's start at `position`.
fn tier_position(position: Size, tier: Size) -> Size { position + (tier + 1) * positions_per_draw }

// How many of each lane's visitors give.
simd fn Donors.among(self, day: Days, visitors: Crowds, keys: Keys, position: Size) -> Crowds {
  claim are_among(result, visitors)

  donors = @giving_on(day).draw_rows(visitors, keys, position)
  var excess: Row = [0; lanes]
  for route in 0..routes {
    for k in 0..lanes {
      excess[k] |= donors[route][k].saturating_sub(visitors[route][k])
    }
  }

  if excess.any(extra => extra != 0) { panic("a page has no more donors than visitors") }
  donors
}

// How many of each lane's visitors `give` leaves out.
pub simd fn Donors.give_nothing(
  self,
  day: Days,
  visitors: Crowds,
  keys: Keys,
  position: Size,
) -> Crowds {
  var others = @among(day, visitors, keys, position)
  for route in 0..routes {
    for k in 0..lanes { others[route][k] = visitors[route][k] - others[route][k] }
  }

  others
}

// Draws one tier from its tables, and takes its donors from `rest`.
simd fn Mix.draw_tier(self, at: Size, edit rest: Crowds, keys: Keys, position: Size) -> Crowds {
  claim every route in 0..routes {
    every k in 0..lanes { rest[route][k] + result[route][k] == old rest[route][k] }
  }

  counts = @tiers[at].among_rest.draw_rows(rest, keys, tier_position(position, at))
  for route in 0..routes {
    for k in 0..lanes { rest[route][k] -= counts[route][k] }
  }

  counts
}

// Passes `receive` each size of gift in turn, with how many each lane's visitors gave on each
// route.
pub inline fn Donors.give(
  self,
  day: Days,
  visitors: Crowds,
  keys: Keys,
  position: Size,
  receive: fn(Amount, Crowds),
) {
  var rest = @among(day, visitors, keys, position)
  for at, tier in @mix.tiers {
    receive(tier.amount, @mix.draw_tier(at, edit rest, keys, position))
  }

  receive(@mix.last_amount, rest)
}

// The most gifts that `give_quickly` leaves pending in one lane.
pub const most_in_tray = (1 << 15) - 1

// The day's tables are ready for these visitors, and each book has room for their gifts.
pub spec fn Donors.can_give(self, day: Days, visitors: Crowds, totals: [Totals; books]) -> Bool {
  day <= @days()
    and (every route in 0..routes {
      every k in 0..lanes { visitors[route][k] <= @giving_on(day).ready }
    })
    and every at in 0..books {
      every k in 0..lanes {
        totals[at].lane_has_room(k, most_pending(visitors, Book.all[at].route, k), true)
      }
    }
}

// No book has more than one new gift pending for each visitor.
pub spec fn have_given(
  visitors: Crowds,
  till: Till,
  totals: [Totals; books],
  earlier: [Totals; books],
) -> Bool {
  every at, book in Book.all {
    every k in 0..lanes {
      totals[at].has_gained(
        earlier[at],
        k,
        most_pending(visitors, book.route, k),
        till.has_high_limbs(book.counting),
      )
    }
  }
}

// Adds the gifts that `give` would to `totals`, but not in their order. The till is for the mix's
// `amounts`, and the tray is scratch space for it.
pub simd fn Donors.give_quickly(
  self,
  day: Days,
  visitors: Crowds,
  keys: Keys,
  position: Size,
  till: Till,
  edit tray: Tray,
  edit totals: [Totals; books],
) {
  require till.pairs() == (@mix.amounts.size + 1) / 2, till.pairs() <= tray.size
  proved require @can_give(day, visitors, totals)
  claim have_given(visitors, till, totals, old totals)

  // The other page may have left gifts in a slot that this one has no size for.
  if @mix.slots.size % 2 == 1 { tray[@mix.slots.size / 2][1] = sheets.nobody }
  prove every route in 0..routes {
    every k in 0..lanes { @mix.gifts_so_far(tray, 0, route, k) == 0 }
  }

  // Donors only get fewer from tier to tier, so their counts go from four bytes to two, and to one.
  var at: Size = 0, rest = ShortCrowds.zero(), counts = ShortCrowds.zero()
  kind = @kinds[day - 1]
  if @giving[kind].ready <= most_in_tray {
    var others = ShortCrowds.of(visitors)
    @giving_sheets[kind].draw_shorts(@giving[kind], others, keys, position, edit rest)
    others.subtract(rest)  // This checks that there are no more donors than visitors.
  } else {
    many = @among(day, visitors, keys, position)
    rest = @mix.thin_out(edit at, many, most_in_tray, keys, position, till, edit tray, edit totals)
  }

  while at < @mix.sheets.size {
    invariant @mix.accounts_for(tray, @mix.slots_done(at), rest, visitors)
    invariant bank.have_same_pending(totals, old totals)

    if rest.fit_in_bytes() {
      at = @mix.give_bytes(at, edit rest.low, keys, position, edit tray)
      if at == @mix.sheets.size { break }
    }

    @mix.sheets[at].draw_shorts(
      @mix.tiers[at].among_rest,
      rest,
      keys,
      tier_position(position, at),
      edit counts,
    )
    rest.subtract(counts)
    @mix.put(edit tray, at, counts.low)
    if not counts.fit_in_bytes() {
      till.add_high_bytes(@mix.tiers[at].amount, counts, edit totals)
    }

    at += 1
  }

  if at < @mix.tiers.size {
    if not rest.fit_in_bytes() or sheets.at_least(sheets.most_in_lane(rest.low), radix) != 0 {
      rest = @mix.thin_out(
        edit at,
        rest.widened(),
        radix - 1,
        keys,
        position,
        till,
        edit tray,
        edit totals,
      )
    }

    @mix.tail.give(
      at - @mix.sheets.size,
      edit rest.low,
      keys,
      tier_position(position, @mix.sheets.size),
      till,
      edit totals,
    )
  }

  if not rest.fit_in_bytes() { till.add_high_bytes(@mix.last_amount, rest, edit totals) }
  prove @mix.accounts_for(tray, @mix.sheets.size, rest, visitors)
  @mix.put(edit tray, @mix.sheets.size, rest.low)
  prove every route in 0..routes {
    every k in 0..lanes {
      bank.gifts_in(tray[..till.pairs()], route, k)
        == @mix.gifts_so_far(tray, @mix.slots.size, route, k)
    }
  }

  till.add_up(tray, edit totals)
}

// Draws tiers from their tables until no lane has more than `few` donors left, and returns those.
fn Mix.thin_out(
  self,
  edit at: Size,
  take rest: Crowds,
  few: u16,
  keys: Keys,
  position: Size,
  till: Till,
  edit tray: Tray,
  edit totals: [Totals; books],
) -> ShortCrowds {
  proved require @slots.size <= 2 * tray.size
  claim bank.have_same_pending(totals, old totals) and tray.size == old tray.size and at >= old at
  claim every route in 0..routes {
    every k in 0..lanes {
      result.at(route, k) <= min(old rest[route][k], few)
        and @gifts_so_far(tray, @slots_done(at), route, k)
          == @gifts_so_far(old tray, @slots_done(old at), route, k)
    }
  }

  while binomial.largest(rest) > few {
    invariant bank.have_same_pending(totals, old totals) and are_among(rest, old rest)

    if at == @tiers.size {
      till.add(@last_amount, rest, edit totals)
      return ShortCrowds.zero()
    }

    till.add(@tiers[at].amount, @draw_tier(at, edit rest, keys, position), edit totals)
    if at < @sheets.size { @put(edit tray, at, sheets.nobody) }
    at += 1
  }

  ShortCrowds.of(rest)
}

inline fn Mix.put(self, edit tray: Tray, at: Size, counts: ByteCrowds) {
  proved require @slots.size <= 2 * tray.size
  claim tray.size == old tray.size and @has_put(tray, old tray, at, counts)

  tray[@slots[at] / 2][@slots[at] % 2] = counts
  proof @put_adds(tray, old tray, at, counts)
}

// Moves `counts` from `rest` to a tray's slot. A lane that had too few is marked in `excess`.
inline fn move_donors(
  counts: ByteCrowds,
  edit rest: ByteCrowds,
  edit slot: ByteCrowds,
  edit excess: ByteRow,
) {
  claim slot == counts
  claim every route in 0..routes {
    every k in 0..lanes {
      excess[k] != 0
        or (old excess[k] == 0 and rest[route][k] + counts[route][k] == old rest[route][k])
    }
  }

  for route in 0..routes {
    slot[route] = counts[route]
    for k in 0..lanes {
      excess[k] |= counts[route][k].saturating_sub(rest[route][k])
      rest[route][k] = rest[route][k] -% counts[route][k]
    }
  }
}

// Draws the common tiers from `first` on, among fewer than 256 donors. It stops at a tier that
// leaves a lane in doubt, and returns how far it got.
simd fn Mix.give_bytes(
  self,
  first: Size,
  edit donors: ByteCrowds,
  keys: Keys,
  position: Size,
  edit tray: Tray,
) -> Size {
  proved require @slots.size <= 2 * tray.size and first <= @sheets.size
  claim tray.size == old tray.size and first <= result <= @sheets.size
  claim every route in 0..routes {
    every k in 0..lanes {
      @gifts_so_far(tray, result, route, k) + donors[route][k]
        == @gifts_so_far(old tray, first, route, k) + old donors[route][k]
    }
  }

  var rest: ByteCrowds = [[0; lanes]; routes], counts: ByteCrowds = [[0; lanes]; routes], at = first
  for route in 0..routes { rest[route] = donors[route] }

  // The subtractions are checked together at the end, which saves five branches for each tier.
  var excess: ByteRow = [0; lanes]

  // Working out a tier's random numbers one tier early lets the processor do two things at once.
  var here = tier_position(position, at)
  var (next_units, next_sixteens) = keys.bytes_at_both(here, here + 1)
  while at < @sheets.size {
    invariant every route in 0..routes {
      every k in 0..lanes {
        excess[k] != 0
          or @gifts_so_far(tray, at, route, k) + rest[route][k]
            == @gifts_so_far(old tray, first, route, k) + donors[route][k]
      }
    }

    (units, sixteens) = (next_units, next_sixteens)
    here += positions_per_draw
    if at + 1 < @sheets.size {
      if sheets.at_least(sheets.most_in_lane(rest), radix) != 0 {
        (next_units, next_sixteens) = keys.bytes_at_both(here, here + 1)
      } else {
        next_units = keys.bytes_at(here)
      }
    }

    if @sheets[at].draw_bytes(rest, units, sixteens, edit counts) != 0 { break }
    spec earlier = tray
    move_donors(counts, edit rest, edit tray[@slots[at] / 2][@slots[at] % 2], edit excess)
    proof @put_adds(tray, earlier, at, counts)
    at += 1
  }

  if sheets.at_least(excess, 1) != 0 { panic("a size has no more gifts than there are donors") }
  for route in 0..routes { donors[route] = rest[route] }
  at
}
