// Adds a day's gifts to each book's running totals.
//
// The totals are floats, and a plain run adds one size after another. Until a total reaches 2^53,
// every sum is an exact whole number, so the order makes no difference. A till uses that to add up
// small counts in integers, with a multiply-add that takes two sizes in 16 lanes.
part proofs/bank

import masks
import ./binomial { Crowds }
import ./model { Takings }
import ./noise { lanes }
import ./pages { Amount, Money, Side }
import ./policy { Book, Counting, books }
import ./sheets { ByteCrowds, ShortCrowds }

pub type Floats = [F64; lanes]

// Every whole number below this is a float.
const exact_limit = F64(1 << 53)

// A price is cut into limbs that fit an i16: two for its cents, and four for their square. Most
// prices have only the lower half of those, so each half is added up by itself.
const limb_bits = 15

// Sums of one half's limbs.
type Pending { raised: [Limbs; 2] = [[0; lanes]; 2], squares: [Limbs; 2] = [[0; lanes]; 2] }
type Limbs = [i32; lanes]

// How many gifts a limb's sum has room for.
pub const most_pending_gifts = 1 << (31 - limb_bits)

const largest_limb = (1 << limb_bits) - 1

// One book's totals, by side. Money is in cents, as the book counts it. What a till adds up is
// pending until `settle`.
pub type Totals {
  pub readonly raised: [Floats; 2] = [[0.0; lanes]; 2],
  pub readonly squares: Floats = [0.0; lanes],
  pending: [Pending; 2] = [Pending {}; 2],
}

pub fn Totals.new() -> Totals { Totals {} }

pub spec fn Totals.in_lane(self, k: masks.Lane64) -> Takings {
  Takings { on_a: @raised[0][k], on_b: @raised[1][k], squares: @squares[k] }
}

// One vector of 32-bit numbers is a quarter of the lanes.
pub const quarter_lanes = lanes / 4
pub type Quarter = Int where 0 <= it < 4

inline fn carry_over(edit total: Floats, edit sums: Limbs, limb: Size, quarter: Quarter) {
  claim every k in 0..lanes {
    k / quarter_lanes == quarter or identical(total[k], old total[k])
  }

  claim every k in 0..lanes {
    sums[k] == if k / quarter_lanes == quarter { 0 } else { old sums[k] }
  }

  scale = F64(1 << (limb * limb_bits))
  for k in 0..quarter_lanes {
    lane = quarter * quarter_lanes + k
    total[lane] = F64(sums[lane]).mul_add(scale, total[lane])
  }

  for k in 0..quarter_lanes { sums[quarter * quarter_lanes + k] = 0 }
}

// `has_high_limbs` has to be true if it is for any till that added to this book.
pub inline fn Totals.settle(edit self, quarter: Quarter, has_high_limbs: Bool) {
  claim every k in 0..lanes {
    if k / quarter_lanes != quarter { identical(@in_lane(k), (old self).in_lane(k)) }
  }

  claim every k in 0..lanes {
    if (old self).lane_has_room(k, 0, has_high_limbs) { @lane_has_room(k, 0, has_high_limbs) }
  }

  claim every k in 0..lanes {
    if (old self).lane_has_room(
      k,
      if k / quarter_lanes == quarter { 0 } else { most_pending_gifts },
      has_high_limbs,
    ) {
      @lane_has_room(k, most_pending_gifts, has_high_limbs)
    }
  }

  for half in 0..2 {
    if half == 1 and not has_high_limbs { break }
    for side in 0..2 {
      carry_over(edit @raised[side], edit @pending[half].raised[side], half, quarter)
    }

    for limb in 0..2 {
      carry_over(edit @squares, edit @pending[half].squares[limb], 2 * half + limb, quarter)
    }
  }
}

pub inline fn Totals.settle_all(edit self, has_high_limbs: Bool) {
  claim @has_settled(old self, 4, has_high_limbs)

  for quarter in 0..4 { @settle(quarter, has_high_limbs) }
}

// A bit for each lane. Taking 16 lanes at a time gives the best machine code.
pub inline fn above(row: Floats, bar: F64) -> u64 {
  claim every k in 0..lanes { has_bit(result, k) == (row[k] > bar) }

  var found: u64 = 0
  for part in 0..lanes / 16 {
    found |= u64(masks.bitmask_x16(k => row[16 * part + k] > bar)) << (16 * part)
  }

  found
}

// No gift is under a cent, so the squares are the largest total.
pub simd fn Totals.may_have_rounded(self) -> Bool { above(@squares, exact_limit - 1.0) != 0 }

pub fn cents(amount: Money, counting: Counting, cap: Amount) -> Int {
  (if counting is :capped { min(amount, cap) } else { amount }).units
}

pub inline fn Totals.add_sums(edit self, side: Side, raised: Floats, squares: Floats) {
  for k in 0..lanes { @raised[Int(side)][k] += raised[k] }
  for k in 0..lanes { @squares[k] += squares[k] }
}

// One half's limbs of two sizes' cents, and of their squares.
type Prices { cents: [Limb; 2], squares: [[Limb; 2]; 2] }
type Limb = i16 where it >= 0

// A single gift of this many cents takes the squares past `exact_limit`, so no larger price is
// needed: `may_have_rounded` will have the trial run again.
const highest_price = 1 << 27

fn Prices.new(pair: [Int; 2], half: Size) -> Prices {
  var prices = Prices { cents: [0; 2], squares: [[0; 2]; 2] }
  for at, whole in pair {
    price = min(whole, highest_price)
    prices.cents[at] = limb_of(price, half)
    for limb in 0..2 {
      prices.squares[limb][at] = limb_of(price * price, 2 * half + limb)
    }
  }

  prices
}

fn limb_of(number: Int, limb: Size) -> Limb {
  i16((number >> (limb * limb_bits)) % (1 << limb_bits))
}

// `high` is for the last of the pairs. The high limbs of those before are 0.
type PriceList { low: List<Prices>, high: List<Prices> } where high.size <= low.size

// Takes the gifts on one page. It has a price list for each way of counting.
pub type Till { pub readonly side: Side, pub readonly cap: Amount, lists: [PriceList; 2] }
  where lists[0].low.size == lists[1].low.size

fn PriceList.new(amounts: [Amount], counting: Counting, cap: Amount) -> PriceList {
  var list = PriceList { low: [], high: [] }
  for pair in amounts.chunks(2) {
    both = [
      cents(pair[0], counting, cap),
      if pair.size == 2 { cents(pair[1], counting, cap) } else { 0 },
    ]
    list.low.push(Prices(both, 0))
    high = Prices(both, 1)
    if high.cents != [0, 0] or not list.high.is_empty() { list.high.push(high) }
  }

  list
}

// It's fastest if the amounts are in rising order.
pub fn Till.new(side: Side, amounts: [Amount], cap: Amount) -> Till {
  Till { side, cap, lists: [PriceList(amounts, :whole, cap), PriceList(amounts, :capped, cap)] }
}

// The cents that each lane takes off what a visitor gave, for each way of counting.
pub type Baselines = [Floats; 2]

pub const no_baselines: Baselines = [[0.0; lanes]; 2]

// Adds one size of gift as a plain run does.
pub simd fn Till.add(
  self,
  amount: Money,
  counts: Crowds,
  edit totals: [Totals; books],
  baselines: Baselines = no_baselines,
) {
  claim have_same_pending(totals, old totals)

  for book, edit total in totals {
    counting = Book.all[book].counting
    counted = F64(cents(amount, counting, @cap))
    baseline = baselines[Int(counting)]
    row = counts[Book.all[book].route]
    for k in 0..lanes {
      price = counted - baseline[k]
      money = F64(row[k]) * price
      total.raised[Int(@side)][k] += money
      total.squares[k] += money * price
    }
  }
}

// Adds what a tray leaves out of these counts.
pub fn Till.add_high_bytes(
  self,
  amount: Amount,
  counts: ShortCrowds,
  edit totals: [Totals; books],
) {
  claim have_same_pending(totals, old totals)

  @add(amount, ShortCrowds { low: sheets.nobody, high: counts.high }.widened(), edit totals)
}

// A day's counts of each of a till's amounts, in pairs.
pub type Tray = List<[ByteCrowds; 2]>

pub fn Till.pairs(self) -> Size { @lists[0].low.size }

pub fn Till.has_high_limbs(self, counting: Counting) -> Bool {
  not @lists[Int(counting)].high.is_empty()
}

// A vector's multiply-add has no overflow check, so each caller has to prove that the sums fit.
inline fn add_products(edit sums: Limbs, counts: [i16; 2 * lanes], prices: [Limb; 2]) {
  proved require every k in 0..lanes {
    0 <= counts[2 * k]
      and 0 <= counts[2 * k + 1]
      and 0 <= sums[k]
      and sums[k] + (counts[2 * k] + counts[2 * k + 1]) * largest_limb < 1 << 31
  }

  claim every k in 0..lanes {
    sums[k] == old sums[k] + counts[2 * k] * prices[0] + counts[2 * k + 1] * prices[1]
  }

  claim every k in 0..lanes {
    old sums[k] <= sums[k] <= old sums[k] + (counts[2 * k] + counts[2 * k + 1]) * largest_limb
  }

  for k in 0..lanes {
    sums[k] =
      sums[k] +% (i32(counts[2 * k]) * i32(prices[0]) +% i32(counts[2 * k + 1]) * i32(prices[1]))
  }
}

inline fn interleaved(pair: [ByteCrowds; 2], route: policy.Route) -> [i16; 2 * lanes] {
  claim every k in 0..lanes {
    result[2 * k] == pair[0][route][k] and result[2 * k + 1] == pair[1][route][k]
  }

  var counts = [i16(0); 2 * lanes]
  for k in 0..lanes {
    counts[2 * k] = i16(pair[0][route][k])
    counts[2 * k + 1] = i16(pair[1][route][k])
  }

  counts
}

inline fn Pending.add(
  edit self,
  side: Side,
  route: policy.Route,
  list: [Prices],
  tray: [[ByteCrowds; 2]],
) {
  require tray.size == list.size
  proved require every k in 0..lanes { @has_room(k, gifts_in(tray, route, k)) }
  claim every k in 0..lanes { @has_gained(old self, k, gifts_in(tray, route, k)) }
  claim has_added(
    @raised[Int(side)],
    old @raised[Int(side)],
    route,
    tray,
    list.map(each => each.cents),
    list.size,
  )
  claim has_added(
    @squares[0],
    old @squares[0],
    route,
    tray,
    list.map(each => each.squares[0]),
    list.size,
  )
  claim has_added(
    @squares[1],
    old @squares[1],
    route,
    tray,
    list.map(each => each.squares[1]),
    list.size,
  )

  var raised = @raised[Int(side)], lower = @squares[0], upper = @squares[1]
  for at, prices in list {
    invariant has_grown(raised, @raised[Int(side)], route, tray[..at])
    invariant has_grown(lower, @squares[0], route, tray[..at])
    invariant has_grown(upper, @squares[1], route, tray[..at])
    invariant has_added(raised, @raised[Int(side)], route, tray, list.map(each => each.cents), at)
    invariant has_added(lower, @squares[0], route, tray, list.map(each => each.squares[0]), at)
    invariant has_added(upper, @squares[1], route, tray, list.map(each => each.squares[1]), at)

    counts = interleaved(tray[at], route)
    add_products(edit raised, counts, prices.cents)
    add_products(edit lower, counts, prices.squares[0])
    add_products(edit upper, counts, prices.squares[1])
  }

  @raised[Int(side)] = raised
  @squares[0] = lower
  @squares[1] = upper
}

pub simd fn Till.add_up(self, tray: [[ByteCrowds; 2]], edit totals: [Totals; books]) {
  proved require @pairs() <= tray.size and every at in 0..books {
    every k in 0..lanes {
      totals[at].lane_has_room(k, gifts_in(tray[..@pairs()], Book.all[at].route, k), true)
    }
  }

  claim every at in 0..books {
    every k in 0..lanes {
      totals[at].has_gained(
        (old totals)[at],
        k,
        gifts_in(tray[..@pairs()], Book.all[at].route, k),
        @has_high_limbs(Book.all[at].counting),
      )
    }
  }

  for at, edit total in totals {
    book = Book.all[at]
    PriceList { low, high } = @lists[Int(book.counting)]
    total.pending[0].add(@side, book.route, low, tray[..low.size])
    if not high.is_empty() {
      prove every k in 0..lanes {
        gifts_in(tray[low.size - high.size..low.size], book.route, k)
          <= gifts_in(tray[..low.size], book.route, k)
      }

      total.pending[1].add(@side, book.route, high, tray[low.size - high.size..low.size])
    }
  }
}
