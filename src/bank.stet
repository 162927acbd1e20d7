// Adds a day's gifts to each book's running totals.
//
// The totals are floats, and a plain run adds one size after another. Until a total reaches 2^53,
// every sum is an exact whole number, so the order makes no difference. A till uses that to add up
// small counts in integers, with a multiply-add that takes two sizes in 16 lanes.
import masks
import ./binomial { Crowds }
import ./model { Takings }
import ./noise { lanes }
import ./pages { Amount, Side }
import ./policy { Book, Counting, books }
import ./sheets { ByteCrowds, ShortCrowds }

pub type Floats = [F64; lanes]

// Every whole number below this is a float.
const exact_limit = F64(1 << 53)

// A price is cut into limbs that fit an i16: two for its cents, and four for their square. Most
// prices have only the lower half of those, so each half is added up by itself.
const limb_bits = 15

// Sums of one half's limbs.
type Pending { raised: [Limbs; 2] = [[0; lanes]; 2], squares: [Limbs; 2] = [[0; lanes]; 2] }
  claim fit(@raised[0]) and fit(@raised[1]) and fit(@squares[0]) and fit(@squares[1])

type Limbs = [i32; lanes]

// How many gifts a limb's sum has room for.
pub const most_pending_gifts = 1 << (31 - limb_bits)

// One book's totals, by side. Money is in cents, as the book counts it. What a till adds up is
// pending until `settle`.
pub type Totals {
  pub readonly raised: [Floats; 2] = [[0.0; lanes]; 2],
  pub readonly squares: Floats = [0.0; lanes],
  pending: [Pending; 2] = [Pending {}; 2],
}

pub fn Totals.new() -> Totals { Totals {} }

pub spec fn Totals.in_lane(self, k: masks.Lane64) -> Takings {
  Takings { on_a: @raised[0][k], on_b: @raised[1][k], squares: @squares[k] }
}

// One vector of 32-bit numbers is a quarter of the lanes.
pub const quarter_lanes = lanes / 4
pub type Quarter = Int where 0 <= it < 4

inline fn carry_over(edit total: Floats, edit sums: Limbs, limb: Size, quarter: Quarter) {
  claim every k in 0..lanes {
    k / quarter_lanes == quarter or identical(total[k], old total[k])
  }

  scale = F64(1 << (limb * limb_bits))
  for k in 0..quarter_lanes {
    lane = quarter * quarter_lanes + k
    total[lane] = F64(sums[lane]).mul_add(scale, total[lane])
  }

  for k in 0..quarter_lanes { sums[quarter * quarter_lanes + k] = 0 }
}

// `has_high_limbs` has to be true if it is for any till that added to this book.
pub inline fn Totals.settle(edit self, quarter: Quarter, has_high_limbs: Bool) {
  claim every k in 0..lanes {
    if k / quarter_lanes != quarter { identical(@in_lane(k), (old self).in_lane(k)) }
  }

  for half in 0..2 {
    if half == 1 and not has_high_limbs { break }
    for side in 0..2 {
      carry_over(edit @raised[side], edit @pending[half].raised[side], half, quarter)
    }

    for limb in 0..2 {
      carry_over(edit @squares, edit @pending[half].squares[limb], 2 * half + limb, quarter)
    }
  }
}

// A bit for each lane. Taking 16 lanes at a time gives the best machine code.
pub inline fn above(row: Floats, bar: F64) -> u64 {
  claim every k in 0..lanes { has_bit(result, k) == (row[k] > bar) }

  var found: u64 = 0
  for part in 0..lanes / 16 {
    found |= u64(masks.bitmask_x16(k => row[16 * part + k] > bar)) << (16 * part)
  }

  found
}

// No gift is under a cent, so the squares are the largest total.
pub simd fn Totals.may_have_rounded(self) -> Bool { above(@squares, exact_limit - 1.0) != 0 }

fn cents(amount: Amount, counting: Counting, cap: Amount) -> Int {
  (if counting is :capped { min(amount, cap) } else { amount }).units
}

pub inline fn Totals.add_sums(edit self, side: Side, raised: Floats, squares: Floats) {
  for k in 0..lanes { @raised[Int(side)][k] += raised[k] }
  for k in 0..lanes { @squares[k] += squares[k] }
}

// One half's limbs of two sizes' cents, and of their squares.
type Prices { cents: [Limb; 2], squares: [[Limb; 2]; 2] }
type Limb = i16 where it >= 0

// A single gift of this many cents takes the squares past `exact_limit`, so no larger price is
// needed: `may_have_rounded` will have the trial run again.
const highest_price = 1 << 27

fn Prices.new(pair: [Int; 2], half: Size) -> Prices {
  var prices = Prices { cents: [0; 2], squares: [[0; 2]; 2] }
  for at, whole in pair {
    price = min(whole, highest_price)
    prices.cents[at] = limb_of(price, half)
    for limb in 0..2 {
      prices.squares[limb][at] = limb_of(price * price, 2 * half + limb)
    }
  }

  prices
}

fn limb_of(number: Int, limb: Size) -> Limb {
  i16((number >> (limb * limb_bits)) % (1 << limb_bits))
}

// `high` is for the last of the pairs. The high limbs of those before are 0.
type PriceList { low: List<Prices>, high: List<Prices> }

// Takes the gifts on one page. It has a price list for each way of counting.
pub type Till { pub readonly side: Side, pub readonly cap: Amount, lists: [PriceList; 2] }

fn PriceList.new(amounts: [Amount], counting: Counting, cap: Amount) -> PriceList {
  var list = PriceList { low: [], high: [] }
  for pair in amounts.chunks(2) {
    both = [
      cents(pair[0], counting, cap),
      if pair.size == 2 { cents(pair[1], counting, cap) } else { 0 },
    ]
    list.low.push(Prices(both, 0))
    high = Prices(both, 1)
    if high.cents != [0, 0] or not list.high.is_empty() { list.high.push(high) }
  }

  list
}

// It's fastest if the amounts are in rising order.
pub fn Till.new(side: Side, amounts: [Amount], cap: Amount) -> Till {
  Till { side, cap, lists: [PriceList(amounts, :whole, cap), PriceList(amounts, :capped, cap)] }
}

// Adds one size of gift as a plain run does.
pub simd fn Till.add(self, amount: Amount, counts: Crowds, edit totals: [Totals; books]) {
  for book, edit total in totals {
    price = F64(cents(amount, Book.all[book].counting, @cap))
    row = counts[Book.all[book].route]
    for k in 0..lanes {
      money = F64(row[k]) * price
      total.raised[Int(@side)][k] += money
      total.squares[k] += money * price
    }
  }
}

// Adds what a tray leaves out of these counts.
pub fn Till.add_high_bytes(
  self,
  amount: Amount,
  counts: ShortCrowds,
  edit totals: [Totals; books],
) {
  @add(amount, ShortCrowds { low: sheets.nobody, high: counts.high }.widened(), edit totals)
}

// A day's counts of each of a till's amounts, in pairs.
pub type Tray = List<[ByteCrowds; 2]>

pub fn Till.pairs(self) -> Size { @lists[0].low.size }

pub fn Till.has_high_limbs(self, counting: Counting) -> Bool {
  not @lists[Int(counting)].high.is_empty()
}

// What one lane's counts of a pair of sizes add to a limb's sum.
spec fn worth(
  pair: [ByteCrowds; 2],
  route: policy.Route,
  k: masks.Lane64,
  prices: [Limb; 2],
) -> Int {
  claim 0 <= result <= most_from_a_pair

  pair[0][route][k] * prices[0] + pair[1][route][k] * prices[1]
}

const most_from_a_pair = 2 * 255 * ((1 << limb_bits) - 1)

// A vector's multiply-add has no overflow check. But this many pairs add less than 2^31, so a sum
// that has wrapped is still negative after them.
const pairs_between_checks = (1 << 31) / most_from_a_pair

spec fn unwrapped(sum: i32) -> Int {
  if sum < 0 { sum + (1 << 32) } else { sum }
}

inline fn add_products(edit sums: Limbs, counts: [i16; 2 * lanes], prices: [Limb; 2]) {
  claim every k in 0..lanes {
    added = counts[2 * k] * prices[0] + counts[2 * k + 1] * prices[1]
    if 0 <= added and unwrapped(old sums[k]) + added < 1 << 32 {
      unwrapped(sums[k]) == unwrapped(old sums[k]) + added
    }
  }

  for k in 0..lanes {
    sums[k] =
      sums[k] +% (i32(counts[2 * k]) * i32(prices[0]) +% i32(counts[2 * k + 1]) * i32(prices[1]))
  }
}

inline fn interleaved(pair: [ByteCrowds; 2], route: policy.Route) -> [i16; 2 * lanes] {
  claim every k in 0..lanes {
    result[2 * k] == pair[0][route][k] and result[2 * k + 1] == pair[1][route][k]
  }

  var counts = [i16(0); 2 * lanes]
  for k in 0..lanes {
    counts[2 * k] = i16(pair[0][route][k])
    counts[2 * k + 1] = i16(pair[1][route][k])
  }

  counts
}

// `sums` is `earlier` plus exactly what the first `pairs` pairs of the tray are worth.
spec fn has_added(
  sums: Limbs,
  earlier: Limbs,
  route: policy.Route,
  tray: [[ByteCrowds; 2]],
  prices: [[Limb; 2]],
  pairs: Int,
) -> Bool {
  0 <= pairs <= tray.size and pairs <= prices.size and every k in 0..lanes {
    unwrapped(sums[k])
      == unwrapped(earlier[k])
        + range_list(0, pairs).sum(at => worth(tray[at], route, k, prices[at]))
  }
}

spec fn are_at_most(sums: Limbs, most: Int) -> Bool {
  every k in 0..lanes { unwrapped(sums[k]) <= most }
}

spec fn fit(sums: Limbs) -> Bool {
  every k in 0..lanes { sums[k] >= 0 }
}

inline fn any_has_wrapped(one: Limbs, two: Limbs, three: Limbs) -> Bool {
  claim result or (fit(one) and fit(two) and fit(three))

  var signs = [i32(0); quarter_lanes]
  for quarter in 0..4 {
    invariant every lane in 0..quarter * quarter_lanes {
      signs[lane % quarter_lanes] < 0 or (one[lane] >= 0 and two[lane] >= 0 and three[lane] >= 0)
    }

    for k in 0..quarter_lanes {
      lane = quarter * quarter_lanes + k
      signs[k] |= one[lane] | two[lane] | three[lane]
    }
  }

  masks.bitmask_x16(k => signs[k] < 0) != 0
}

inline fn Pending.add(
  edit self,
  side: Side,
  route: policy.Route,
  list: [Prices],
  tray: [[ByteCrowds; 2]],
) {
  require tray.size == list.size
  claim has_added(
    @raised[Int(side)],
    old @raised[Int(side)],
    route,
    tray,
    list.map(each => each.cents),
    list.size,
  )
  claim has_added(
    @squares[0],
    old @squares[0],
    route,
    tray,
    list.map(each => each.squares[0]),
    list.size,
  )
  claim has_added(
    @squares[1],
    old @squares[1],
    route,
    tray,
    list.map(each => each.squares[1]),
    list.size,
  )

  var raised = @raised[Int(side)], lower = @squares[0], upper = @squares[1], first: Size = 0
  while first < list.size {
    invariant fit(raised) and fit(lower) and fit(upper)
    invariant has_added(
      raised,
      @raised[Int(side)],
      route,
      tray,
      list.map(each => each.cents),
      first,
    )
    invariant has_added(lower, @squares[0], route, tray, list.map(each => each.squares[0]), first)
    invariant has_added(upper, @squares[1], route, tray, list.map(each => each.squares[1]), first)

    end = min(first + pairs_between_checks, list.size)
    for at in first..end {
      spec most = (1 << 31) - 1 + (at - first) * most_from_a_pair

      invariant are_at_most(raised, most) and are_at_most(lower, most) and are_at_most(upper, most)
      invariant has_added(raised, @raised[Int(side)], route, tray, list.map(each => each.cents), at)
      invariant has_added(lower, @squares[0], route, tray, list.map(each => each.squares[0]), at)
      invariant has_added(upper, @squares[1], route, tray, list.map(each => each.squares[1]), at)

      (counts, prices) = (interleaved(tray[at], route), list[at])
      add_products(edit raised, counts, prices.cents)
      add_products(edit lower, counts, prices.squares[0])
      add_products(edit upper, counts, prices.squares[1])
    }

    if any_has_wrapped(raised, lower, upper) { panic("a book is settled before its sums are full") }
    first = end
  }

  @raised[Int(side)] = raised
  @squares[0] = lower
  @squares[1] = upper
}

// A book has to be settled before any lane has more than `most_pending_gifts` pending. If one of
// its sums overflows, this panics.
pub simd fn Till.add_up(self, tray: [[ByteCrowds; 2]], edit totals: [Totals; books]) {
  for at, edit total in totals {
    book = Book.all[at]
    PriceList { low, high } = @lists[Int(book.counting)]
    total.pending[0].add(@side, book.route, low, tray[..low.size])
    if not high.is_empty() {
      total.pending[1].add(@side, book.route, high, tray[low.size - high.size..low.size])
    }
  }
}
