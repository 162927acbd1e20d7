// Adds a day's gifts to each book's running totals.
//
// The totals are floats, and a plain run adds one size after another. Until a total reaches 2^53,
// every sum is an exact whole number, so the order makes no difference. A till uses that to add up
// small counts in integers, with a multiply-add that takes two sizes in 16 lanes.
import masks
import ./binomial { Crowds }
import ./noise { lanes }
import ./pages { Amount, Side }
import ./policy { Book, Counting, books }
import ./sheets { ByteCrowds }

pub type Floats = [F64; lanes]

// Every whole number below this is a float.
const exact_limit = F64(1 << 53)

// A price is cut into limbs that fit an i16.
const limb_bits = 15
type Limbs = [i32; lanes]

// How many gifts a limb's sum has room for.
pub const most_pending_gifts = 1 << (31 - limb_bits)

// One book's totals, by side. Money is in cents, as the book counts it. What a till adds is pending
// until `settle`.
pub type Totals {
  pub readonly raised: [Floats; 2] = [[0.0; lanes]; 2],
  pub readonly squares: Floats = [0.0; lanes],
  pending_raised: [[Limbs; 2]; 2] = [[[0; lanes]; 2]; 2],
  pending_squares: [Limbs; 4] = [[0; lanes]; 4],
}

pub fn Totals.new() -> Totals { Totals {} }

// `from` is the first limb to move.
inline fn carry_over<n>(edit total: Floats, edit limbs: [Limbs; n], from: Size, to: Size) {
  var sum = total
  for limb in from..to {
    scale = F64(1 << (limb * limb_bits))
    for k in 0..lanes { sum[k] = F64(limbs[limb][k]).mul_add(scale, sum[k]) }
    limbs[limb] = [0; lanes]
  }

  total = sum
}

// `has_high_limbs` has to be true if it is for any till that added to this book.
pub inline fn Totals.settle(edit self, has_high_limbs: Bool) {
  if has_high_limbs {
    for side in 0..2 {
      carry_over(edit @raised[side], edit @pending_raised[side], 0, 2)
    }

    carry_over(edit @squares, edit @pending_squares, 0, 4)
  } else {
    for side in 0..2 {
      carry_over(edit @raised[side], edit @pending_raised[side], 0, 1)
    }

    carry_over(edit @squares, edit @pending_squares, 0, 2)
  }
}

// A bit for each lane. Taking 16 lanes at a time gives the best machine code.
pub inline fn above(row: Floats, bar: F64) -> u64 {
  var found: u64 = 0
  for part in 0..lanes / 16 {
    found |= u64(masks.bitmask_x16(k => row[16 * part + k] > bar)) << (16 * part)
  }

  found
}

// No gift is under a cent, so the squares are the largest total.
pub inline fn Totals.may_have_rounded(self) -> Bool { above(@squares, exact_limit - 1.0) != 0 }

fn cents(amount: Amount, counting: Counting, cap: Amount) -> Int {
  (if counting is :capped { min(amount, cap) } else { amount }).units
}

pub inline fn Totals.add_sums(edit self, side: Side, raised: Floats, squares: Floats) {
  for k in 0..lanes { @raised[Int(side)][k] += raised[k] }
  for k in 0..lanes { @squares[k] += squares[k] }
}

// The limbs of two sizes' cents, and of their squares.
type Prices { cents: [[i16; 2]; 2], squares: [[i16; 2]; 4] }

// A single gift of this many cents takes the squares past `exact_limit`, so no larger price is
// needed: `may_have_rounded` will have the trial run again.
const highest_price = 1 << 27

fn Prices.new(pair: [Int; 2]) -> Prices {
  var prices = Prices { cents: [[0; 2]; 2], squares: [[0; 2]; 4] }
  for at, whole in pair {
    price = min(whole, highest_price)
    for limb in 0..2 {
      prices.cents[limb][at] = i16((price >> (limb * limb_bits)) % (1 << limb_bits))
    }

    for limb in 0..4 {
      prices.squares[limb][at] = i16(((price * price) >> (limb * limb_bits)) % (1 << limb_bits))
    }
  }

  prices
}

// The first `cheap` pairs have a single limb of cents, and so two of squares.
type PriceList { pairs: List<Prices>, cheap: Size }

// Takes the gifts on one page. It has a price list for each way of counting.
pub type Till { pub readonly side: Side, pub readonly cap: Amount, lists: [PriceList; 2] }

fn PriceList.new(amounts: [Amount], counting: Counting, cap: Amount) -> PriceList {
  var list = PriceList { pairs: [], cheap: 0 }
  for pair in amounts.chunks(2) {
    second = if pair.size == 2 { cents(pair[1], counting, cap) } else { 0 }
    prices = Prices([cents(pair[0], counting, cap), second])
    if list.cheap == list.pairs.size and prices.cents[1] == [0, 0] { list.cheap += 1 }
    list.pairs.push(prices)
  }

  list
}

// It's fastest if the amounts are in rising order.
pub fn Till.new(side: Side, amounts: [Amount], cap: Amount) -> Till {
  Till { side, cap, lists: [PriceList(amounts, :whole, cap), PriceList(amounts, :capped, cap)] }
}

// Adds one size of gift as a plain run does.
pub simd fn Till.add(self, amount: Amount, counts: Crowds, edit totals: [Totals; books]) {
  for book, edit total in totals {
    price = F64(cents(amount, Book.all[book].counting, @cap))
    row = counts[Book.all[book].route]
    for k in 0..lanes {
      money = F64(row[k]) * price
      total.raised[Int(@side)][k] += money
      total.squares[k] += money * price
    }
  }
}

// A day's counts of each of a till's amounts, in pairs.
pub type Tray = List<[ByteCrowds; 2]>

pub fn Till.pairs(self) -> Size { @lists[0].pairs.size }

pub fn Till.has_high_limbs(self, counting: Counting) -> Bool {
  @lists[Int(counting)].cheap < @pairs()
}

// The caller keeps these sums in range, and a vector's multiply-add has no overflow check.
inline fn add_products(edit sums: Limbs, counts: [i16; 2 * lanes], prices: [i16; 2]) {
  for k in 0..lanes {
    sums[k] =
      sums[k] +% (i32(counts[2 * k]) * i32(prices[0]) +% i32(counts[2 * k + 1]) * i32(prices[1]))
  }
}

inline fn interleaved(pair: [ByteCrowds; 2], route: policy.Route) -> [i16; 2 * lanes] {
  var counts = [i16(0); 2 * lanes]
  for k in 0..lanes {
    counts[2 * k] = i16(pair[0][route][k])
    counts[2 * k + 1] = i16(pair[1][route][k])
  }

  counts
}

inline fn Totals.add_tray(
  edit self,
  side: Side,
  route: policy.Route,
  list: PriceList,
  tray: [[ByteCrowds; 2]],
) {
  pairs = list.pairs[..]
  used = tray[..pairs.size]
  edit raised = @pending_raised[Int(side)]
  var raised_0 = raised[0], squares_0 = @pending_squares[0], squares_1 = @pending_squares[1]
  for at, prices in pairs[..list.cheap] {
    counts = interleaved(used[at], route)
    add_products(edit raised_0, counts, prices.cents[0])
    add_products(edit squares_0, counts, prices.squares[0])
    add_products(edit squares_1, counts, prices.squares[1])
  }

  if list.cheap < pairs.size {
    var raised_1 = raised[1], squares_2 = @pending_squares[2], squares_3 = @pending_squares[3]
    for at in list.cheap..pairs.size {
      (counts, prices) = (interleaved(used[at], route), pairs[at])
      add_products(edit raised_0, counts, prices.cents[0])
      add_products(edit raised_1, counts, prices.cents[1])
      add_products(edit squares_0, counts, prices.squares[0])
      add_products(edit squares_1, counts, prices.squares[1])
      add_products(edit squares_2, counts, prices.squares[2])
      add_products(edit squares_3, counts, prices.squares[3])
    }

    raised[1] = raised_1
    @pending_squares[2] = squares_2
    @pending_squares[3] = squares_3
  }

  raised[0] = raised_0
  @pending_squares[0] = squares_0
  @pending_squares[1] = squares_1
}

// A book has to be settled before any lane has more than `most_pending_gifts` pending.
pub simd fn Till.add_up(self, tray: [[ByteCrowds; 2]], edit totals: [Totals; books]) {
  for book, edit total in totals {
    total.add_tray(@side, Book.all[book].route, @lists[Int(Book.all[book].counting)], tray)
  }
}
