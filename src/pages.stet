// A donation page as staff describe it: how many of its visitors give, and how much.

pub type Money = Decimal(2)
pub type Percent = Decimal(4)

// How many of Money's units make 1.00, and how many of a Percent's make 100%.
const cents_in_one = 100
pub const hundred_percent = 1_000_000

// Claims about limits and rates use this scale too, so it's checked against the type.
claim every share: Percent { (share.units == hundred_percent) == (share == 100) }

// The upper limits are far beyond any charity's. They let `better` compare pages exactly.
pub type Amount = Money where 0.01 <= it <= 1_000_000_000
pub type Rate = Percent where 0 <= it <= 100, "has to be a percentage from 0 to 100"
type Count = Int where 1 <= it <= 1_000_000_000

// An amount as staff write it. It has at most two digits after its point, even if they're zeros,
// since much of Europe writes five thousand as 5.000.
pub data WrittenAmount { amount: Amount }

pub WrittenAmount is Shown {
  fn text(self) -> Text { @amount.text() }
}

pub WrittenAmount is FromText {
  misfit = "has to be from 0.01 to 1000000000, and amounts have at most 2 decimal places"

  fn read(text: Str) -> WrittenAmount? {
    if text.cut('.').1 is some(fraction) and fraction.skip(0, digits) > 2 { return none }
    WrittenAmount { amount: try Amount.of(try Money.read(text)) }
  }
}

const digits = ascii_set("0123456789")

// `count` of a page's gifts are of this amount.
pub data GiftSize { amount: Amount, count: Count }

// A mix of gift sizes, written as in "25:600,50:300,5000:2". Only the counts' proportions matter.
pub type Gifts { pub readonly sizes: List<GiftSize> }
  where Count.of(sizes.sum(size => size.count)) is not none
  // No amount has two sizes, since each size costs a draw on every day of every trial.
  claim every later in 0..@sizes.size {
    every earlier in 0..later { @sizes[earlier].amount != @sizes[later].amount }
  }

fn GiftSize.read(text: Str) -> GiftSize? {
  (amount, count) = text.cut(':')
  GiftSize {
    amount: (try WrittenAmount.read(amount.trim())).amount,
    count: try Count.of(try (try count).trim().to_int()),
  }
}

spec fn gifts_of(amount: Amount, sizes: [GiftSize]) -> Int {
  sizes.sum(size => if size.amount == amount { size.count } else { 0 })
}

// Makes one size of each amount, in the place where it first appears.
fn added_up(listed: [GiftSize]) -> List<GiftSize> {
  claim every gift in listed { result.any(size => size.amount == gift.amount) }
  claim every size in result { size.count == gifts_of(size.amount, listed) }

  var counts = Map<Amount, Int>()
  for at, size in listed {
    invariant every amount: Amount {
      (counts.get(amount) else 0) == gifts_of(amount, listed[..at])
    }

    invariant every gift in listed[..at] { counts.has(gift.amount) }

    counts.get_or_insert(size.amount, 0) += size.count
  }

  counts.map((amount, count) => GiftSize { amount, count })
}

pub Gifts is Shown {
  fn text(self) -> Text { @sizes.map(size => "{size.amount}:{size.count}").join(",") }
}

pub Gifts is FromText {
  misfit = "has to be AMOUNT:COUNT pairs, as in 25:600,50:300,5000:2, with each amount and the total count above 0 and at most a billion, and amounts have at most 2 decimal places"

  fn read(text: Str) -> Gifts? {
    var listed = List<GiftSize>()
    for pair in text.split(',') { listed.push(try GiftSize.read(pair)) }
    if Count.of(listed.sum(size => size.count)) is none { return none }
    Gifts { sizes: added_up(listed) }  // allow(slow-guard): it runs once for each option
  }
}

pub fn Gifts.count(self) -> Int { @sizes.sum(size => size.count) }

// No gift is above this.
const no_cap: Amount = 1_000_000_000

fn Gifts.cents(self, cap: Amount = no_cap) -> i128 {
  @sizes.sum(size => i128(min(size.amount, cap).units) * size.count)
}

pub fn Gifts.average(self) -> F64 { F64(@cents()) / F64(@count()) / F64(cents_in_one) }

// The smallest size that at least 99 gifts in 100 don't exceed.
pub fn Gifts.usual_top(self) -> Amount {
  var above = @count()
  most_above = above / 100
  for size in @sizes.sorted_by(size => size.amount) {
    above -= size.count
    if above <= most_above { return size.amount }
  }

  panic("no gift is above the largest")
}

pub data Page { rate: Rate, gifts: Gifts }

// `giving` is a percentage of the page's usual rate.
pub fn Page.giving_chance(self, giving: Int = 100) -> F64 {
  F64(@rate.units * giving) / F64(100 * hundred_percent)
}

// What a visitor gives on average, with huge gifts counted in full.
pub fn Page.worth(self) -> F64 { @giving_chance() * @gifts.average() }

pub data Pair { a: Page, b: Page }

pub type Side = a | b

// How much more B raises from a visitor than A does, over `worth_scale`.
fn Pair.scaled_gain(self, cap: Amount = no_cap) -> i128 {
  a = @a.gifts.cents(cap) * @a.rate.units * @b.gifts.count()
  b = @b.gifts.cents(cap) * @b.rate.units * @a.gifts.count()
  b - a
}

fn Pair.worth_scale(self) -> i128 {
  i128(@a.gifts.count()) * @b.gifts.count() * (cents_in_one * hundred_percent)
}

// The page that raises more from a visitor, counting gifts only up to `cap`, or none for a tie.
// Floats could break a true tie.
pub fn Pair.better(self, cap: Amount = no_cap) -> Side? {
  gain = @scaled_gain(cap)
  if gain < 0 { :a } else if gain > 0 { :b } else { none }
}

// The donations lost, on average, by showing a visitor the worse page.
pub fn Pair.gap(self) -> F64 {
  if @better() is none { 0.0 } else { (@a.worth() - @b.worth()).abs() }
}

// The gap times `visitors / per`, to the nearest whole number, however large.
pub fn Pair.loss(self, visitors: i128, per: Int) -> i128 {
  @scaled_gain().abs().mul_div(visitors, @worth_scale() * per, :half_up)
    else panic("a loss fits in 128 bits")
}
