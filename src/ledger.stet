// Compares the pages within each day, as every rule does on a calendar.
//
// A day's money can pass 2^53 cents, where floats would round it, and pages that raised the same
// per visitor would then seem to differ. So a day's surplus is worked out from whole cents.
import masks
import ./bank { Floats, Till, Totals }
import ./binomial { Crowds }
import ./model { Receipts }
import ./noise { Row, lanes }
import ./pages { Amount }
import ./policy { Book }

// One book's sums of its days' surpluses and weights. `today` is the latest day's cents by side,
// and `banked` is those of the days so far, as they were last read off the book.
pub type Ledger {
  pub readonly surpluses: Floats = [0.0; lanes],
  pub readonly weights: Floats = [0.0; lanes],
  pub readonly today: [[Int; lanes]; 2] = [[0; lanes]; 2],
  banked: [Floats; 2] = [[0.0; lanes]; 2],
}

pub fn Ledger.new() -> Ledger { Ledger {} }

pub spec fn Ledger.in_lane(self, k: masks.Lane64, totals: Totals) -> Receipts {
  Receipts { on_a: @today[0][k], on_b: @today[1][k], so_far: totals.in_lane(k) }
}

// Takes the day's money from how far a settled book has grown. That's only right if the book has no
// baseline, and none of its totals has rounded.
pub inline fn Ledger.read_off(edit self, totals: Totals) {
  for side in 0..2 {
    for k in 0..lanes {
      @today[side][k] = (totals.raised[side][k] - @banked[side][k]).to_int()
        else panic("a day's money fits in 64 bits")
    }
  }

  @banked = totals.raised
}

// Starts a day whose gifts will be passed to `add_gifts`.
pub fn Ledger.open_day(edit self) { @today = [[0; lanes]; 2] }

// Adds one size of gift to the day's money in each book's ledger.
pub simd fn add_gifts(till: Till, amount: Amount, counts: Crowds, edit ledgers: [Ledger]) {
  claim have_same_sums(ledgers, old ledgers)

  for at, edit ledger in ledgers {
    book = Book.all[at]
    cents = bank.cents(amount, book.counting, till.cap)
    for k in 0..lanes {
      ledger.today[Int(till.side)][k] += Int(counts[book.route][k]) * cents
    }
  }
}

// B's money less both pages' money times B's share of the visitors, put over one denominator.
inline fn surplus(to_a: u32, on_a: Int, to_b: u32, on_b: Int) -> F64 {
  F64(i128(on_b) * to_a - i128(on_a) * to_b) / (F64(to_a) + F64(to_b))
}

// Adds the day's surplus and weight to the sums, given its visitors on each page.
pub inline fn Ledger.close_day(edit self, to_a: Row, to_b: Row) {
  claim @has_closed(old self, to_a, to_b)

  for k in 0..lanes {
    @surpluses[k] += surplus(to_a[k], @today[0][k], to_b[k], @today[1][k])
  }

  for k in 0..lanes {
    @weights[k] += F64(to_a[k]) * F64(to_b[k]) / (F64(to_a[k]) + F64(to_b[k]))
  }
}

// How far B is ahead in each lane, in standard errors, given all the visitors and money so far.
pub inline fn Ledger.find_leads(
  self,
  seen_a: Row,
  seen_b: Row,
  totals: Totals,
  edit leads: Floats,
) {
  claim @has_leads(seen_a, seen_b, totals, leads)

  for k in 0..lanes {
    (seen, raised) = (F64(seen_a[k]) + F64(seen_b[k]), totals.raised[0][k] + totals.raised[1][k])
    spread = (totals.squares[k] - raised * raised / seen) / seen * @weights[k]
    leads[k] = if spread > 0.0 { @surpluses[k] / spread.sqrt() } else { 0.0 }
  }
}

pub spec fn Ledger.has_closed(self, earlier: Ledger, to_a: Row, to_b: Row) -> Bool {
  every k in 0..lanes {
    identical(
      @surpluses[k],
      earlier.surpluses[k] + model.surplus(to_a[k], @today[0][k], to_b[k], @today[1][k]),
    ) and identical(@weights[k], earlier.weights[k] + model.day_weight(to_a[k], to_b[k]))
  }
}

pub spec fn Ledger.has_leads(
  self,
  seen_a: Row,
  seen_b: Row,
  totals: Totals,
  leads: Floats,
) -> Bool {
  every k in 0..lanes {
    seen = F64(seen_a[k]) + F64(seen_b[k])
    identical(leads[k], model.lead_within_days(@surpluses[k], @weights[k], seen, totals.in_lane(k)))
  }
}

pub spec fn have_same_sums(now: [Ledger], earlier: [Ledger]) -> Bool {
  now.size == earlier.size and every at in 0..now.size {
    identical(now[at].surpluses, earlier[at].surpluses)
      and identical(now[at].weights, earlier[at].weights)
  }
}
