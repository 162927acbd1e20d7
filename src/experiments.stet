// Runs experiments day by day, one in each SIMD lane. plain.tests has the version to compare with.
import cpu/simd
import ./donors { Donors }
import ./noise { Keys, Row, lanes }
import ./pages { Amount, Side }
import ./policy { Days, Rule, Share, Visitors }

// What all the trials of an experiment have in common. A capped rule counts a gift as at most
// `cap`.
pub data Setup { visitors: Visitors, days: Days, cap: Amount, seed: u64 }

// A score is a weighted lead, in hundredths of a standard error. An experiment stops at the first
// look whose score is above the threshold. With no threshold, it runs to its last day.
pub type Score = Size

// `peak` is the highest score at any of its looks, rounded up.
pub data Outcome { winner: Side?, days: u32, seen_a: u32, seen_b: u32, peak: Score }

// Verdicts are numbers, so that a row of them is a vector.
const undecided: u32 = 0
const a_won: u32 = 1
const b_won: u32 = 2

type Floats = [F64; lanes]

// The state of each lane's experiment. Money is in cents, as the rule counts it.
type Batch {
  verdict: Row = [undecided; lanes],
  days: Row = [0; lanes],
  seen_a: Row = [0; lanes],
  seen_b: Row = [0; lanes],
  share: [Share; lanes] = [policy.even_share; lanes],
  raised_a: Floats = [0.0; lanes],
  raised_b: Floats = [0.0; lanes],
  squares: Floats = [0.0; lanes],
  peak: Floats = [0.0; lanes],
}

spec fn Batch.has_counted_everyone(self, visitors: Int) -> Bool {
  every k in 0..lanes { @seen_a[k] + @seen_b[k] == visitors * @days[k] }
}

// Each lane that had stopped by then still has the same verdict, stopping day and visitors.
spec fn Batch.keeps_verdicts_of(self, earlier: Batch) -> Bool {
  every k in 0..lanes {
    if earlier.verdict[k] != undecided {
      @verdict[k] == earlier.verdict[k]
        and @days[k] == earlier.days[k]
        and @seen_a[k] == earlier.seen_a[k]
        and @seen_b[k] == earlier.seen_b[k]
    }
  }
}

// Starts a day, and returns how many visitors each lane sends to A and to B. A lane that has
// stopped gets none.
inline fn Batch.admit(edit self, visitors: Visitors) -> (Row, Row) {
  claim @keeps_verdicts_of(old self)
  claim every k in 0..lanes {
    result.0[k] + result.1[k] == if @verdict[k] == undecided { visitors } else { 0 }
  }

  claim if (old self).has_counted_everyone(visitors) { @has_counted_everyone(visitors) }

  var to_a: Row = [0; lanes], to_b: Row = [0; lanes]
  for k in 0..lanes {
    (a, b) = policy.split(visitors, @share[k])
    is_running = @verdict[k] == undecided
    to_a[k] = if is_running { a } else { 0 }
    to_b[k] = if is_running { b } else { 0 }
    @days[k] += if is_running { 1 } else { 0 }
    @seen_a[k] += to_a[k]
    @seen_b[k] += to_b[k]
  }

  (to_a, to_b)
}

inline fn bank(edit raised: Floats, edit squares: Floats, amount: Amount, counts: Row) {
  cents = F64(amount.units)
  for k in 0..lanes {
    money = F64(counts[k]) * cents
    raised[k] += money
    squares[k] += money * cents
  }
}

// Peeks at the results so far, to crown a winner or to set tomorrow's traffic.
inline fn Batch.look(edit self, weight: F64, bar: F64, shifts: Bool) {
  claim @keeps_verdicts_of(old self)

  var leads: Floats = [0.0; lanes]
  for k in 0..lanes {
    leads[k] =
      policy.lead(F64(@seen_a[k]), @raised_a[k], F64(@seen_b[k]), @raised_b[k], @squares[k])
  }

  for k in 0..lanes {
    score = leads[k].abs() * weight * 100.0
    is_running = @verdict[k] == undecided
    leader = if leads[k] > 0.0 { b_won } else { a_won }
    @peak[k] = if is_running & (score > @peak[k]) { score } else { @peak[k] }
    @verdict[k] = if is_running & (score > bar) { leader } else { @verdict[k] }
  }

  if shifts {
    for k in 0..lanes { @share[k] = policy.shifted_share(leads[k]) }
  }
}

inline fn Batch.is_finished(self) -> Bool {
  var running: u32 = 0
  for k in 0..lanes {
    running |= if @verdict[k] == undecided { 1 } else { 0 }
  }

  running == 0
}

fn Batch.outcome(self, k: Size) -> Outcome {
  require k < lanes

  Outcome {
    winner: if @verdict[k] == undecided { none } else if @verdict[k] == a_won { :a } else { :b },
    days: @days[k],
    seen_a: @seen_a[k],
    seen_b: @seen_b[k],
    peak: @peak[k].ceil().to_int(0, 1 << 56) else panic("a score is finite"),
  }
}

// All that happens to a batch happens here.
inline fn Batch.live(
  edit self,
  day: Days,
  setup: Setup,
  a: Donors,
  b: Donors,
  rule: Rule,
  bar: F64,
  keys: Keys,
) {
  claim @keeps_verdicts_of(old self)
  claim if (old self).has_counted_everyone(setup.visitors) { @has_counted_everyone(setup.visitors) }

  cap: Amount = if rule.counting is :capped { setup.cap } else { 1_000_000_000 }
  position = (day - 1) * (a.positions() + b.positions())
  (to_a, to_b) = @admit(setup.visitors)
  a.give(to_a, keys, position, (amount, counts) => {
    bank(edit @raised_a, edit @squares, min(amount, cap), counts)
  })

  b.give(to_b, keys, position + a.positions(), (amount, counts) => {
    bank(edit @raised_b, edit @squares, min(amount, cap), counts)
  })

  if rule.looks.is_due(day, setup.days) {
    @look(rule.looks.weight(day, setup.days), bar, rule.traffic is :shifting)
  }
}

simd fn run_batch(setup: Setup, a: Donors, b: Donors, rule: Rule, bar: F64, keys: Keys) -> Batch {
  claim result.has_counted_everyone(setup.visitors)

  simd.enable_gathers()
  var batch = Batch {}
  for day in 1..=setup.days {
    batch.live(day, setup, a, b, rule, bar, keys)
    if batch.is_finished() { break }
  }

  batch
}

// Runs the trials numbered from `first`, one in each lane. Both pages' donors have to be prepared
// for `setup.visitors`.
pub fn run(
  setup: Setup,
  a: Donors,
  b: Donors,
  rule: Rule,
  threshold: Score?,
  first: Size,
) -> List<Outcome> {
  claim every outcome in result {
    outcome.seen_a + outcome.seen_b == setup.visitors * outcome.days
  }

  bar = if threshold is some(score) { F64(score) } else { F64.infinity() }
  batch = run_batch(setup, a, b, rule, bar, Keys(setup.seed, first))
  List.filled_by(lanes, k => batch.outcome(k))
}
