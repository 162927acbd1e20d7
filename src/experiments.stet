// Runs trials day by day, one in each SIMD lane. Every rule gets the same trials, so all the rules
// are run on one pass through a trial's random numbers. plain.tests has the version to compare
// with.
import ./bank { Floats, Till, Totals, Tray }
import ./binomial { Crowds }
import ./donors { Donors }
import ./noise { Keys, Row, lanes }
import ./pages { Amount, Side }
import ./policy { Book, Days, Rule, Share, Visitors, books, routes }
import ./sheets

// What all the trials of an experiment have in common. A capped rule counts a gift as at most
// `cap`.
pub data Setup { visitors: Visitors, days: Days, cap: Amount, seed: u64 }

// A score is a weighted lead, in hundredths of a standard error. An experiment stops at the first
// look whose score is above the threshold. With no threshold, it runs to its last day.
pub type Score = Size

pub data Contender { rule: Rule, threshold: Score? }

// `peak` is the highest score at any of its looks, rounded up.
pub data Outcome { winner: Side?, days: u32, seen_a: u32, seen_b: u32, peak: Score }

// Verdicts are numbers, so that a row of them is a vector.
const undecided: u32 = 0
const a_won: u32 = 1
const b_won: u32 = 2

// The visitors so far on one route, and tomorrow's split. A route runs to the last day, since some
// of its rules may.
type Flow {
  days: u32 = 0,
  seen_a: Row = [0; lanes],
  seen_b: Row = [0; lanes],
  share: [Share; lanes] = [policy.even_share; lanes],
}

spec fn Flow.has_counted_everyone(self, visitors: Int) -> Bool {
  every k in 0..lanes { @seen_a[k] + @seen_b[k] == visitors * @days }
}

// Starts a day, and says how many visitors each lane sends to A and to B.
inline fn Flow.admit(edit self, visitors: Visitors, edit to_a: Row, edit to_b: Row) {
  tested claim every k in 0..lanes { to_a[k] + to_b[k] == visitors }
  tested claim if (old self).has_counted_everyone(visitors) { @has_counted_everyone(visitors) }

  @days += 1
  for k in 0..lanes {
    (to_a[k], to_b[k]) = policy.split(visitors, @share[k])
    @seen_a[k] += to_a[k]
    @seen_b[k] += to_b[k]
  }
}

inline fn leads_in(totals: Totals, flow: Flow) -> Floats {
  var leads: Floats = [0.0; lanes]
  for k in 0..lanes {
    leads[k] = policy.lead(
      F64(flow.seen_a[k]),
      totals.raised[0][k],
      F64(flow.seen_b[k]),
      totals.raised[1][k],
      totals.squares[k],
    )
  }

  leads
}

// How each lane's experiment stands under one rule, as of its latest look.
pub type Standings {
  verdict: Row = [undecided; lanes],
  days: Row = [0; lanes],
  seen_a: Row = [0; lanes],
  seen_b: Row = [0; lanes],
  peak: Floats = [0.0; lanes],
}

spec fn Standings.has_counted_everyone(self, visitors: Int) -> Bool {
  every k in 0..lanes { @seen_a[k] + @seen_b[k] == visitors * @days[k] }
}

// Each lane that had stopped by then still has the same verdict, stopping day and visitors.
spec fn Standings.keeps_verdicts_of(self, earlier: Standings) -> Bool {
  every k in 0..lanes {
    if earlier.verdict[k] != undecided {
      @verdict[k] == earlier.verdict[k]
        and @days[k] == earlier.days[k]
        and @seen_a[k] == earlier.seen_a[k]
        and @seen_b[k] == earlier.seen_b[k]
    }
  }
}

// Peeks at the results so far, and crowns a winner in each running lane that has one.
inline fn Standings.look(edit self, flow: Flow, leads: Floats, weight: F64, bar: F64) {
  tested claim @keeps_verdicts_of(old self)

  for k in 0..lanes {
    score = leads[k].abs() * weight * 100.0
    is_running = @verdict[k] == undecided
    leader = if leads[k] > 0.0 { b_won } else { a_won }
    @peak[k] = if is_running & (score > @peak[k]) { score } else { @peak[k] }
    @verdict[k] = if is_running & (score > bar) { leader } else { @verdict[k] }
    @days[k] = if is_running { flow.days } else { @days[k] }
    @seen_a[k] = if is_running { flow.seen_a[k] } else { @seen_a[k] }
    @seen_b[k] = if is_running { flow.seen_b[k] } else { @seen_b[k] }
  }
}

pub fn Standings.outcome(self, k: Size) -> Outcome {
  require k < lanes

  Outcome {
    winner: if @verdict[k] == undecided { none } else if @verdict[k] == a_won { :a } else { :b },
    days: @days[k],
    seen_a: @seen_a[k],
    seen_b: @seen_b[k],
    peak: @peak[k].ceil().to_int(0, 1 << 56) else panic("a score is finite"),
  }
}

// A page's donors, and the till that adds up their gifts.
type Source { side: Side, donors: read Donors, till: Till }

// `standings` has an entry for each contender.
type Batch {
  flows: [Flow; routes] = [Flow {}; routes],
  totals: [Totals; books] = [Totals(); books],
  standings: List<Standings>,
  tray: Tray,
}

// Adding gifts `:quickly` gives the same totals as `:in_order`, unless they may have rounded.
type Adding = quickly | in_order

simd fn Batch.take_gifts(
  edit self,
  source: Source,
  visitors: Crowds,
  keys: Keys,
  position: Size,
  cap: Amount,
  adding: Adding,
) {
  if adding is :in_order {
    source.donors.give(visitors, keys, position, (amount, counts) => {
      bank.add(edit @totals, source.side, amount, cap, counts)
    })
  } else {
    source.donors.give_quickly(visitors, keys, position, edit @tray, (amount, counts) => {
      bank.add(edit @totals, source.side, amount, cap, counts)
    })

    source.till.add_up(@tray, source.side, edit @totals)
  }
}

// Lets this book's rules take today's look, and then sets tomorrow's traffic.
simd fn Batch.review(edit self, book: Book, day: Days, last_day: Days, contenders: [Contender]) {
  edit flow = @flows[book.route]
  leads = leads_in(@totals[Int(book)], flow)
  for at, contender in contenders {
    rule = contender.rule
    if rule.book() != book or not rule.looks.is_due(day, last_day) { continue }
    bar = if contender.threshold is some(score) { F64(score) } else { F64.infinity() }
    @standings[at].look(flow, leads, rule.looks.weight(day, last_day), bar)
  }

  if book.shifts_after is not none {
    for k in 0..lanes { flow.share[k] = policy.shifted_share(leads[k]) }
  }
}

// Returns none if adding quickly may have changed a total.
simd fn run_batch(
  setup: Setup,
  sources: [Source; 2],
  contenders: [Contender],
  keys: Keys,
  adding: Adding,
) -> List<Standings>? {
  var batch = Batch {
    standings: List.filled(contenders.size, Standings {}),
    tray: List.filled(max(sources[0].till.pairs(), sources[1].till.pairs()), [sheets.nobody; 2]),
  }

  // No book goes more than a week without a look, which settles it.
  can_wait = 7 * min(setup.visitors, 2 * donors.most_in_tray) <= bank.most_pending_gifts
  var position: Size = 0, visitors: [Crowds; 2] = [[[0; lanes]; routes]; 2]
  for day in 1..=setup.days {
    for route in 0..routes {
      batch.flows[route].admit(setup.visitors, edit visitors[0][route], edit visitors[1][route])
    }

    for side, source in sources {
      batch.take_gifts(source, visitors[side], keys, position, setup.cap, adding)
      position += source.donors.positions()
    }

    for book in Book.all {
      is_due = (book.shifts_after else :daily).is_due(day, setup.days)
      if can_wait and not is_due { continue }
      batch.totals[Int(book)].settle()
      if adding is :quickly and batch.totals[Int(book)].may_have_rounded() { return none }
      if is_due { batch.review(book, day, setup.days, contenders) }
    }
  }

  take batch.standings
}

// Runs the trials numbered from `first`, one in each lane, and says how they ended under each
// contender. Both pages' donors have to be prepared for `setup.visitors`.
pub fn run(
  setup: Setup,
  a: Donors,
  b: Donors,
  contenders: [Contender],
  first: Size,
) -> List<Standings> {
  tested claim every standings in result { standings.has_counted_everyone(setup.visitors) }

  keys = Keys(setup.seed, first)
  sources = [
    Source { side: :a, donors: a, till: Till(a.amounts, setup.cap) },
    Source { side: :b, donors: b, till: Till(b.amounts, setup.cap) },
  ]

  run_batch(setup, sources, contenders, keys, :quickly)
    else run_batch(setup, sources, contenders, keys, :in_order)
    else panic("adding in order always finishes")
}
