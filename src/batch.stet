// Takes a batch of trials through their days, one trial in each SIMD lane. Every rule gets the same
// trials, so all the rules are run on one pass through a trial's random numbers.
part proofs/batch

import masks
import ./bank { Baselines, Floats, Till, Totals, Tray, quarter_lanes }
import ./binomial { Crowds }
import ./calendar { Day }
import ./donors { Donors }
import ./flow { Flow }
import ./ledger { Ledger }
import ./model { Terms }
import ./noise { Keys, Row, lanes }
import ./policy { Book, Days, Looks, Share, Visitors, books, routes }
import ./setup { Setup }
import ./sheets
import ./standings { Contender, Standings }

type Shares = [Share; lanes]

// In every lane, the two pages have this many visitors between them.
spec fn add_up_to(on_a: Row, on_b: Row, visitors: Int) -> Bool {
  every k in 0..lanes { on_a[k] + on_b[k] == visitors }
}

// Sets how many of a day's visitors each lane sends to A and to B.
inline fn split(visitors: Visitors, shares: Shares, edit to_a: Row, edit to_b: Row) {
  claim add_up_to(to_a, to_b, visitors)
  claim every k in 0..lanes { to_b[k] == max(visitors * shares[k] / 100, 1) }

  for k in 0..lanes { (to_a[k], to_b[k]) = policy.split(visitors, shares[k]) }
}

// Settles a book and finds its leads. Going a quarter at a time keeps the divider busy meanwhile.
inline fn find_leads(edit totals: Totals, has_high_limbs: Bool, flow: Flow, edit leads: Floats) {
  claim are_leads(leads, flow, totals) and totals.has_settled(old totals, 4, has_high_limbs)

  for quarter in 0..4 {
    totals.settle(quarter, has_high_limbs)
    for k in 0..quarter_lanes {
      lane = quarter * quarter_lanes + k
      leads[lane] = policy.lead(
        F64(flow.seen_a[lane]),
        totals.raised[0][lane],
        F64(flow.seen_b[lane]),
        totals.raised[1][lane],
        totals.squares[lane],
      )
    }
  }
}

// A page's donors, and the till that adds up their gifts.
pub data Source { donors: read Donors, till: Till }

// All of these are whole vectors, which keeps each one on a cache line of its own.
type Batch {
  shares: [Shares; routes] = [[policy.even_share; lanes]; routes],
  to_a: Crowds = [[0; lanes]; routes],
  to_b: Crowds = [[0; lanes]; routes],
  flows: [Flow; routes] = [Flow(); routes],
  totals: [Totals; books] = [Totals(); books],
  ledgers: [Ledger; books] = [Ledger(); books],
  leads: [Floats; books] = [[0.0; lanes]; books],
}

spec fn Batch.splits(self, visitors: Int) -> Bool {
  every route in 0..routes { add_up_to(@to_a[route], @to_b[route], visitors) }
}

// Adding gifts `:quickly` gives the same totals as `:in_order` with no baselines, unless they may
// have rounded.
pub type Adding = quickly | in_order(Baselines)

inline fn Source.take_gifts(
  self,
  day: Days,
  visitors: Crowds,
  keys: Keys,
  position: Size,
  adding: Adding,
  edit tray: Tray,
  edit totals: [Totals; books],
  edit ledgers: [Ledger],
) {
  proved require @donors.can_give(day, visitors, totals)
  claim donors.have_given(visitors, @till, totals, old totals)
  claim ledger.have_same_sums(ledgers, old ledgers)

  match adding {
    :quickly => @donors.give_quickly(day, visitors, keys, position, @till, edit tray, edit totals)
    :in_order(baselines) => {
      for edit each in ledgers { each.open_day(@till.side) }
      @donors.give(day, visitors, keys, position, (amount, counts) => {
        @till.add(amount, counts, edit totals, baselines)
        ledger.add_gifts(@till, amount, counts, edit ledgers)
      })

      if baselines != bank.no_baselines {
        @till.add(0, @donors.give_nothing(day, visitors, keys, position), edit totals, baselines)
      }
    }
  }
}

// Splits a day's visitors between the pages.
simd fn Batch.admit(edit self, today: Day) {
  claim @splits(today.visitors)
  claim @has_admitted(old self, today)

  for route, edit flow in @flows {
    var to_a: Row = [0; lanes], to_b: Row = [0; lanes]
    split(today.visitors, @shares[route], edit to_a, edit to_b)
    flow.admit(to_a, to_b, today.giving)
    (@to_a[route], @to_b[route]) = (to_a, to_b)
  }
}

inline fn Batch.take_gifts(
  edit self,
  day: Days,
  setup: Setup,
  sources: [Source; 2],
  keys: Keys,
  adding: Adding,
  edit tray: Tray,
) {
  proved require day <= setup.days and sources.all(source => setup.can_use(source.donors))
  proved require @splits(setup.day(day).visitors) and @has_room(setup, sources, day - 1, 0)
  claim @has_room(setup, sources, day - 1, 1)
  claim ledger.have_same_sums(@ledgers, old @ledgers)

  // Only a calendar needs the ledgers kept.
  kept = if setup.calendar is none { 0 } else { books }
  (a, b) = (sources[0], sources[1])
  start_a = (day - 1) * (a.donors.positions() + b.donors.positions())
  start_b = start_a + a.donors.positions()
  a.take_gifts(day, @to_a, keys, start_a, adding, edit tray, edit @totals, edit @ledgers[..kept])
  b.take_gifts(day, @to_b, keys, start_b, adding, edit tray, edit @totals, edit @ledgers[..kept])
}

// A calendar's day can have more visitors than a usual one.
fn most_gifts_a_day(setup: Setup) -> Size {
  in_trays = 2 * donors.most_in_tray
  if setup.calendar is none { min(setup.visitors, in_trays) } else { in_trays }
}

// Whether a book can be left unsettled until it's read, which is at least once a week.
fn can_wait_a_week(setup: Setup) -> Bool { 7 * most_gifts_a_day(setup) <= bank.most_pending_gifts }

// Finds the leads in each book that's read today, and sets tomorrow's traffic by them.
simd fn Batch.review(edit self, day: Days, setup: Setup, sources: [Source; 2]) {
  proved require setup.calendar is none
  claim every book: Book { @has_reviewed(book, old @shares, old @ledgers, day, setup) }
  claim if (old self).has_room(setup, sources, day - 1, 1) { @has_room(setup, sources, day, 0) }

  @read_books(day, setup, sources)
  @shift_traffic(day, setup)
}

inline fn Batch.read_books(edit self, day: Days, setup: Setup, sources: [Source; 2]) {
  claim every at in 0..books { @has_read(at, (old @totals)[at], day, setup, sources) }

  can_wait = can_wait_a_week(setup)
  for at, edit totals in @totals {
    invariant every i in 0..at { @has_read(i, (old @totals)[i], day, setup, sources) }

    book = Book.all[at]
    has_high_limbs = sources.any(source => source.till.has_high_limbs(book.counting))
    prove has_high_limbs == has_high_limbs_in(book, sources)
    if (book.shifts_after else :daily).is_due(day, setup.days) {
      find_leads(edit totals, has_high_limbs, @flows[book.route], edit @leads[at])
    } else if not can_wait {
      totals.settle_all(has_high_limbs)
    }
  }
}

// Does what `review` does, on a calendar. Each book is settled daily, since every day has a
// surplus.
simd fn Batch.review_within_days(
  edit self,
  day: Days,
  setup: Setup,
  sources: [Source; 2],
  adding: Adding,
) {
  proved require setup.calendar is not none
  claim every book: Book { @has_reviewed(book, old @shares, old @ledgers, day, setup) }
  claim if (old self).has_room(setup, sources, day - 1, 1) { @has_room(setup, sources, day, 0) }

  for at, book in Book.all {
    invariant every i in 0..at { @has_compared(i, old self, sources) }

    @totals[at].settle_all(sources.any(source => source.till.has_high_limbs(book.counting)))
    if adding is :quickly { @ledgers[at].read_off(@totals[at]) }
    @ledgers[at].close_day(@to_a[book.route], @to_b[book.route])
    flow = @flows[book.route]
    @ledgers[at].find_leads(flow.seen_a, flow.seen_b, @totals[at], edit @leads[at])
  }

  @shift_traffic(day, setup)
}

inline fn Batch.shift_traffic(edit self, day: Days, setup: Setup) {
  claim every book: Book { @has_shifted(book, old @shares, day, setup) }

  for at, book in Book.all {
    if book.shifts_after is some(looks) and looks.is_due(day, setup.days) {
      leads = @leads[at]
      for k in 0..lanes { @shares[book.route][k] = policy.shifted_share(leads[k]) }
    }
  }
}

simd fn Batch.judge(
  self,
  day: Days,
  setup: Setup,
  edit standings: [Standings],
  edit peaks: [Floats],
) {
  proved require peaks.size == standings.size
  claim every at in 0..standings.size {
    @has_judged(standings[at], (old standings)[at], peaks[at], (old peaks)[at], day, setup)
  }

  for at, edit each in standings {
    each.show(@totals[Int(each.book)], @ledgers[Int(each.book)])
    if not each.looks.is_due(day, setup.days) { continue }
    weight = each.looks.weight(day, setup.days)
    each.look(
      edit peaks[at],
      @flows[each.book.route],
      @leads[Int(each.book)],
      weight,
      day,
      setup.days,
    )
  }
}

// Returns none if adding quickly may have changed a total. It isn't a `simd fn`, since its steps
// would be inlined, and are much slower that way.
pub fn run_batch(
  setup: Setup,
  sources: [Source; 2],
  contenders: [Contender],
  keys: Keys,
  adding: Adding,
) -> List<Standings>? {
  proved require sources.all(source => setup.can_use(source.donors))
  claim if result is some(all) { all.size == contenders.size }
  claim if result is some(all) {
    every at, each in all { each.ends_as_alone(contenders[at].terms(setup)) }
  }

  claim if adding is :in_order(_) { result is not none }

  var batch = Batch {}, standings = contenders.map(contender => Standings(contender))
  var peaks = List.filled(contenders.size, [0.0; lanes])
  var tray: Tray =
    List.filled(max(sources[0].till.pairs(), sources[1].till.pairs()), [sheets.nobody; 2])
  for day in 1..setup.days + 1 {
    // What's pending from earlier days leaves room for the rest of the week's gifts.
    invariant batch.has_room(setup, sources, day - 1, 0)
    invariant every at, each in standings {
      each.is_for(contenders[at]) and each.shown.size == day - 1
    }

    invariant every at, each in standings {
      every k in 0..lanes {
        batch.keeps_step(each, peaks[at], contenders[at].terms(setup), k, day - 1)
      }
    }

    spec yesterday = batch
    spec earlier = standings
    spec earlier_peaks = peaks
    batch.admit(setup.day(day))
    batch.take_gifts(day, setup, sources, keys, adding, edit tray)
    if setup.calendar is none {
      batch.review(day, setup, sources)
    } else {
      batch.review_within_days(day, setup, sources, adding)
    }

    // Totals only grow, so it's enough to check on the days when all of them are settled.
    if adding is :quickly
        and Looks.weekly.is_due(day, setup.days)
        and batch.totals.any(totals => totals.may_have_rounded()) {
      return none
    }

    batch.judge(day, setup, edit standings, edit peaks)
    prove every at, each in standings {
      every k in 0..lanes {
        batch.keeps_step(each, peaks[at], contenders[at].terms(setup), k, day)
      }
    } by {
      a_day_keeps_step(
        yesterday,
        batch,
        earlier[at],
        each,
        earlier_peaks[at],
        peaks[at],
        contenders[at],
        setup,
        day,
        k,
      )
    }
  }

  standings
}
