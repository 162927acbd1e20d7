// Takes a batch of trials through their days, one trial in each SIMD lane. Every rule gets the same
// trials, so all the rules are run on one pass through a trial's random numbers.
part leads, proofs/batch

import masks
import ./bank { Baselines, Floats, Till, Totals, Tray, quarter_lanes }
import ./binomial { Crowds }
import ./calendar { Day }
import ./donors { Donors }
import ./flow { Flow }
import ./ledger { Ledger }
import ./model { Terms }
import ./noise { Keys, Row, lanes }
import ./pages { Amount }
import ./policy { Book, Days, Looks, Share, Visitors, books, routes }
import ./setup { Setup }
import ./sheets
import ./standings { Contender, Standings }

type Shares = [Share; lanes]

// Sets how many of a day's visitors each lane sends to A and to B.
inline fn split(visitors: Visitors, shares: Shares, edit to_a: Row, edit to_b: Row) {
  claim add_up_to(to_a, to_b, visitors)
  claim every k in 0..lanes { to_b[k] == max(visitors * shares[k] / 100, 1) }

  for k in 0..lanes { (to_a[k], to_b[k]) = policy.split(visitors, shares[k]) }
}

// A page's donors, and the till that adds up their gifts.
pub data Source { donors: read Donors, till: Till }

// All of these are whole vectors, which keeps each one on a cache line of its own.
type Batch {
  shares: [Shares; routes] = [[policy.even_share; lanes]; routes],
  to_a: Crowds = [[0; lanes]; routes],
  to_b: Crowds = [[0; lanes]; routes],
  flows: [Flow; routes] = [Flow(); routes],
  totals: [Totals; books] = [Totals(); books],
  ledgers: [Ledger; books] = [Ledger(); books],
  leads: [Floats; books] = [[0.0; lanes]; books],
}

// Adding gifts `:quickly` gives the same totals as `:in_order` with no baselines, unless they may
// have rounded.
pub type Adding = quickly | in_order(Baselines)

inline fn Source.take_gifts(
  self,
  day: Days,
  visitors: Crowds,
  keys: Keys,
  position: Size,
  adding: Adding,
  edit tray: Tray,
  edit totals: [Totals; books],
  watch: fn(Till, Amount, Crowds),
) {
  proved require @donors.can_give(day, visitors, totals)
  claim donors.have_given(visitors, @till, totals, old totals)

  match adding {
    :quickly => @donors.give_quickly(day, visitors, keys, position, @till, edit tray, edit totals)
    :in_order(baselines) => {
      @donors.give(day, visitors, keys, position, (amount, counts) => {
        @till.add(amount, counts, edit totals, baselines)
        watch(@till, amount, counts)
      })

      if baselines != bank.no_baselines {
        @till.add(0, @donors.give_nothing(day, visitors, keys, position), edit totals, baselines)
      }
    }
  }
}

// Adds a day's gifts on both pages to each book. If they're added in order, `watch` is passed each
// size of gift too, with its page's till.
inline fn take_gifts(
  day: Days,
  sources: [Source; 2],
  to_a: Crowds,
  to_b: Crowds,
  keys: Keys,
  adding: Adding,
  edit tray: Tray,
  edit totals: [Totals; books],
  watch: fn(Till, Amount, Crowds),
) {
  (a, b) = (sources[0], sources[1])
  start_a = (day - 1) * (a.donors.positions() + b.donors.positions())
  start_b = start_a + a.donors.positions()
  a.take_gifts(day, to_a, keys, start_a, adding, edit tray, edit totals, watch)
  b.take_gifts(day, to_b, keys, start_b, adding, edit tray, edit totals, watch)
}

// Splits a day's visitors between the pages.
simd fn Batch.admit(edit self, today: Day) {
  claim @splits(today.visitors)
  claim @has_admitted(old self, today)

  for route, edit flow in @flows {
    var to_a: Row = [0; lanes], to_b: Row = [0; lanes]
    split(today.visitors, @shares[route], edit to_a, edit to_b)
    flow.admit(to_a, to_b, today.giving)
    (@to_a[route], @to_b[route]) = (to_a, to_b)
  }
}

// Sets tomorrow's traffic on each route that looked today.
simd fn Batch.shift_traffic(edit self, day: Days, setup: Setup) {
  claim every book: Book { @has_shifted(book, old @shares, day, setup) }

  for at, book in Book.all {
    if book.shifts_after is some(looks) and looks.is_due(day, setup.days) {
      leads = @leads[at]
      for k in 0..lanes { @shares[book.route][k] = policy.shifted_share(leads[k]) }
    }
  }
}

// Has each rule that looks today stop the lanes that it should. `peaks` has each rule's highest
// scores so far.
simd fn Batch.judge(
  self,
  day: Days,
  setup: Setup,
  edit standings: [Standings],
  edit peaks: [Floats],
) {
  proved require peaks.size == standings.size
  claim every at in 0..standings.size {
    @has_judged(standings[at], (old standings)[at], peaks[at], (old peaks)[at], day, setup)
  }

  for at, edit each in standings {
    each.show(@totals[Int(each.book)], @ledgers[Int(each.book)])
    if not each.looks.is_due(day, setup.days) { continue }
    weight = each.looks.weight(day, setup.days)
    each.look(
      edit peaks[at],
      @flows[each.book.route],
      @leads[Int(each.book)],
      weight,
      day,
      setup.days,
    )
  }
}

// Returns none if adding quickly may have changed a total. It isn't a `simd fn`, since its steps
// would be inlined, and are much slower that way.
pub fn run_batch(
  setup: Setup,
  sources: [Source; 2],
  contenders: [Contender],
  keys: Keys,
  adding: Adding,
) -> List<Standings>? {
  proved require sources.all(source => setup.can_use(source.donors))
  claim if result is some(all) { all.size == contenders.size }
  claim if result is some(all) {
    every at, each in all { each.ends_as_alone(contenders[at].terms(setup)) }
  }

  claim if adding is :in_order(_) { result is not none }

  var batch = Batch {}, standings = contenders.map(contender => Standings(contender))
  var peaks = List.filled(contenders.size, [0.0; lanes])
  var tray: Tray =
    List.filled(max(sources[0].till.pairs(), sources[1].till.pairs()), [sheets.nobody; 2])
  for day in 1..setup.days + 1 {
    // What's pending from earlier days leaves room for the rest of the week's gifts.
    invariant batch.has_room(setup, sources, day - 1)
    invariant every at, each in standings {
      each.is_for(contenders[at]) and each.shown.size == day - 1
    }

    invariant every at, each in standings {
      every k in 0..lanes {
        batch.keeps_step(each, peaks[at], contenders[at].terms(setup), k, day - 1)
      }
    }

    spec yesterday = batch
    spec earlier = standings
    spec earlier_peaks = peaks
    batch.admit(setup.day(day))
    if setup.calendar is none {
      batch.compare_overall(day, setup, sources, keys, adding, edit tray)
    } else {
      batch.compare_within_days(day, setup, sources, keys, adding, edit tray)
    }

    batch.shift_traffic(day, setup)

    // Totals only grow, so it's enough to check on the days when all of them are settled.
    if adding is :quickly
        and Looks.weekly.is_due(day, setup.days)
        and batch.totals.any(totals => totals.may_have_rounded()) {
      return none
    }

    batch.judge(day, setup, edit standings, edit peaks)
    prove every at, each in standings {
      every k in 0..lanes {
        batch.keeps_step(each, peaks[at], contenders[at].terms(setup), k, day)
      }
    } by {
      a_day_keeps_step(
        yesterday,
        batch,
        earlier[at],
        each,
        earlier_peaks[at],
        peaks[at],
        contenders[at],
        setup,
        day,
        k,
      )
    }
  }

  standings
}
