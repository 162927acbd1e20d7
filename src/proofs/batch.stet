// Why each lane ends as model.stet says. Each step of a day claims just what it does to a lane, and
// `a_day_keeps_step` shows that together they do what the model's day does. The last terms count
// the gifts that are pending in a book, to show that its sums have room for them.
part of batch

// In every lane, the two pages have this many visitors between them.
spec fn add_up_to(on_a: Row, on_b: Row, visitors: Int) -> Bool {
  every k in 0..lanes { on_a[k] + on_b[k] == visitors }
}

spec fn Batch.splits(self, visitors: Int) -> Bool {
  every route in 0..routes { add_up_to(@to_a[route], @to_b[route], visitors) }
}

spec fn are_leads(leads: Floats, flow: Flow, totals: Totals) -> Bool {
  every k in 0..lanes {
    identical(leads[k], model.lead(F64(flow.seen_a[k]), F64(flow.seen_b[k]), totals.in_lane(k)))
  }
}

spec fn Batch.has_admitted(self, earlier: Batch, today: Day) -> Bool {
  every route in 0..routes {
    every k in 0..lanes {
      @to_b[route][k] == model.sent_to_b(today.visitors, earlier.shares[route][k])
        and @to_a[route][k] == today.visitors - @to_b[route][k]
        and @flows[route].seen_a[k] == earlier.flows[route].seen_a[k] + @to_a[route][k]
        and @flows[route].seen_b[k] == earlier.flows[route].seen_b[k] + @to_b[route][k]
        and @flows[route].stake_a(k)
          == earlier.flows[route].stake_a(k) + @to_a[route][k] * today.giving
        and @flows[route].stake_b(k)
          == earlier.flows[route].stake_b(k) + @to_b[route][k] * today.giving
    }
  }
}

spec fn Batch.has_found_leads(
  self,
  book: Book,
  earlier: [Ledger; books],
  day: Days,
  setup: Setup,
) -> Bool {
  if setup.calendar is not none {
    @has_closed_day(book, earlier[Int(book)])
  } else if (book.shifts_after else :daily).is_due(day, setup.days) {
    are_leads(@leads[Int(book)], @flows[book.route], @totals[Int(book)])
  } else {
    true
  }
}

spec fn Batch.has_closed_day(self, book: Book, earlier: Ledger) -> Bool {
  (now, flow) = (@ledgers[Int(book)], @flows[book.route])
  now.has_closed(earlier, @to_a[book.route], @to_b[book.route])
    and now.has_leads(flow.seen_a, flow.seen_b, @totals[Int(book)], @leads[Int(book)])
}

spec fn Batch.has_compared(self, at: Int, earlier: Batch, sources: [Source; 2]) -> Bool {
  book = Book.all.get(at) else return false
  @totals[at].has_settled(earlier.totals[at], 4, has_high_limbs_in(book, sources))
    and @has_closed_day(book, earlier.ledgers[at])
}

spec fn Batch.has_judged(
  self,
  now: Standings,
  earlier: Standings,
  peak: Floats,
  earlier_peak: Floats,
  day: Days,
  setup: Setup,
) -> Bool {
  now.looks == earlier.looks
    and now.book == earlier.book
    and identical(now.bar, earlier.bar)
    and identical(now.shown, earlier.shown + [(@totals[Int(now.book)], @ledgers[Int(now.book)])])
    and if now.looks.is_due(day, setup.days) {
      every k in 0..lanes {
        now.has_looked(
          k,
          earlier,
          peak,
          earlier_peak,
          @flows[now.book.route],
          @leads[Int(now.book)],
          now.looks.weight(day, setup.days),
          day,
          setup.days,
        )
      }
    } else {
      now.running == earlier.running
        and now.outcomes == earlier.outcomes
        and identical(peak, earlier_peak)
    }
}

// After `days` days, lane k is where its experiment would be by itself.
spec fn Batch.keeps_step(
  self,
  standings: Standings,
  peak: Floats,
  terms: Terms,
  k: masks.Lane64,
  days: Int,
) -> Bool {
  (alone, route) = (model.run(terms, standings.takings(k)), standings.book.route)
  if alone.has_stopped(terms) {
    return not has_bit(standings.running, k) and standings.outcomes[k].is_end_of(alone)
  }

  has_bit(standings.running, k)
    and alone.days == days
    and identical(alone.peak, peak[k])
    and alone.seen_a == @flows[route].seen_a[k]
    and alone.seen_b == @flows[route].seen_b[k]
    and alone.stake_a == @flows[route].stake_a(k)
    and alone.stake_b == @flows[route].stake_b(k)
    and (terms.calendar is none
      or (identical(alone.surpluses, @ledgers[Int(standings.book)].surpluses[k])
        and identical(alone.weights, @ledgers[Int(standings.book)].weights[k])))
    and alone.percent_b == @shares[route][k]
    and (terms.rule.traffic is :shifting or alone.percent_b == 50)
}

proof fn a_day_keeps_step(
  yesterday: Batch,
  today: Batch,
  earlier: Standings,
  now: Standings,
  earlier_peak: Floats,
  peak: Floats,
  contender: Contender,
  setup: Setup,
  day: Days,
  k: masks.Lane64,
) {
  require day <= setup.days, earlier.is_for(contender)
  require yesterday.keeps_step(earlier, earlier_peak, contender.terms(setup), k, day - 1)
  require today.has_admitted(yesterday, setup.day(day)),
    today.has_found_leads(earlier.book, yesterday.ledgers, day, setup),
    today.has_shifted(earlier.book, yesterday.shares, day, setup)
  require today.has_judged(now, earlier, peak, earlier_peak, day, setup)
  claim today.keeps_step(now, peak, contender.terms(setup), k, day)

  terms = contender.terms(setup)
  money = today.ledgers[Int(now.book)].in_lane(k, today.totals[Int(now.book)])
  prove identical(now.takings(k), earlier.takings(k) + [money])
  prove identical(
    model.run(terms, now.takings(k)),
    model.run(terms, earlier.takings(k)).a_day_later(terms, money),
  )
  prove terms.looks_on(day) == now.looks.is_due(day, setup.days)
  prove identical(terms.weight(day), now.looks.weight(day, setup.days))
}

spec fn Batch.has_read(
  self,
  at: Int,
  earlier: Totals,
  day: Days,
  setup: Setup,
  sources: [Source; 2],
) -> Bool {
  book = Book.all.get(at) else return false
  is_settled = @totals[at].has_settled(earlier, 4, has_high_limbs_in(book, sources))
  if (book.shifts_after else :daily).is_due(day, setup.days) {
    is_settled and are_leads(@leads[at], @flows[book.route], @totals[at])
  } else if can_wait_a_week(setup.visitors) {
    identical(@totals[at], earlier)
  } else {
    is_settled
  }
}

spec fn Batch.has_shifted(
  self,
  book: Book,
  earlier_shares: [Shares; routes],
  day: Days,
  setup: Setup,
) -> Bool {
  if book.shifts_after is some(looks) and looks.is_due(day, setup.days) {
    every k in 0..lanes {
      @shares[book.route][k] == policy.shifted_share(@leads[Int(book)][k])
    }
  } else {
    @shares[book.route] == earlier_shares[book.route]
  }
}

// The most gifts that are still pending in a book after this many days.
spec fn gifts_pending(book: Book, setup: Setup, days: Int) -> Int {
  can_wait =
    setup.calendar is none and book.shifts_after == :weekly and can_wait_a_week(setup.visitors)
  if can_wait { days % 7 * most_gifts_a_day(setup.visitors) } else { 0 }
}

spec fn has_high_limbs_in(book: Book, sources: [Source; 2]) -> Bool {
  sources[0].till.has_high_limbs(book.counting) or sources[1].till.has_high_limbs(book.counting)
}

// Each book's sums hold no more than what `days` days left pending.
spec fn Batch.has_room(self, setup: Setup, sources: [Source; 2], days: Int) -> Bool {
  every at, book in Book.all {
    @totals[at].has_room(
      bank.most_pending_gifts - gifts_pending(book, setup, days),
      has_high_limbs_in(book, sources),
    )
  }
}

// The day's visitors are split, the tables are ready for them, and the books have room.
spec fn Batch.is_ready_for_gifts(self, day: Days, setup: Setup, sources: [Source; 2]) -> Bool {
  day <= setup.days
    and sources.all(source => setup.can_use(source.donors))
    and @splits(setup.day(day).visitors)
    and @has_room(setup, sources, day - 1)
}
