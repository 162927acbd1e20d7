// The two ways of comparing the pages. Each takes a day's gifts, and then finds B's leads.
part of batch

// ---- With no calendar, a lead comes from a book's totals so far ----

inline fn Batch.compare_overall(
  edit self,
  day: Days,
  setup: Setup,
  sources: [Source; 2],
  keys: Keys,
  adding: Adding,
  edit tray: Tray,
) {
  proved require setup.calendar is none and @is_ready_for_gifts(day, setup, sources)
  claim every book: Book { @has_found_leads(book, old @ledgers, day, setup) }
  claim @has_room(setup, sources, day)

  take_gifts(day, sources, @to_a, @to_b, keys, adding, edit tray, edit @totals, (_, _, _) => {})
  @find_leads_overall(day, setup, sources)
}

// Only the books that are read today need their leads.
simd fn Batch.find_leads_overall(edit self, day: Days, setup: Setup, sources: [Source; 2]) {
  claim every at in 0..books { @has_read(at, (old @totals)[at], day, setup, sources) }

  can_wait = can_wait_a_week(setup.visitors)
  for at, edit totals in @totals {
    invariant every i in 0..at { @has_read(i, (old @totals)[i], day, setup, sources) }

    book = Book.all[at]
    has_high_limbs = sources.any(source => source.till.has_high_limbs(book.counting))
    prove has_high_limbs == has_high_limbs_in(book, sources)
    if (book.shifts_after else :daily).is_due(day, setup.days) {
      read_book(edit totals, has_high_limbs, @flows[book.route], edit @leads[at])
    } else if not can_wait {
      totals.settle_all(has_high_limbs)
    }
  }
}

// The most gifts that a day with this many visitors leaves pending in a book.
fn most_gifts_a_day(visitors: Visitors) -> Size { min(visitors, 2 * donors.most_in_tray) }

// Whether a book can be left unsettled until it's read, which is at least once a week.
fn can_wait_a_week(visitors: Visitors) -> Bool {
  7 * most_gifts_a_day(visitors) <= bank.most_pending_gifts
}

// Settles a book and finds its leads. Going a quarter at a time keeps the divider busy meanwhile.
inline fn read_book(edit totals: Totals, has_high_limbs: Bool, flow: Flow, edit leads: Floats) {
  claim are_leads(leads, flow, totals) and totals.has_settled(old totals, 4, has_high_limbs)

  for quarter in 0..4 {
    totals.settle(quarter, has_high_limbs)
    for k in 0..quarter_lanes {
      lane = quarter * quarter_lanes + k
      leads[lane] = policy.lead(
        F64(flow.seen_a[lane]),
        totals.raised[0][lane],
        F64(flow.seen_b[lane]),
        totals.raised[1][lane],
        totals.squares[lane],
      )
    }
  }
}

// ---- With a calendar, a lead comes from a ledger's sums of each day's surplus ----

// A ledger needs the day's money exactly. Gifts that are added in order may round in a book, so the
// ledgers add those up for themselves. Otherwise the money is read off the books.
inline fn Batch.compare_within_days(
  edit self,
  day: Days,
  setup: Setup,
  sources: [Source; 2],
  keys: Keys,
  adding: Adding,
  edit tray: Tray,
) {
  proved require setup.calendar is not none and @is_ready_for_gifts(day, setup, sources)
  claim every book: Book { @has_found_leads(book, old @ledgers, day, setup) }
  claim @has_room(setup, sources, day)

  if adding is :in_order(_) {
    for edit each in @ledgers { each.open_day() }
  }

  take_gifts(
    day,
    sources,
    @to_a,
    @to_b,
    keys,
    adding,
    edit tray,
    edit @totals,
    (till, amount, counts) => { ledger.add_gifts(till, amount, counts, edit @ledgers) },
  )

  @find_leads_within_days(sources, adding)
}

// Each book is settled daily, since every day has a surplus.
simd fn Batch.find_leads_within_days(edit self, sources: [Source; 2], adding: Adding) {
  claim every at in 0..books { @has_compared(at, old self, sources) }

  for at, book in Book.all {
    invariant every i in 0..at { @has_compared(i, old self, sources) }

    @totals[at].settle_all(sources.any(source => source.till.has_high_limbs(book.counting)))
    if adding is :quickly { @ledgers[at].read_off(@totals[at]) }
    @ledgers[at].close_day(@to_a[book.route], @to_b[book.route])
    flow = @flows[book.route]
    @ledgers[at].find_leads(flow.seen_a, flow.seen_b, @totals[at], edit @leads[at])
  }
}
