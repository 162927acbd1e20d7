// What README.md's rules make of one experiment, with no lanes, masks or shared routes. It's only
// for claims, and calls no function of the code that it's compared with.
import ./calendar { Calendar, Day }
import ./pages { Side }
import ./policy { Days, Rule, Visitors }

// All the money that's come in by the end of some day, as the rule counts it, less any baseline.
pub data Takings { on_a: F64, on_b: F64, squares: F64 }

// The cents that each page raised on one day, as the rule counts them, and the takings by its end.
pub data Receipts { on_a: Int, on_b: Int, so_far: Takings }

pub data Terms {
  rule: Rule,
  threshold: Size?,
  visitors: Visitors,
  last_day: Days,
  calendar: Calendar?,
}

pub spec data Experiment {
  days: Int,
  seen_a: Int,
  seen_b: Int,
  stake_a: Int,
  stake_b: Int,
  surpluses: F64,
  weights: F64,
  percent_b: Int,
  peak: F64,
  winner: Side?,
}

pub spec fn Terms.day(self, number: Days) -> Day {
  some(given) = @calendar else return Day { visitors: @visitors, giving: 100 }
  given.days[(number - 1) % given.days.size]
}

pub spec fn sent_to_b(visitors: Int, percent_b: Int) -> Int { max(visitors * percent_b / 100, 1) }

pub spec fn Terms.looks_on(self, day: Int) -> Bool {
  day == @last_day or match @rule.looks {
    :once => false
    :weekly => day % 7 == 0
    :daily | :cautious => true
  }
}

pub spec fn lead(seen_a: F64, seen_b: F64, money: Takings) -> F64 {
  total = money.on_a + money.on_b
  spread = (money.squares - total * total / (seen_a + seen_b)) * seen_a * seen_b
  if spread > 0.0 { (money.on_b * seen_a - money.on_a * seen_b) / spread.sqrt() } else { 0.0 }
}

// B's money less both pages' money times B's share of the visitors. It's exact until it's divided.
pub spec fn surplus(to_a: u32, on_a: Int, to_b: u32, on_b: Int) -> F64 {
  F64(i128(on_b * (to_a + to_b) - (on_a + on_b) * to_b)) / (F64(to_a) + F64(to_b))
}

pub spec fn day_weight(to_a: u32, to_b: u32) -> F64 {
  F64(to_a) * F64(to_b) / (F64(to_a) + F64(to_b))
}

pub spec fn lead_within_days(surpluses: F64, weights: F64, seen: F64, money: Takings) -> F64 {
  total = money.on_a + money.on_b
  spread = (money.squares - total * total / seen) / seen * weights
  if spread > 0.0 { surpluses / spread.sqrt() } else { 0.0 }
}

pub spec fn Terms.weight(self, day: Days) -> F64 {
  if @rule.looks is :cautious { (F64(day) / F64(@last_day)).sqrt() } else { 1.0 }
}

pub spec fn Experiment.has_stopped(self, terms: Terms) -> Bool {
  @winner is not none or @days >= terms.last_day
}

pub spec fn Experiment.is_in_range(self) -> Bool {
  0 <= @days <= 365
    and 0 <= @seen_a <= 10_000_000 * @days
    and 0 <= @seen_b <= 10_000_000 * @days
    and 10 <= @percent_b <= 90
}

pub spec fn Experiment.a_day_later(self, terms: Terms, money: Receipts) -> Experiment {
  require @is_in_range()
  claim result.is_in_range()

  if @has_stopped(terms) { return self }

  days = @days + 1
  Day { visitors, giving } = terms.day(days)
  to_b = sent_to_b(visitors, @percent_b)
  to_a = visitors - to_b
  (seen_a, seen_b) = (@seen_a + to_a, @seen_b + to_b)
  (stake_a, stake_b) = (@stake_a + to_a * giving, @stake_b + to_b * giving)
  surpluses = @surpluses + surplus(u32(to_a), money.on_a, u32(to_b), money.on_b)
  weights = @weights + day_weight(u32(to_a), u32(to_b))
  evening = Experiment { ..self, days, seen_a, seen_b, stake_a, stake_b, surpluses, weights }
  if not terms.looks_on(days) { return evening }

  ahead = if terms.calendar is none {
    lead(F64(seen_a), F64(seen_b), money.so_far)
  } else {
    lead_within_days(surpluses, weights, F64(seen_a) + F64(seen_b), money.so_far)
  }

  score = ahead.abs() * terms.weight(days) * 100.0
  is_won = terms.threshold is some(bar) and score > F64(bar)
  Experiment {
    ..evening,
    percent_b: if terms.rule.traffic is :shifting {
      (50.5 + 20.0 * ahead).to_int_clamped(10, 90)
    } else {
      50
    },
    peak: if score > @peak { score } else { @peak },
    winner: if not is_won { none } else if ahead > 0.0 { :b } else { :a },
  }
}

// How the experiment stands after these days.
pub spec fn run(terms: Terms, by_day: [Receipts]) -> Experiment {
  claim result.is_in_range()

  today = by_day.last() else return Experiment {
    days: 0,
    seen_a: 0,
    seen_b: 0,
    stake_a: 0,
    stake_b: 0,
    surpluses: 0.0,
    weights: 0.0,
    percent_b: 50,
    peak: 0.0,
    winner: none,
  }

  run(terms, by_day[..by_day.size - 1]).a_day_later(terms, today)
}

// Whatever comes in later, a stopped experiment keeps its verdict, its stopping day and its
// visitors.
pub proof fn verdict_is_final(terms: Terms, by_day: [Receipts], day: Size) {
  require day <= by_day.size
  claim if run(terms, by_day[..day]).has_stopped(terms) {
    identical(run(terms, by_day), run(terms, by_day[..day]))
  }
}

// The pages raised the same per visitor on the day between these two times.
pub spec fn Receipts.is_level(self, morning: Experiment, evening: Experiment) -> Bool {
  @on_b * (evening.seen_a - morning.seen_a) == @on_a * (evening.seen_b - morning.seen_b)
}

pub spec fn are_level(terms: Terms, by_day: [Receipts]) -> Bool {
  today = by_day.last() else return true
  earlier = by_day[..by_day.size - 1]
  are_level(terms, earlier) and today.is_level(run(terms, earlier), run(terms, by_day))
}

// On a calendar, neither of two such pages ever has a lead, more traffic or a crown.
pub proof fn level_pages_never_lead(terms: Terms, by_day: [Receipts]) {
  require terms.calendar is not none, are_level(terms, by_day)

  spec now = run(terms, by_day)
  claim now.is_level()
  claim every seen: F64, money: Takings {
    lead_within_days(now.surpluses, now.weights, seen, money) == 0.0
  }

  if by_day.last() is some(today) {
    earlier = by_day[..by_day.size - 1]
    level_pages_never_lead(terms, earlier)
    stays_level(run(terms, earlier), terms, today)
  }
}

spec fn Experiment.is_level(self) -> Bool {
  @surpluses == 0.0 and @peak == 0.0 and @percent_b == 50 and @winner is none
}

proof fn stays_level(morning: Experiment, terms: Terms, today: Receipts) {
  require terms.calendar is not none, morning.is_in_range(), morning.is_level()
  require today.is_level(morning, morning.a_day_later(terms, today))
  claim morning.a_day_later(terms, today).is_level()

  if not morning.has_stopped(terms) {
    visitors = terms.day(morning.days + 1).visitors
    to_b = sent_to_b(visitors, 50)
    no_surplus(u32(visitors - to_b), today.on_a, u32(to_b), today.on_b)
    evening = morning.a_day_later(terms, today)
    no_lead(
      evening.surpluses,
      evening.weights,
      F64(evening.seen_a) + F64(evening.seen_b),
      today.so_far,
    )
  }
}

proof fn no_lead(surpluses: F64, weights: F64, seen: F64, money: Takings) {
  require surpluses == 0.0
  claim lead_within_days(surpluses, weights, seen, money) == 0.0
}

// However a day's visitors were split, it has no surplus if they gave the same on average.
pub proof fn no_surplus(to_a: u32, on_a: Int, to_b: u32, on_b: Int) {
  require to_b > 0, on_b * to_a == on_a * to_b
  claim surplus(to_a, on_a, to_b, on_b) == 0.0
}
