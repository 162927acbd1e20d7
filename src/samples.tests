// Pages, calendars and findings for the tests to share.
import sim
import ./binomial { Crowds }
import ./calendar { Calendar, Day, Stretches }
import ./noise { lanes }
import ./pages { Amount, Gifts, Money, Page, Pair, Rate }
import ./policy { Rule, routes }
import ./standings { Score }
import ./study { Finding, Performance }

// Two gifts in a thousand are huge.
pub const usual_gifts = "25:500,50:300,100:150,250:48,5000:2"

pub fn gifts(text: Str) -> Gifts { Gifts.read(text) else panic("a sample's gifts are valid") }

pub fn page(rate: Rate, mix: Str = usual_gifts) -> Page { Page { rate, gifts: gifts(mix) } }

// A year of usual days.
pub fn steady(visitors: Int) -> List<Day> { List.filled(365, Day { visitors }) }

pub fn calendar_of(text: Str, visitors: Int) -> Calendar {
  Calendar(Stretches.read(text) else panic("a sample's calendar is valid"), visitors)
}

// Up to four short stretches that suit these pages. Their figures are often at a limit.
pub fn any_calendar(pair: Pair, visitors: Int) -> Calendar {
  (fewest, most) = (200.ceil_div(visitors), min(1_000_000_099 / visitors, 10_000))
  keenest = min(100_000_000 / max(max(pair.a.rate, pair.b.rate).units, 1), 10_000)
  stretches = List.filled_by(1 + Sim.below(4), _ => {
    "{1 + Sim.below(4)}:{any_scale(fewest, most)}:{any_scale(0, keenest)}"
  })

  calendar_of(stretches.join(","), visitors)
}

fn any_scale(least: Int, most: Int) -> Int {
  sim.one_of([100, least, most, least + Sim.below(most - least + 1)])
}

// `people` is given a route and a lane.
pub fn crowds(people: fn(Int, Int) -> Int) -> Crowds {
  var rows: Crowds = [[0; lanes]; routes]
  for route in 0..routes {
    for k in 0..lanes { rows[route][k] = u32(people(route, k)) }
  }

  rows
}

// Odd amounts that were given three times each, on average.
pub fn long_tail(sizes: Int) -> Text {
  List.filled_by(sizes, at => "{at * at + 3}.25:{at % 5 + 1}").join(",")
}

// Up to 80 sizes, from a cent to 10 million, whose counts can be far enough apart to make a tail.
pub fn any_page() -> Page {
  (bits, top_count) = (1 + Sim.below(30), sim.one_of([1, 100, 10_000]))
  sizes = List.filled_by(1 + Sim.below(sim.one_of([6, 80])), at => {
    "{Money.units(1 + Sim.below(1 << bits))}:{(1 + Sim.below(9)) * if at < 2 { top_count } else { 1 }}"
  })

  page(pages.Percent.units(Sim.below(101) * 10_000), sizes.join(","))
}

// Two pages whose gifts are close together, from a cent to a billion, and a cap that may be among
// them. Often nearly everybody gives, and a page may have a rare gift that's far from the others.
pub fn any_close_pages() -> (Pair, Amount) {
  (least, span) = (1 + any_cents(), 2 << Sim.below(sim.one_of([3, 20])))
  cap = sim.one_of([Int(100_000_000_000), least + Sim.below(span), 1 + any_cents()])
  (Pair { a: close_page(least, span), b: close_page(least, span) }, Money.units(cap))
}

fn any_cents() -> Int {
  (99_990_000_000 - Sim.below(1 << 30)) >> Sim.below(sim.one_of([12, 37]))
}

fn close_page(least: Int, span: Int) -> Page {
  var sizes = List.filled_by(1 + Sim.below(4), _ => {
    "{Money.units(least + Sim.below(span))}:{1 << Sim.below(sim.one_of([2, 28]))}"
  })

  if Sim.below(4) == 3 { sizes.push("{Money.units(1 + any_cents())}:1") }
  rates: List<Rate> = [100, 99.9999, 99, 50]
  page(sim.one_of(rates), sizes.join(","))
}

// A made-up finding from 1,000 trials. Unless it's told otherwise, it's safe and usually right.
pub fn finding(
  rule: Rule,
  threshold: Score = 205,
  false_winners: Size = 0,
  right_winners: Size = 900,
  wrong_winners: Size = 0,
  days: Size = 12_340,
  stake_lost: Int = 0,
) -> Finding {
  Finding {
    rule,
    threshold,
    untuned_false_winners: 251,
    false_winners,
    performance: Performance {
      right_winners,
      wrong_winners,
      days,
      stake_lost_while_learning: 500_000_000,
      stake_lost_in_all: stake_lost,
    },
  }
}
