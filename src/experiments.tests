import sim
import ./pages { Amount }
import ./plain
import ./policy { Rule }
import ./samples { any_page, page, steady }
import ./standings { Outcome, Score }

table Sample | rate: Int | gifts: Str {
  usual      | 3         | "25:500,50:300,100:150,250:48,5000:2"
  keen       | 6         | "25:500,50:300,100:150,250:48,5000:2"
  lopsided   | 30        | "0.01:9,1000000000:1"
  nobody     | 0         | "10:1"
  everybody  | 100       | "10:1"
}

fn Sample.donors(self, visitors: Int) -> Donors {
  Donors(page(pages.Percent.units(@rate * 10_000), @gifts), steady(visitors))
}

type FewVisitors = Int where 2 <= it <= 5000
type FewDays = Int where 1 <= it <= 40
type LowScore = Int where 0 <= it <= 400

fn run_alone(
  setup: Setup,
  a: Donors,
  b: Donors,
  rule: Rule,
  threshold: Score?,
  first: Size,
) -> List<Outcome> {
  ended = run(setup, a, b, [Contender { rule, threshold }], first)
  copy ended[0].outcomes[..]
}

fn expect_plain_outcomes(
  setup: Setup,
  a: Donors,
  b: Donors,
  rule: Rule,
  threshold: Score?,
  first: Size,
) {
  outcomes = run_alone(setup, a, b, rule, threshold, first)
  expect outcomes.size == lanes
  for k, outcome in outcomes {
    expect outcome == plain.run_trial(setup, a, b, rule, threshold, first + k)
  }
}

test "each lane ends as a plain run does" (
  visitors: FewVisitors,
  days: FewDays,
  a: Sample,
  b: Sample,
  rule: Rule,
  threshold: LowScore?,
  seed: u64,
  first: u32,
) {
  setup = Setup { visitors, days, cap: 100, seed }
  expect_plain_outcomes(setup, a.donors(visitors), b.donors(visitors), rule, threshold, first)
}

fn any_setup(crowd: u32, scale: u8, seed: u64) -> Setup {
  visitors = 2 + ((Int(crowd) % 9_999_999) >> (scale % 20))
  cap: Amount = pages.Money.units(1 + Sim.below(100_000))
  Setup { visitors, days: 1 + Sim.below(9), cap, seed }
}

fn expect_all_rules_match(setup: Setup, pair: pages.Pair) {
  (a, b) = donors.for_both(pair, setup.schedule())
  contenders =
    policy.all_rules(true).map(rule => Contender { rule, threshold: sim.one_of([none, some(250)]) })
  for at, ended in run(setup, a, b, contenders, 0) {
    (Contender { rule, threshold }, k) = (contenders[at], Sim.below(lanes))
    expect ended.outcomes[k] == plain.run_trial(setup, a, b, rule, threshold, k)
  }
}

test "lanes end as plain runs do on any two pages, with any number of visitors" (
  crowd: u32,
  scale: u8,
  seed: u64,
) {
  expect_all_rules_match(any_setup(crowd, scale, seed), pages.Pair { a: any_page(), b: any_page() })
}

test "lanes end as plain runs do on any calendar" (crowd: u32, scale: u8, seed: u64) {
  (setup, pair) = (any_setup(crowd, scale, seed), pages.Pair { a: any_page(), b: any_page() })
  expect_all_rules_match(
    Setup { ..setup, calendar: samples.any_calendar(pair, setup.visitors) },
    pair,
  )
}

test "every rule matches a plain run when lanes stop on different days" {
  setup = Setup { visitors: 2001, days: 30, cap: 100, seed: 1 }
  (a, b) = (Sample.usual.donors(2001), Donors(page(3.6), steady(2001)))
  for rule in policy.all_rules(true) {
    expect_plain_outcomes(setup, a, b, rule, 150, 0)
    stopping_days = Set.of(run_alone(setup, a, b, rule, 150, 0).map(outcome => outcome.days))
    expect (stopping_days.size > 1) == (rule.looks is not :once)
  }
}

test "rules that run together end as they do alone" (a: Sample, b: Sample, seed: u64) {
  setup = Setup { visitors: 300, days: 15, cap: 100, seed }
  (donors_a, donors_b) = (a.donors(300), b.donors(300))
  var contenders = List<Contender>()
  for at, rule in policy.all_rules(true) { contenders.push(Contender { rule, threshold: 20 * at }) }
  for at, ended in run(setup, donors_a, donors_b, contenders, 0) {
    Contender { rule, threshold } = contenders[at]
    for k in 0..lanes by 9 {
      expect ended.outcomes[k] == plain.run_trial(setup, donors_a, donors_b, rule, threshold, k)
    }
  }
}

test "a long tail of sizes matches a plain run, under each book" {
  setup = Setup { visitors: 400, days: 8, cap: 100, seed: 1 }
  mix = "25:900,50:400,{samples.long_tail(70)},50000:1"
  (a, b) = donors.for_both(pages.Pair { a: page(9, mix), b: page(10, mix) }, steady(400))
  for rule in policy.all_rules(true).filter(rule => rule.looks is :weekly | :daily) {
    expect_plain_outcomes(setup, a, b, rule, 150, 0)
  }
}

test "a week of many gifts at the largest single limb matches a plain run" {
  // Up to 9,362 visitors a day, a weekly book can leave a whole week's gifts pending.
  visitors = each(9362, 9363, 20_000)
  mix = List.filled_by(60, at => "327.{67 - at}:1").join(",")
  everybody = Donors(page(100, mix), steady(visitors))
  rule = Rule { looks: :weekly, traffic: :shifting, counting: :whole }
  expect_plain_outcomes(
    Setup { visitors, days: 8, cap: 100, seed: 1 },
    everybody,
    everybody,
    rule,
    none,
    0,
  )
}

fn run_quickly(setup: Setup, twin: Donors, contenders: [Contender]) -> List<Standings>? {
  sources = [
    Source { donors: twin, till: Till(:a, twin.mix.amounts, setup.cap) },
    Source { donors: twin, till: Till(:b, twin.mix.amounts, setup.cap) },
  ]

  run_batch(setup, sources, contenders, Keys(setup.seed, 0), :quickly)
}

test "no sum overflows when everyone gives the amount that fills it fastest" {
  // The first two are on either side of the most that a week can leave pending, and the others of
  // the most that a day can. With this many sizes, every gift goes through the tray, and the cap
  // counts each of them as that amount.
  visitors = each(9362, 9363, 65_534, 65_540)
  mix = List.filled_by(200, at => "{pages.Money.units(32_767 + at)}:1").join(",")
  everybody = Donors(page(100, mix), steady(visitors))
  rule = Rule { looks: :weekly, traffic: :shifting, counting: :capped }
  setup = Setup { visitors, days: 8, cap: 327.67, seed: 1 }

  // Equal gifts get a baseline, so `run` wouldn't add them quickly.
  quick = run_quickly(setup, everybody, [Contender { rule, threshold: 300 }])
    else panic("no total rounds")
  for outcome in run_alone(setup, everybody, everybody, rule, 300, 0) + quick[0].outcomes[..] {
    expect outcome is Outcome { winner: none, days: 8, .. }
  }
}

test "no sum overflows when a calendar makes a small site busy" {
  setup = Setup {
    visitors: 700,
    days: 8,
    cap: 327.67,
    seed: 1,
    calendar: samples.calendar_of("1:100:1,7:9360:100", 700),
  }

  mix = List.filled_by(200, at => "{pages.Money.units(32_767 + at)}:1").join(",")
  everybody = Donors(page(100, mix), setup.schedule())
  rule = Rule { looks: :weekly, traffic: :shifting, counting: :capped }
  quick = run_quickly(setup, everybody, [Contender { rule, threshold: none }])
    else panic("no total rounds")
  expect quick[0].outcomes[..2]
    == plain.run_set(setup, everybody, everybody, rule, none, :tuning, 2)
}

test "gifts whose squares round are added in order, as in a plain run" {
  // The totals pass 2^53 in the second week.
  setup = Setup { visitors: 300, days: 22, cap: 100, seed: 1 }
  rich = Donors(page(50, "0.07:30,33333.33:20,41000.01:9"), steady(300))
  expect run_quickly(Setup { ..setup, days: 7 }, rich, []) is not none
  expect run_quickly(setup, rich, []) is none
  rule = Rule { looks: :daily, traffic: :shifting, counting: :whole }
  expect_plain_outcomes(setup, rich, rich, rule, none, 0)
}

test "the longest and busiest experiment matches a plain run" {
  setup = Setup { visitors: 10_000_000, days: 365, cap: 100, seed: 1 }
  donors = Sample.everybody.donors(setup.visitors)
  rule = Rule { looks: :daily, traffic: :shifting, counting: :whole }
  expect_plain_outcomes(setup, Sample.nobody.donors(setup.visitors), donors, rule, none, 0)
}

test "a verdict stands when the experiment could have gone on longer" (seed: u64, shifts: Bool) {
  donors = Sample.usual.donors(500)
  rule = Rule { looks: :daily, traffic: if shifts { :shifting } else { :even }, counting: :whole }
  short = run_alone(Setup { visitors: 500, days: 8, cap: 100, seed }, donors, donors, rule, 120, 0)
  long = run_alone(Setup { visitors: 500, days: 60, cap: 100, seed }, donors, donors, rule, 120, 0)
  for k, outcome in short {
    if outcome.winner is not none { expect long[k] == outcome }
  }
}

test "a page that clearly raises more wins at the first look" {
  setup = Setup { visitors: 101, days: 30, cap: 100, seed: 1 }
  (poor, rich) = (Sample.nobody.donors(101), Sample.everybody.donors(101))
  rule = Rule { looks: :weekly, traffic: :shifting, counting: :whole }
  for outcome in run_alone(setup, poor, rich, rule, 300, 0) {
    expect outcome is Outcome { winner: some(:b), days: 7, seen_a: 357, seen_b: 350, .. }
  }

  expect run_alone(setup, rich, poor, rule, 300, 0).all(outcome => outcome.winner == :a)
}

test "nobody ever leads if on each day everybody gives the same, or nobody gives" {
  (visitors, gift) = each((3, "19.99:1"), (4_273_503, "19.99:1"), (4_273_503, "999999999.99:1"))
  stretches = each("1:100:100,1:200:0,2:234:100", "1:67:0,3:233:100,1:101:100")
  setup = Setup {
    visitors,
    days: 10,
    cap: 7.77,
    seed: 1,
    calendar: samples.calendar_of(stretches, visitors),
  }

  twin = Donors(page(100, gift), setup.schedule())
  contenders = policy.all_rules(true).map(rule => Contender { rule, threshold: 0 })
  for ended in run(setup, twin, twin, contenders, 0) {
    expect ended.outcomes.all(outcome => outcome is Outcome { winner: none, peak: 0, .. })
  }
}
