import sim
import ./pages { Page }
import ./plain
import ./samples { finding, page }
import ./trials { Purpose }

fn small_plan(a: Page, b: Page, trials: Trials = 1000) -> Plan {
  setup = Setup { visitors: 200, days: 8, cap: 250, seed: 1 }
  Plan { pages: Pair { a, b }, setup, horizon: 100, trials, limit: 10 }
}

test "losses count the worse page's visitors, during the experiment and after it" {
  // A wins on day 2, B wins on day 3, and the third trial ends on day 8 with no winner.
  tally = Tally {
    a_wins: 1,
    b_wins: 1,
    days: 13,
    stake_to_crown_b: 60_000,
    stake_a: 150_000,
    stake_b: 110_000,
  }

  plan = small_plan(page(1), page(1), trials: 3)
  expect performance(tally, :b, plan) == Performance {
    right_winners: 1,
    wrong_winners: 1,
    days: 13,
    stake_lost_while_learning: 150_000,
    stake_lost_in_all: 150_000 + (98 + 92) * 20_000,
  }

  expect performance(tally, :a, plan).stake_lost_while_learning == 110_000
  expect performance(tally, :a, plan).stake_lost_in_all == 110_000 + 97 * 20_000
  expect performance(tally, none, plan)
    is Performance { right_winners: 0, wrong_winners: 2, stake_lost_in_all: 0, .. }
}

const daily = Rule { looks: :daily, traffic: :even, counting: :whole }
const weekly_whole = Rule { looks: :weekly, traffic: :even, counting: :whole }
const weekly_capped = Rule { ..weekly_whole, counting: :capped }

test "the richest rule is passed over if it's unsafe" {
  (false_winners, wrong_winners) = each((50, 0), (45, 0), (0, 50))
  unsafe = finding(daily, false_winners: false_winners, wrong_winners: wrong_winners, stake_lost: 1)
  poorer = finding(daily, false_winners: 30, stake_lost: 7)
  barely_safe = finding(daily, false_winners: 36, wrong_winners: 49, stake_lost: 5)
  expect find_best([unsafe, poorer, barely_safe], 1000, 5) == barely_safe
  expect find_best([unsafe], 1000, 5) is none
}

expect find_best([], 1000, 5) is none

expect find_best([finding(daily, days: 9), finding(daily, days: 8)], 1000, 5)
  == finding(daily, days: 8)

test "a preferred rule is recommended, though another loses less" {
  best = finding(daily, stake_lost: 1)
  slower = finding(weekly_whole, false_winners: 36, wrong_winners: 49, stake_lost: 900)
  expect recommend([best, slower], weekly_whole, 1000, 5) == slower
  expect recommend([best, slower], none, 1000, 5) == best
}

test "a preferred rule is passed over if it's unsafe" {
  (false_winners, wrong_winners) = each((50, 0), (45, 0), (0, 50))
  unsafe =
    finding(weekly_whole, false_winners: false_winners, wrong_winners: wrong_winners, stake_lost: 1)
  (poorer, best) = (finding(daily, stake_lost: 7), finding(daily, stake_lost: 5))
  expect recommend([unsafe, poorer, best], weekly_whole, 1000, 5) == best
  expect recommend([unsafe], weekly_whole, 1000, 5) is none
}

test "a preferred capped means whole only if the capped rules are left out" {
  (best, whole) = (finding(daily, stake_lost: 1), finding(weekly_whole, stake_lost: 5))
  capped = finding(weekly_capped, stake_lost: 7)
  expect recommend([best, whole], weekly_capped, 1000, 5) == whole
  expect recommend([best, whole, capped], weekly_capped, 1000, 5) == capped

  unsafe = Finding { ..capped, false_winners: 50 }
  expect recommend([best, whole, unsafe], weekly_capped, 1000, 5) == best
}

// The winners on copies of A or on copies of B, whichever has more.
fn most_winners(plan: Plan, rule: Rule, threshold: Score, purpose: Purpose) -> Size {
  var most: Size = 0
  for shown in [plan.pages.a, plan.pages.b] {
    twin = Donors(shown, plan.setup.schedule())
    twins = Stage { setup: plan.setup, a: twin, b: twin, trials: plan.trials }
    most = max(most, twins.tallies([Contender { rule, threshold }], purpose)[0].winners())
  }

  most
}

test "a threshold is tuned on one set of each page's trials, and checked on another" {
  plan = small_plan(page(8, "10:3,40:1"), page(12, "10:3,40:1"))
  findings = assess_rules(plan)
  expect findings.size == 7

  // 10% of 1,000 trials, less five standard errors of 9.5, is 52.
  for found in findings {
    expect most_winners(plan, found.rule, found.threshold, :tuning) <= 52
    expect most_winners(plan, found.rule, found.threshold - 1, :tuning) > 52
    expect found.false_winners == most_winners(plan, found.rule, found.threshold, :checking)
  }

  expect findings.any(found => {
    found.false_winners != most_winners(plan, found.rule, found.threshold, :tuning)
  })
}

test "a capped rule that crowns the poorer page isn't recommended" {
  // B has twice the donors, but A's huge gifts make it worth more.
  plan = small_plan(page(10, "10:999,50000:1"), page(20, "10:1"), trials: 400)
  findings = assess_rules(Plan { ..plan, setup: Setup { ..plan.setup, cap: 10 } })
  expect findings.size == 14
  for found in findings {
    if found.rule.counting is :capped {
      expect tuning.passes_check(found.false_winners, 400, 10)
      expect not found.is_safe(400, 10)
    }
  }
}

// The stake of those who see the worse page in one trial's whole campaign, counted a day at a time.
fn lost_stakes(outcome: Outcome, worse: Side?, plan: Plan) -> (Int, Int) {
  some(side) = worse else return (0, 0)
  learning = if side is :a { outcome.stake_a } else { outcome.stake_b }
  var later = 0
  for day in plain.first_days(plan.setup, plan.horizon)[Int(outcome.days)..] {
    if (outcome.winner else :a) == side { later += day.visitors * day.giving }
  }

  (learning, learning + later)
}

fn plain_threshold(twin: Donors, rule: Rule, plan: Plan) -> Score {
  outcomes = plain.run_set(plan.setup, twin, twin, rule, none, :tuning, plan.trials)
  peaks = outcomes.map(each => each.peak).sorted()
  peaks[plan.trials - 1 - tuning.tuning_allowance(plan.trials, plan.limit)]
}

fn plain_false_winners(
  twin: Donors,
  rule: Rule,
  threshold: Score,
  purpose: Purpose,
  plan: Plan,
) -> Size {
  plain.run_set(plan.setup, twin, twin, rule, threshold, purpose, plan.trials)
    .count(each => each.winner is not none)
}

// README.md's three steps, on lists of plain runs.
fn plain_finding(rule: Rule, worse: Side?, plan: Plan) -> Finding {
  Plan { setup, trials: count, .. } = plan
  (a, b) = (Donors(plan.pages.a, setup.schedule()), Donors(plan.pages.b, setup.schedule()))
  threshold = max(plain_threshold(a, rule, plan), plain_threshold(b, rule, plan))
  textbook = tuning.textbook_threshold(plan.limit)
  compared = plain.run_set(setup, a, b, rule, threshold, :comparing, count)
  winners = compared.filter_map(each => each.winner)
  wrong_winners = winners.count(winner => worse is none or worse == winner)
  Finding {
    rule,
    threshold,
    untuned_false_winners: max(
      plain_false_winners(a, rule, textbook, :tuning, plan),
      plain_false_winners(b, rule, textbook, :tuning, plan),
    ),
    false_winners: max(
      plain_false_winners(a, rule, threshold, :checking, plan),
      plain_false_winners(b, rule, threshold, :checking, plan),
    ),
    performance: Performance {
      right_winners: winners.size - wrong_winners,
      wrong_winners,
      days: compared.sum(each => Int(each.days)),
      stake_lost_while_learning: compared.sum(each => lost_stakes(each, worse, plan).0),
      stake_lost_in_all: compared.sum(each => lost_stakes(each, worse, plan).1),
    },
  }
}

type FewVisitors = Int where 2 <= it <= 255
type FewDays = Int where 1 <= it <= 15
type FewTrials = Int where 1 <= it <= 130

test "a finding is what plain runs of its three sets give" (
  visitors: FewVisitors,
  days: FewDays,
  count: FewTrials,
  worse: Side?,
  which: u8,
  has_calendar: Bool,
  seed: u64,
) {
  // B's gifts average the same as A's, so the rates decide which page is worse.
  rate_b: pages.Rate = match worse {
    some(:a) => 30
    some(:b) => 12
    none => 20
  }

  pair = Pair { a: page(20, "10:9,110:1"), b: page(rate_b, "15:1,25:1") }
  calendar = if has_calendar { some(samples.any_calendar(pair, visitors)) } else { none }
  plan = Plan {
    pages: pair,
    setup: Setup { visitors, days, cap: 20, seed, calendar },
    horizon: days + which % 4,
    trials: count,
    limit: 40,
  }

  findings = assess_rules(plan)
  expect findings.map(each => each.rule) == policy.all_rules(true)

  found = findings[which % 14]
  expect found == plain_finding(found.rule, worse, plan)
}

fn on_copies(found: Finding) -> (Rule, Score, Size, Size) {
  (found.rule, found.threshold, found.untuned_false_winners, found.false_winners)
}

test "swapping the pages changes no threshold, and no count of false winners" (
  visitors: FewVisitors,
  days: FewDays,
  count: FewTrials,
  seed: u64,
) {
  // B may have A's rate, A's gifts, both or neither.
  (a, other) = (samples.any_page(), samples.any_page())
  b = Page { rate: sim.one_of([a.rate, other.rate]), gifts: sim.one_of([a.gifts, other.gifts]) }
  setup = Setup { visitors, days, cap: 20, seed }
  plan = Plan { pages: Pair { a, b }, setup, horizon: days, trials: count, limit: 40 }
  swapped = assess_rules(Plan { ..plan, pages: Pair { a: b, b: a } })
  expect assess_rules(plan).map(on_copies) == swapped.map(on_copies)
}
