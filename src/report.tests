import sim
import ./donors
import ./experiments
import ./noise { lanes }
import ./pages { Amount, Money, Pair }
import ./plain
import ./samples { any_page, finding, page }
import ./setup { Setup }
import ./staff
import ./standings { Contender }

// Page B is worth 0.50 more a visitor.
fn sample_plan() -> Plan {
  Plan {
    pages: Pair { a: page(2.5, "100:1"), b: page(0.3, "1000:1") },
    setup: Setup { visitors: 2000, days: 28, cap: 100, seed: 1 },
    horizon: 365,
    trials: 1000,
    limit: 5,
  }
}

const bold = Rule { looks: :cautious, traffic: :shifting, counting: :capped }
const patient = Rule { looks: :once, traffic: :even, counting: :whole }
const weekly = Rule { looks: :weekly, traffic: :even, counting: :whole }

test "a whole report" {
  // Over these trials, a stake of 200,000 is an average loss of 1.
  findings = [
    finding(
      patient,
      false_winners: 20,
      right_winners: 700,
      wrong_winners: 2,
      stake_lost: 40_000 * 200_000,
    ),
    finding(
      bold,
      false_winners: 30,
      right_winners: 900,
      wrong_winners: 2,
      stake_lost: 9000 * 200_000,
    ),
    finding(
      weekly,
      false_winners: 60,
      right_winners: 950,
      wrong_winners: 2,
      stake_lost: 3000 * 200_000,
    ),
  ]
  expect text(sample_plan(), findings) == """
    Page A: 2.5% give, 100.00 on average, which is 2.5000 a visitor.
    Page B: 0.3% give, 1,000.00 on average, which is 3.0000 a visitor.
    Page B raises more.
    2,000 visitors a day, for up to 28 days of a 365-day campaign.
    Trials per rule: 1,000 to tune it, and as many again to check it and to compare it.

                                           False if    False    Right    Wrong        Lost while    Lost
    Looks     Traffic   Gifts   Threshold   untuned  winners  winners  winners  Days    learning  in all
    weekly    even      whole        2.05    25.10%    6.00%   95.00%    0.20%  12.3       2,500   3,000  unsafe
    cautious  shifting  capped       2.05    25.10%    3.00%   90.00%    0.20%  12.3       2,500   9,000  best
    once      even      whole        2.05    25.10%    2.00%   70.00%    0.20%  12.3       2,500  40,000

    False winners are on identical pages, where the limit is 5%. Untuned means a threshold of 1.96.
    The later columns are on your pages. Losses are against showing the better page all along.

    Recommended: cautious, shifting, capped.
    - Look at the results after each day.
    - Work out B's lead over A in money per visitor, in standard errors.
    - A standard error is s x sqrt(1 / visitors on A + 1 / visitors on B), with one s for both pages.
    - s is the standard deviation of what all visitors so far gave, counting 0 for those who didn't.
    - In those sums, count any larger gift as 100.00.
    - Crown a page as soon as it leads by more than 2.05 x sqrt(28 / days so far).
    - Start with an even split. After a look, give B (50 + 20 x its lead)%, from 10% to 90%.
    - Round that to the nearest percent. Each day, round B's visitors down, but give it at least one.
    - If there's no winner after day 28, keep page A.
    Shifting traffic is only safe if all days are alike. If yours aren't, give a --calendar.

    """
}

fn loss_on_calendar(stake: i128, trials: tuning.Trials, a: Page, b: Page) -> Text {
  setup = Setup { ..sample_plan().setup, calendar: samples.calendar_of("1:100:100", 2000) }
  average_loss(stake, Plan { ..sample_plan(), pages: Pair { a, b }, setup, trials })
}

test "a calendar's loss counts part of a usual visitor, and is rounded to the nearest" {
  (stake, loss) = each((144, "14"), (145, "15"), (150, "15"))
  expect loss_on_calendar(stake, 1, page(0), page(100, "10:1")) == loss
  expect loss_on_calendar(stake, 1, page(100, "10:1"), page(0)) == loss
}

test "a calendar's loss is right to the last digit at the largest settings" {
  // A century of 10 million visitors a day at 10,000%, in each of 10 million trials.
  stake = i128(365_000_000_000) * 10_000 * 10_000_000
  (rich, richer) = (page(1, "999999999.99:1000000000"), page(1, "1000000000:1000000000"))
  nobody = page(0, "1:1000000000")
  expect loss_on_calendar(stake, 10_000_000, nobody, rich) == "364,999,999,996,350,000,000"
  expect loss_on_calendar(stake, 10_000_000, rich, richer) == "3,650,000,000"
}

test "a rule that seldom finds the better page comes with a warning" {
  report = text(sample_plan(), [finding(patient, right_winners: 499)])
  expect report.contains("- Don't look at the results until day 28 is over.\n")
  expect report.contains(
    "- Crown a page if it leads by more than 2.05.\n- Split each day's visitors"
  )
  expect report.contains("\nThis rule usually fails to crown the better page")
}

// With such small numbers, two pages often tie, and otherwise differ by enough to see.
data CoarsePage { tenths_who_give: Few, small_gift: Few, large_gifts: Few }
type Few = Int where 1 <= it <= 3

fn CoarsePage.page(self) -> Page {
  page(pages.Percent.units(@tenths_who_give * 100_000), "{@small_gift}:2,6:{@large_gifts}")
}

test "more visitors are advised just where they'd help" (a: CoarsePage, b: CoarsePage, top: Few) {
  pair = Pair { a: a.page(), b: b.page() }
  better = pair.better() else return
  setup = Setup { ..sample_plan().setup, cap: Money.units(top * 100) }
  plan = Plan { ..sample_plan(), pages: pair, setup }

  busy = Setup { ..setup, visitors: 10_000_000, days: 28 }
  (on_a, on_b) = donors.for_both(pair, busy.schedule())
  rules = policy.all_rules(true)
  contenders = rules.map(rule => Contender { rule, threshold: 300 })
  for at, ended in experiments.run(busy, on_a, on_b, contenders, 0) {
    would_help = ended.outcomes.count(outcome => outcome.winner == better) * 2 >= lanes
    report = text(plan, [finding(rules[at], right_winners: 499)])
    expect report.contains("More days or visitors would help.") == would_help
    expect report.contains("Its cap hides the difference, so try a higher --cap.") != would_help
  }
}

test "a threshold of zero, as when nobody gives on page A, comes with a warning" {
  untunable = finding(patient, threshold: 0)
  expect text(sample_plan(), [untunable]).contains("Don't rely on this threshold")
}

test "the warning about unlike days follows the others, and only if there's no calendar" {
  rule = each(policy.all_rules(true))
  (plan, findings) = (sample_plan(), [finding(rule, threshold: 0, right_winners: 1)])
  warning = match (rule.looks, rule.traffic) {
    (:once, _) => ""
    (_, :even) =>
      "Looking early can go over the limit if days differ. If yours do, give a --calendar.\n"
    (_, :shifting) =>
      "Shifting traffic is only safe if all days are alike. If yours aren't, give a --calendar.\n"
  }

  expect text(plan, findings).ends_with("to tune one.\n{warning}")

  flat = Setup { ..plan.setup, calendar: samples.calendar_of("1:100:100", 2000) }
  expect text(Plan { ..plan, setup: flat }, findings).ends_with("to tune one.\n")
}

// Whether the report on a 10-day experiment warns about few gifts.
fn warns_of_few_gifts(visitors: Int, a: pages.Rate, b: pages.Rate, stretches: Str?) -> Bool {
  given = stretches.map(written => samples.calendar_of(written, visitors))
  setup = Setup { ..sample_plan().setup, visitors, days: 10, calendar: given }
  plan = Plan { ..sample_plan(), pages: Pair { a: page(a), b: page(b) }, setup }
  text(plan, [finding(bold)]).contains("So few gifts")
}

test warns_of_few_gifts {
  100, 3, 50, none                             => false
  100, 2.9999, 50, none                        => true
  100, 50, 2.9999, none                        => true
  10_000_000, 0, 100, none                     => true
  10_000_000, 100, 100, none                   => false
  3_000_000, 0.0001, 0.0001, none              => false
  2_999_999, 0.0001, 0.0001, none              => true
  100, 2, 3, "5:100:100,5:50:400"              => false
  100, 2, 3, "5:100:100,5:50:399,1:900:900"    => true  // The busy day comes too late.
  101, 2, 3, "5:100:100,5:50:396"              => true  // A day of 50.5 visitors has 50.
  100, 2, 3, "1:100:0,1:100:300"               => false
  100_000, 1, 1, "1:10000:10000"               => false
  10_000_000, 100, 100, "10:100:0,300:100:100" => true
}

test "few gifts bring no warning if no rule is recommended" {
  plan = Plan { ..sample_plan(), pages: Pair { a: page(0), b: page(1) } }
  expect not text(plan, [finding(weekly, false_winners: 60)]).contains("So few gifts")
}

test "an unsafe rule isn't recommended, even if it's the only one" {
  report = text(sample_plan(), [finding(weekly, false_winners: 60)])
  expect report.contains("No rule is recommended")
  expect not report.contains("Recommended:") and not report.contains("best")
}

// What follows the table's key.
fn ending(report: Str) -> Text { report.split_text("\n\n").list()[3] }

test "the warnings go by the preferred rule, and not by the best" {
  troubled = finding(bold, threshold: 0, right_winners: 499, stake_lost: 5)
  warnings = ["This rule usually fails", "Don't rely on this threshold", "Shifting traffic is only"]
  warned = text(sample_plan(), [troubled, finding(weekly, stake_lost: 1)], bold)
  expect warnings.all(warning => warned.contains(warning))

  quiet = text(sample_plan(), [troubled, finding(weekly, stake_lost: 9)], weekly)
  expect not warnings.any(warning => quiet.contains(warning))
}

test "the report says why an unsafe preference isn't followed" {
  findings = [finding(weekly, false_winners: 60, stake_lost: 1), finding(patient, stake_lost: 9)]
  preferred = Rule { ..weekly, counting: each(:whole, :capped) }
  explanation = """
    The rule that you prefer (weekly, even, whole) wasn't shown to stay under the 5% limit.
    The safe rule that loses least is recommended instead.
    """
  expect ending(text(sample_plan(), findings, preferred))
    == explanation + "\n" + ending(text(sample_plan(), findings))
}

test "if no rule is safe, a preference changes nothing" {
  findings = [finding(weekly, false_winners: 60)]
  expect text(sample_plan(), findings, weekly) == text(sample_plan(), findings)
}

// Under every rule, staff who follow its steps end a trial as its lane does.
fn expect_steps_match_lanes(pair: Pair, cap: Amount, seed: u64, has_calendar: Bool = false) {
  visitors = 2 + (Sim.below(9_999_999) >> (23 - Sim.below(24)))
  given = if has_calendar { some(samples.any_calendar(pair, visitors)) } else { none }
  setup = Setup { visitors, days: 1 + Sim.below(16), cap, seed, calendar: given }
  by_day = plain.first_days(setup, setup.days).map(day => Int(day.visitors))
  plan = Plan { ..sample_plan(), pages: pair, setup }
  (a, b) = donors.for_both(pair, setup.schedule())
  (rules, threshold) = (policy.all_rules(true), Size(Sim.below(300)))
  contenders = rules.map(rule => Contender { rule, threshold })
  for at, ended in experiments.run(setup, a, b, contenders, 0) {
    k = Sim.below(lanes)
    steps = instructions(rules[at], threshold, plan).join("\n")
    by_hand = staff.follow(steps, by_day, (day, side, shown) => {
      plain.drawn_gifts(a, b, noise.key(seed, k), day, side, shown)
    })

    if by_hand.had_close_call { continue }
    lane = ended.outcomes[k]
    expect (lane.winner, Int(lane.days), Int(lane.seen_b))
      == (by_hand.winner, by_hand.days, by_hand.seen_b)
  }
}

test "a rule's steps say all that's needed to do what was rehearsed" (seed: u64) {
  cap: Amount = Money.units(1 + Sim.below(1_000_000))
  expect_steps_match_lanes(Pair { a: any_page(), b: any_page() }, cap, seed)
}

test "rounding changes no verdict, however large and close together the gifts are" (seed: u64) {
  (pair, cap) = samples.any_close_pages()
  expect_steps_match_lanes(pair, cap, seed)
}

test "the steps for a calendar say all that's needed to do what was rehearsed" (seed: u64) {
  cap: Amount = Money.units(1 + Sim.below(1_000_000))
  expect_steps_match_lanes(Pair { a: any_page(), b: any_page() }, cap, seed, has_calendar: true)
}

test "rounding changes no verdict on a calendar" (seed: u64) {
  (pair, cap) = samples.any_close_pages()
  expect_steps_match_lanes(pair, cap, seed, has_calendar: true)
}
