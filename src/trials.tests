import random
import ./pages { Page }
import ./plain
import ./samples { page, steady }

type FewTrials = Int where 1 <= it <= 70
type LowScore = Int where 0 <= it <= 300

const small = Setup { visitors: 301, days: 10, cap: 250, seed: 1 }

fn Stage.tally(self, rule: Rule, threshold: Score, purpose: Purpose) -> Tally {
  @tallies([Contender { rule, threshold }], purpose)[0]
}

test "a tally adds up plain runs" (
  trials: FewTrials,
  rule: Rule,
  threshold: LowScore,
  purpose: Purpose,
) {
  (a, b) = (Donors(page(5), steady(301)), Donors(page(6), steady(301)))
  outcomes = plain.run_set(small, a, b, rule, threshold, purpose, trials)
  tally = Stage { setup: small, a, b, trials }.tally(rule, threshold, purpose)
  expect tally.stake_a + tally.stake_b == 30_100 * tally.days
  expect tally == Tally {
    a_wins: outcomes.count(each => each.winner == :a),
    b_wins: outcomes.count(each => each.winner == :b),
    days: outcomes.sum(each => Int(each.days)),
    stake_to_crown_b: outcomes.filter(each => each.winner == :b).sum(each => Int(each.days))
      * 30_100,
    stake_a: 100 * outcomes.sum(each => Int(each.seen_a)),
    stake_b: 100 * outcomes.sum(each => Int(each.seen_b)),
  }
}

test "peaks foretell which trials a threshold stops" (
  trials: FewTrials,
  rule: Rule,
  threshold: LowScore,
) {
  donors = Donors(page(5), steady(301))
  stage = Stage { setup: small, a: donors, b: donors, trials }
  expect stage.peaks([rule])[0].crowned(threshold)
    == stage.tally(rule, threshold, :tuning).winners()
}

test "each trial is counted once when a part has several batches, and the last is short" {
  (trials, purpose) = each((64 * 64 + 1, Purpose.tuning), (256 * 64 + 65, Purpose.checking))
  (a, b) = (Donors(page(0, "1:1"), steady(2)), Donors(page(100, "1:1"), steady(2)))
  stage = Stage { setup: Setup { ..small, visitors: 2, days: 1 }, a, b, trials }
  rule = Rule { looks: :once, traffic: :even, counting: :whole }
  expect stage.tally(rule, 100, purpose) == Tally {
    b_wins: trials,
    days: trials,
    stake_to_crown_b: 200 * trials,
    stake_a: 100 * trials,
    stake_b: 100 * trials,
  }

  expect stage.peaks([rule])[0].crowned(100) == trials
}

// Asks every visitor in turn, with the library's random numbers and none of our tables.
fn gifts_one_by_one(edit rng: random.Rng, shown: Page, visitors: Int) -> plain.Donations {
  weights = shown.gifts.sizes.map(size => F64(size.count))
  var donations: plain.Donations = []
  for _ in 0..visitors {
    if rng.below(1_000_000) < shown.rate.units {
      donations.push(
        (shown.gifts.sizes[rng.weighted(weights) else panic("counts are above 0")].amount, 1)
      )
    }
  }

  donations
}

test "lanes agree with a simulation of each visitor" {
  setup = Setup { visitors: 100, days: 10, cap: 50, seed: 1 }
  (page_a, page_b) = (page(10, "20:70,50:28,900:2"), page(14, "20:70,50:28,900:2"))
  rule = Rule { looks: :daily, traffic: :shifting, counting: each(:whole, :capped) }
  var rng = random.new(1), slow = Tally {}
  for _ in 0..2000 {
    slow.add(Tally.of_all([
      plain.run(setup, rule, 180, (_, side, visitors) => {
        gifts_one_by_one(edit rng, if side is :a { page_a } else { page_b }, visitors)
      }),
    ]))
  }

  (a, b) = (Donors(page_a, steady(100)), Donors(page_b, steady(100)))
  fast = Stage { setup, a, b, trials: 2000 }.tally(rule, 180, :comparing)

  // Each allows about four standard errors of the difference.
  expect (fast.b_wins - slow.b_wins).abs() < 125
  expect (fast.a_wins - slow.a_wins).abs() < 50
  expect (fast.days - slow.days).abs() < 900
  expect (fast.stake_b - slow.stake_b).abs() < 60_000 * 100
}
