// Tunes each rule, checks it on fresh trials, tries it on the staff's pages, and recommends one.
part proofs/study

import ./donors { Donors }
import ./pages { Pair, Side, hundred_percent }
import ./policy { Rule }
import ./setup { Setup }
import ./standings { Contender, Outcome, Score }
import ./trials { Stage, Tally }
import ./tuning { Limit, Peaks, Trials }

// How many days the campaign lasts, counting the experiment.
pub type Horizon = Int where 1 <= it <= 36_500

pub data Plan { pages: Pair, setup: Setup, horizon: Horizon, trials: Trials, limit: Limit }
  where setup.days <= horizon

// How a rule did on the staff's pages, summed over the trials. A visitor's stake is lost if they
// see the worse page. A century's lost stakes, over the most trials, need 75 bits.
pub data Performance {
  right_winners: Size,
  wrong_winners: Size,
  days: Size,
  stake_lost_while_learning: i128,
  stake_lost_in_all: i128,
}

// The two counts of false winners are on copies of A or on copies of B, whichever has more: with
// the textbook's threshold on the tuning trials, and with the tuned one on the checking trials.
pub data Finding {
  rule: Rule,
  threshold: Score,
  untuned_false_winners: Size,
  false_winners: Size,
  performance: Performance,
}

// After an experiment, everyone sees its winner. With no winner they see A, the current page.
fn performance(tally: Tally, better: Side?, plan: Plan) -> Performance {
  campaign = i128(plan.setup.count_stake(plan.horizon))
  later = campaign * plan.trials - tally.stake_a - tally.stake_b
  later_on_b = campaign * tally.b_wins - tally.stake_to_crown_b
  (right_winners, learning_on_worse, later_on_worse) = match better {
    some(:a) => (tally.a_wins, tally.stake_b, later_on_b)
    some(:b) => (tally.b_wins, tally.stake_a, later - later_on_b)
    none => (0, 0, 0)
  }

  Performance {
    right_winners,
    wrong_winners: tally.winners() - right_winners,
    days: tally.days,
    stake_lost_while_learning: learning_on_worse,
    stake_lost_in_all: learning_on_worse + later_on_worse,
  }
}

spec fn saw_worse_page(outcome: Outcome, better: Side?) -> Int {
  if better == :a { outcome.stake_b } else if better == :b { outcome.stake_a } else { 0 }
}

spec fn later_on_worse_page(outcome: Outcome, better: Side?, plan: Plan) -> Int {
  if better is none or better == (outcome.winner else :a) { return 0 }
  plan.setup.stake_by(plan.horizon) - plan.setup.stake_by(outcome.days)
}

spec fn Performance.counts_lost_stakes(
  self,
  outcomes: [Outcome],
  better: Side?,
  plan: Plan,
) -> Bool {
  learning = outcomes.sum(each => saw_worse_page(each, better))
  later = outcomes.sum(each => later_on_worse_page(each, better, plan))
  @stake_lost_while_learning == learning and @stake_lost_in_all == learning + later
}

spec fn contenders(findings: [Finding], are_tuned: Bool) -> [Contender] {
  findings.map(each => Contender {
    rule: each.rule,
    threshold: if are_tuned { each.threshold } else { none },
  })
}

// How many tuning trials peak above this threshold, under the rule of the finding at `at`.
spec fn crowned_in_tuning(twins: Stage, findings: [Finding], at: Size, threshold: Int) -> Int {
  require at < findings.size <= 14

  twins.outcomes(contenders(findings, false), at, :tuning).count(each => each.peak > threshold)
}

// How many checking trials have a winner, under that finding's rule and threshold.
spec fn crowned_in_checking(twins: Stage, findings: [Finding], at: Size) -> Int {
  require at < findings.size <= 14

  twins.outcomes(contenders(findings, true), at, :checking).count(each => each.winner is not none)
}

// The finding at `at` has the lowest threshold that suits the copies of both pages, and the higher
// of their counts of false winners.
spec fn is_tuned_and_checked(
  findings: [Finding],
  at: Size,
  plan: Plan,
  textbook: Int,
  a: Donors,
  b: Donors,
) -> Bool {
  require at < findings.size <= 14

  found = findings[at]
  twins_a = Stage { setup: plan.setup, a, b: a, trials: plan.trials }
  twins_b = Stage { setup: plan.setup, a: b, b, trials: plan.trials }
  allowed = tuning.tuning_allowance(plan.trials, plan.limit)

  crowned_in_tuning(twins_a, findings, at, found.threshold) <= allowed
    and crowned_in_tuning(twins_b, findings, at, found.threshold) <= allowed
    and (found.threshold == 0
      or crowned_in_tuning(twins_a, findings, at, found.threshold - 1) > allowed
      or crowned_in_tuning(twins_b, findings, at, found.threshold - 1) > allowed)
    and found.untuned_false_winners == max(
      crowned_in_tuning(twins_a, findings, at, textbook),
      crowned_in_tuning(twins_b, findings, at, textbook),
    )
    and found.false_winners
      == max(crowned_in_checking(twins_a, findings, at), crowned_in_checking(twins_b, findings, at))
}

// The finding at `at` counts what its own rule did, with its own threshold, on the staff's pages.
spec fn is_borne_out(findings: [Finding], at: Size, plan: Plan, a: Donors, b: Donors) -> Bool {
  require at < findings.size <= 14

  (found, better) = (findings[at], plan.pages.better())
  rivals = Stage { setup: plan.setup, a, b, trials: plan.trials }
  compared_on = rivals.outcomes(contenders(findings, true), at, :comparing)

  found.performance.right_winners
      == compared_on.count(each => each.winner is not none and each.winner == better)
    and found.performance.wrong_winners
      == compared_on.count(each => each.winner is not none and each.winner != better)
    and found.performance.days == compared_on.sum(each => each.days)
    and found.performance.counts_lost_stakes(compared_on, better, plan)
}

// On two copies of a page, the finding at `at` crowns one in fewer checking trials than the limit.
spec fn holds_limit(findings: [Finding], at: Size, plan: Plan, page: Donors) -> Bool {
  require at < findings.size <= 14

  twins = Stage { setup: plan.setup, a: page, b: page, trials: plan.trials }
  crowned_in_checking(twins, findings, at) * hundred_percent < plan.trials * plan.limit.units
}

pub fn assess_rules(plan: Plan) -> List<Finding> {
  spec listed = plan.pages.a.gifts.sizes + plan.pages.b.gifts.sizes
  claim result.size == if listed.any(size => size.amount > plan.setup.cap) { 14 } else { 7 }
  claim result.map(each => each.rule) == policy.all_rules(result.size == 14)
  claim if donors.for_both(plan.pages, plan.setup.schedule()) returns both {
    every at in 0..result.size { is_borne_out(result, at, plan, both.0, both.1) }
  }

  spec untuned_threshold = tuning.textbook_threshold(plan.limit)
  claim if donors.for_both(plan.pages, plan.setup.schedule()) returns both {
    every at in 0..result.size {
      is_tuned_and_checked(result, at, plan, untuned_threshold, both.0, both.1)
    }
  }

  // A rule that may be recommended holds the limit on copies of either page.
  claim if donors.for_both(plan.pages, plan.setup.schedule()) returns both {
    every at, found in result {
      if found.is_safe(plan.trials, plan.limit) {
        holds_limit(result, at, plan, both.0) and holds_limit(result, at, plan, both.1)
      }
    }
  }

  (a, b) = donors.for_both(plan.pages, plan.setup.schedule())
  twins_a = Stage { setup: plan.setup, a, b: a, trials: plan.trials }
  twins_b = Stage { setup: plan.setup, a: b, b, trials: plan.trials }
  rivals = Stage { setup: plan.setup, a, b, trials: plan.trials }

  // Where the cap trims no gift, a capped rule would only repeat its uncapped twin.
  sizes = plan.pages.a.gifts.sizes + plan.pages.b.gifts.sizes
  rules = policy.all_rules(sizes.any(size => size.amount > plan.setup.cap))

  // If the pages are the same, B's copies would only repeat A's trials.
  are_same = plan.pages.a == plan.pages.b
  peaks_a = twins_a.peaks(rules)
  peaks_b: [Peaks] = if are_same { peaks_a } else { twins_b.peaks(rules) }
  allowed = tuning.tuning_allowance(plan.trials, plan.limit)
  thresholds = List.filled_by(rules.size, at => {
    max(
      tuning.lowest_threshold(peaks_a[at], allowed),
      tuning.lowest_threshold(peaks_b[at], allowed),
    )
  })

  tuned = List.filled_by(rules.size, at => Contender { rule: rules[at], threshold: thresholds[at] })
  checked_a = twins_a.tallies(tuned, :checking)
  checked_b: [Tally] = if are_same { checked_a } else { twins_b.tallies(tuned, :checking) }
  compared = rivals.tallies(tuned, :comparing)
  textbook = tuning.textbook_threshold(plan.limit)
  findings = List.filled_by(rules.size, at => Finding {
    rule: rules[at],
    threshold: thresholds[at],
    untuned_false_winners: max(peaks_a[at].crowned(textbook), peaks_b[at].crowned(textbook)),
    false_winners: max(checked_a[at].winners(), checked_b[at].winners()),
    performance: performance(compared[at], plan.pages.better(), plan),
  })

  prove identical(contenders(findings, true), tuned)
  prove identical(contenders(findings, false), trials.untuned(rules))
  prove every at in 0..rules.size { is_tuned_and_checked(findings, at, plan, textbook, a, b) } by {
    winners_add_up(twins_a.outcomes(tuned, at, :checking), none)
    winners_add_up(twins_b.outcomes(tuned, at, :checking), none)
  }

  prove every at in 0..rules.size { is_borne_out(findings, at, plan, a, b) } by {
    winners_add_up(rivals.outcomes(tuned, at, :comparing), plan.pages.better())
    losses_add_up(rivals.outcomes(tuned, at, :comparing), plan.pages.better(), plan)
  }

  findings
}

proof fn winners_add_up(outcomes: [Outcome], better: Side?) {
  spec (a_wins, b_wins) =
    (outcomes.count(each => each.winner == :a), outcomes.count(each => each.winner == :b))
  spec right = match better {
    some(:a) => a_wins
    some(:b) => b_wins
    none => 0
  }

  claim outcomes.count(each => each.winner is not none) == a_wins + b_wins
  claim outcomes.count(each => each.winner is not none and each.winner == better) == right
  claim outcomes.count(each => each.winner is not none and each.winner != better)
    == a_wins + b_wins - right
}

proof fn losses_add_up(outcomes: [Outcome], better: Side?, plan: Plan) {
  require outcomes.all(each => each.has_whole_stake(plan.setup))

  spec campaign = plan.setup.stake_by(plan.horizon)
  spec (on_a, on_b) = (outcomes.sum(each => each.stake_a), outcomes.sum(each => each.stake_b))
  spec later_on_b = campaign * outcomes.count(each => each.winner == :b)
    - outcomes.sum(each => if each.winner == :b { each.stake_a + each.stake_b } else { 0 })

  claim outcomes.sum(each => saw_worse_page(each, better)) == match better {
    some(:a) => on_b
    some(:b) => on_a
    none => 0
  }

  claim outcomes.sum(each => later_on_worse_page(each, better, plan)) == match better {
    some(:a) => later_on_b
    some(:b) => campaign * outcomes.size - on_a - on_b - later_on_b
    none => 0
  }
}

// Identical pages can't show every way to be wrong. A capped rule may keep crowning a page that has
// more donors but raises less, so wrong winners on the staff's own pages are held to the limit too.
pub fn Finding.is_safe(self, trials: Trials, limit: Limit) -> Bool {
  claim result
    == (tuning.passes_check(@false_winners, trials, limit)
      and @performance.wrong_winners * hundred_percent < trials * limit.units)

  tuning.passes_check(@false_winners, trials, limit)
    and @performance.wrong_winners < (trials * limit.units).ceil_div(hundred_percent)
}

// Lower is better: the rule that loses least over the campaign, and of those the quickest.
pub fn Finding.rank(self) -> (i128, Size) { (@performance.stake_lost_in_all, @performance.days) }

// The safe rule that ranks first.
pub fn find_best(findings: [Finding], trials: Trials, limit: Limit) -> Finding? {
  claim (result is none) == findings.all(finding => not finding.is_safe(trials, limit))
  claim if result is some(best) {
    findings.has(best)
      and best.is_safe(trials, limit)
      and best.false_winners * hundred_percent < trials * limit.units
      and best.performance.wrong_winners * hundred_percent < trials * limit.units
  }

  claim if result is some(best) {
    every other in findings {
      if other.is_safe(trials, limit) {
        best.performance.stake_lost_in_all <= other.performance.stake_lost_in_all
      }
    }
  }

  findings.filter(finding => finding.is_safe(trials, limit)).min_by(finding => finding.rank())
}

// The rule that a preference stands for. Capped rules are only left out if they'd repeat their
// uncapped twins.
pub fn rule_meant(preferred: Rule, findings: [Finding]) -> Rule {
  claim result.looks == preferred.looks and result.traffic == preferred.traffic

  // Whichever of the 14 rules staff prefer, `assess_rules` has a finding for it.
  spec assessed = findings.map(each => each.rule)
  claim if assessed == policy.all_rules(true) { result == preferred }
  claim if assessed == policy.all_rules(false) { result.counting is :whole }
  claim if assessed == policy.all_rules(findings.size == 14)
      and policy.all_rules(true).has(preferred) {
    assessed.has(result)
  }

  has_capped = findings.any(finding => finding.rule.counting is :capped)
  prove if assessed.has(Rule { looks: :once, traffic: :even, counting: :capped }) { has_capped }
  if has_capped { preferred } else { Rule { ..preferred, counting: :whole } }
}

// The rule that staff prefer, though another may lose less. If they have no preference, or theirs
// is unsafe, it's the best one.
pub fn recommend(findings: [Finding], preferred: Rule?, trials: Trials, limit: Limit) -> Finding? {
  claim if preferred is some(rule)
      and findings.any(
        each => each.rule == rule_meant(rule, findings) and each.is_safe(trials, limit)
      ) {
    result is some(chosen) and chosen.rule == rule_meant(rule, findings)
  } else {
    result == find_best(findings, trials, limit)
  }

  // No preference gets staff an unsafe rule, or costs them a recommendation.
  claim (result is none) == findings.all(finding => not finding.is_safe(trials, limit))
  claim if result is some(chosen) {
    findings.has(chosen)
      and chosen.is_safe(trials, limit)
      and chosen.false_winners * hundred_percent < trials * limit.units
      and chosen.performance.wrong_winners * hundred_percent < trials * limit.units
  }

  wanted = preferred.map(rule => rule_meant(rule, findings))
  findings.first_where(finding => finding.rule == wanted and finding.is_safe(trials, limit))
    else find_best(findings, trials, limit)
}
