// The warnings that may follow a recommended rule's steps.
import ./calendar { usual }
import ./pages { hundred_percent }
import ./policy { Rule }
import ./study { Finding, Plan }

pub table Warning | words: Str {
  few_visitors    | "This rule usually fails to crown the better page. More days or visitors would help."
  low_cap         | "This rule usually fails to crown the better page. Its cap hides the difference, so try a higher --cap."
  untuned         | "Don't rely on this threshold: identical pages too seldom differed to tune one."
  shifts_traffic  | "Shifting traffic is only safe if all days are alike. If yours aren't, give a --calendar."
  looks_early     | "Looking early can go over the limit if days differ. If yours do, give a --calendar."
  few_gifts       | "So few gifts are expected that splitting visitors in turn or at random can go over the limit."
}

// The warnings for the recommended finding, in the order that they're printed.
pub fn due(chosen: Finding, plan: Plan) -> List<Warning> {
  claim if chosen.rule.looks is not :once and plan.setup.calendar is none {
    result.any(warning => warning.words.ends_with("give a --calendar."))
  }

  var found = List<Warning>()
  if usually_misses_better_page(chosen, plan) {
    found.push(if cap_hides_difference(chosen.rule, plan) { :low_cap } else { :few_visitors })
  }

  if chosen.threshold == 0 { found.push(:untuned) }
  if plan.setup.calendar is none and chosen.rule.looks is not :once {
    found.push(if chosen.rule.traffic is :shifting { :shifts_traffic } else { :looks_early })
  }

  if expects_few_gifts(plan) { found.push(:few_gifts) }
  found
}

fn usually_misses_better_page(chosen: Finding, plan: Plan) -> Bool {
  plan.pages.better() is not none and chosen.performance.right_winners * 2 < plan.trials
}

fn cap_hides_difference(rule: Rule, plan: Plan) -> Bool {
  rule.counting is :capped and plan.pages.better(plan.setup.cap) != plan.pages.better()
}

// With fewer gifts than this, the limit may only hold for the trials' own way of splitting
// visitors.
const enough_gifts = 30

// Goes by the lower rate, and by all the visitors of the longest experiment.
fn expects_few_gifts(plan: Plan) -> Bool {
  rate = min(plan.pages.a.rate, plan.pages.b.rate)
  stake = i128(plan.setup.count_stake(plan.setup.days))
  stake * rate.units < enough_gifts * usual * hundred_percent
}
