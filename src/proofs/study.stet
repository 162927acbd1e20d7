// Why it doesn't matter to tuning or checking which page staff entered as A.
part of study

spec fn Plan.swapped(self) -> Plan { Plan { ..self, pages: Pair { a: @pages.b, b: @pages.a } } }

spec fn agree_on_copies(one: [Finding], other: [Finding]) -> Bool {
  one.size == other.size and every at in 0..one.size {
    one[at].rule == other[at].rule
      and one[at].threshold == other[at].threshold
      and one[at].untuned_false_winners == other[at].untuned_false_winners
      and one[at].false_winners == other[at].false_winners
  }
}

// Swapping the pages changes no rule's threshold, nor either of its counts of false winners.
// Nothing calls this. It makes both calls itself, so that the proof may take it that they return.
pub fn page_order_is_ignored(plan: Plan) -> ProofOnly<Bool> {
  claim result

  swapped = Plan { ..plan, pages: Pair { a: plan.pages.b, b: plan.pages.a } }
  (one, other) = (assess_rules(plan), assess_rules(swapped))
  (a, b) = donors.for_both(plan.pages, plan.setup.schedule())
  turned = donors.for_both(swapped.pages, plan.setup.schedule())
  textbook = tuning.textbook_threshold(plan.limit)
  prove identical(turned.0, b) and identical(turned.1, a)
  proof findings_agree(one, other, plan, textbook, a, b)
  proof_only(agree_on_copies(one, other))
}

proof fn findings_agree(
  one: [Finding],
  other: [Finding],
  plan: Plan,
  textbook: Int,
  a: Donors,
  b: Donors,
) {
  require one.size == other.size and one.size <= 14
  require one.map(each => each.rule) == other.map(each => each.rule)
  require every at in 0..one.size { is_tuned_and_checked(one, at, plan, textbook, a, b) }
  require every at in 0..one.size {
    is_tuned_and_checked(other, at, plan.swapped(), textbook, b, a)
  }

  claim agree_on_copies(one, other)

  spec twins_a = Stage { setup: plan.setup, a, b: a, trials: plan.trials }
  spec twins_b = Stage { setup: plan.setup, a: b, b, trials: plan.trials }
  spec untuned = contenders(one, false)
  prove identical(untuned, contenders(other, false))
  prove every at in 0..one.size { one[at].threshold == other[at].threshold } by {
    higher_crowns_no_more(
      twins_a.outcomes(untuned, at, :tuning),
      one[at].threshold,
      other[at].threshold,
    )
    higher_crowns_no_more(
      twins_b.outcomes(untuned, at, :tuning),
      one[at].threshold,
      other[at].threshold,
    )
  }

  prove identical(contenders(one, true), contenders(other, true))
}

proof fn higher_crowns_no_more(outcomes: [Outcome], one: Int, other: Int) {
  claim if one < other {
    outcomes.count(each => each.peak > other - 1) <= outcomes.count(each => each.peak > one)
  }

  claim if other < one {
    outcomes.count(each => each.peak > one - 1) <= outcomes.count(each => each.peak > other)
  }
}
