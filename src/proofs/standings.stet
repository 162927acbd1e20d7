// The terms in which a look is claimed to do just what the model's does.
part of standings

pub spec fn Standings.is_for(self, contender: Contender) -> Bool {
  @looks == contender.rule.looks
    and @book == contender.rule.book()
    and identical(
      @bar,
      if contender.threshold is some(score) { F64(score) } else { F64.infinity() },
    )
}

spec fn Outcome.records(
  self,
  k: masks.Lane64,
  is_won: Bool,
  day: Int,
  flow: Flow,
  leads: Floats,
  peak: Floats,
) -> Bool {
  @is_end_of(Experiment {
    days: day,
    seen_a: flow.seen_a[k],
    seen_b: flow.seen_b[k],
    stake_a: flow.stake_a(k),
    stake_b: flow.stake_b(k),
    surpluses: 0.0,
    weights: 0.0,
    percent_b: 0,
    peak: peak[k],
    winner: if not is_won { none } else if leads[k] > 0.0 { :b } else { :a },
  })
}

// What a look does in lane k.
pub spec fn Standings.has_looked(
  self,
  k: masks.Lane64,
  earlier: Standings,
  peak: Floats,
  earlier_peak: Floats,
  flow: Flow,
  leads: Floats,
  weight: F64,
  day: Int,
  last_day: Int,
) -> Bool {
  score = leads[k].abs() * weight * 100.0
  identical(peak[k], if score > earlier_peak[k] { score } else { earlier_peak[k] })
    and if has_bit(earlier.running, k) and (score > @bar or day == last_day) {
      not has_bit(@running, k) and @outcomes[k].records(k, score > @bar, day, flow, leads, peak)
    } else {
      has_bit(@running, k) == has_bit(earlier.running, k) and @outcomes[k] == earlier.outcomes[k]
    }
}
