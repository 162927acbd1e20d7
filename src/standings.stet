// Takes one rule's looks at the leads, and keeps each lane's outcome once it has stopped.
part proofs/standings

import masks
import ./bank { Floats, Totals }
import ./flow { Flow }
import ./ledger { Ledger }
import ./model { Experiment, Terms }
import ./noise { lanes }
import ./pages { Side }
import ./policy { Book, Days, Looks, Rule }
import ./setup { Setup }

// A score is a weighted lead, in hundredths of a standard error. An experiment stops at the first
// look whose score is above the threshold. With no threshold, it runs to its last day.
pub type Score = Size

pub data Contender { rule: Rule, threshold: Score? }

// `stake_a` is the stake of A's visitors. `peak` is the highest score at any look, rounded up.
pub data Outcome {
  winner: Side?,
  days: u32,
  seen_a: u32,
  seen_b: u32,
  stake_a: Int,
  stake_b: Int,
  peak: Score,
}

// How each lane's experiment stands under one rule. `running` has a bit for each lane that has no
// outcome yet. `shown` is its book's totals and ledger at the end of each day so far.
pub type Standings {
  pub readonly looks: Looks,
  pub readonly book: Book,
  pub readonly bar: F64,
  pub readonly running: u64 = u64.max_value(),
  pub readonly outcomes: [Outcome; lanes] = [Outcome {
    winner: none,
    days: 0,
    seen_a: 0,
    seen_b: 0,
    stake_a: 0,
    stake_b: 0,
    peak: 0,
  }; lanes],
  pub readonly shown: ProofOnly<List<(Totals, Ledger)>> = proof_only([]),
}
  claim every k in 0..lanes {
    if has_bit(@running, k) { @outcomes[k].winner is none and @outcomes[k].days == 0 }
  }

pub fn Standings.new(contender: Contender) -> Standings {
  Standings {
    looks: contender.rule.looks,
    book: contender.rule.book(),
    bar: if contender.threshold is some(score) { F64(score) } else { F64.infinity() },
  }
}

pub spec fn Contender.terms(self, setup: Setup) -> Terms {
  Terms {
    rule: @rule,
    threshold: @threshold,
    visitors: setup.visitors,
    last_day: setup.days,
    calendar: setup.calendar,
  }
}

// The money that lane k took in on each day, and by the end of it.
pub spec fn Standings.takings(self, k: masks.Lane64) -> [model.Receipts] {
  @shown.map(day => day.1.in_lane(k, day.0))
}

pub spec fn Outcome.is_end_of(self, alone: Experiment) -> Bool {
  @winner == alone.winner
    and @days == alone.days
    and @seen_a == alone.seen_a
    and @seen_b == alone.seen_b
    and @stake_a == alone.stake_a
    and @stake_b == alone.stake_b
    and alone.peak.ceil().to_int(0, 1 << 56) == @peak
}

// Each lane ended as its experiment would by itself, if it took in the same money.
pub spec fn Standings.ends_as_alone(self, terms: Terms) -> Bool {
  @shown.size == terms.last_day
    and every k in 0..lanes { @outcomes[k].is_end_of(model.run(terms, @takings(k))) }
}

// Only a winner ends an experiment before its last day.
pub spec fn Outcome.ends_in_time(self, last_day: Int) -> Bool {
  1 <= @days <= last_day and (@days == last_day or @winner is not none)
}

// Its two stakes add up to that of its days' visitors.
pub spec fn Outcome.has_whole_stake(self, setup: Setup) -> Bool {
  @stake_a + @stake_b == setup.stake_by(@days)
}

// Adds a day to `shown`, which only proofs read.
pub inline fn Standings.show(edit self, totals: Totals, ledger: Ledger) {
  @shown = proof_only(@shown + [(totals, ledger)])
}

// Peeks at the results so far. A running lane ends if it has a winner, or if this is the last day.
// `peak` is each lane's highest score so far.
pub inline fn Standings.look(
  edit self,
  edit peak: Floats,
  flow: Flow,
  leads: Floats,
  weight: F64,
  day: Days,
  last_day: Days,
) {
  claim every k in 0..lanes {
    @has_looked(k, old self, peak, old peak, flow, leads, weight, day, last_day)
  }

  var scores: Floats = [0.0; lanes]
  for k in 0..lanes { scores[k] = leads[k].abs() * weight * 100.0 }
  for k in 0..lanes {
    peak[k] = if scores[k] > peak[k] { scores[k] } else { peak[k] }
  }

  won = bank.above(scores, @bar)
  var ending = if day == last_day { @running } else { @running & won }
  @running &= ~ending
  while ending != 0 {
    invariant every k in 0..lanes {
      if has_bit(old @running, k) and not has_bit(@running, k) and not has_bit(ending, k) {
        @outcomes[k].records(k, has_bit(won, k), day, flow, leads, peak)
      } else {
        @outcomes[k] == old @outcomes[k]
      }
    }

    invariant every k in 0..lanes {
      if has_bit(ending, k) { has_bit(old @running, k) and not has_bit(@running, k) }
    }

    k = masks.first_set_bit(ending)
    ending = masks.clear_first_set_bit(ending)
    (stake_a, stake_b) = flow.stakes(k)
    @outcomes[k] = Outcome {
      winner: if (won >> k) & 1 == 0 { none } else if leads[k] > 0.0 { :b } else { :a },
      days: u32(day),
      seen_a: flow.seen_a[k],
      seen_b: flow.seen_b[k],
      stake_a,
      stake_b,
      peak: peak[k].ceil().to_int(0, 1 << 56) else panic("a score is finite"),
    }
  }
}
