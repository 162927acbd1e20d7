// Runs a batch of trials under every rule, adding up their gifts quickly wherever that's exact. The
// lanes are proved to decide as model.stet does, and tested against plain.tests, which also adds up
// the gifts.
import masks
import ./bank { Till }
import ./baseline
import ./batch { Source, run_batch }
import ./donors { Donors }
import ./model { Terms }
import ./noise { Keys, lanes }
import ./setup { Setup }
import ./standings { Contender, Standings }

// Runs the trials numbered from `first`, one in each lane, and says how they ended under each
// contender.
pub fn run(
  setup: Setup,
  a: Donors,
  b: Donors,
  contenders: [Contender],
  first: Size,
) -> List<Standings> {
  require setup.can_use(a), setup.can_use(b)

  // Each contender has an outcome in each lane, which counts every visitor until then once.
  claim result.size == contenders.size
  claim every standings in result {
    every outcome in standings.outcomes {
      outcome.ends_in_time(setup.days)
        and outcome.seen_a + outcome.seen_b == setup.visitors_by(outcome.days)
        and outcome.has_whole_stake(setup)
    }
  }

  claim every at, standings in result { standings.ends_as_alone(contenders[at].terms(setup)) }

  // Lane k draws its random numbers from the key of trial `first + k`.
  claim before run_batch(_, _, _, used, _) {
    every k in 0..lanes { used.key(k) == noise.key(setup.seed, first + k) }
  }

  prove every standings: Standings, contender: Contender, k: masks.Lane64 {
    if standings.ends_as_alone(contender.terms(setup)) {
      outcome = standings.outcomes[k]
      outcome.ends_in_time(setup.days)
        and outcome.seen_a + outcome.seen_b == setup.visitors_by(outcome.days)
        and outcome.has_whole_stake(setup)
    }
  } by {
    days_add_up(setup, contender, standings.takings(k))
  }

  keys = Keys(setup.seed, first)
  sources = [
    Source { donors: a, till: Till(:a, a.mix.amounts, setup.cap) },
    Source { donors: b, till: Till(:b, b.mix.amounts, setup.cap) },
  ]

  baselines =
    baseline.for_lanes(a, setup.day(1).visitors, setup.count_visitors(setup.days), setup.cap, keys)
  if baselines == bank.no_baselines
      and run_batch(setup, sources, contenders, keys, :quickly) is some(ended) {
    return ended
  }

  run_batch(setup, sources, contenders, keys, :in_order(baselines))
    else panic("adding in order always finishes")
}

// If a lane's experiment had stopped by some day, the outcome that `run` returns is that day's.
pub proof fn returns_the_first_verdict(
  standings: Standings,
  terms: Terms,
  k: masks.Lane64,
  day: Size,
) {
  require standings.ends_as_alone(terms), day <= terms.last_day

  spec by_then = model.run(terms, standings.takings(k)[..day])
  claim if by_then.has_stopped(terms) { standings.outcomes[k].is_end_of(by_then) }

  model.verdict_is_final(terms, standings.takings(k), day)
}

// By itself, an experiment runs each day until it stops, and counts all of those days' visitors.
proof fn days_add_up(setup: Setup, contender: Contender, by_day: [model.Receipts]) {
  spec alone = model.run(contender.terms(setup), by_day)
  claim alone.days <= setup.days
  claim if alone.winner is none {
    alone.days == min(by_day.size, setup.days)
  } else {
    alone.days >= 1
  }

  claim alone.seen_a + alone.seen_b == setup.visitors_by(alone.days)
  claim alone.stake_a + alone.stake_b == setup.stake_by(alone.days)

  if not by_day.is_empty() { days_add_up(setup, contender, by_day[..by_day.size - 1]) }
}
