// Runs a whole set of trials on all cores, and sums up how they ended.
import parallel
import ./donors { Donors }
import ./experiments { Outcome, Score, Setup }
import ./noise { lanes }
import ./policy { Rule }
import ./tuning { Trials }

// Each purpose has its own trials. Every rule gets the same ones, so luck favors none of them.
pub type Purpose = tuning | checking | comparing

type Index = Int where 0 <= it < 1 << 32

fn trial_number(purpose: Purpose, index: Index) -> Size { Int(purpose) * (1 << 32) + index }

pub proof fn sets_share_no_trial(one: Purpose, i: Index, other: Purpose, j: Index) {
  claim if one != other or i != j { trial_number(one, i) != trial_number(other, j) }
}

// Totals over a set of trials. `days_to_crown_b` covers only the trials that B won.
pub data Tally {
  a_wins: Size = 0,
  b_wins: Size = 0,
  days: Size = 0,
  days_to_crown_b: Size = 0,
  seen_a: Size = 0,
  seen_b: Size = 0,
}

pub fn Tally.winners(self) -> Size { @a_wins + @b_wins }

fn Tally.of(outcome: Outcome) -> Tally {
  Tally {
    a_wins: Int(outcome.winner == :a),
    b_wins: Int(outcome.winner == :b),
    days: outcome.days,
    days_to_crown_b: if outcome.winner == :b { outcome.days } else { 0 },
    seen_a: outcome.seen_a,
    seen_b: outcome.seen_b,
  }
}

fn Tally.add(edit self, other: Tally) {
  @a_wins += other.a_wins
  @b_wins += other.b_wins
  @days += other.days
  @days_to_crown_b += other.days_to_crown_b
  @seen_a += other.seen_a
  @seen_b += other.seen_b
}

// Enough parts to keep many cores busy until the end.
const parts = 256

// The two pages' donors, and how many trials to run on them.
pub data Stage { setup: Setup, a: read Donors, b: read Donors, trials: Trials }

// The last batch's spare lanes are left out.
fn Stage.batch(self, rule: Rule, threshold: Score?, purpose: Purpose, batch: Int) -> List<Outcome> {
  first = batch * lanes
  var outcomes = experiments.run(@setup, @a, @b, rule, threshold, trial_number(purpose, first))
  outcomes.truncate(@trials - first)
  outcomes
}

// The peak score of each tuning trial.
pub fn Stage.peaks(self, rule: Rule) -> List<Score> {
  var peaks = List.filled(@trials, Score(0))
  peaks.parallel_chunks(lanes, (first, edit chunk) => {
    for k, outcome in @batch(rule, none, :tuning, first / lanes) { chunk[k] = outcome.peak }
  })

  peaks
}

pub fn Stage.tally(self, rule: Rule, threshold: Score, purpose: Purpose) -> Tally {
  parallel.fold(
    @trials.ceil_div(lanes),
    parts,
    Tally {},
    (edit tally, batch) => {
      for outcome in @batch(rule, threshold, purpose, batch) { tally.add(Tally.of(outcome)) }
    },
    (edit tally, take part) => tally.add(part),
  )
}
