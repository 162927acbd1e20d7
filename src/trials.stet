// Runs a whole set of trials on all cores, and sums up how they ended.
import parallel
import ./donors { Donors }
import ./experiments { Contender, Outcome, Score, Setup }
import ./noise { lanes }
import ./policy { Rule }
import ./tuning { Trials }

// Each purpose has its own trials. Every rule gets the same ones, so luck favors none of them.
pub type Purpose = tuning | checking | comparing

type Index = Int where 0 <= it < 1 << 32

fn trial_number(purpose: Purpose, index: Index) -> Size { Int(purpose) * (1 << 32) + index }

pub proof fn sets_share_no_trial(one: Purpose, i: Index, other: Purpose, j: Index) {
  claim if one != other or i != j { trial_number(one, i) != trial_number(other, j) }
}

// Totals over a set of trials. `days_to_crown_b` covers only the trials that B won.
pub data Tally {
  a_wins: Size = 0,
  b_wins: Size = 0,
  days: Size = 0,
  days_to_crown_b: Size = 0,
  seen_a: Size = 0,
  seen_b: Size = 0,
}

pub fn Tally.winners(self) -> Size { @a_wins + @b_wins }

fn Tally.of(outcome: Outcome) -> Tally {
  Tally {
    a_wins: Int(outcome.winner == :a),
    b_wins: Int(outcome.winner == :b),
    days: outcome.days,
    days_to_crown_b: if outcome.winner == :b { outcome.days } else { 0 },
    seen_a: outcome.seen_a,
    seen_b: outcome.seen_b,
  }
}

fn Tally.add(edit self, other: Tally) {
  @a_wins += other.a_wins
  @b_wins += other.b_wins
  @days += other.days
  @days_to_crown_b += other.days_to_crown_b
  @seen_a += other.seen_a
  @seen_b += other.seen_b
}

// Enough parts to keep many cores busy until the end.
const parts = 256

// The two pages' donors, and how many trials to run on them.
pub data Stage { setup: Setup, a: read Donors, b: read Donors, trials: Trials }

// Gives each contender its own copy of `start`, and adds all of that contender's outcomes to it.
fn Stage.sum_up<T: Owned + Copy>(
  self,
  contenders: [Contender],
  purpose: Purpose,
  start: T,
  add: pure fn(edit T, Outcome),
  join: pure fn(edit T, T),
) -> List<T> {
  parallel.fold(
    @trials.ceil_div(lanes),
    parts,
    List.filled(contenders.size, start),
    (edit sums, batch) => {
      first = batch * lanes
      for at, ended in experiments.run(@setup, @a, @b, contenders, trial_number(purpose, first)) {
        // The last batch's spare lanes are left out.
        for k in 0..min(lanes, @trials - first) { add(edit sums[at], ended.outcome(k)) }
      }
    },
    (edit sums, take later) => {
      for at, sum in later { join(edit sums[at], sum) }
    },
  )
}

// For each rule, the peak score of each tuning trial.
pub fn Stage.peaks(self, rules: [Rule]) -> List<List<Score>> {
  @sum_up(
    rules.map(rule => Contender { rule, threshold: none }),
    :tuning,
    List<Score>(),
    (edit peaks, outcome) => peaks.push(outcome.peak),
    (edit peaks, later) => peaks.extend(later),
  )
}

pub fn Stage.tallies(self, contenders: [Contender], purpose: Purpose) -> List<Tally> {
  @sum_up(
    contenders,
    purpose,
    Tally {},
    (edit tally, outcome) => tally.add(Tally.of(outcome)),
    (edit tally, later) => tally.add(later),
  )
}
