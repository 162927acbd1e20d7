// Runs a whole set of trials on all cores, and sums up how they ended.
import parallel
import ./donors { Donors }
import ./experiments { Contender, Outcome, Score, Setup }
import ./noise { lanes }
import ./policy { Rule }
import ./tuning { Peaks, Trials }

// Each purpose has its own trials. Every rule gets the same ones, so luck favors none of them.
pub type Purpose = tuning | checking | comparing

type Index = Int where 0 <= it < 1 << 32

fn trial_number(purpose: Purpose, index: Index) -> Size { Int(purpose) * (1 << 32) + index }

pub proof fn sets_share_no_trial(one: Purpose, i: Index, other: Purpose, j: Index) {
  claim if one != other or i != j { trial_number(one, i) != trial_number(other, j) }
}

// Totals over a set of trials. `days_to_crown_b` covers only the trials that B won.
pub data Tally {
  a_wins: Size = 0,
  b_wins: Size = 0,
  days: Size = 0,
  days_to_crown_b: Size = 0,
  seen_a: Size = 0,
  seen_b: Size = 0,
}

pub fn Tally.winners(self) -> Size { @a_wins + @b_wins }

fn Tally.of(outcome: Outcome) -> Tally {
  Tally {
    a_wins: Int(outcome.winner == :a),
    b_wins: Int(outcome.winner == :b),
    days: outcome.days,
    days_to_crown_b: if outcome.winner == :b { outcome.days } else { 0 },
    seen_a: outcome.seen_a,
    seen_b: outcome.seen_b,
  }
}

fn Tally.add(edit self, other: Tally) {
  @a_wins += other.a_wins
  @b_wins += other.b_wins
  @days += other.days
  @days_to_crown_b += other.days_to_crown_b
  @seen_a += other.seen_a
  @seen_b += other.seen_b
}

// Enough parts to keep many cores busy until the end.
const parts = 256

// The two pages' donors, and how many trials to run on them.
pub data Stage { setup: Setup, a: read Donors, b: read Donors, trials: Trials }

// Gives each contender its own copy of `start`, and adds all of that contender's outcomes to it.
fn Stage.sum_up<T: Owned + Copy>(
  self,
  contenders: [Contender],
  purpose: Purpose,
  start: T,
  add: pure fn(edit T, Outcome),
  join: pure fn(edit T, T),
) -> List<T> {
  batches = @trials.ceil_div(lanes)
  per_part = batches.ceil_div(parts)
  blank = List.filled(contenders.size, start)

  // Each part is joined as soon as it ends, so only a few are in memory. The sums are of whole
  // numbers, so their order doesn't matter.
  (_, total) = parallel.work_through(
    (0, blank),
    at_once: parts,
    next: (edit agenda) => {
      if agenda.0 >= batches { return none }
      agenda.0 += per_part
      agenda.0 - per_part
    },
    run: (take first_batch) => {
      var sums = copy blank
      for batch in first_batch..min(first_batch + per_part, batches) {
        first = batch * lanes
        for at, ended in experiments.run(@setup, @a, @b, contenders, trial_number(purpose, first)) {
          // The last batch's spare lanes are left out.
          for k in 0..min(lanes, @trials - first) { add(edit sums[at], ended.outcomes[k]) }
        }
      }

      sums
    },
    finish: (edit agenda, take sums) => {
      for at, sum in sums { join(edit agenda.1[at], sum) }
    },
  )

  total
}

pub fn Stage.peaks(self, rules: [Rule]) -> List<Peaks> {
  @sum_up(
    rules.map(rule => Contender { rule, threshold: none }),
    :tuning,
    Peaks(),
    (edit peaks, outcome) => peaks.add(outcome.peak),
    (edit peaks, other) => peaks.add_all(other),
  )
}

pub fn Stage.tallies(self, contenders: [Contender], purpose: Purpose) -> List<Tally> {
  @sum_up(
    contenders,
    purpose,
    Tally {},
    (edit tally, outcome) => tally.add(Tally.of(outcome)),
    (edit tally, other) => tally.add(other),
  )
}
