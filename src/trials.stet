// Runs a whole set of trials on all cores, and sums up how they ended.
import parallel
import ./donors { Donors }
import ./experiments
import ./noise { lanes }
import ./policy { Rule }
import ./setup { Setup }
import ./standings { Contender, Outcome, Score }
import ./tuning { Peaks, Trials }

// Each purpose has its own trials. Every rule gets the same ones, so luck favors none of them.
pub type Purpose = tuning | checking | comparing

type Index = Int where 0 <= it < 1 << 32

fn trial_number(purpose: Purpose, index: Index) -> Size { Int(purpose) * (1 << 32) + index }

pub proof fn sets_share_no_trial(one: Purpose, i: Index, other: Purpose, j: Index) {
  claim if one != other or i != j { trial_number(one, i) != trial_number(other, j) }
}

// Totals over a set of trials. `stake_to_crown_b` covers only the trials that B won.
pub data Tally {
  a_wins: Size = 0,
  b_wins: Size = 0,
  days: Size = 0,
  stake_to_crown_b: i128 = 0,
  stake_a: i128 = 0,
  stake_b: i128 = 0,
}

pub fn Tally.winners(self) -> Size { @a_wins + @b_wins }

fn Tally.add(edit self, other: Tally) {
  @a_wins += other.a_wins
  @b_wins += other.b_wins
  @days += other.days
  @stake_to_crown_b += other.stake_to_crown_b
  @stake_a += other.stake_a
  @stake_b += other.stake_b
}

pub spec fn Tally.sums_up(self, outcomes: [Outcome]) -> Bool {
  @a_wins == outcomes.count(each => each.winner == :a)
    and @b_wins == outcomes.count(each => each.winner == :b)
    and @days == outcomes.sum(each => each.days)
    and @stake_to_crown_b
      == outcomes.sum(each => if each.winner == :b { each.stake_a + each.stake_b } else { 0 })
    and @stake_a == outcomes.sum(each => each.stake_a)
    and @stake_b == outcomes.sum(each => each.stake_b)
}

// One batch's totals fit in 64 bits, which are quicker to add up.
fn Tally.of_all(outcomes: [Outcome]) -> Tally {
  claim result.sums_up(outcomes)

  var a_wins = 0, b_wins = 0, days = 0, stake_to_crown_b = 0, stake_a = 0, stake_b = 0
  for outcome in outcomes {
    b_won = Int(outcome.winner == :b)
    a_wins += Int(outcome.winner == :a)
    b_wins += b_won
    days += outcome.days
    stake_to_crown_b += b_won * (outcome.stake_a + outcome.stake_b)
    stake_a += outcome.stake_a
    stake_b += outcome.stake_b
  }

  Tally { a_wins, b_wins, days, stake_to_crown_b, stake_a, stake_b }
}

pub spec fn are_peaks_of(peaks: Peaks, outcomes: [Outcome]) -> Bool {
  every threshold: Int {
    peaks.trials_above(threshold) == outcomes.count(each => each.peak > threshold)
  }
}

// What's kept of one contender's outcomes. Only tuning needs the peaks, which on different pages
// can be in the millions.
type Summary {
  tally: Tally = Tally {},
  peaks: Peaks?,
  outcomes: ProofOnly<List<Outcome>> = proof_only([]),
}
  claim @tally.sums_up(@outcomes)
  claim if @peaks is some(peaks) { are_peaks_of(peaks, @outcomes) }

fn Summary.add_all(edit self, outcomes: [Outcome]) {
  claim @outcomes == old @outcomes + outcomes and (@peaks is none) == (old @peaks is none)

  @tally.add(Tally.of_all(outcomes))
  if edit @peaks is some(peaks) { count_peaks(edit peaks, outcomes) }
  @outcomes = proof_only(@outcomes + outcomes)
}

fn count_peaks(edit peaks: Peaks, outcomes: [Outcome]) {
  claim every threshold: Int {
    peaks.trials_above(threshold)
      == (old peaks).trials_above(threshold) + outcomes.count(each => each.peak > threshold)
  }

  for outcome in outcomes { peaks.add(outcome.peak) }
}

fn Summary.join(edit self, later: Summary) {
  proved require (@peaks is none) == (later.peaks is none)
  claim @outcomes == old @outcomes + later.outcomes and (@peaks is none) == (old @peaks is none)

  @tally.add(later.tally)
  if edit @peaks is some(peaks) and later.peaks is some(more) { peaks.add_all(more) }
  @outcomes = proof_only(@outcomes + later.outcomes)
}

// The two pages' donors, and how many trials to run on them.
pub data Stage { setup: Setup, a: read Donors, b: read Donors, trials: Trials }

// How one trial of a set ends for the contender at `at`. To a proof it's none if the run panics.
fn Stage.outcome(self, contenders: [Contender], at: Int, purpose: Purpose, index: Int) -> Outcome? {
  first = trial_number(purpose, index / lanes * lanes)
  experiments.run(@setup, @a, @b, contenders, first)[at].outcomes[index % lanes]
}

// It stands in for a missing outcome, and `ends_in_time` rules it out.
const never_ended = Outcome {
  winner: none,
  days: 0,
  seen_a: 0,
  seen_b: 0,
  stake_a: 0,
  stake_b: 0,
  peak: 0,
}

spec fn Stage.outcomes_in(
  self,
  contenders: [Contender],
  at: Size,
  purpose: Purpose,
  from: Size,
  to: Size,
) -> [Outcome] {
  range_list(from, to).map(index => @outcome(contenders, at, purpose, index) else never_ended)
}

// Each trial of the set for this purpose, once.
pub spec fn Stage.outcomes(self, contenders: [Contender], at: Size, purpose: Purpose) -> [Outcome] {
  @outcomes_in(contenders, at, purpose, 0, @trials)
}

// Each contender's summary is of just these trials.
spec fn Stage.covers(
  self,
  summaries: [Summary],
  contenders: [Contender],
  purpose: Purpose,
  from: Size,
  to: Size,
) -> Bool {
  summaries.size == contenders.size and every at, summary in summaries {
    (summary.peaks is not none) == (purpose is :tuning)
      and summary.outcomes == @outcomes_in(contenders, at, purpose, from, to)
      and summary.outcomes.all(each => each.ends_in_time(@setup.days))
      and summary.outcomes.all(each => each.has_whole_stake(@setup))
  }
}

fn blank(contenders: [Contender], purpose: Purpose) -> List<Summary> {
  List.filled(contenders.size, Summary { peaks: if purpose is :tuning { Peaks() } else { none } })
}

// Sums up the trials from `from`, which starts a batch, up to `to`.
fn Stage.run_part(
  self,
  contenders: [Contender],
  purpose: Purpose,
  from: Size,
  to: Size,
) -> List<Summary> {
  proved require from % lanes == 0 and from <= to
  claim @covers(result, contenders, purpose, from, to)

  var summaries = blank(contenders, purpose), first = from
  while first < to {
    invariant from <= first <= to and (first == to or first % lanes == 0)
    invariant @covers(summaries, contenders, purpose, from, first)

    // The last batch's spare lanes are left out.
    end = min(first + lanes, to)
    ended = experiments.run(@setup, @a, @b, contenders, trial_number(purpose, first))
    for at, edit summary in summaries { summary.add_all(ended[at].outcomes[..end - first]) }

    prove every at in 0..contenders.size {
      summaries[at].outcomes == @outcomes_in(contenders, at, purpose, from, end)
    } by {
      prove every index in first..end {
        @outcome(contenders, at, purpose, index) == ended[at].outcomes[index - first]
      }

      prove @outcomes_in(contenders, at, purpose, first, end) == ended[at].outcomes[..end - first]
      range_list_join(from, first, end)
    }

    first = end
  }

  summaries
}

// Enough parts to keep many cores busy until the end. A part's peaks take 2 KB for each rule, so
// tuning has fewer.
fn most_parts(purpose: Purpose) -> Int {
  if purpose is :tuning { 64 } else { 256 }
}

fn Stage.sum_up(self, contenders: [Contender], purpose: Purpose) -> List<Summary> {
  claim @covers(result, contenders, purpose, 0, @trials)

  per_part = @trials.ceil_div(lanes).ceil_div(most_parts(purpose)) * lanes
  parts = parallel.filled_by(@trials.ceil_div(per_part), part => {
    @run_part(contenders, purpose, part * per_part, min((part + 1) * per_part, @trials))
  })

  var total = blank(contenders, purpose)
  for part, summaries in parts {
    spec done = min(part * per_part, @trials)

    invariant @covers(total, contenders, purpose, 0, done)

    spec end = min((part + 1) * per_part, @trials)
    prove @covers(summaries, contenders, purpose, done, end)
    for at, edit summary in total { summary.join(summaries[at]) }
    proof range_list_join(0, done, end)
  }

  total
}

// With no threshold, a trial runs to its last day.
pub fn untuned(rules: [Rule]) -> List<Contender> {
  rules.map(rule => Contender { rule, threshold: none })
}

pub fn Stage.peaks(self, rules: [Rule]) -> List<Peaks> {
  claim result.size == rules.size
  claim every at, peaks in result { are_peaks_of(peaks, @outcomes(untuned(rules), at, :tuning)) }
  claim every at in 0..rules.size {
    @outcomes(untuned(rules), at, :tuning).all(each => each.ends_in_time(@setup.days))
  }

  @sum_up(untuned(rules), :tuning).map(summary => summary.peaks else panic("tuning counts peaks"))
}

pub fn Stage.tallies(self, contenders: [Contender], purpose: Purpose) -> List<Tally> {
  claim result.size == contenders.size
  claim every at, tally in result { tally.sums_up(@outcomes(contenders, at, purpose)) }
  claim every at in 0..contenders.size {
    @outcomes(contenders, at, purpose).all(each => each.ends_in_time(@setup.days))
  }

  claim every at in 0..contenders.size {
    @outcomes(contenders, at, purpose).all(each => each.has_whole_stake(@setup))
  }

  @sum_up(contenders, purpose).map(summary => summary.tally)
}
