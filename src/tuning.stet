// Chooses a rule's threshold, and judges a count of false winners against the limit.
import ./pages { Percent, hundred_percent }
import ./standings { Score }

// The upper limit keeps the counts over all trials within 64 bits.
pub type Trials = Int where 1 <= it <= 10_000_000
pub type Limit = Percent where 0 < it < 100, "has to be a percentage above 0 and below 100"

// The most false winners that are still under the limit by this many standard errors. It's
// negative if there are too few trials for even none to be.
fn most_false_winners(trials: Trials, limit: Limit, standard_errors: u8) -> Int {
  claim result * hundred_percent < trials * limit.units

  standard_error = (trials * limit.units * (hundred_percent - limit.units)).isqrt()
  (trials * limit.units - standard_errors * standard_error - 1).floor_div(hundred_percent)
}

// A count that's only just under the limit may be luck, so the check asks for two standard errors.
pub fn passes_check(false_winners: Size, trials: Trials, limit: Limit) -> Bool {
  claim if result { false_winners * hundred_percent < trials * limit.units }

  // The margin is in millionths of a trial, and two standard errors are right to within one of
  // those.
  spec margin = trials * limit.units - false_winners * hundred_percent
  spec variance = trials * limit.units * (hundred_percent - limit.units)
  claim if result { (margin + 1) * (margin + 1) > 4 * variance }
  claim if margin > 0 and margin * margin > 4 * variance { result }

  spec root = variance.isqrt()
  prove 0 <= root and root * root <= variance
  prove if 0 < margin <= 2 * root { margin * margin <= 4 * root * root }
  false_winners <= most_false_winners(trials, limit, 2)
}

// A rule that was tuned to the check's own mark would fail it half the time. Three more standard
// errors cover the luck of both sets of trials, for about 98 rules in 100.
pub fn tuning_allowance(trials: Trials, limit: Limit) -> Size {
  // It's five standard errors under the limit, to within five millionths of a trial, and one more
  // false winner wouldn't be.
  spec margin = trials * limit.units - result * hundred_percent
  spec variance = trials * limit.units * (hundred_percent - limit.units)
  claim result == 0 or (margin > 0 and (margin + 4) * (margin + 4) > 25 * variance)
  claim margin <= hundred_percent
    or (margin - hundred_percent) * (margin - hundred_percent) <= 25 * variance

  allowed = max(most_false_winners(trials, limit, 5), 0)
  proof within_five_roots(
    trials * limit.units - (allowed + 1) * hundred_percent,
    variance.isqrt(),
    variance,
  )
  allowed
}

proof fn within_five_roots(margin: Int, root: Int, variance: Int) {
  claim if 0 < margin <= 5 * root and root * root <= variance { margin * margin <= 25 * variance }
}

// How many tuning trials had each score as their peak. Traffic never depends on the threshold, so
// one run to the last day, which finds a trial's peak score, answers for every threshold.
pub type Peaks { by_score: List<u32> }

// Identical pages seldom score 5.12, so the list seldom has to grow.
pub fn Peaks.new() -> Peaks {
  claim every threshold: Int { result.trials_above(threshold) == 0 }

  Peaks { by_score: List.filled(512, u32(0)) }
}

pub fn Peaks.add(edit self, peak: Score) {
  claim every threshold: Int {
    @trials_above(threshold) == (old self).trials_above(threshold) + Int(peak > threshold)
  }

  if peak >= @by_score.size { @by_score.grow_to(peak + 1, 0) }
  @by_score[peak] += 1
  prove every threshold: Int {
    @trials_above(threshold) == (old self).trials_above(threshold) + Int(peak > threshold)
  } by {
    (old self).pad(@by_score.size, threshold)
    sum_differs_at(
      range_list(0, @by_score.size),
      peak,
      score => @if_above(score, threshold),
      score => (old self).if_above(score, threshold),
    )
  }
}

pub fn Peaks.add_all(edit self, other: Peaks) {
  claim every threshold: Int {
    @trials_above(threshold) == (old self).trials_above(threshold) + other.trials_above(threshold)
  }

  @by_score.grow_to(other.by_score.size, 0)
  for score, count in other.by_score { @by_score[score] += count }
  prove every threshold: Int {
    @trials_above(threshold) == (old self).trials_above(threshold) + other.trials_above(threshold)
  } by {
    (old self).pad(@by_score.size, threshold)
    other.pad(@by_score.size, threshold)
    @pad(@by_score.size, threshold)
    prove every score in 0..@by_score.size {
      @if_above(score, threshold)
        == (old self).if_above(score, threshold) + other.if_above(score, threshold)
    }
  }
}

spec fn Peaks.if_above(self, score: Int, threshold: Int) -> Int {
  if score > threshold { Int(@by_score.get(score) else 0) } else { 0 }
}

// No trial had a score past the end of the list.
proof fn Peaks.pad(self, size: Int, threshold: Int) {
  require size >= @by_score.size
  claim @trials_above(threshold) == range_list(0, size).sum(score => @if_above(score, threshold))
}

pub spec fn Peaks.trials_above(self, threshold: Int) -> Int {
  range_list(0, @by_score.size)
    .sum(score => if score > threshold { Int(@by_score[score]) } else { 0 })
}

// How many of these trials would have crowned a winner.
pub fn Peaks.crowned(self, threshold: Size) -> Int {
  claim result == @trials_above(threshold)

  var trials = 0
  for score, count in @by_score {
    if score > threshold { trials += count }
  }

  trials
}

// The lowest threshold that crowns no more than `allowed` of these trials.
pub fn lowest_threshold(peaks: Peaks, allowed: Size) -> Score {
  claim every threshold: Int {
    if threshold >= result { peaks.trials_above(threshold) <= allowed }
  }

  claim result == 0 or peaks.trials_above(result - 1) > allowed

  var low: Score = 0, high: Score = peaks.by_score.size
  while low < high {
    middle = (low + high) / 2
    if peaks.crowned(middle) <= allowed { high = middle } else { low = middle + 1 }
  }

  low
}

// The threshold that a significance calculator would use, which is 1.96 for a limit of 5%.
pub fn textbook_threshold(limit: Limit) -> Score {
  var score: Score = 0
  while (F64(score) / 100.0 / 2.0.sqrt()).erfc() * F64(hundred_percent) > F64(limit.units) {
    score += 1
  }

  score
}
