test textbook_threshold {
  5      => 196
  1      => 258
  10     => 165
  0.0001 => 490
}

// 5% of 20,000 trials is 1,000, with a standard error of 30.8.
test passes_check {
  938, 20_000, 5  => true
  939, 20_000, 5  => false
  1000, 20_000, 5 => false
  0, 77, 5        => true
  0, 75, 5        => false
}

test tuning_allowance {
  20_000, 5      => 845
  100, 5         => 0
  10_000_000, 50 => 4_992_094
}

type LowScore = Int where 0 <= it <= 1000

fn peaks_of(scores: [u16]) -> Peaks {
  var peaks = Peaks()
  for score in scores { peaks.add(score) }
  peaks
}

test "peaks that are counted in two parts crown what a list does" (
  some_scores: List<LowScore>,
  others: List<LowScore>,
  threshold: LowScore,
) {
  var peaks = peaks_of(some_scores.map(score => u16(score)))
  peaks.add_all(peaks_of(others.map(score => u16(score))))
  expect peaks.crowned(threshold) == (some_scores + others).count(score => score > threshold)
}

test "trials that tie are crowned together or not at all" {
  peaks = peaks_of([120, 300, 250, 250, 0])
  expect lowest_threshold(peaks, 0) == 300
  expect lowest_threshold(peaks, each(1, 2)) == 250
  expect lowest_threshold(peaks, 3) == 120
  expect lowest_threshold(peaks, each(4, 5)) == 0
}

expect lowest_threshold(Peaks(), 0) == 0
