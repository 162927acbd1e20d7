// A lead's variance is the difference of two totals, which rounding swamps if every visitor gives
// nearly the same. Taking one amount, the baseline, off what each visitor gave changes no lead, and
// keeps those totals small. A trial's first day on page A shows whether it needs one.
import ./bank { Baselines }
import ./binomial { Crowds }
import ./donors { Donors }
import ./noise { Keys, lanes }
import ./pages { Amount }
import ./policy { Counting, Visitors }

// If the squares add up to no more than this many times the squared differences, a variance keeps
// 16 of a float's 53 bits.
const most_cancelled = i128(1) << 36

// The first day's gifts ran from `least` to `most` cents. Any gift that differs does so by a cent.
fn choose(least: Int, most: Int, all_visitors: Int) -> Int {
  range = i128(max(most - least, 1))
  if i128(most) * most * all_visitors > range * range * most_cancelled { least } else { 0 }
}

// A lane's baseline is 0 if any of those visitors gave nothing, as they nearly always do.
pub fn for_lanes(
  a: Donors,
  first_visitors: Visitors,
  all_visitors: Int,
  cap: Amount,
  keys: Keys,
) -> Baselines {
  first_day: Crowds = [[policy.split(first_visitors, policy.even_share).0; lanes]; policy.routes]
  gave_nothing = a.give_nothing(1, first_day, keys, 0)[0]
  var baselines = bank.no_baselines
  if not gave_nothing.has(0) { return baselines }

  var ranges: [(Amount, Amount)?; lanes] = [none; lanes]
  a.give(1, first_day, keys, 0, (amount, counts) => {
    for k, edit range in ranges {
      if gave_nothing[k] > 0 or counts[0][k] == 0 { continue }
      (least, most) = range else (amount, amount)
      range = (min(least, amount), max(most, amount))
    }
  })

  for k, range in ranges {
    some((least, most)) = range else continue
    for counting in Counting.all {
      (low, high) = (bank.cents(least, counting, cap), bank.cents(most, counting, cap))
      baselines[Int(counting)][k] = F64(choose(low, high, all_visitors))
    }
  }

  baselines
}
