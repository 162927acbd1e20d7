// Runs an experiment as staff would who have only the report's steps to go by. They keep every
// gift, and measure each from the mean, so they share no running total or formula with the lanes.
import ./pages { Money, Side }
import ./plain { Donations }

// What some visitors gave, in cents, and how many gave that much.
type GiftLog = List<(Int, Int)>

fn visitors_in(log: GiftLog) -> Int { log.sum(((_, count)) => count) }

fn raised(log: GiftLog) -> i128 { log.sum(((cents, count)) => i128(cents) * count) }

fn variance(log: GiftLog) -> F64 {
  (seen, total) = (visitors_in(log), raised(log))
  var squares = 0.0
  for (cents, count) in log {
    squares += F64(count) * (F64(i128(cents) * seen - total) / F64(seen)).powi(2)
  }

  squares / F64(seen)
}

// Unless it's told to pool them, a calculator gives each page its own variance, as in Welch's test.
fn lead(a: GiftLog, b: GiftLog, is_pooled: Bool) -> F64 {
  (on_a, on_b) = (F64(visitors_in(a)), F64(visitors_in(b)))
  ahead = F64(raised(b) * visitors_in(a) - raised(a) * visitors_in(b)) / on_a / on_b
  squared_error = if is_pooled {
    variance(a + b) * (1.0 / on_a + 1.0 / on_b)
  } else {
    variance(a) / on_a + variance(b) / on_b
  }

  if squared_error > 0.0 { ahead / squared_error.sqrt() } else { 0.0 }
}

// `days` has each day's gifts on A and on B.
fn lead_within_days(days: [[GiftLog; 2]], s: F64) -> F64 {
  var surpluses = 0.0, weights = 0.0
  for [a, b] in days {
    both = visitors_in(a + b)
    surpluses += F64(raised(b) * both - raised(a + b) * visitors_in(b)) / F64(both)
    weights += F64(visitors_in(a)) * F64(visitors_in(b)) / F64(both)
  }

  if s == 0.0 { 0.0 } else { surpluses / (s * weights.sqrt()) }
}

// The number that follows these words, in hundredths.
fn hundredths_after(printed: Str, words: Str) -> Int? {
  word = try (try printed.cut_text(words).1).words().first()
  Money.read(word.replace(",", "").trim_suffix("."))?.units
}

// Staff do no rounding of their own, since any other way of rounding wasn't rehearsed.
fn sent_to_b(printed: Str, visitors: Int, percent_b: Int) -> Int {
  if printed.contains("Split each day's visitors evenly, and give A the odd one.") {
    visitors / 2
  } else if printed.contains("Each day, round B's visitors down, but give it at least one.") {
    max(visitors * percent_b / 100, 1)
  } else {
    panic("no step says how to round a day's visitors")
  }
}

fn percent_for(printed: Str, ahead: F64) -> Int {
  if not printed.contains("Round that to the nearest percent.") {
    panic("no step says how to round B's share")
  }

  (50.0 + 20.0 * ahead).round().to_int_clamped(10, 90)
}

// A close call is one where a lead was so near to a boundary that rounding may have decided.
pub data Ending { winner: Side?, days: Int, seen_b: Int, had_close_call: Bool }

// In standard errors. It's a tenth of a threshold's last digit.
const close = 0.001

// `visitors` has each day's. `give` is passed a day, a page and that page's visitors.
pub fn follow(printed: Str, visitors: [Int], give: fn(Int, Side, Int) -> Donations) -> Ending {
  last_day = (hundredths_after(printed, "no winner after day ") else panic("a step ends it")) / 100
  threshold = hundredths_after(printed, "leads by more than ") else panic("a step crowns a page")
  cap = hundredths_after(printed, "count any larger gift as ") else Int.max_value()

  var logs: [GiftLog; 2] = [[], []], days = List<[GiftLog; 2]>(), percent_b = 50
  var winner: Side? = none, day = 0, had_close_call = false
  while winner is none and day < last_day {
    day += 1
    days.push([[], []])
    to_b = sent_to_b(printed, visitors[day - 1], percent_b)
    for (side, shown) in [(Side.a, visitors[day - 1] - to_b), (Side.b, to_b)] {
      gifts: GiftLog =
        give(day, side, shown).map(((amount, count)) => (min(amount.units, cap), count))
      edit today = days[day - 1][Int(side)]
      today.push((0, shown - visitors_in(gifts)))
      today.append(gifts)
      logs[Int(side)].extend(today)
    }

    looks_today = day == last_day
      or printed.contains("after each day")
      or (printed.contains("after every seventh day") and day % 7 == 0)
    if not looks_today { continue }

    ahead = if printed.contains("sum of the surpluses / (s x sqrt(the sum of the weights))") {
      lead_within_days(days, variance(logs[0] + logs[1]).sqrt())
    } else {
      lead(logs[0], logs[1], printed.contains("one s for both pages"))
    }

    var bar = F64(threshold) / 100.0
    if printed.contains("x sqrt({last_day} / days so far)") {
      bar *= (F64(last_day) / F64(day)).sqrt()
    }

    if ahead.abs() > bar {
      winner = if ahead > 0.0 { :b } else { :a }
    }

    if ahead != 0.0 and (ahead.abs() - bar).abs() < close { had_close_call = true }
    if printed.contains("give B (50 + 20 x its lead)%, from 10% to 90%") {
      percent_b = percent_for(printed, ahead)
      if percent_for(printed, ahead - close) != percent_for(printed, ahead + close) {
        had_close_call = true
      }
    }
  }

  Ending { winner, days: day, seen_b: visitors_in(logs[1]), had_close_call }
}
