// One experiment at a time, with no lanes or masks, written from README.md's account of the rules.
// It calls nothing in policy.stet or experiments.stet. The caller supplies the gifts.
import ./binomial { positions_per_draw }
import ./calendar { Day }
import ./donors { Donors }
import ./noise
import ./pages { Amount, Side }
import ./policy { Rule }
import ./setup { Setup }
import ./standings { Outcome }
import ./trials { Purpose }

// Each size of gift, with how many were given.
pub type Donations = List<(Amount, Int)>

// The campaign's first days, for which the calendar is laid end to end.
pub fn first_days(setup: Setup, count: Int) -> List<Day> {
  some(given) = setup.calendar else return List.filled(count, Day { visitors: setup.visitors })
  var days = List<Day>()
  while days.size < count { days.extend(given.days) }
  days.truncate(count)
  days
}

// A baseline only changes how the floats round. staff.tests does without one.
fn baseline_for(gifts: [(Int, Int)], days: [Day]) -> Int {
  given = gifts.filter(gift => gift.1 > 0).map(gift => i128(gift.0)).sorted()
  (least, most) = (given[0], given[given.size - 1])
  range = max(most - least, 1)
  if most * most * days.sum(day => day.visitors) > (range * range) << 36 { Int(least) } else { 0 }
}

pub fn run(
  setup: Setup,
  rule: Rule,
  threshold: Int?,
  give: fn(Int, Side, Int) -> Donations,
) -> Outcome {
  days = first_days(setup, setup.days)
  var seen = [0, 0], stakes = [0, 0], raised = [0.0, 0.0], squares = 0.0, percent_b = 50, peak = 0
  var winner: Side? = none, day = 0, baseline = 0, surpluses = 0.0, weights = 0.0
  while winner is none and day < setup.days {
    day += 1
    today = days[day - 1]
    to_b = max(today.visitors * percent_b / 100, 1)
    to_a = today.visitors - to_b
    var money = [i128(0), 0]
    for (side, visitors) in [(Side.a, to_a), (Side.b, to_b)] {
      seen[Int(side)] += visitors
      stakes[Int(side)] += visitors * today.giving
      var gifts = give(day, side, visitors).map(((amount, count)) => {
        (
          (if rule.counting is :capped and amount > setup.cap { setup.cap } else { amount }).units,
          count,
        )
      })

      gifts.push((0, visitors - gifts.sum(gift => gift.1)))
      if day == 1 and side is :a { baseline = baseline_for(gifts, days) }
      for (counted, count) in gifts {
        money[Int(side)] += counted * count
        cents = F64(counted - baseline)
        raised[Int(side)] += F64(count) * cents
        squares += F64(count) * cents * cents
      }
    }

    surpluses += F64(money[1] * today.visitors - money.sum() * to_b) / F64(today.visitors)
    weights += F64(to_a * to_b) / F64(today.visitors)
    looks_today = match rule.looks {
      :once => false
      :weekly => day % 7 == 0
      :daily | :cautious => true
    }

    if not looks_today and day < setup.days { continue }

    (seen_a, seen_b, total) = (F64(seen[0]), F64(seen[1]), raised[0] + raised[1])
    deviations = squares - total * total / (seen_a + seen_b)
    (ahead, spread) = if setup.calendar is none {
      (raised[1] * seen_a - raised[0] * seen_b, deviations * seen_a * seen_b)
    } else {
      (surpluses, deviations / (seen_a + seen_b) * weights)
    }

    lead = if spread > 0.0 { ahead / spread.sqrt() } else { 0.0 }
    weight = if rule.looks is :cautious { (F64(day) / F64(setup.days)).sqrt() } else { 1.0 }
    score = (lead.abs() * weight * 100.0).ceil().to_int() else panic("a score is finite")
    peak = max(peak, score)
    if threshold is some(bar) and score > bar {
      winner = if lead > 0.0 { :b } else { :a }
    }

    if rule.traffic is :shifting {
      percent_b = (50.5 + 20.0 * lead).floor().to_int_clamped(10, 90)
    }
  }

  Outcome {
    winner,
    days: u32(day),
    seen_a: u32(seen[0]),
    seen_b: u32(seen[1]),
    stake_a: stakes[0],
    stake_b: stakes[1],
    peak,
  }
}

// The trial with this number, on the gifts that it draws from the two pages' tables.
pub fn run_trial(
  setup: Setup,
  a: Donors,
  b: Donors,
  rule: Rule,
  threshold: Int?,
  number: Int,
) -> Outcome {
  key = noise.key(setup.seed, number)
  run(setup, rule, threshold, (day, side, visitors) => drawn_gifts(a, b, key, day, side, visitors))
}

// A whole set of trials. They're numbered here, so that the tests check trials.stet's numbering.
pub fn run_set(
  setup: Setup,
  a: Donors,
  b: Donors,
  rule: Rule,
  threshold: Int?,
  purpose: Purpose,
  count: Int,
) -> List<Outcome> {
  first = match purpose {
    :tuning => 0
    :checking => 1 << 32
    :comparing => 2 << 32
  }

  List.filled_by(count, index => run_trial(setup, a, b, rule, threshold, first + index))
}

// The gifts that the trial with this key gets on this day, one draw at a time.
pub fn drawn_gifts(
  a: Donors,
  b: Donors,
  key: u64,
  day: Int,
  side: Side,
  visitors: Int,
) -> Donations {
  var draw = (day - 1) * (a.mix.tiers.size + b.mix.tiers.size + 2)
  if side is :b { draw += a.mix.tiers.size + 1 }

  donors = if side is :a { a } else { b }
  var rest = donors.giving_on(day).draw(u32(visitors), key, draw * positions_per_draw)
  var donations: Donations = []
  for tier in donors.mix.tiers {
    draw += 1
    count = tier.among_rest.draw(rest, key, draw * positions_per_draw)
    donations.push((tier.amount, Int(count)))
    rest -= count
  }

  donations.push((donors.mix.last_amount, Int(rest)))
  donations
}
