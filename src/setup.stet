// A campaign's days, and the visitors and the giving on each.
import ./calendar { Calendar, Day }
import ./donors { Donors }
import ./pages { Amount }
import ./policy { Days, Visitors }

// What all the trials of an experiment have in common. `visitors` is for a usual day. A capped rule
// counts a gift as at most `cap`.
pub data Setup {
  visitors: Visitors,
  days: Days,
  cap: Amount,
  seed: u64,
  calendar: Calendar? = none,
}

// The first day is number 1.
pub fn Setup.day(self, number: Size) -> Day {
  if @calendar is some(given) { given.day(number) } else { Day { visitors: @visitors } }
}

// The days that the experiment may run for.
pub fn Setup.schedule(self) -> List<Day> {
  claim result.size == @days and every at, day in result { day == @day(at + 1) }

  List.filled_by(@days, at => @day(at + 1))
}

pub spec fn Setup.visitors_by(self, day: Size) -> Int {
  if day == 0 { 0 } else { @visitors_by(day - 1) + @day(day).visitors }
}

// The visitors in this many days from the start.
pub fn Setup.count_visitors(self, days: Size) -> Int {
  claim result == @visitors_by(days)

  var total = 0
  for done in 0..days { total += @day(done + 1).visitors }

  total
}

pub spec fn Setup.stake_by(self, day: Size) -> Int {
  if day == 0 { 0 } else { @stake_by(day - 1) + @day(day).visitors * @day(day).giving }
}

// The stake of all those visitors.
pub fn Setup.count_stake(self, days: Size) -> Int {
  claim result == @stake_by(days)

  var total = 0
  for done in 0..days { total += @day(done + 1).stake() }

  total
}

// These donors have tables for each day's visitors.
pub fn Setup.can_use(self, givers: Donors) -> Bool {
  @days <= givers.days()
    and every at in 0..@days { @day(at + 1).visitors <= givers.giving_on(at + 1).ready }
}
