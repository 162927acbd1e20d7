// A charity's busy and quiet days.
import ./pages { Rate, hundred_percent }
import ./policy { Visitors }

// A percentage of the usual visitors, or of a page's usual rate.
pub type Scale = Int where 0 <= it <= 10_000

pub const usual: Scale = 100

type Length = Int where 1 <= it <= 366

data Stretch { days: Length, visitors: Scale, giving: Scale }

// A calendar as staff write it, as in "35:100:100,7:200:300".
pub type Stretches { list: List<Stretch> }
  where Length.of(list.sum(stretch => stretch.days)) is not none

fn Stretch.read(text: Str) -> Stretch? {
  [days, visitors, giving] = text.split(':').list() else return none
  Stretch {
    days: try Length.of(try days.trim().to_int()),
    visitors: try Scale.of(try visitors.trim().to_int()),
    giving: try Scale.of(try giving.trim().to_int()),
  }
}

pub Stretches is Shown {
  fn text(self) -> Text {
    @list.map(stretch => "{stretch.days}:{stretch.visitors}:{stretch.giving}").join(",")
  }
}

pub Stretches is FromText {
  misfit = "has to be DAYS:VISITORS:GIVING stretches in whole numbers, as in 35:100:100,7:200:300, with at least a day in each, at most 366 days in all, and percentages from 0 to 10000"

  fn read(text: Str) -> Stretches? {
    var list = List<Stretch>()
    for stretch in text.split(',') { list.push(try Stretch.read(stretch)) }
    if Length.of(list.sum(stretch => stretch.days)) is none { return none }
    Stretches { list }
  }
}

pub fn Stretches.suit_visitors(self, visitors: Visitors) -> Bool {
  @list.all(stretch => Visitors.of(visitors * stretch.visitors / usual) is not none)
}

// No stretch takes this rate over 100%.
pub fn Stretches.suit_rate(self, rate: Rate) -> Bool {
  @list.all(stretch => rate.units * stretch.giving <= hundred_percent * usual)
}

pub data Day { visitors: Visitors, giving: Scale = usual }

// A visitor's stake is their day's giving. It's what they lose if they see the worse page, as a
// percentage of the usual gap.
pub fn Day.stake(self) -> Int { @visitors * @giving }

// These days repeat until the campaign ends.
pub type Calendar { pub readonly days: List<Day> } where days.size >= 1

spec fn days_in(stretches: [Stretch]) -> Int { stretches.sum(stretch => stretch.days) }

pub fn Calendar.new(stretches: Stretches, visitors: Visitors) -> Calendar {
  require stretches.suit_visitors(visitors)

  // Each stretch's days come in their turn, with its giving, and its visitors rounded down.
  spec list = stretches.list
  claim result.days.size == days_in(list)
  claim every at, stretch in list {
    has_stretch(result.days, days_in(list[..at]), stretch, visitors)
  }

  var days = List<Day>()
  for stretch in stretches.list {
    day = Day { visitors: visitors * stretch.visitors / usual, giving: stretch.giving }
    days.grow_by(stretch.days, day)
  }

  Calendar { days }
}

spec fn has_stretch(days: [Day], start: Int, stretch: Stretch, visitors: Int) -> Bool {
  0 <= start <= days.size - stretch.days and every at in start..start + stretch.days {
    days[at].giving == stretch.giving and days[at].visitors == visitors * stretch.visitors / 100
  }
}

// The campaign's first day is number 1.
pub fn Calendar.day(self, number: Size) -> Day { @days[(number - 1).floor_mod(@days.size)] }
