// The rules that are compared: when to peek, how to split the traffic, and when to stop.

// A lane counts a whole experiment's visitors in 32 bits, which is where the upper limits come
// from.
pub type Visitors = Int where 2 <= it <= 10_000_000
pub type Days = Int where 1 <= it <= 365

// Every rule also looks on the last day. A cautious one looks daily, and asks for more early on.
pub type Looks = once | weekly | daily | cautious

pub type Traffic = even | shifting

// Whether a huge gift counts in full when the pages are compared. It's banked in full either way.
pub type Counting = whole | capped

pub data Rule { looks: Looks, traffic: Traffic, counting: Counting }

pub Rule is Shown {
  fn text(self) -> Text { "{@looks.name}, {@traffic.name}, {@counting.name}" }
}

pub Rule is FromText {
  misfit = "has to be LOOKS,TRAFFIC,GIFTS, as in weekly,even,capped: once, weekly, daily or cautious, then even or shifting, then whole or capped. No rule both looks once and is shifting"

  fn read(text: Str) -> Rule? {
    [looks, traffic, counting] = text.split(',').list() else return none
    rule = Rule {
      looks: try Looks.from_name(looks.trim()),
      traffic: try Traffic.from_name(traffic.trim()),
      counting: try Counting.from_name(counting.trim()),
    }

    if all_rules(true).has(rule) { rule } else { none }
  }
}

// A rule that looks once has nothing to shift traffic by.
pub fn all_rules(with_capped: Bool) -> List<Rule> {
  claim result.size == if with_capped { 14 } else { 7 }
  claim every rule: Rule {
    result.has(rule)
      == ((with_capped or rule.counting is :whole)
        and (rule.looks is not :once or rule.traffic is :even))
  }

  var rules = List<Rule>()
  for counting in Counting.all {
    if counting is :capped and not with_capped { continue }
    for looks in Looks.all {
      rules.push(Rule { looks, traffic: :even, counting })
      if looks is not :once { rules.push(Rule { looks, traffic: :shifting, counting }) }
    }
  }

  rules
}

// The rules that read the same running totals share a book. A rule's threshold and its weight
// never move traffic, so 14 rules need only six books. The two even books have the same visitors,
// which leaves five routes for a trial's traffic to take.
pub table Book  | route: Route | counting: Counting | shifts_after: Looks? {
  even_whole    | 0            | :whole             | none
  even_capped   | 0            | :capped            | none
  weekly_whole  | 1            | :whole             | :weekly
  weekly_capped | 2            | :capped            | :weekly
  daily_whole   | 3            | :whole             | :daily
  daily_capped  | 4            | :capped            | :daily
}

pub const books = 6
pub const routes = 5
pub type Route = Int where 0 <= it < routes

pub table book_for(traffic: Traffic, looks: Looks, counting: Counting) -> Book {
  :shifting | :weekly             | :whole  => :weekly_whole
  :shifting | :weekly             | :capped => :weekly_capped
  :shifting | :daily or :cautious | :whole  => :daily_whole
  :shifting | :daily or :cautious | :capped => :daily_capped
  _         | _                   | :whole  => :even_whole
  _         | _                   | :capped => :even_capped
}

pub fn Rule.book(self) -> Book {
  claim result.counting == @counting

  book_for(@traffic, @looks, @counting)
}

pub fn Looks.is_due(self, day: Days, last_day: Days) -> Bool {
  day == last_day or self is :daily | :cautious or (self is :weekly and day % 7 == 0)
}

// What a lead counts for on this day. The cautious weight is O'Brien and Fleming's boundary.
pub fn Looks.weight(self, day: Days, last_day: Days) -> F64 {
  if self is :cautious { (F64(day) / F64(last_day)).sqrt() } else { 1.0 }
}

// How far B is ahead of A in money per visitor, in standard errors. `squares` is the sum of every
// gift's square. The variance is pooled, so a page with no gifts yet doesn't look certain.
pub inline fn lead(seen_a: F64, raised_a: F64, seen_b: F64, raised_b: F64, squares: F64) -> F64 {
  seen = seen_a + seen_b
  raised = raised_a + raised_b
  spread = (squares - raised * raised / seen) * seen_a * seen_b
  if spread > 0.0 { (raised_b * seen_a - raised_a * seen_b) / spread.sqrt() } else { 0.0 }
}

// The percentage of visitors who see page B.
pub type Share = u32 where 10 <= it <= 90

pub const even_share: Share = 50

// A shifting rule moves 20 points of traffic for each standard error of lead. The page that's
// behind keeps a tenth, so that it can still catch up.
pub inline fn shifted_share(lead: F64) -> Share { u32((50.5 + 20.0 * lead).to_int_clamped(10, 90)) }

// How many of a day's visitors see page A, and how many see page B.
pub inline fn split(visitors: Visitors, share: Share) -> (u32, u32) {
  claim result.0 + result.1 == visitors

  // Neither page goes unseen, and B's share is right to within one visitor.
  claim result.0 >= 1 and result.1 >= 1
  claim visitors * share - 100 < 100 * result.1 < visitors * share + 100

  to_b = max(u32(visitors) * share / 100, 1)
  (u32(visitors) - to_b, to_b)
}
