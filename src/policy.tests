expect all_rules(true).size == 14
expect all_rules(false).size == 7 and all_rules(false).all(rule => rule.counting is :whole)

test "exactly the 14 rules can be named, with spaces or without" {
  rule = Rule { looks: each(Looks.all), traffic: each(Traffic.all), counting: each(Counting.all) }
  gap = each("", "  ")
  words = [rule.looks.name, rule.traffic.name, rule.counting.name].map(word => "{gap}{word}{gap}")
  if rule.looks is :once and rule.traffic is :shifting {
    expect Rule.read(words.join(",")) is none
  } else {
    expect Rule.read(words.join(",")) == rule and Rule.read(rule.text()) == rule
  }
}

test "a rule's name is three whole words, in order and in lower case" {
  text = each(
    "",
    ",,",
    "weekly,even",
    "weekly,even,",
    "weekly,even,capped,",
    "weekly,even,capped,whole",
    "even,weekly,capped",
    "weekly,capped,even",
    "Weekly,even,capped",
    "weekly,EVEN,capped",
    "weekly even capped",
    "week,even,cap",
    "wee kly,even,capped",
    "weekly,even,capped.",
    "1,0,1",
  )
  expect Rule.read(text) is none
}

fn days_looked(looks: Looks) -> List<Int> {
  List.filled_by(16, i => i + 1).filter(day => looks.is_due(day, 16))
}

test "each rule looks on its own days, and on the last" {
  expect days_looked(:once) == [16]
  expect days_looked(:weekly) == [7, 14, 16]
  expect days_looked(each(:daily, :cautious)).size == 16
}

test "a cautious rule needs twice the lead a quarter of the way in" {
  expect Looks.cautious.weight(7, 28) == 0.5
  expect Looks.cautious.weight(28, 28) == 1.0
  expect Looks.daily.weight(7, 28) == 1.0
}

test "with gifts of one size, the lead is the textbook test of two proportions" {
  // 30 of 1,000 give 5 on A, and 90 of 2,000 on B, so 4% give in all.
  textbook = (0.045 - 0.03) / (0.04 * 0.96 * (1.0 / 1000.0 + 1.0 / 2000.0)).sqrt()
  expect lead(1000.0, 150.0, 2000.0, 450.0, 3000.0).is_near(textbook, 1e-12)
  expect lead(2000.0, 450.0, 1000.0, 150.0, 3000.0).is_near(-textbook, 1e-12)
}

test "nobody leads if nobody gave, or if everybody gave the same" {
  expect lead(10.0, 0.0, 10.0, 0.0, 0.0) == 0.0
  expect lead(10.0, 50.0, 30.0, 150.0, 1000.0) == 0.0
}

test shifted_share {
  0.0   => 50
  0.02  => 50
  -0.02 => 50
  1.0   => 70
  -1.0  => 30
  9.0   => 90
  -9.0  => 10
}

test split {
  2000, 70       => (600, 1400)
  7, 50          => (4, 3)
  2, 10          => (1, 1)
  10_000_000, 90 => (1_000_000, 9_000_000)
}
