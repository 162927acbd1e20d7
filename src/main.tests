// These tests run the real main on a simulated machine.
import server/scenarios { run_command }
import ./donors { Donors }
import ./noise
import ./plain
import ./policy { Rule }
import ./samples
import ./staff

fn with_tool(scene: fn()) { scenarios.run(main, autostart: false, scene) }

const small = "--visitors 200 --rate-a 5 --rate-b 15 --gifts 20:199,900:1 --days 8 --trials 200"

test "a run reports on every rule, and recommends one" with scenarios {
  with_tool(() => {
    run = run_command(small)
    expect run.exit_code == 0 and run.stderr == ""
    expect run.stdout.starts_with("Page A: 5% give, 24.40 on average, which is 1.2200 a visitor.\n")
    expect run.stdout.count(" whole  ") == 7 and run.stdout.count(" capped  ") == 7
    expect run.stdout.count("best\n") == 1
    expect run.stdout.contains("count any larger gift as 20.00.")
  })
}

test "the seed decides the trials" with scenarios {
  with_tool(() => {
    first = run_command("{small} --trials 40")
    expect run_command("{small} --trials 40 --seed 1") == first
    expect run_command("{small} --trials 40 --seed 2") != first
  })
}

test "too few trials can't earn a recommendation" with scenarios {
  with_tool(() => {
    expect run_command("{small} --trials 20").stdout.contains("No rule is recommended")
  })
}

test "options reach the plan" {
  words: List<Str> = "--visitors 9 --rate-a 1 --rate-b 2.5 --gifts 10:1 --gifts-b 30:1 --days 3 --horizon 4 --limit 0.5 --trials 6 --seed 7".words()
    .list()
  plan = cli.parse<Options>("rehearse", words).plan()
  expect plan.setup == Setup { visitors: 9, days: 3, cap: 30, seed: 7 }
  expect plan.pages.a.worth().is_near(0.1, 1e-12) and plan.pages.b.worth().is_near(0.75, 1e-12)
  expect plan.horizon == 4 and plan.limit == 0.5 and plan.trials == 6
  expect cli.parse<Options>("rehearse", words + ["--cap", "12.5"]).plan().setup.cap == 12.5
}

test "a value that's out of range is refused by its option's name" with scenarios {
  with_tool(() => {
    for (option, value) in [
      ("--visitors", "1"),
      ("--visitors", "10000001"),
      ("--rate-a", "100.1"),
      ("--rate-b", "-1"),
      ("--gifts", "25"),
      ("--gifts-b", "0:1"),
      ("--days", "0"),
      ("--days", "366"),
      ("--horizon", "7"),
      ("--limit", "0"),
      ("--limit", "100"),
      ("--cap", "0"),
      ("--trials", "0"),
    ] {
      // A second --gifts would be refused whatever its value.
      others = small.replace("{option} 20:199,900:1 ", "")
      run = run_command("{others} {option} {value}")
      expect run.exit_code == 2 and run.stdout == "" and run.stderr.contains(option)
    }
  })
}

test "a second list of gifts is refused by its option's name" with scenarios {
  (lists, option) = each(
    ("--gifts 5000:2 --gifts 25:500,50:300,100:150,250:48", "--gifts"),
    ("--gifts-b 25:1 --gifts 50:1 --gifts-b 25:1", "--gifts-b"),
  )

  with_tool(() => {
    run = run_command("--visitors 2000 --rate-a 3 --rate-b 3.8 --trials 20 {lists}")
    expect run.exit_code == 2
    expect run.stdout == "" and run.stderr.starts_with("rehearse: {option} ")
  })
}

// One use of --gifts or --gifts-b, which may be joined to its value by `=`.
data Listing { side: pages.Side, is_joined: Bool, amount: Few, count: Few }
type Few = Int where 1 <= it <= 3
type Listings = List<Listing> where it.size <= 4

fn average_of(listings: [Listing]) -> Text {
  total = listings.sum(one => one.amount * one.count)
  (F64(total) / F64(listings.sum(one => one.count))).to_fixed(2)
}

test "every gift on the command line is counted, or the command is refused" (listings: Listings)
    with scenarios {
  var line = "--visitors 2 --rate-a 1 --rate-b 2 --days 1 --trials 1"
  for listed in listings {
    line.add(if listed.side is :a { " --gifts" } else { " --gifts-b" })
    line.add("{if listed.is_joined { "=" } else { " " }}{listed.amount}:{listed.count}")
  }

  (for_a, for_b) = (listings.filter(one => one.side is :a), listings.filter(one => one.side is :b))
  with_tool(() => {
    run = run_command(line)
    if run.exit_code == 0 {
      on_b = average_of(if for_b.is_empty() { for_a } else { for_b })
      expect run.stdout.contains("Page A: 1% give, {average_of(for_a)} on average")
      expect run.stdout.contains("Page B: 2% give, {on_b} on average")
    } else {
      expect run.exit_code == 2 and run.stdout == ""
    }

    expect (run.exit_code == 0) == (for_a.size == 1 and for_b.size <= 1)
  })
}

test "a year's gifts, pasted one by one, give the report for their totals" with scenarios {
  amounts = ["50", "25", "100", "25.00", "250", "25", "50", "5000"]
  pasted = List.filled_by(10_000, at => "{amounts[at % 8]}:1").join(",")

  // A run's time goes by how many sizes there are.
  expect samples.gifts(pasted).sizes.size == 5
  with_tool(() => {
    options = "--visitors 200 --rate-a 5 --rate-b 15 --days 8 --trials 200"
    added_up = run_command("{options} --gifts 50:2500,25:3750,100:1250,250:1250,5000:1250")
    expect added_up.exit_code == 0 and run_command("{options} --gifts {pasted}") == added_up
  })
}

// The rest of the line that begins this way.
fn line_after(printed: Str, start: Str) -> Str? {
  printed.lines().filter_map(line => line.strip_prefix(start)).first()
}

// Reads the rule from the steps that staff would follow, and not from its name.
fn rule_in_steps(printed: Str) -> Rule {
  Rule {
    looks: if printed.contains("x sqrt(8 / days so far)") {
      :cautious
    } else if printed.contains("after each day") {
      :daily
    } else if printed.contains("after every seventh day") {
      :weekly
    } else {
      :once
    },
    traffic: if printed.contains("Split visitors evenly") { :even } else { :shifting },
    counting: if printed.contains("count any larger gift as 20.00.") { :capped } else { :whole },
  }
}

test "following the printed steps gives the best row's false winners, under the limit"
    with scenarios {
  (rate_b, horizon, seed) = each((15, 365, 1), (4, 8, 2), (11, 20, 3), (9, 365, 4))
  with_tool(() => {
    printed = run_command(
      "--visitors 200 --rate-a 8 --rate-b {rate_b} --gifts 20:199,60:1 --days 8 --trials 400 --limit 20 --horizon {horizon} --seed {seed}"
    ).stdout
    rule = rule_in_steps(printed)
    (looks, traffic, counting) = (rule.looks.name, rule.traffic.name, rule.counting.name)
    expect line_after(printed, "Recommended: ") == "{looks}, {traffic}, {counting}."

    step = line_after(printed, "- Crown a page ") else panic("a step gives the threshold")
    bar = step.words().first_where(word => word[0].is_digit())?.trim_suffix(".")
      else panic("it has a number")
    threshold = bar.replace(".", "").to_int() else panic("the number is in hundredths")
    a = Donors(samples.page(8, "20:199,60:1"), 200)
    setup = Setup { visitors: 200, days: 8, cap: 20, seed: u64(seed) }
    false_winners =
      plain.run_set(setup, a, a, rule, threshold, 1, 400).count(each => each.winner is not none)
    expect 0 < false_winners < 80

    best = printed.lines().first_where(line => line.ends_with("best")) else panic("a row is best")
    row = best.words().list()
    expect row[..4].join(" ") == "{looks} {traffic} {counting} {bar}"
    expect row[5] == "{(F64(false_winners) / 4.0).to_fixed(2)}%"
  })
}

// How many of 200 new experiments on two copies of this page crown one, if staff follow the report.
fn false_winners_by_hand(printed: Str, shown: Page, visitors: Int) -> Int {
  twin = Donors(shown, u32(visitors))
  endings = List.filled_by(200, trial => {
    staff.follow(printed, visitors, (day, side, seen) => {
      plain.drawn_gifts(twin, twin, noise.key(99, trial), day, side, seen)
    })
  })

  endings.count(each => each.winner is not none)
}

test "staff who have only the steps of a shifting rule stay under the limit" with scenarios {
  with_tool(() => {
    printed = run_command(
      "--visitors 200 --rate-a 3 --rate-b 2 --gifts {samples.usual_gifts} --days 21 --trials 1000"
    ).stdout
    expect printed.contains("Start with an even split")
    expect false_winners_by_hand(printed, samples.page(3), 200) < 10
  })
}

test "staff stay under the limit if both pages really give at B's rate" with scenarios {
  (visitors, rate_a, days) = each((50, "0.5", 14), (200, "0.01", 42))
  with_tool(() => {
    printed = run_command(
      "--visitors {visitors} --rate-a {rate_a} --rate-b 1 --days {days} --gifts {samples.usual_gifts} --trials 1000"
    ).stdout
    expect false_winners_by_hand(printed, samples.page(1), visitors) < 10
  })
}

test "staff stay under the limit when everybody gives nearly the same" with scenarios {
  mix = "1000000:1,1000000.01:1"
  with_tool(() => {
    printed = run_command(
      "--visitors 2000 --rate-a 100 --rate-b 100 --gifts {mix} --days 21 --trials 1000"
    ).stdout
    expect false_winners_by_hand(printed, samples.page(100, mix), 2000) < 10
  })
}

test "rounding doesn't hide that identical pages never differed" with scenarios {
  with_tool(() => {
    printed = run_command(
      "--visitors 9999999 --rate-a 100 --rate-b 100 --gifts 999999999.99:1 --trials 100"
    ).stdout
    expect printed.contains("Don't rely on this threshold")
  })
}
