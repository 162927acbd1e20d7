// These tests run the real main on a simulated machine. Whole reports are in test/reports.txt.
import server/scenarios { run_command }
import ./donors { Donors }
import ./noise
import ./plain
import ./policy { Rule }
import ./samples
import ./staff

fn with_tool(scene: fn()) { scenarios.run(main, autostart: false, scene) }

const small = "--visitors 200 --rate-a 5 --rate-b 15 --gifts 20:199,900:1 --days 8 --trials 200"

// Fewer than three gifts are expected in the whole experiment.
const tiny = "--visitors 15 --rate-a 0.5 --rate-b 1 --days 14 --gifts 25:1"

// The rest of the line that begins this way.
fn line_after(printed: Str, start: Str) -> Str? {
  printed.lines().filter_map(line => line.strip_prefix(start)).first()
}

// Reads the rule from the steps that staff would follow, and not from its name.
fn rule_in_steps(printed: Str) -> Rule {
  Rule {
    looks: if printed.contains("x sqrt(8 / days so far)") {
      :cautious
    } else if printed.contains("after each day") {
      :daily
    } else if printed.contains("after every seventh day") {
      :weekly
    } else {
      :once
    },
    traffic: if printed.contains("Split each day's visitors") { :even } else { :shifting },
    counting: if printed.contains("count any larger gift as 20.00.") { :capped } else { :whole },
  }
}

// ---- A whole run ----

test "a run reports on every rule, and recommends one" with scenarios {
  with_tool(() => {
    run = run_command(small)
    expect run.exit_code == 0 and run.stderr == ""
    expect run.stdout.starts_with("Page A: 5% give, 24.40 on average, which is 1.2200 a visitor.\n")
    expect run.stdout.count(" whole  ") == 7 and run.stdout.count(" capped  ") == 7
    expect run.stdout.count("best\n") == 1
    expect run.stdout.contains("count any larger gift as 20.00.")
  })
}

test "the seed decides the trials" with scenarios {
  with_tool(() => {
    first = run_command("{small} --trials 40")
    expect run_command("{small} --trials 40 --seed 1") == first
    expect run_command("{small} --trials 40 --seed 2") != first
  })
}

test "too few trials can't earn a recommendation" with scenarios {
  with_tool(() => {
    expect run_command("{small} --trials 20").stdout.contains("No rule is recommended")
  })
}

// ---- Reading the options ----

test "options reach the plan" {
  words: List<Str> = "--visitors 9 --rate-a 1 --rate-b 2.5 --gifts 10:1 --gifts-b 30:1 --days 3 --horizon 4 --limit 0.5 --trials 6 --seed 7".words()
    .list()
  plan = cli.parse<Options>("rehearse", words).plan()
  expect plan.setup == Setup { visitors: 9, days: 3, cap: 30, seed: 7 }
  expect plan.pages.a.worth().is_near(0.1, 1e-12) and plan.pages.b.worth().is_near(0.75, 1e-12)
  expect plan.horizon == 4 and plan.limit == 0.5 and plan.trials == 6
  expect cli.parse<Options>("rehearse", words + ["--cap", "12.5"]).plan().setup.cap == 12.5
}

test "the default cap is the higher of the pages' usual tops, whichever is A" {
  lists = each("--gifts 10:1 --gifts-b 30:99,900:1", "--gifts 30:99,900:1 --gifts-b 10:1")
  line = "--visitors 9 --rate-a 1 --rate-b 2 {lists}"
  expect cli.parse<Options>("rehearse", line.words().list()).plan().setup.cap == 30
}

test "a percentage may have more places" {
  line = "--visitors 9 --rate-a 3.000 --rate-b 0.0125 --limit 5.000000 --gifts 10:1"
  plan = cli.parse<Options>("rehearse", line.words().list()).plan()
  expect plan.pages.a.rate == 3 and plan.pages.b.rate == 0.0125 and plan.limit == 5
}

// The amount that the plan gets from this option, or none if the command is refused.
fn amount_read(option: Str, written: Str) -> pages.Amount? {
  value = if option == "--cap" { "{written}" } else { "{written}:1" }
  var words: List<Str> = ["--visitors", "9", "--rate-a", "1", "--rate-b", "2", option, value]
  if option != "--gifts" { words.extend(["--gifts", "1:1"]) }
  plan = (cli.parse<Options>("rehearse", words) catch _ { return none }).plan()
  if option == "--cap" { plan.setup.cap } else { plan.pages.b.gifts.sizes[0].amount }
}

type Whole = Int where 1 <= it <= 999
type Cents = Int where 0 <= it <= 99

test "however an amount is written, it's read as it was meant, or refused" (
  lead: Whole,
  group: Whole,
  cents: Cents,
) {
  option = each("--gifts", "--gifts-b", "--cap")
  for units in [0, group / 10 * 10, Int(group)] {
    for (mark, point) in [("", "."), (".", ","), (",", "."), (" ", ","), ("'", "."), ("", ",")] {
      whole = "{lead}{mark}{units.zero_pad(3)}"
      for (written, part) in [(whole, 0), ("{whole}{point}{cents.zero_pad(2)}", Int(cents))] {
        meant = pages.Money.units((lead * 1000 + units) * 100 + part)
        amount = amount_read(option, written)
        is_plain = mark == "" and point == "."
        expect amount == meant or (amount is none and not is_plain)
      }
    }
  }
}

test "an amount may have two digits after its point, and no more" {
  option = each("--gifts", "--gifts-b", "--cap")
  for written in ["1250", "1250.", "+1250.0", "01250.00", "1.25e3", "12.50E+02", "125000e-002"] {
    expect amount_read(option, written) == 1250
  }

  for written in ["1250.000", "1.250", ".500", "5.0000", "25.005", "1.250e3", "1.2345E4"] {
    expect amount_read(option, written) is none
  }
}

// One use of --gifts or --gifts-b, which may be joined to its value by `=`.
data Listing { side: pages.Side, is_joined: Bool, amount: Few, count: Few }
type Few = Int where 1 <= it <= 3
type Listings = List<Listing> where it.size <= 4

fn average_of(listings: [Listing]) -> Text {
  total = listings.sum(one => one.amount * one.count)
  (F64(total) / F64(listings.sum(one => one.count))).to_fixed(2)
}

test "every gift on the command line is counted, or the command is refused" (listings: Listings)
    with scenarios {
  var line = "--visitors 2 --rate-a 1 --rate-b 2 --days 1 --trials 1"
  for listed in listings {
    line.add(if listed.side is :a { " --gifts" } else { " --gifts-b" })
    line.add("{if listed.is_joined { "=" } else { " " }}{listed.amount}:{listed.count}")
  }

  (for_a, for_b) = (listings.filter(one => one.side is :a), listings.filter(one => one.side is :b))
  with_tool(() => {
    run = run_command(line)
    if run.exit_code == 0 {
      on_b = average_of(if for_b.is_empty() { for_a } else { for_b })
      expect run.stdout.contains("Page A: 1% give, {average_of(for_a)} on average")
      expect run.stdout.contains("Page B: 2% give, {on_b} on average")
    } else {
      expect run.exit_code == 2 and run.stdout == ""
    }

    expect (run.exit_code == 0) == (for_a.size == 1 and for_b.size <= 1)
  })
}

test "a year's gifts, pasted one by one, give the report for their totals" with scenarios {
  amounts = ["50", "25", "100", "25.00", "250", "25", "50", "5000"]
  pasted = List.filled_by(10_000, at => "{amounts[at % 8]}:1").join(",")

  // A run's time goes by how many sizes there are.
  expect samples.gifts(pasted).sizes.size == 5
  with_tool(() => {
    options = "--visitors 200 --rate-a 5 --rate-b 15 --days 8 --trials 200"
    added_up = run_command("{options} --gifts 50:2500,25:3750,100:1250,250:1250,5000:1250")
    expect added_up.exit_code == 0 and run_command("{options} --gifts {pasted}") == added_up
  })
}

// ---- Refusals ----

test "a value that's out of range is refused by its option's name" with scenarios {
  with_tool(() => {
    for (option, value) in [
      ("--visitors", "1"),
      ("--visitors", "10000001"),
      ("--rate-a", "100.1"),
      ("--rate-b", "-1"),
      ("--gifts", "25"),
      ("--gifts-b", "0:1"),
      ("--days", "0"),
      ("--days", "366"),
      ("--horizon", "7"),
      ("--limit", "0"),
      ("--limit", "100"),
      ("--cap", "0"),
      ("--trials", "0"),
    ] {
      // A second --gifts would be refused whatever its value.
      others = small.replace("{option} 20:199,900:1 ", "")
      run = run_command("{others} {option} {value}")
      expect run.exit_code == 2 and run.stdout == "" and run.stderr.contains(option)
    }
  })
}

test "a short horizon, or a bad amount late in B's list, is refused by name" with scenarios {
  (option, rest) =
    each(("--horizon", "--days 56 --horizon 55"), ("--gifts-b", "--gifts-b 25:500,5.000:2"))

  with_tool(() => {
    run = run_command("--visitors 2000 --rate-a 3 --rate-b 3.8 --gifts 25:1 {rest}")
    expect run.exit_code == 2
    expect run.stdout == "" and run.stderr.lines()[0].contains(option)
  })
}

test "an amount with three decimal places is refused, even if they're zeros" with scenarios {
  (option, amounts) = each(
    ("--gifts", "--gifts 25:500,50:300,100:150,250:48,5.000:2"),
    ("--gifts-b", "--gifts 25:1 --gifts-b 5.000:2,25:500"),
    ("--cap", "--gifts {samples.usual_gifts} --cap 1.000"),
  )

  with_tool(() => {
    run = run_command("--visitors 2000 --rate-a 3 --rate-b 3.8 --trials 20 {amounts}")
    expect run.exit_code == 2
    expect run.stdout == "" and run.stderr.starts_with("rehearse: {option} ")
    expect run.stderr.contains("amounts have at most 2 decimal places")
  })
}

test "a second list of gifts is refused by its option's name" with scenarios {
  (lists, option) = each(
    ("--gifts 5000:2 --gifts 25:500,50:300,100:150,250:48", "--gifts"),
    ("--gifts-b 25:1 --gifts 50:1 --gifts-b 25:1", "--gifts-b"),
  )

  with_tool(() => {
    run = run_command("--visitors 2000 --rate-a 3 --rate-b 3.8 --trials 20 {lists}")
    expect run.exit_code == 2
    expect run.stdout == "" and run.stderr.starts_with("rehearse: {option} ")
  })
}

test "a calendar that's wrong, or doesn't suit the other options, is refused by name"
    with scenarios {
  with_tool(() => {
    for options in [
      "--visitors 2000 --rate-a 3 --rate-b 40 --days 14 --horizon 14 --calendar 35:100:100,7:100:251",
      "--visitors 2000 --rate-a 40 --rate-b 3 --calendar 35:100:100,7:100:251",
      "--visitors 10 --rate-a 3 --rate-b 4 --calendar 5:100:100,2:19:100",
      "--visitors 10000000 --rate-a 3 --rate-b 4 --calendar 365:100:100,1:101:100",
      "--visitors 2000 --rate-a 3 --rate-b 4 --calendar 35:100:100 --calendar=7:200:300",
      "--visitors 2000 --rate-a 3 --rate-b 4 --calendar 35:100",
      "--visitors 2000 --rate-a 3 --rate-b 4 --calendar -1:100:100",
      "--visitors 2000 --rate-a 3 --rate-b 4 --calendar=",
    ] {
      run = run_command("--gifts {samples.usual_gifts} {options}")
      expect run.exit_code == 2 and run.stdout == ""
      expect run.stderr.lines()[0].contains("--calendar")
    }
  })
}

test "a preference that isn't one of the 14 rules is refused by name" with scenarios {
  with_tool(() => {
    for name in [
      "once,shifting,whole", "weekly,even", "Weekly,even,capped", "even,weekly,whole", "",
    ] {
      run = run_command(
        "--visitors 2000 --rate-a 3 --rate-b 3.8 --days 56 --gifts {samples.usual_gifts} --prefer={name}"
      )
      expect run.exit_code == 2 and run.stdout == ""
      expect run.stderr.lines()[0].contains("--prefer")
    }
  })
}

// ---- Preferences ----

test "each safe row can be preferred, gets its own steps, and leaves the table alone"
    with scenarios {
  // With this seed, some rows are unsafe.
  options = "{small} --seed 7 {each("", "--calendar 5:100:100,2:60:80")}"
  with_tool(() => {
    usual = run_command(options).stdout
    figures = usual.cut_text("Recommended: ").0
    for rule in policy.all_rules(true) {
      words = [rule.looks.name, rule.traffic.name, rule.counting.name]
      row = figures.lines()
          .map(line => line.words().list())
          .first_where(cells => { cells.first_items(3).join(" ") == words.join(" ") })
        else panic("each rule has a row")

      run = run_command("{options} --prefer {words.join(",")}")
      expect run.exit_code == 0 and run.stderr == ""
      ending = run.stdout.strip_prefix(figures) else panic("the figures don't change")
      if row.has("unsafe") {
        expect ending.starts_with("The rule that you prefer ({words.join(", ")}) wasn't shown")
        expect ending.cut_text("Recommended: ").1 == usual.cut_text("Recommended: ").1
      } else {
        expect ending.starts_with("Recommended: {words.join(", ")}.\n")
        expect rule_in_steps(ending) == rule and ending.contains("leads by more than {row[3]}")
      }
    }
  })
}

test "a preferred rule that has too many false winners isn't recommended" with scenarios {
  with_tool(() => {
    printed = run_command("{small} --seed 7 --prefer daily,shifting,capped").stdout
    expect line_after(printed, "daily     shifting  capped")?.ends_with("unsafe") == true
    expect line_after(printed, "Recommended: ") == "daily, even, capped."
  })
}

test "the last preference counts, and may have spaces" with scenarios {
  with_tool(() => {
    earlier = each("daily,even,capped", "once,shifting,whole")
    printed = run_command("{small} --prefer {earlier} --prefer ' weekly , even,whole '").stdout
    expect line_after(printed, "Recommended: ") == "weekly, even, whole."
  })
}

test "--help describes --prefer" with scenarios {
  with_tool(() => {
    expect run_command("--help").stdout.contains("--prefer LOOKS,TRAFFIC,GIFTS ")
  })
}

// ---- Warnings ----

test "a higher cap is advised if the pages differ only above it" with scenarios {
  with_tool(() => {
    printed = run_command(
      "--visitors 2000 --rate-a 3 --rate-b 3 --gifts 25:995,1000:5 --gifts-b 25:990,1000:10 --trials 1000 --prefer weekly,even,capped"
    ).stdout
    expect line_after(printed, "This rule usually fails to crown the better page. ")
      == "Its cap hides the difference, so try a higher --cap."
  })
}

test "rounding doesn't hide that identical pages never differed" with scenarios {
  with_tool(() => {
    printed = run_command(
      "--visitors 9999999 --rate-a 100 --rate-b 100 --gifts 999999999.99:1 --trials 100"
    ).stdout
    expect printed.contains("Don't rely on this threshold")
  })
}

test "an even rule that looks early warns about unlike days" with scenarios {
  with_tool(() => {
    printed = run_command(
      "--visitors 2000 --rate-a 3 --rate-b 3.8 --gifts {samples.usual_gifts} --days 61 --horizon 61 --trials 1000 --prefer cautious,even,capped"
    ).stdout
    expect line_after(printed, "Recommended: ") == "cautious, even, capped."
    expect printed.lines().last()
      == "Looking early can go over the limit if days differ. If yours do, give a --calendar."
  })
}

test "a report on a handful of gifts warns against other ways of splitting" with scenarios {
  with_tool(() => {
    expect run_command(tiny).stdout.lines().last()
      == "So few gifts are expected that splitting visitors in turn or at random can go over the limit."
  })
}

// ---- Staff who follow the steps ----

test "the steps say who gets a visitor that's left over" with scenarios {
  with_tool(() => {
    expect run_command(tiny).stdout
      .contains("\n- Split each day's visitors evenly, and give A the odd one.\n")
    expect run_command("{tiny} --prefer daily,shifting,whole").stdout.contains(
      "to 90%.\n- Round that to the nearest percent. Each day, round B's visitors down, but give it at least one.\n"
    )
  })
}

test "following the printed steps gives the best row's false winners, under the limit"
    with scenarios {
  (rate_b, horizon, seed) = each((15, 365, 1), (4, 8, 2), (11, 20, 3), (9, 365, 4))
  with_tool(() => {
    printed = run_command(
      "--visitors 200 --rate-a 8 --rate-b {rate_b} --gifts 20:199,60:1 --days 8 --trials 400 --limit 20 --horizon {horizon} --seed {seed}"
    ).stdout
    rule = rule_in_steps(printed)
    (looks, traffic, counting) = (rule.looks.name, rule.traffic.name, rule.counting.name)
    expect line_after(printed, "Recommended: ") == "{looks}, {traffic}, {counting}."

    step = line_after(printed, "- Crown a page ") else panic("a step gives the threshold")
    bar = step.words().first_where(word => word[0].is_digit())?.trim_suffix(".")
      else panic("it has a number")
    threshold = bar.replace(".", "").to_int() else panic("the number is in hundredths")
    setup = Setup { visitors: 200, days: 8, cap: 20, seed: u64(seed) }
    var false_winners = 0
    for rate in [8, rate_b] {
      twin =
        Donors(samples.page(pages.Percent.units(rate * 10_000), "20:199,60:1"), setup.schedule())
      checked = plain.run_set(setup, twin, twin, rule, threshold, :checking, 400)
      crowned = checked.count(each => each.winner is not none)
      expect 0 < crowned < 80
      false_winners = max(false_winners, crowned)
    }

    best = printed.lines().first_where(line => line.ends_with("best")) else panic("a row is best")
    row = best.words().list()
    expect row[..4].join(" ") == "{looks} {traffic} {counting} {bar}"
    expect row[5] == "{(F64(false_winners) / 4.0).to_fixed(2)}%"
  })
}

// How many new experiments on two copies of this page crown one, if staff follow the report.
fn false_winners_by_hand(printed: Str, shown: Page, days: [calendar.Day], count: Int = 200) -> Int {
  (twin, visitors) = (Donors(shown, days), days.map(day => Int(day.visitors)))
  endings = List.filled_by(count, trial => {
    staff.follow(printed, visitors, (day, side, seen) => {
      plain.drawn_gifts(twin, twin, noise.key(99, trial), day, side, seen)
    })
  })

  endings.count(each => each.winner is not none)
}

test "staff who have only the steps of a shifting rule stay under the limit" with scenarios {
  with_tool(() => {
    printed = run_command(
      "--visitors 200 --rate-a 3 --rate-b 2 --gifts {samples.usual_gifts} --days 21 --trials 1000"
    ).stdout
    expect printed.contains("Start with an even split")
    expect false_winners_by_hand(printed, samples.page(3), samples.steady(200)) < 10
  })
}

test "if giving surges late, a shifting rule's steps only hold the limit when that was rehearsed"
    with scenarios {
  options =
    "--visitors 500 --rate-a 3 --rate-b 2 --gifts {samples.usual_gifts} --days 21 --trials 1000"
  surge = "14:100:100,7:200:300"
  days = samples.calendar_of(surge, 500).days
  with_tool(() => {
    (unaware, aware) =
      (run_command(options).stdout, run_command("{options} --calendar {surge}").stdout)
    expect unaware.contains("Start with an even split")
      and aware.contains("Start with an even split")
    expect false_winners_by_hand(unaware, samples.page(3), days) > 50
    expect false_winners_by_hand(aware, samples.page(3), days) < 10
    expect false_winners_by_hand(aware, samples.page(2), days) < 10
  })
}

test "steps that don't ask for a calendar hold the limit when days differ" with scenarios {
  rule = each(policy.all_rules(false))
  with_tool(() => {
    printed = run_command(
      "--visitors 500 --rate-a 8 --rate-b 8 --gifts 20:1 --days 21 --trials 4000 --limit 20 --prefer '{rule}'"
    ).stdout
    expect line_after(printed, "Recommended: ") == "{rule}."
    if printed.contains("give a --calendar.") { return }

    for stretches in ["14:20:20,7:300:300", "7:300:300,14:20:20", "9:100:50,3:300:400,9:100:50"] {
      days = samples.calendar_of(stretches, 500).days
      expect false_winners_by_hand(printed, samples.page(8, "20:1"), days, 2000) < 400
    }
  })
}

test "staff stay under the limit if both pages really give at B's rate" with scenarios {
  (visitors, rate_a, days) = each((50, "0.5", 14), (200, "0.01", 42))
  with_tool(() => {
    printed = run_command(
      "--visitors {visitors} --rate-a {rate_a} --rate-b 1 --days {days} --gifts {samples.usual_gifts} --trials 1000"
    ).stdout
    expect false_winners_by_hand(printed, samples.page(1), samples.steady(visitors)) < 10
  })
}

test "staff stay under the limit when everybody gives nearly the same" with scenarios {
  mix = "1000000:1,1000000.01:1"
  with_tool(() => {
    printed = run_command(
      "--visitors 2000 --rate-a 100 --rate-b 100 --gifts {mix} --days 21 --trials 1000"
    ).stdout
    expect false_winners_by_hand(printed, samples.page(100, mix), samples.steady(2000)) < 10
  })
}
