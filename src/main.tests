// These tests run the real main on a simulated machine.
import server/scenarios { run_command }
import ./donors { Donors }
import ./noise
import ./plain
import ./policy { Rule }
import ./samples
import ./staff

fn with_tool(scene: fn()) { scenarios.run(main, autostart: false, scene) }

const small = "--visitors 200 --rate-a 5 --rate-b 15 --gifts 20:199,900:1 --days 8 --trials 200"

test "a run reports on every rule, and recommends one" with scenarios {
  with_tool(() => {
    run = run_command(small)
    expect run.exit_code == 0 and run.stderr == ""
    expect run.stdout.starts_with("Page A: 5% give, 24.40 on average, which is 1.2200 a visitor.\n")
    expect run.stdout.count(" whole  ") == 7 and run.stdout.count(" capped  ") == 7
    expect run.stdout.count("best\n") == 1
    expect run.stdout.contains("count any larger gift as 20.00.")
  })
}

test "the seed decides the trials" with scenarios {
  with_tool(() => {
    first = run_command("{small} --trials 40")
    expect run_command("{small} --trials 40 --seed 1") == first
    expect run_command("{small} --trials 40 --seed 2") != first
  })
}

test "too few trials can't earn a recommendation" with scenarios {
  with_tool(() => {
    expect run_command("{small} --trials 20").stdout.contains("No rule is recommended")
  })
}

test "options reach the plan" {
  words: List<Str> = "--visitors 9 --rate-a 1 --rate-b 2.5 --gifts 10:1 --gifts-b 30:1 --days 3 --horizon 4 --limit 0.5 --trials 6 --seed 7".words()
    .list()
  plan = cli.parse<Options>("rehearse", words).plan()
  expect plan.setup == Setup { visitors: 9, days: 3, cap: 30, seed: 7 }
  expect plan.pages.a.worth().is_near(0.1, 1e-12) and plan.pages.b.worth().is_near(0.75, 1e-12)
  expect plan.horizon == 4 and plan.limit == 0.5 and plan.trials == 6
  expect cli.parse<Options>("rehearse", words + ["--cap", "12.5"]).plan().setup.cap == 12.5
}

test "the default cap is the higher of the pages' usual tops, whichever is A" {
  lists = each("--gifts 10:1 --gifts-b 30:99,900:1", "--gifts 30:99,900:1 --gifts-b 10:1")
  line = "--visitors 9 --rate-a 1 --rate-b 2 {lists}"
  expect cli.parse<Options>("rehearse", line.words().list()).plan().setup.cap == 30
}

test "a value that's out of range is refused by its option's name" with scenarios {
  with_tool(() => {
    for (option, value) in [
      ("--visitors", "1"),
      ("--visitors", "10000001"),
      ("--rate-a", "100.1"),
      ("--rate-b", "-1"),
      ("--gifts", "25"),
      ("--gifts-b", "0:1"),
      ("--days", "0"),
      ("--days", "366"),
      ("--horizon", "7"),
      ("--limit", "0"),
      ("--limit", "100"),
      ("--cap", "0"),
      ("--trials", "0"),
    ] {
      // A second --gifts would be refused whatever its value.
      others = small.replace("{option} 20:199,900:1 ", "")
      run = run_command("{others} {option} {value}")
      expect run.exit_code == 2 and run.stdout == "" and run.stderr.contains(option)
    }
  })
}

test "an amount with three decimal places is refused, even if they're zeros" with scenarios {
  (option, amounts) = each(
    ("--gifts", "--gifts 25:500,50:300,100:150,250:48,5.000:2"),
    ("--gifts-b", "--gifts 25:1 --gifts-b 5.000:2,25:500"),
    ("--cap", "--gifts {samples.usual_gifts} --cap 1.000"),
  )

  with_tool(() => {
    run = run_command("--visitors 2000 --rate-a 3 --rate-b 3.8 --trials 20 {amounts}")
    expect run.exit_code == 2
    expect run.stdout == "" and run.stderr.starts_with("rehearse: {option} ")
    expect run.stderr.contains("amounts have at most 2 decimal places")
  })
}

// The amount that the plan gets from this option, or none if the command is refused.
fn amount_read(option: Str, written: Str) -> pages.Amount? {
  value = if option == "--cap" { "{written}" } else { "{written}:1" }
  var words: List<Str> = ["--visitors", "9", "--rate-a", "1", "--rate-b", "2", option, value]
  if option != "--gifts" { words.extend(["--gifts", "1:1"]) }
  plan = (cli.parse<Options>("rehearse", words) catch _ { return none }).plan()
  if option == "--cap" { plan.setup.cap } else { plan.pages.b.gifts.sizes[0].amount }
}

type Whole = Int where 1 <= it <= 999
type Cents = Int where 0 <= it <= 99

test "however an amount is written, it's read as it was meant, or refused" (
  lead: Whole,
  group: Whole,
  cents: Cents,
) {
  option = each("--gifts", "--gifts-b", "--cap")
  for units in [0, group / 10 * 10, Int(group)] {
    for (mark, point) in [("", "."), (".", ","), (",", "."), (" ", ","), ("'", "."), ("", ",")] {
      whole = "{lead}{mark}{units.zero_pad(3)}"
      for (written, part) in [(whole, 0), ("{whole}{point}{cents.zero_pad(2)}", Int(cents))] {
        meant = pages.Money.units((lead * 1000 + units) * 100 + part)
        amount = amount_read(option, written)
        is_plain = mark == "" and point == "."
        expect amount == meant or (amount is none and not is_plain)
      }
    }
  }
}

test "an amount may have two digits after its point, and no more" {
  option = each("--gifts", "--gifts-b", "--cap")
  for written in ["1250", "1250.", "+1250.0", "01250.00", "1.25e3", "12.50E+02", "125000e-002"] {
    expect amount_read(option, written) == 1250
  }

  for written in ["1250.000", "1.250", ".500", "5.0000", "25.005", "1.250e3", "1.2345E4"] {
    expect amount_read(option, written) is none
  }
}

test "a percentage may have more places" {
  line = "--visitors 9 --rate-a 3.000 --rate-b 0.0125 --limit 5.000000 --gifts 10:1"
  plan = cli.parse<Options>("rehearse", line.words().list()).plan()
  expect plan.pages.a.rate == 3 and plan.pages.b.rate == 0.0125 and plan.limit == 5
}

test "a second list of gifts is refused by its option's name" with scenarios {
  (lists, option) = each(
    ("--gifts 5000:2 --gifts 25:500,50:300,100:150,250:48", "--gifts"),
    ("--gifts-b 25:1 --gifts 50:1 --gifts-b 25:1", "--gifts-b"),
  )

  with_tool(() => {
    run = run_command("--visitors 2000 --rate-a 3 --rate-b 3.8 --trials 20 {lists}")
    expect run.exit_code == 2
    expect run.stdout == "" and run.stderr.starts_with("rehearse: {option} ")
  })
}

test "a calendar that's wrong, or doesn't suit the other options, is refused by name"
    with scenarios {
  with_tool(() => {
    for options in [
      "--visitors 2000 --rate-a 3 --rate-b 40 --days 14 --horizon 14 --calendar 35:100:100,7:100:251",
      "--visitors 2000 --rate-a 40 --rate-b 3 --calendar 35:100:100,7:100:251",
      "--visitors 10 --rate-a 3 --rate-b 4 --calendar 5:100:100,2:19:100",
      "--visitors 10000000 --rate-a 3 --rate-b 4 --calendar 365:100:100,1:101:100",
      "--visitors 2000 --rate-a 3 --rate-b 4 --calendar 35:100:100 --calendar=7:200:300",
      "--visitors 2000 --rate-a 3 --rate-b 4 --calendar 35:100",
      "--visitors 2000 --rate-a 3 --rate-b 4 --calendar -1:100:100",
      "--visitors 2000 --rate-a 3 --rate-b 4 --calendar=",
    ] {
      run = run_command("--gifts {samples.usual_gifts} {options}")
      expect run.exit_code == 2 and run.stdout == ""
      expect run.stderr.lines()[0].contains("--calendar")
    }
  })
}

// One use of --gifts or --gifts-b, which may be joined to its value by `=`.
data Listing { side: pages.Side, is_joined: Bool, amount: Few, count: Few }
type Few = Int where 1 <= it <= 3
type Listings = List<Listing> where it.size <= 4

fn average_of(listings: [Listing]) -> Text {
  total = listings.sum(one => one.amount * one.count)
  (F64(total) / F64(listings.sum(one => one.count))).to_fixed(2)
}

test "every gift on the command line is counted, or the command is refused" (listings: Listings)
    with scenarios {
  var line = "--visitors 2 --rate-a 1 --rate-b 2 --days 1 --trials 1"
  for listed in listings {
    line.add(if listed.side is :a { " --gifts" } else { " --gifts-b" })
    line.add("{if listed.is_joined { "=" } else { " " }}{listed.amount}:{listed.count}")
  }

  (for_a, for_b) = (listings.filter(one => one.side is :a), listings.filter(one => one.side is :b))
  with_tool(() => {
    run = run_command(line)
    if run.exit_code == 0 {
      on_b = average_of(if for_b.is_empty() { for_a } else { for_b })
      expect run.stdout.contains("Page A: 1% give, {average_of(for_a)} on average")
      expect run.stdout.contains("Page B: 2% give, {on_b} on average")
    } else {
      expect run.exit_code == 2 and run.stdout == ""
    }

    expect (run.exit_code == 0) == (for_a.size == 1 and for_b.size <= 1)
  })
}

test "a year's gifts, pasted one by one, give the report for their totals" with scenarios {
  amounts = ["50", "25", "100", "25.00", "250", "25", "50", "5000"]
  pasted = List.filled_by(10_000, at => "{amounts[at % 8]}:1").join(",")

  // A run's time goes by how many sizes there are.
  expect samples.gifts(pasted).sizes.size == 5
  with_tool(() => {
    options = "--visitors 200 --rate-a 5 --rate-b 15 --days 8 --trials 200"
    added_up = run_command("{options} --gifts 50:2500,25:3750,100:1250,250:1250,5000:1250")
    expect added_up.exit_code == 0 and run_command("{options} --gifts {pasted}") == added_up
  })
}

// The rest of the line that begins this way.
fn line_after(printed: Str, start: Str) -> Str? {
  printed.lines().filter_map(line => line.strip_prefix(start)).first()
}

// Reads the rule from the steps that staff would follow, and not from its name.
fn rule_in_steps(printed: Str) -> Rule {
  Rule {
    looks: if printed.contains("x sqrt(8 / days so far)") {
      :cautious
    } else if printed.contains("after each day") {
      :daily
    } else if printed.contains("after every seventh day") {
      :weekly
    } else {
      :once
    },
    traffic: if printed.contains("Split each day's visitors") { :even } else { :shifting },
    counting: if printed.contains("count any larger gift as 20.00.") { :capped } else { :whole },
  }
}

test "following the printed steps gives the best row's false winners, under the limit"
    with scenarios {
  (rate_b, horizon, seed) = each((15, 365, 1), (4, 8, 2), (11, 20, 3), (9, 365, 4))
  with_tool(() => {
    printed = run_command(
      "--visitors 200 --rate-a 8 --rate-b {rate_b} --gifts 20:199,60:1 --days 8 --trials 400 --limit 20 --horizon {horizon} --seed {seed}"
    ).stdout
    rule = rule_in_steps(printed)
    (looks, traffic, counting) = (rule.looks.name, rule.traffic.name, rule.counting.name)
    expect line_after(printed, "Recommended: ") == "{looks}, {traffic}, {counting}."

    step = line_after(printed, "- Crown a page ") else panic("a step gives the threshold")
    bar = step.words().first_where(word => word[0].is_digit())?.trim_suffix(".")
      else panic("it has a number")
    threshold = bar.replace(".", "").to_int() else panic("the number is in hundredths")
    setup = Setup { visitors: 200, days: 8, cap: 20, seed: u64(seed) }
    var false_winners = 0
    for rate in [8, rate_b] {
      twin =
        Donors(samples.page(pages.Percent.units(rate * 10_000), "20:199,60:1"), setup.schedule())
      checked = plain.run_set(setup, twin, twin, rule, threshold, 1, 400)
      crowned = checked.count(each => each.winner is not none)
      expect 0 < crowned < 80
      false_winners = max(false_winners, crowned)
    }

    best = printed.lines().first_where(line => line.ends_with("best")) else panic("a row is best")
    row = best.words().list()
    expect row[..4].join(" ") == "{looks} {traffic} {counting} {bar}"
    expect row[5] == "{(F64(false_winners) / 4.0).to_fixed(2)}%"
  })
}

test "each safe row can be preferred, gets its own steps, and leaves the table alone"
    with scenarios {
  // With this seed, some rows are unsafe.
  options = "{small} --seed 7 {each("", "--calendar 5:100:100,2:60:80")}"
  with_tool(() => {
    usual = run_command(options).stdout
    figures = usual.cut_text("Recommended: ").0
    for rule in policy.all_rules(true) {
      words = [rule.looks.name, rule.traffic.name, rule.counting.name]
      row = figures.lines()
          .map(line => line.words().list())
          .first_where(cells => { cells.first_items(3).join(" ") == words.join(" ") })
        else panic("each rule has a row")

      run = run_command("{options} --prefer {words.join(",")}")
      expect run.exit_code == 0 and run.stderr == ""
      ending = run.stdout.strip_prefix(figures) else panic("the figures don't change")
      if row.has("unsafe") {
        expect ending.starts_with("The rule that you prefer ({words.join(", ")}) wasn't shown")
        expect ending.cut_text("Recommended: ").1 == usual.cut_text("Recommended: ").1
      } else {
        expect ending.starts_with("Recommended: {words.join(", ")}.\n")
        expect rule_in_steps(ending) == rule and ending.contains("leads by more than {row[3]}")
      }
    }
  })
}

test "a preferred rule that has too many false winners isn't recommended" with scenarios {
  with_tool(() => {
    printed = run_command("{small} --seed 7 --prefer daily,shifting,capped").stdout
    expect line_after(printed, "daily     shifting  capped")?.ends_with("unsafe") == true
    expect line_after(printed, "Recommended: ") == "daily, even, capped."
  })
}

test "the last preference counts, and may have spaces" with scenarios {
  with_tool(() => {
    earlier = each("daily,even,capped", "once,shifting,whole")
    printed = run_command("{small} --prefer {earlier} --prefer ' weekly , even,whole '").stdout
    expect line_after(printed, "Recommended: ") == "weekly, even, whole."
  })
}

test "a preference that isn't one of the 14 rules is refused by name" with scenarios {
  with_tool(() => {
    for name in [
      "once,shifting,whole", "weekly,even", "Weekly,even,capped", "even,weekly,whole", "",
    ] {
      run = run_command(
        "--visitors 2000 --rate-a 3 --rate-b 3.8 --days 56 --gifts {samples.usual_gifts} --prefer={name}"
      )
      expect run.exit_code == 2 and run.stdout == ""
      expect run.stderr.lines()[0].contains("--prefer")
    }
  })
}

test "--help describes --prefer" with scenarios {
  with_tool(() => {
    expect run_command("--help").stdout.contains("--prefer LOOKS,TRAFFIC,GIFTS ")
  })
}

// How many new experiments on two copies of this page crown one, if staff follow the report.
fn false_winners_by_hand(printed: Str, shown: Page, days: [calendar.Day], count: Int = 200) -> Int {
  (twin, visitors) = (Donors(shown, days), days.map(day => Int(day.visitors)))
  endings = List.filled_by(count, trial => {
    staff.follow(printed, visitors, (day, side, seen) => {
      plain.drawn_gifts(twin, twin, noise.key(99, trial), day, side, seen)
    })
  })

  endings.count(each => each.winner is not none)
}

test "staff who have only the steps of a shifting rule stay under the limit" with scenarios {
  with_tool(() => {
    printed = run_command(
      "--visitors 200 --rate-a 3 --rate-b 2 --gifts {samples.usual_gifts} --days 21 --trials 1000"
    ).stdout
    expect printed.contains("Start with an even split")
    expect false_winners_by_hand(printed, samples.page(3), samples.steady(200)) < 10
  })
}

test "if giving surges late, a shifting rule's steps only hold the limit when that was rehearsed"
    with scenarios {
  options =
    "--visitors 500 --rate-a 3 --rate-b 2 --gifts {samples.usual_gifts} --days 21 --trials 1000"
  surge = "14:100:100,7:200:300"
  days = samples.calendar_of(surge, 500).days
  with_tool(() => {
    (unaware, aware) =
      (run_command(options).stdout, run_command("{options} --calendar {surge}").stdout)
    expect unaware.contains("Start with an even split")
      and aware.contains("Start with an even split")
    expect false_winners_by_hand(unaware, samples.page(3), days) > 50
    expect false_winners_by_hand(aware, samples.page(3), days) < 10
    expect false_winners_by_hand(aware, samples.page(2), days) < 10
  })
}

test "an even rule that looks early warns about unlike days" with scenarios {
  with_tool(() => {
    printed = run_command(
      "--visitors 2000 --rate-a 3 --rate-b 3.8 --gifts {samples.usual_gifts} --days 61 --horizon 61 --trials 1000 --prefer cautious,even,capped"
    ).stdout
    expect line_after(printed, "Recommended: ") == "cautious, even, capped."
    expect printed.lines().last()
      == "Looking early can go over the limit if days differ. If yours do, give a --calendar."
  })
}

test "steps that don't ask for a calendar hold the limit when days differ" with scenarios {
  rule = each(policy.all_rules(false))
  with_tool(() => {
    printed = run_command(
      "--visitors 500 --rate-a 8 --rate-b 8 --gifts 20:1 --days 21 --trials 4000 --limit 20 --prefer '{rule}'"
    ).stdout
    expect line_after(printed, "Recommended: ") == "{rule}."
    if printed.contains("give a --calendar.") { return }

    for stretches in ["14:20:20,7:300:300", "7:300:300,14:20:20", "9:100:50,3:300:400,9:100:50"] {
      days = samples.calendar_of(stretches, 500).days
      expect false_winners_by_hand(printed, samples.page(8, "20:1"), days, 2000) < 400
    }
  })
}

test "staff stay under the limit if both pages really give at B's rate" with scenarios {
  (visitors, rate_a, days) = each((50, "0.5", 14), (200, "0.01", 42))
  with_tool(() => {
    printed = run_command(
      "--visitors {visitors} --rate-a {rate_a} --rate-b 1 --days {days} --gifts {samples.usual_gifts} --trials 1000"
    ).stdout
    expect false_winners_by_hand(printed, samples.page(1), samples.steady(visitors)) < 10
  })
}

// Fewer than three gifts are expected in the whole experiment.
const tiny = "--visitors 15 --rate-a 0.5 --rate-b 1 --days 14 --gifts 25:1"

test "the steps say who gets a visitor that's left over" with scenarios {
  with_tool(() => {
    expect run_command(tiny).stdout
      .contains("\n- Split each day's visitors evenly, and give A the odd one.\n")
    expect run_command("{tiny} --prefer daily,shifting,whole").stdout.contains(
      "to 90%.\n- Round that to the nearest percent. Each day, round B's visitors down, but give it at least one.\n"
    )
  })
}

test "a report on a handful of gifts warns against other ways of splitting" with scenarios {
  with_tool(() => {
    expect run_command(tiny).stdout.lines().last()
      == "So few gifts are expected that splitting visitors in turn or at random can go over the limit."
  })
}

test "staff stay under the limit when everybody gives nearly the same" with scenarios {
  mix = "1000000:1,1000000.01:1"
  with_tool(() => {
    printed = run_command(
      "--visitors 2000 --rate-a 100 --rate-b 100 --gifts {mix} --days 21 --trials 1000"
    ).stdout
    expect false_winners_by_hand(printed, samples.page(100, mix), samples.steady(2000)) < 10
  })
}

test "a higher cap is advised if the pages differ only above it" with scenarios {
  with_tool(() => {
    printed = run_command(
      "--visitors 2000 --rate-a 3 --rate-b 3 --gifts 25:995,1000:5 --gifts-b 25:990,1000:10 --trials 1000 --prefer weekly,even,capped"
    ).stdout
    expect line_after(printed, "This rule usually fails to crown the better page. ")
      == "Its cap hides the difference, so try a higher --cap."
  })
}

test "rounding doesn't hide that identical pages never differed" with scenarios {
  with_tool(() => {
    printed = run_command(
      "--visitors 9999999 --rate-a 100 --rate-b 100 --gifts 999999999.99:1 --trials 100"
    ).stdout
    expect printed.contains("Don't rely on this threshold")
  })
}

fn expect_report(options: Str, printed: Str) {
  with_tool(() => {
    run = run_command(options)
    expect run.exit_code == 0 and run.stderr == ""
    expect run.stdout == printed + "\n"
  })
}

test "B's copies set the thresholds if hardly anybody gives on A" with scenarios {
  options = "--visitors 2000 --days 14 --trials 4000 --rate-a 0.001 --rate-b 50 --gifts 25:6,50:3,100:1 --cap 50"
  printed = """
    Page A: 0.001% give, 40.00 on average, which is 0.0004 a visitor.
    Page B: 50% give, 40.00 on average, which is 20.0000 a visitor.
    Page B raises more.
    2,000 visitors a day, for up to 14 days of a 365-day campaign.
    Trials per rule: 4,000 to tune it, and as many again to check it and to compare it.

                                           False if    False    Right    Wrong        Lost while     Lost
    Looks     Traffic   Gifts   Threshold   untuned  winners  winners  winners  Days    learning   in all
    daily     even      whole        2.78    22.43%    3.75%  100.00%    0.00%   1.0      20,000   20,000  best
    daily     shifting  whole        2.76    22.40%    3.27%  100.00%    0.00%   1.0      20,000   20,000
    cautious  even      whole        2.29     7.15%    3.38%  100.00%    0.00%   1.0      20,000   20,000
    cautious  shifting  whole        2.38     8.60%    2.60%  100.00%    0.00%   1.0      20,000   20,000
    daily     even      capped       2.78    21.35%    3.85%  100.00%    0.00%   1.0      20,000   20,000
    daily     shifting  capped       2.77    22.43%    3.63%  100.00%    0.00%   1.0      20,000   20,000
    cautious  even      capped       2.27     7.22%    3.45%  100.00%    0.00%   1.0      20,000   20,000
    cautious  shifting  capped       2.33     9.00%    3.25%  100.00%    0.00%   1.0      20,000   20,000
    weekly    even      whole        2.36     8.45%    3.60%  100.00%    0.00%   7.0     139,997  139,997
    weekly    shifting  whole        2.36     8.40%    3.27%  100.00%    0.00%   7.0     139,997  139,997
    weekly    even      capped       2.38     8.05%    3.60%  100.00%    0.00%   7.0     139,997  139,997
    weekly    shifting  capped       2.32     8.07%    3.80%  100.00%    0.00%   7.0     139,997  139,997
    once      even      whole        2.12     4.78%    3.50%  100.00%    0.00%  14.0     279,994  279,994
    once      even      capped       2.11     4.92%    3.45%  100.00%    0.00%  14.0     279,994  279,994

    False winners are on identical pages, where the limit is 5%. Untuned means a threshold of 1.96.
    The later columns are on your pages. Losses are against showing the better page all along.

    Recommended: daily, even, whole.
    - Look at the results after each day.
    - Work out B's lead over A in money per visitor, in standard errors.
    - A standard error is s x sqrt(1 / visitors on A + 1 / visitors on B), with one s for both pages.
    - s is the standard deviation of what all visitors so far gave, counting 0 for those who didn't.
    - Crown a page if it leads by more than 2.78.
    - Split each day's visitors evenly, and give A the odd one.
    - If there's no winner after day 14, keep page A.
    Looking early can go over the limit if days differ. If yours do, give a --calendar.
    So few gifts are expected that splitting visitors in turn or at random can go over the limit.
    """
  expect_report(options, printed)
}

test "B's copies have B's own gifts" with scenarios {
  options = "--visitors 2000 --days 14 --trials 4000 --rate-a 0 --rate-b 60 --gifts 40:1 --gifts-b 10:3,20:1 --seed 2"
  printed = """
    Page A: 0% give, 40.00 on average, which is 0.0000 a visitor.
    Page B: 60% give, 12.50 on average, which is 7.5000 a visitor.
    Page B raises more.
    2,000 visitors a day, for up to 14 days of a 365-day campaign.
    Trials per rule: 4,000 to tune it, and as many again to check it and to compare it.

                                          False if    False    Right    Wrong        Lost while     Lost
    Looks     Traffic   Gifts  Threshold   untuned  winners  winners  winners  Days    learning   in all
    daily     even      whole       2.80    22.18%    3.23%  100.00%    0.00%   1.0       7,500    7,500  best
    daily     shifting  whole       2.79    22.52%    3.30%  100.00%    0.00%   1.0       7,500    7,500
    cautious  even      whole       2.27     7.88%    3.80%  100.00%    0.00%   1.0       7,500    7,500
    cautious  shifting  whole       2.33     8.88%    3.70%  100.00%    0.00%   1.0       7,500    7,500
    weekly    even      whole       2.34     8.90%    3.75%  100.00%    0.00%   7.0      52,500   52,500
    weekly    shifting  whole       2.38     8.65%    3.33%  100.00%    0.00%   7.0      52,500   52,500
    once      even      whole       2.18     5.67%    3.15%  100.00%    0.00%  14.0     105,000  105,000

    False winners are on identical pages, where the limit is 5%. Untuned means a threshold of 1.96.
    The later columns are on your pages. Losses are against showing the better page all along.

    Recommended: daily, even, whole.
    - Look at the results after each day.
    - Work out B's lead over A in money per visitor, in standard errors.
    - A standard error is s x sqrt(1 / visitors on A + 1 / visitors on B), with one s for both pages.
    - s is the standard deviation of what all visitors so far gave, counting 0 for those who didn't.
    - Crown a page if it leads by more than 2.80.
    - Split each day's visitors evenly, and give A the odd one.
    - If there's no winner after day 14, keep page A.
    Looking early can go over the limit if days differ. If yours do, give a --calendar.
    So few gifts are expected that splitting visitors in turn or at random can go over the limit.
    """
  expect_report(options, printed)
}

test "A's copies set the thresholds if nobody gives on B" with scenarios {
  options =
    "--visitors 2000 --days 14 --trials 4000 --rate-a 3 --rate-b 0 --gifts {samples.usual_gifts}"
  printed = """
    Page A: 3% give, 64.50 on average, which is 1.9350 a visitor.
    Page B: 0% give, 64.50 on average, which is 0.0000 a visitor.
    Page A raises more.
    2,000 visitors a day, for up to 14 days of a 365-day campaign.
    Trials per rule: 4,000 to tune it, and as many again to check it and to compare it.

                                           False if    False    Right    Wrong        Lost while    Lost
    Looks     Traffic   Gifts   Threshold   untuned  winners  winners  winners  Days    learning  in all
    daily     shifting  capped       2.63    21.63%    3.05%  100.00%    0.00%   1.0       1,935   1,935  best
    daily     even      capped       2.74    21.30%    3.08%  100.00%    0.00%   1.0       1,936   1,936
    daily     shifting  whole        2.44    13.07%    3.13%   99.60%    0.00%   1.5       2,212   2,212
    daily     even      whole        2.54    14.68%    3.15%  100.00%    0.00%   1.2       2,389   2,389
    cautious  shifting  capped       2.23     7.72%    3.30%  100.00%    0.00%   3.6       2,929   2,929
    cautious  shifting  whole        1.80     2.02%    3.00%  100.00%    0.00%   4.2       3,461   3,461
    cautious  even      whole        1.97     3.35%    2.95%  100.00%    0.00%   2.7       5,211   5,211
    cautious  even      capped       2.30     7.03%    2.45%  100.00%    0.00%   2.8       5,331   5,331
    weekly    even      whole        2.05     4.08%    2.75%  100.00%    0.00%   7.0      13,545  13,545
    weekly    shifting  whole        1.95     3.08%    2.90%  100.00%    0.00%   7.0      13,545  13,545
    weekly    even      capped       2.35     8.18%    2.95%  100.00%    0.00%   7.0      13,545  13,545
    weekly    shifting  capped       2.33     8.18%    3.33%  100.00%    0.00%   7.0      13,545  13,545
    once      even      whole        1.87     2.33%    2.80%  100.00%    0.00%  14.0      27,090  27,090
    once      even      capped       2.15     4.88%    2.40%  100.00%    0.00%  14.0      27,090  27,090

    False winners are on identical pages, where the limit is 5%. Untuned means a threshold of 1.96.
    The later columns are on your pages. Losses are against showing the better page all along.

    Recommended: daily, shifting, capped.
    - Look at the results after each day.
    - Work out B's lead over A in money per visitor, in standard errors.
    - A standard error is s x sqrt(1 / visitors on A + 1 / visitors on B), with one s for both pages.
    - s is the standard deviation of what all visitors so far gave, counting 0 for those who didn't.
    - In those sums, count any larger gift as 250.00.
    - Crown a page if it leads by more than 2.63.
    - Start with an even split. After a look, give B (50 + 20 x its lead)%, from 10% to 90%.
    - Round that to the nearest percent. Each day, round B's visitors down, but give it at least one.
    - If there's no winner after day 14, keep page A.
    Shifting traffic is only safe if all days are alike. If yours aren't, give a --calendar.
    So few gifts are expected that splitting visitors in turn or at random can go over the limit.
    """
  expect_report(options, printed)
}

test "pages that are the same get the figures for one page's copies" with scenarios {
  options =
    "--visitors 2000 --days 14 --trials 4000 --rate-a 3 --rate-b 3 --gifts {samples.usual_gifts}"
  printed = """
    Page A: 3% give, 64.50 on average, which is 1.9350 a visitor.
    Page B: 3% give, 64.50 on average, which is 1.9350 a visitor.
    The pages raise the same, so any winner is wrong.
    2,000 visitors a day, for up to 14 days of a 365-day campaign.
    Trials per rule: 4,000 to tune it, and as many again to check it and to compare it.

                                           False if    False    Right    Wrong        Lost while    Lost
    Looks     Traffic   Gifts   Threshold   untuned  winners  winners  winners  Days    learning  in all
    daily     even      whole        2.54    14.68%    3.15%    0.00%    3.70%  13.6           0       0  best
    daily     shifting  whole        2.44    13.07%    3.13%    0.00%    3.13%  13.7           0       0
    daily     even      capped       2.74    21.30%    3.08%    0.00%    3.70%  13.7           0       0
    daily     shifting  capped       2.63    21.63%    3.05%    0.00%    3.17%  13.7           0       0
    weekly    shifting  whole        1.95     3.08%    2.90%    0.00%    3.70%  13.8           0       0
    weekly    shifting  capped       2.33     8.18%    3.33%    0.00%    3.63%  13.8           0       0
    weekly    even      capped       2.35     8.18%    2.95%    0.00%    3.48%  13.8           0       0
    weekly    even      whole        2.05     4.08%    2.75%    0.00%    3.52%  13.8           0       0
    cautious  shifting  whole        1.80     2.02%    3.00%    0.00%    3.60%  13.9           0       0
    cautious  even      whole        1.97     3.35%    2.95%    0.00%    3.48%  13.9           0       0
    cautious  even      capped       2.30     7.03%    2.45%    0.00%    3.25%  13.9           0       0
    cautious  shifting  capped       2.23     7.72%    3.30%    0.00%    3.88%  13.9           0       0
    once      even      whole        1.87     2.33%    2.80%    0.00%    3.70%  14.0           0       0
    once      even      capped       2.15     4.88%    2.40%    0.00%    3.38%  14.0           0       0

    False winners are on identical pages, where the limit is 5%. Untuned means a threshold of 1.96.
    The later columns are on your pages. Losses are against showing the better page all along.

    Recommended: daily, even, whole.
    - Look at the results after each day.
    - Work out B's lead over A in money per visitor, in standard errors.
    - A standard error is s x sqrt(1 / visitors on A + 1 / visitors on B), with one s for both pages.
    - s is the standard deviation of what all visitors so far gave, counting 0 for those who didn't.
    - Crown a page if it leads by more than 2.54.
    - Split each day's visitors evenly, and give A the odd one.
    - If there's no winner after day 14, keep page A.
    Looking early can go over the limit if days differ. If yours do, give a --calendar.
    """
  expect_report(options, printed)
}

test "both pages' lists are added up" with scenarios {
  options = "--visitors 2000 --days 14 --trials 4000 --rate-a 3 --rate-b 3 --gifts 50:100,25:200,5000:1,25.00:300,50:200,100:150,5000:1 --gifts-b 50:300,25:499,5000:2,100:150,25:1"
  printed = """
    Page A: 3% give, 55.15 on average, which is 1.6544 a visitor.
    Page B: 3% give, 55.15 on average, which is 1.6544 a visitor.
    The pages raise the same, so any winner is wrong.
    2,000 visitors a day, for up to 14 days of a 365-day campaign.
    Trials per rule: 4,000 to tune it, and as many again to check it and to compare it.

                                           False if    False    Right    Wrong        Lost while    Lost
    Looks     Traffic   Gifts   Threshold   untuned  winners  winners  winners  Days    learning  in all
    daily     even      whole        2.52    13.78%    3.95%    0.00%    3.88%  13.6           0       0  best
    daily     shifting  whole        2.50    11.90%    3.02%    0.00%    3.42%  13.7           0       0
    daily     shifting  capped       2.66    21.20%    3.38%    0.00%    3.85%  13.7           0       0
    daily     even      capped       2.71    21.68%    4.08%    0.00%    3.73%  13.7           0       0
    weekly    shifting  whole        1.84     2.40%    3.83%    0.00%    3.90%  13.8           0       0
    weekly    even      whole        1.98     3.40%    3.55%    0.00%    3.38%  13.8           0       0
    weekly    shifting  capped       2.30     7.70%    3.60%    0.00%    3.27%  13.9           0       0
    weekly    even      capped       2.32     8.63%    3.42%    0.00%    3.50%  13.9           0       0
    cautious  shifting  whole        1.81     2.08%    3.38%    0.00%    3.30%  13.9           0       0
    cautious  even      whole        1.93     2.88%    3.27%    0.00%    3.27%  13.9           0       0
    cautious  even      capped       2.29     7.55%    2.85%    0.00%    3.13%  13.9           0       0
    cautious  shifting  capped       2.30     8.20%    3.17%    0.00%    2.95%  13.9           0       0
    once      even      whole        1.85     1.68%    3.05%    0.00%    3.15%  14.0           0       0
    once      even      capped       2.16     5.47%    3.05%    0.00%    3.13%  14.0           0       0

    False winners are on identical pages, where the limit is 5%. Untuned means a threshold of 1.96.
    The later columns are on your pages. Losses are against showing the better page all along.

    Recommended: daily, even, whole.
    - Look at the results after each day.
    - Work out B's lead over A in money per visitor, in standard errors.
    - A standard error is s x sqrt(1 / visitors on A + 1 / visitors on B), with one s for both pages.
    - s is the standard deviation of what all visitors so far gave, counting 0 for those who didn't.
    - Crown a page if it leads by more than 2.52.
    - Split each day's visitors evenly, and give A the odd one.
    - If there's no winner after day 14, keep page A.
    Looking early can go over the limit if days differ. If yours do, give a --calendar.
    """
  expect_report(options, printed)
}

test "other options may be repeated, and a threshold of 0 is recommended with a warning"
    with scenarios {
  options = "--visitors 10 --days 8 --trials 5 --rate-a 0 --rate-b 3 --rate-b 100 --gifts 20:1,20:2 --trials 1000"
  printed = """
    Page A: 0% give, 20.00 on average, which is 0.0000 a visitor.
    Page B: 100% give, 20.00 on average, which is 20.0000 a visitor.
    Page B raises more.
    10 visitors a day, for up to 8 days of a 365-day campaign.
    Trials per rule: 1,000 to tune it, and as many again to check it and to compare it.

                                          False if    False    Right    Wrong        Lost while    Lost
    Looks     Traffic   Gifts  Threshold   untuned  winners  winners  winners  Days    learning  in all
    daily     even      whole       0.00     0.00%    0.00%  100.00%    0.00%   1.0         100     100  best
    daily     shifting  whole       0.00     0.00%    0.00%  100.00%    0.00%   1.0         100     100
    cautious  even      whole       0.00     0.00%    0.00%  100.00%    0.00%   1.0         100     100
    cautious  shifting  whole       0.00     0.00%    0.00%  100.00%    0.00%   1.0         100     100
    weekly    even      whole       0.00     0.00%    0.00%  100.00%    0.00%   7.0         700     700
    weekly    shifting  whole       0.00     0.00%    0.00%  100.00%    0.00%   7.0         700     700
    once      even      whole       0.00     0.00%    0.00%  100.00%    0.00%   8.0         800     800

    False winners are on identical pages, where the limit is 5%. Untuned means a threshold of 1.96.
    The later columns are on your pages. Losses are against showing the better page all along.

    Recommended: daily, even, whole.
    - Look at the results after each day.
    - Work out B's lead over A in money per visitor, in standard errors.
    - A standard error is s x sqrt(1 / visitors on A + 1 / visitors on B), with one s for both pages.
    - s is the standard deviation of what all visitors so far gave, counting 0 for those who didn't.
    - Crown a page if it leads by more than 0.00.
    - Split each day's visitors evenly, and give A the odd one.
    - If there's no winner after day 8, keep page A.
    Don't rely on this threshold: identical pages too seldom differed to tune one.
    Looking early can go over the limit if days differ. If yours do, give a --calendar.
    So few gifts are expected that splitting visitors in turn or at random can go over the limit.
    """
  expect_report(options, printed)
}

test "a calendar scales the visitors and the giving, and repeats" with scenarios {
  options = "--visitors 10 --days 9 --horizon 31 --trials 1000 --rate-a 0 --rate-b 50 --gifts 20:1 --calendar 2:100:0,3:159:200"
  printed = """
    Page A: 0% give, 20.00 on average, which is 0.0000 a visitor.
    Page B: 50% give, 20.00 on average, which is 10.0000 a visitor.
    Page B raises more.
    10 visitors a day, for up to 9 days of a 31-day campaign.
    The 5-day calendar scales those figures and repeats, so the campaign has 400 visitors.
    Trials per rule: 1,000 to tune it, and as many again to check it and to compare it.

                                          False if    False    Right    Wrong        Lost while    Lost
    Looks     Traffic   Gifts  Threshold   untuned  winners  winners  winners  Days    learning  in all
    daily     even      whole       0.00     0.00%    0.00%  100.00%    0.00%   3.0         160     160  best
    daily     shifting  whole       0.00     0.00%    0.00%  100.00%    0.00%   3.0         160     160
    cautious  even      whole       0.00     0.00%    0.00%  100.00%    0.00%   3.0         160     160
    cautious  shifting  whole       0.00     0.00%    0.00%  100.00%    0.00%   3.0         160     160
    weekly    even      whole       0.00     0.00%    0.00%  100.00%    0.00%   7.0         480     480
    weekly    shifting  whole       0.00     0.00%    0.00%  100.00%    0.00%   7.0         480     480
    once      even      whole       0.00     0.00%    0.00%  100.00%    0.00%   9.0         800     800

    False winners are on identical pages, where the limit is 5%. Untuned means a threshold of 1.96.
    The later columns are on your pages. Losses are against showing the better page all along.

    Recommended: daily, even, whole.
    - Look at the results after each day.
    - A day's surplus is B's money - both pages' money x B's share of the visitors, all for that day.
    - A day's weight is its visitors on A x its visitors on B / its visitors on both.
    - B's lead is the sum of the surpluses / (s x sqrt(the sum of the weights)), with one s for both pages.
    - s is the standard deviation of what all visitors so far gave, counting 0 for those who didn't.
    - Crown a page if it leads by more than 0.00.
    - Split each day's visitors evenly, and give A the odd one.
    - If there's no winner after day 9, keep page A.
    Don't rely on this threshold: identical pages too seldom differed to tune one.
    So few gifts are expected that splitting visitors in turn or at random can go over the limit.
    """
  expect_report(options, printed)
}

test "pages that raise the same per visitor each day never lead" with scenarios {
  options = "--visitors 3 --days 10 --horizon 10 --trials 1000 --rate-a 100 --rate-b 100 --gifts 19.99:1 --calendar 1:100:100,1:200:0,2:234:100"
  printed = """
    Page A: 100% give, 19.99 on average, which is 19.9900 a visitor.
    Page B: 100% give, 19.99 on average, which is 19.9900 a visitor.
    The pages raise the same, so any winner is wrong.
    3 visitors a day, for up to 10 days of a 10-day campaign.
    The 4-day calendar scales those figures and repeats, so the campaign has 55 visitors.
    Trials per rule: 1,000 to tune it, and as many again to check it and to compare it.

                                          False if    False    Right    Wrong        Lost while    Lost
    Looks     Traffic   Gifts  Threshold   untuned  winners  winners  winners  Days    learning  in all
    once      even      whole       0.00     0.00%    0.00%    0.00%    0.00%  10.0           0       0  best
    weekly    even      whole       0.00     0.00%    0.00%    0.00%    0.00%  10.0           0       0
    weekly    shifting  whole       0.00     0.00%    0.00%    0.00%    0.00%  10.0           0       0
    daily     even      whole       0.00     0.00%    0.00%    0.00%    0.00%  10.0           0       0
    daily     shifting  whole       0.00     0.00%    0.00%    0.00%    0.00%  10.0           0       0
    cautious  even      whole       0.00     0.00%    0.00%    0.00%    0.00%  10.0           0       0
    cautious  shifting  whole       0.00     0.00%    0.00%    0.00%    0.00%  10.0           0       0

    False winners are on identical pages, where the limit is 5%. Untuned means a threshold of 1.96.
    The later columns are on your pages. Losses are against showing the better page all along.

    Recommended: once, even, whole.
    - Don't look at the results until day 10 is over.
    - A day's surplus is B's money - both pages' money x B's share of the visitors, all for that day.
    - A day's weight is its visitors on A x its visitors on B / its visitors on both.
    - B's lead is the sum of the surpluses / (s x sqrt(the sum of the weights)), with one s for both pages.
    - s is the standard deviation of what all visitors so far gave, counting 0 for those who didn't.
    - Crown a page if it leads by more than 0.00.
    - Split each day's visitors evenly, and give A the odd one.
    - If there's no winner after day 10, keep page A.
    Don't rely on this threshold: identical pages too seldom differed to tune one.
    """
  expect_report(options, printed)
}

test "a calendar weighs the losses after the experiment, and capped rules cap each day's money"
    with scenarios {
  options = "--visitors 101 --days 7 --horizon 41 --trials 1000 --rate-a 25 --rate-b 25 --gifts 10:1 --gifts-b 30:1 --cap 10 --calendar 7:100:400,3:50:100,1:1000:38"
  printed = """
    Page A: 25% give, 10.00 on average, which is 2.5000 a visitor.
    Page B: 25% give, 30.00 on average, which is 7.5000 a visitor.
    Page B raises more.
    101 visitors a day, for up to 7 days of a 41-day campaign.
    The 11-day calendar scales those figures and repeats, so the campaign has 6,358 visitors.
    Trials per rule: 1,000 to tune it, and as many again to check it and to compare it.

                                           False if    False    Right    Wrong        Lost while    Lost
    Looks     Traffic   Gifts   Threshold   untuned  winners  winners  winners  Days    learning  in all
    daily     even      whole        0.00     0.00%    0.00%  100.00%    0.00%   1.0       1,020   1,020  best
    daily     shifting  whole        0.00     0.00%    0.00%  100.00%    0.00%   1.0       1,020   1,020
    cautious  even      whole        0.00     0.00%    0.00%  100.00%    0.00%   1.0       1,020   1,020
    cautious  shifting  whole        0.00     0.00%    0.00%  100.00%    0.00%   1.0       1,020   1,020
    once      even      whole        0.00     0.00%    0.00%  100.00%    0.00%   7.0       7,140   7,140
    weekly    even      whole        0.00     0.00%    0.00%  100.00%    0.00%   7.0       7,140   7,140
    weekly    shifting  whole        0.00     0.00%    0.00%  100.00%    0.00%   7.0       7,140   7,140
    once      even      capped       0.00     0.00%    0.00%    0.00%    0.00%   7.0       7,140  57,817
    weekly    even      capped       0.00     0.00%    0.00%    0.00%    0.00%   7.0       7,140  57,817
    weekly    shifting  capped       0.00     0.00%    0.00%    0.00%    0.00%   7.0       7,140  57,817
    daily     even      capped       0.00     0.00%    0.00%    0.00%    0.00%   7.0       7,140  57,817
    daily     shifting  capped       0.00     0.00%    0.00%    0.00%    0.00%   7.0       7,140  57,817
    cautious  even      capped       0.00     0.00%    0.00%    0.00%    0.00%   7.0       7,140  57,817
    cautious  shifting  capped       0.00     0.00%    0.00%    0.00%    0.00%   7.0       7,140  57,817

    False winners are on identical pages, where the limit is 5%. Untuned means a threshold of 1.96.
    The later columns are on your pages. Losses are against showing the better page all along.

    Recommended: daily, even, whole.
    - Look at the results after each day.
    - A day's surplus is B's money - both pages' money x B's share of the visitors, all for that day.
    - A day's weight is its visitors on A x its visitors on B / its visitors on both.
    - B's lead is the sum of the surpluses / (s x sqrt(the sum of the weights)), with one s for both pages.
    - s is the standard deviation of what all visitors so far gave, counting 0 for those who didn't.
    - Crown a page if it leads by more than 0.00.
    - Split each day's visitors evenly, and give A the odd one.
    - If there's no winner after day 7, keep page A.
    Don't rely on this threshold: identical pages too seldom differed to tune one.
    """
  expect_report(options, printed)
}

test "days on which nobody gives cost nothing, and crown nobody" with scenarios {
  options = "--visitors 7 --days 15 --horizon 20 --trials 1000 --rate-a 12.5 --rate-b 12.5 --gifts 50:1 --gifts-b 10:1 --calendar 8:300:0,20:100:800"
  printed = """
    Page A: 12.5% give, 50.00 on average, which is 6.2500 a visitor.
    Page B: 12.5% give, 10.00 on average, which is 1.2500 a visitor.
    Page A raises more.
    7 visitors a day, for up to 15 days of a 20-day campaign.
    The 28-day calendar scales those figures and repeats, so the campaign has 252 visitors.
    Trials per rule: 1,000 to tune it, and as many again to check it and to compare it.

                                          False if    False    Right    Wrong        Lost while    Lost
    Looks     Traffic   Gifts  Threshold   untuned  winners  winners  winners  Days    learning  in all
    daily     even      whole       0.00     0.00%    0.00%  100.00%    0.00%   9.0         120     120  best
    daily     shifting  whole       0.00     0.00%    0.00%  100.00%    0.00%   9.0         120     120
    cautious  even      whole       0.00     0.00%    0.00%  100.00%    0.00%   9.0         120     120
    cautious  shifting  whole       0.00     0.00%    0.00%  100.00%    0.00%   9.0         120     120
    weekly    even      whole       0.00     0.00%    0.00%  100.00%    0.00%  14.0         720     720
    weekly    shifting  whole       0.00     0.00%    0.00%  100.00%    0.00%  14.0         720     720
    once      even      whole       0.00     0.00%    0.00%  100.00%    0.00%  15.0         840     840

    False winners are on identical pages, where the limit is 5%. Untuned means a threshold of 1.96.
    The later columns are on your pages. Losses are against showing the better page all along.

    Recommended: daily, even, whole.
    - Look at the results after each day.
    - A day's surplus is B's money - both pages' money x B's share of the visitors, all for that day.
    - A day's weight is its visitors on A x its visitors on B / its visitors on both.
    - B's lead is the sum of the surpluses / (s x sqrt(the sum of the weights)), with one s for both pages.
    - s is the standard deviation of what all visitors so far gave, counting 0 for those who didn't.
    - Crown a page if it leads by more than 0.00.
    - Split each day's visitors evenly, and give A the odd one.
    - If there's no winner after day 15, keep page A.
    Don't rely on this threshold: identical pages too seldom differed to tune one.
    """
  expect_report(options, printed)
}

test "the losses are right for the longest and richest calendar" with scenarios {
  options = "--visitors 100000 --days 1 --horizon 36500 --trials 20000 --rate-a 0 --rate-b 1 --gifts 1:1 --calendar 1:1:0,365:10000:10000"
  printed = """
    Page A: 0% give, 1.00 on average, which is 0.0000 a visitor.
    Page B: 1% give, 1.00 on average, which is 0.0100 a visitor.
    Page B raises more.
    100,000 visitors a day, for up to 1 day of a 36500-day campaign.
    The 366-day calendar scales those figures and repeats, so the campaign has 364,000,100,000 visitors.
    Trials per rule: 20,000 to tune it, and as many again to check it and to compare it.

                                          False if    False    Right    Wrong        Lost while             Lost
    Looks     Traffic   Gifts  Threshold   untuned  winners  winners  winners  Days    learning           in all
    once      even      whole       0.00     0.00%    0.00%    0.00%    0.00%   1.0           0  364,000,000,000  best
    weekly    even      whole       0.00     0.00%    0.00%    0.00%    0.00%   1.0           0  364,000,000,000
    weekly    shifting  whole       0.00     0.00%    0.00%    0.00%    0.00%   1.0           0  364,000,000,000
    daily     even      whole       0.00     0.00%    0.00%    0.00%    0.00%   1.0           0  364,000,000,000
    daily     shifting  whole       0.00     0.00%    0.00%    0.00%    0.00%   1.0           0  364,000,000,000
    cautious  even      whole       0.00     0.00%    0.00%    0.00%    0.00%   1.0           0  364,000,000,000
    cautious  shifting  whole       0.00     0.00%    0.00%    0.00%    0.00%   1.0           0  364,000,000,000

    False winners are on identical pages, where the limit is 5%. Untuned means a threshold of 1.96.
    The later columns are on your pages. Losses are against showing the better page all along.

    Recommended: once, even, whole.
    - Don't look at the results until day 1 is over.
    - A day's surplus is B's money - both pages' money x B's share of the visitors, all for that day.
    - A day's weight is its visitors on A x its visitors on B / its visitors on both.
    - B's lead is the sum of the surpluses / (s x sqrt(the sum of the weights)), with one s for both pages.
    - s is the standard deviation of what all visitors so far gave, counting 0 for those who didn't.
    - Crown a page if it leads by more than 0.00.
    - Split each day's visitors evenly, and give A the odd one.
    - If there's no winner after day 1, keep page A.
    This rule usually fails to crown the better page. More days or visitors would help.
    Don't rely on this threshold: identical pages too seldom differed to tune one.
    So few gifts are expected that splitting visitors in turn or at random can go over the limit.
    """
  expect_report(options, printed)
}
