import cli
import io
import ./calendar { Calendar, Stretches }
import ./pages { Gifts, Page, Pair, Rate, WrittenAmount }
import ./policy { Days, Rule, Visitors }
import ./report
import ./setup { Setup }
import ./study { Horizon, Plan }
import ./tuning { Limit, Trials }

// Rehearses an experiment on two donation pages, to show which rules for peeking, shifting traffic
// and stopping raise the most without crowning false winners.
data Options {
  visitors: Visitors,  // visitors a day, on both pages together
  rate_a: Rate,  // percentage of visitors who give on A, the current page
  rate_b: Rate,  // percentage who would give on B, the new page
  gifts: Gifts,  // gift sizes and how many of each, as in 25:600,50:300,5000:2
  gifts_b: Gifts?,  // B's gift sizes, if they differ
  days: Days = 42,  // the longest that the experiment may run
  horizon: Horizon = 365,  // days in the whole campaign, counting the experiment
  calendar: Stretches?,  // busy and quiet days, in percent of the usual, as in 35:100:100,7:200:300
  limit: Limit = 5,  // the false winner limit, as a percentage
  cap: WrittenAmount?,  // the most that capped rules count a gift as, or else the 99th percentile
  // the rule to recommend if it's safe, in the table's words, as in weekly,even,capped
  prefer: Rule?,
  trials: Trials = 20_000,  // experiments in each set of trials
  seed: u64 = 1,            // another seed gives other trials
}
  where days <= horizon, "--horizon can't be shorter than --days",
    calendar?.suit_visitors(visitors) else true,
    "--calendar has to give each day from 2 to 10000000 visitors",
    calendar?.suit_rate(max(rate_a, rate_b)) else true,
    "--calendar can't take either page's rate over 100%"

Options is cli.Cli {
  rate_a as "--rate-a PERCENT",
  rate_b as "--rate-b PERCENT",
  gifts as "--gifts AMOUNT:COUNT,...",
  gifts_b as "--gifts-b AMOUNT:COUNT,...",
  calendar as "--calendar DAYS:VISITORS:GIVING,...",
  limit as "--limit PERCENT",
  cap as "--cap AMOUNT",
  prefer as "--prefer LOOKS,TRAFFIC,GIFTS"
}

fn Options.plan(self) -> Plan {
  a = Page { rate: @rate_a, gifts: @gifts }
  b = Page { rate: @rate_b, gifts: @gifts_b else @gifts }
  cap = @cap?.amount else max(a.gifts.usual_top(), b.gifts.usual_top())
  Plan {
    pages: Pair { a, b },
    setup: Setup {
      visitors: @visitors,
      days: @days,
      cap,
      seed: @seed,
      calendar: @calendar.map(stretches => Calendar(stretches, @visitors)),
    },
    horizon: @horizon,
    trials: @trials,
    limit: @limit,
  }
}

// Each option that takes a list, and what it lists.
const list_options: [(Literal, Literal); 3] = [
  ("--gifts", "gifts"),
  ("--gifts-b", "gifts"),
  ("--calendar", "stretches"),
]

// Only an option's last use counts, so a second list would drop the first. They aren't
// declared as Lists, since `--help` would then say that they can be repeated.
fn refuse_second_lists() {
  for (option, items) in list_options {
    if Env.args().count(arg => arg.cut('=').0 == option) > 1 {
      fail cli.invalid(
        "rehearse",
        "{option} can only be given once, so put its {items} in one list",
      )
    }
  }
}

fn main() -> u8 {
  // The report is of the findings for the plan that staff entered, and goes by their preference.
  claim before study.assess_rules(assessed) {
    any cli.read<Options>(_, _, _, _, _) returned entered { assessed == entered.plan() }
  }

  claim before io.write_stdout(printed) {
    last study.assess_rules(assessed) returned findings
      and any cli.read<Options>(_, _, _, _, _) returned entered {
        printed == report.text(assessed, findings, entered.prefer).bytes
      }
  }

  options = cli.read<Options>("rehearse") catch e { return cli.report(e) }
  refuse_second_lists() catch e { return cli.report(e) }
  plan = options.plan()
  io.write_stdout(report.text(plan, study.assess_rules(plan), options.prefer)) catch e {
    return io.report(1, "rehearse: the report is incomplete: {e}")
  }

  0
}
