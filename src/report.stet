// Words a study's findings for the staff.
import unicode { Align }
import ./calendar { usual }
import ./pages { Page, Percent, hundred_percent }
import ./policy { Rule }
import ./standings { Score }
import ./study { Finding, Plan }
import ./tuning
import ./warnings { Warning }

fn percent(rate: Percent) -> Text { "{rate.text().without_trailing_zeros()}%" }

fn share_of_trials(count: Size, plan: Plan) -> Text {
  "{(100.0 * F64(count) / F64(plan.trials)).to_fixed(2)}%"
}

fn average_days(finding: Finding, plan: Plan) -> Text {
  (F64(finding.performance.days) / F64(plan.trials)).to_fixed(1)
}

fn average_loss(stake: i128, plan: Plan) -> Text {
  if plan.setup.calendar is not none {
    return plan.pages.loss(stake, usual * plan.trials).text().with_commas()
  }

  // Reports with no calendar have always used floats, and a command's report has to stay the same
  // in later versions. The exact way could round a half, or a huge loss's last digits, differently.
  (F64(stake / usual) / F64(plan.trials) * plan.pages.gap()).to_fixed(0).with_commas()
}

fn standard_errors(score: Score) -> Text {
  claim result == "{score / 100}.{score / 10 % 10}{score % 10}"

  "{score / 100}.{(score % 100).zero_pad(2)}"
}

fn page_line(name: Str, page: Page) -> Text {
  gift = page.gifts.average().to_fixed(2).with_commas()
  worth = page.worth().to_fixed(4).with_commas()
  "Page {name}: {percent(page.rate)} give, {gift} on average, which is {worth} a visitor."
}

fn introduction(plan: Plan) -> List<Text> {
  var lines: List<Text> = [
    page_line("A", plan.pages.a),
    page_line("B", plan.pages.b),
    match plan.pages.better() {
      some(:a) => "Page A raises more."
      some(:b) => "Page B raises more."
      none => "The pages raise the same, so any winner is wrong."
    },
    "{plan.setup.visitors.with_commas()} visitors a day, for up to {plan.setup.days.with_noun("day", "days")} of a {plan.horizon}-day campaign.",
  ]

  if plan.setup.calendar is some(given) {
    visitors = plan.setup.count_visitors(plan.horizon).with_commas()
    lines.push(
      "The {given.days.size}-day calendar scales those figures and repeats, so the campaign has {visitors} visitors."
    )
  }

  lines.push(
    "Trials per rule: {plan.trials.with_commas()} to tune it, and as many again to check it and to compare it."
  )
  lines
}

const headings: List<List<Text>> = [
  ["", "", "", "", "False if", "False", "Right", "Wrong", "", "Lost while", "Lost"],
  [
    "Looks", "Traffic", "Gifts", "Threshold", "untuned", "winners", "winners", "winners", "Days",
    "learning", "in all",
  ],
]

fn row(finding: Finding, plan: Plan, is_best: Bool) -> List<Text> {
  performance = finding.performance
  var cells: List<Text> = [
    finding.rule.looks.name,
    finding.rule.traffic.name,
    finding.rule.counting.name,
    standard_errors(finding.threshold),
    share_of_trials(finding.untuned_false_winners, plan),
    share_of_trials(finding.false_winners, plan),
    share_of_trials(performance.right_winners, plan),
    share_of_trials(performance.wrong_winners, plan),
    average_days(finding, plan),
    average_loss(performance.stake_lost_while_learning, plan),
    average_loss(performance.stake_lost_in_all, plan),
  ]

  if is_best { cells.push("best") }
  if not finding.is_safe(plan.trials, plan.limit) { cells.push("unsafe") }
  cells
}

fn comparison(findings: [Finding], best: Finding?, plan: Plan) -> Text {
  ranked = findings.sorted_by(each => each.rank())
  var alignments = List.filled(3, Align.left)
  alignments.grow_by(8, :right)
  unicode.format_table(headings + ranked.map(each => row(each, plan, each == best)), alignments)
}

fn key(plan: Plan) -> List<Text> {
  textbook = standard_errors(tuning.textbook_threshold(plan.limit))
  [
    "False winners are on identical pages, where the limit is {percent(plan.limit)}. Untuned means a threshold of {textbook}.",
    "The later columns are on your pages. Losses are against showing the better page all along.",
  ]
}

// The step that tells staff when to stop.
spec fn gives_threshold(step: [u8], rule: Rule, threshold: Score, plan: Plan) -> Bool {
  bar = "{threshold / 100}.{threshold / 10 % 10}{threshold % 10}"
  step
    == if rule.looks is :cautious {
      "Crown a page as soon as it leads by more than {bar} x sqrt({plan.setup.days} / days so far)."
    } else {
      "Crown a page if it leads by more than {bar}."
    }
}

// With a variance for each page, as calculators have, a shifting rule goes far over the limit.
const overall_lead: List<Text> = [
  "Work out B's lead over A in money per visitor, in standard errors.",
  "A standard error is s x sqrt(1 / visitors on A + 1 / visitors on B), with one s for both pages.",
]

const lead_within_days: List<Text> = [
  "A day's surplus is B's money - both pages' money x B's share of the visitors, all for that day.",
  "A day's weight is its visitors on A x its visitors on B / its visitors on both.",
  "B's lead is the sum of the surpluses / (s x sqrt(the sum of the weights)), with one s for both pages.",
]

// These round as `policy.split` does. With few gifts, any other way can go over the limit.
const even_split: List<Text> = ["Split each day's visitors evenly, and give A the odd one."]

const shifting_split: List<Text> = [
  "Start with an even split. After a look, give B (50 + 20 x its lead)%, from 10% to 90%.",
  "Round that to the nearest percent. Each day, round B's visitors down, but give it at least one.",
]

fn instructions(rule: Rule, threshold: Score, plan: Plan) -> List<Text> {
  // A step gives the threshold, and no other step says when to crown a page.
  claim result.any(step => gives_threshold(step, rule, threshold, plan))
  claim result.count(step => step.starts_with("Crown")) == 1

  last_day = plan.setup.days
  var steps = List<Text>()
  steps.push(match rule.looks {
    :once => "Don't look at the results until day {last_day} is over."
    :weekly => "Look at the results after every seventh day, and after day {last_day}."
    :daily | :cautious => "Look at the results after each day."
  })

  steps.extend(if plan.setup.calendar is none { overall_lead } else { lead_within_days })
  steps.push(
    "s is the standard deviation of what all visitors so far gave, counting 0 for those who didn't."
  )
  if rule.counting is :capped {
    steps.push("In those sums, count any larger gift as {plan.setup.cap.text().with_commas()}.")
  }

  bar = standard_errors(threshold)
  steps.push(
    if rule.looks is :cautious {
      "Crown a page as soon as it leads by more than {bar} x sqrt({last_day} / days so far)."
    } else {
      "Crown a page if it leads by more than {bar}."
    }
  )

  steps.extend(if rule.traffic is :even { even_split } else { shifting_split })

  steps.push("If there's no winner after day {last_day}, keep page A.")
  steps
}

fn advice(chosen: Finding, plan: Plan) -> List<Text> {
  claim result.first()
    == "Recommended: {chosen.rule.looks.name}, {chosen.rule.traffic.name}, {chosen.rule.counting.name}."
  claim every at, step in instructions(chosen.rule, chosen.threshold, plan) {
    result.get(at + 1) == "- {step}"
  }

  // Staff are never told to look early, on days that were taken to be alike, without a warning.
  claim if chosen.rule.looks is not :once and plan.setup.calendar is none {
    result.any(line => line.ends_with("give a --calendar."))
  }

  // Whatever the rule, the last line warns of few gifts just when either page would expect under 30
  // from all the experiment's visitors. A stake is in hundredths of a visitor.
  spec stake = plan.setup.stake_by(plan.setup.days)
  claim (result.last() == Warning.few_gifts.words)
    == (stake * plan.pages.a.rate.units < 30 * 100 * hundred_percent
      or stake * plan.pages.b.rate.units < 30 * 100 * hundred_percent)

  Rule { looks, traffic, counting } = chosen.rule
  heading: List<Text> = ["Recommended: {looks.name}, {traffic.name}, {counting.name}."]
  steps = instructions(chosen.rule, chosen.threshold, plan).map(step => "- {step}")
  heading + steps + warnings.due(chosen, plan).map(warning => "{warning.words}")
}

fn no_advice(plan: Plan) -> List<Text> {
  [
    "No rule is recommended, since none was shown to stay under the {percent(plan.limit)} limit.",
    "If false winners are under it or near it, try more --trials. If wrong winners are over it, try more --days.",
  ]
}

fn passed_over(preferred: Rule, plan: Plan) -> Text {
  "The rule that you prefer ({preferred}) wasn't shown to stay under the {percent(plan.limit)} limit.\nThe safe rule that loses least is recommended instead.\n"
}

// The introduction, the table and its key, which no preference changes.
fn figures(plan: Plan, findings: [Finding]) -> Text {
  best = study.find_best(findings, plan.trials, plan.limit)
  paragraphs: List<Text> = [
    introduction(plan).join("\n"),
    comparison(findings, best, plan).trim_end(),
    key(plan).join("\n"),
  ]

  paragraphs.join("\n\n") + "\n\n"
}

pub fn text(plan: Plan, findings: [Finding], preferred: Rule? = none) -> Text {
  // It begins the same way whatever staff prefer.
  claim result.starts_with(figures(plan, findings))

  // It ends with the advice for the finding that was chosen, and has no other.
  spec chosen = study.recommend(findings, preferred, plan.trials, plan.limit)
  claim before advice(advised, _) { advised == chosen }
  claim if chosen is some(finding) {
    result.ends_with(advice(finding, plan).join("\n") + "\n")
  } else {
    result.ends_with(no_advice(plan).join("\n") + "\n")
  }

  var report = figures(plan, findings)
  recommended = study.recommend(findings, preferred, plan.trials, plan.limit)
    else return report + no_advice(plan).join("\n") + "\n"
  if preferred is some(rule) {
    meant = study.rule_meant(rule, findings)
    if recommended.rule != meant { report.add(passed_over(meant, plan)) }
  }

  report + advice(recommended, plan).join("\n") + "\n"
}
