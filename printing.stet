// Lays a report out for a person to read.
import unicode { Align, format_table, is_default_ignorable, is_printable }
import ./judging { Hidden }
import ./mistakes { Mistake }
import ./ranking { Summary, token_involved }
import ./reports { Report }
import ./scoring { perfect_score }

// How many tokens an excerpt shows on each side of its mistake.
const context = 4

pub fn report_text<Token: Owned + Copy + Key + Shown>(
  report: Report<Token>,
  examples: Size,
) -> Text {
  [
    kinds_section(report),
    worst_section(report, examples),
    pairs_section(report, examples),
    accepted_section(report, examples),
  ]
    .filter(section => not section.is_empty())
    .join("\n")
}

fn kinds_section<Token: Owned + Copy + Key>(report: Report<Token>) -> Text {
  overall = report.summary() else return "No mistake drew a complaint, so there is no score.\n"

  var rows: List<List<Text>> = [
    ["kind", "score", "trials", "perfect", "distance", "false errors", "nodes kept"],
  ]
  for standing in report.ranking() { rows.push(summary_row(standing.kind.name, standing.summary)) }
  rows.push(summary_row("all", overall))

  alignments = [Align.left] + List.filled(6, Align.right)
  "Scores out of {perfect_score}, worst first\n{format_table(rows, alignments)}"
}

fn summary_row(name: Str, summary: Summary) -> List<Text> {
  [
    name,
    "{summary.score}",
    "{summary.trials}",
    "{summary.perfect}",
    summary.mean_distance.to_fixed(2),
    summary.mean_false_errors.to_fixed(2),
    if summary.survival is some(share) { percent(share) } else { "-" },
  ]
}

// A share that's short of the whole is never rounded up to 100%.
fn percent(share: F64) -> Text {
  if 0.999 < share < 1.0 { "99.9%" } else { "{(share * 100.0).to_fixed(1)}%" }
}

fn worst_section<Token: Owned + Copy + Key + Shown>(report: Report<Token>, examples: Size) -> Text {
  flawed = report.ranking_by_token().filter(standing => standing.summary.score < perfect_score)
  if flawed.is_empty() or examples == 0 { return "" }

  var rows: List<List<Text>> = [["mistake", "score", "worst case", "broken input"]]
  for standing in flawed.first_items(examples) {
    worst = standing.worst
    tokens = report.inputs[worst.input]
    rows.push([
      description(worst.mistake, tokens),
      "{standing.summary.score}",
      "input {worst.input} at {worst.mistake.at()}",
      excerpt(worst.mistake, tokens),
    ])
  }

  "Handled worst, by token\n{format_table(rows, [:left, :right])}"
}

fn pairs_section<Token: Owned + Copy + Shown>(report: Report<Token>, examples: Size) -> Text {
  planted = report.pairs.size + report.accepted_pairs.size
  if planted == 0 { return "No distant pairs were planted.\n" }

  var rows = Hidden.all.map(hidden => {
    row: List<Text> = [
      "{hidden.name} hidden",
      "{report.pairs.count(trial => trial.hidden == hidden)}",
    ]
    row
  })

  rows.push(["accepted together", "{report.accepted_pairs.size}"])
  counts = "Distant pairs: {planted}\n{format_table(rows, [:left, :right])}"
  hiding = report.pairs.filter(trial => trial.hidden != :neither)
  counts + listing(hiding, examples, trial => {
    tokens = report.inputs[trial.pair.input]
    [
      "input {trial.pair.input}",
      located(trial.pair.first, tokens),
      located(trial.pair.second, tokens),
      "{trial.hidden.name} hidden",
    ]
  })
}

fn accepted_section<Token: Owned + Copy + Shown>(report: Report<Token>, examples: Size) -> Text {
  heading = "Accepted without complaint, and not scored: {report.accepted.size}\n"
  heading + listing(report.accepted, examples, accepted => {
    tokens = report.inputs[accepted.input]
    ["input {accepted.input}", located(accepted.mistake, tokens), excerpt(accepted.mistake, tokens)]
  })
}

// Shows the first few items, and says how many it left out.
pub fn listing<Item>(items: [Item], examples: Size, row_of: fn(Item) -> List<Text>) -> Text {
  shown = format_table(items.first_items(examples).map(item => row_of(item)), [])
  shown + left_out(items.size, examples)
}

pub fn left_out(count: Size, examples: Size) -> Text {
  if 0 < examples < count { "and {count - examples} more\n" } else { "" }
}

fn description<Token: Owned + Copy + Shown>(mistake: Mistake<Token>, tokens: [Token]) -> Text {
  token = token_involved(mistake, tokens) else return "truncate everything"
  if mistake is :truncate(_) {
    "truncate after {spelling(token)}"
  } else {
    "{mistake.kind().name} {spelling(token)}"
  }
}

pub fn located<Token: Owned + Copy + Shown>(mistake: Mistake<Token>, tokens: [Token]) -> Text {
  "{description(mistake, tokens)} at {mistake.at()}"
}

// The broken input around the mistake, with a mark where it begins.
pub fn excerpt<Token: Owned + Copy + Shown>(mistake: Mistake<Token>, tokens: [Token]) -> Text {
  broken = mistake.apply(tokens)
  before = broken[..mistake.at()].last_items(context).map(token => "{spelling(token)} ").join("")
  after = broken[mistake.at()..].first_items(context).map(token => " {spelling(token)}").join("")
  "{before}»{after}"
}

// Line breaks, spaces and empty marks are tokens in many languages, and a table would show them all
// alike. A space inside a token can be seen as it is.
fn spelling<Token: Shown>(token: Token) -> Text {
  text = "{token}"
  if text.is_empty() { return `\empty` }

  spelled = visible(text)
  if text.starts_with(" ") or text.ends_with(" ") { spelled.replace(" ", `\s`) } else { spelled }
}

pub fn visible(text: Str) -> Text {
  text.char_list().map(character => escaped(character)).join("")
}

fn escaped(character: Char) -> Text {
  match character {
    '\\' => `\\`
    '\n' => `\n`
    '\r' => `\r`
    '\t' => `\t`
    _ if is_printable(character) and not is_default_ignorable(character) => "{character}"
    else => "\\u\{{Int(character).hex(1)}}"
  }
}
