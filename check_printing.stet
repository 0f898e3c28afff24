// Lays a check out for a person to read.
import unicode { format_table }
import ./checks { Check, CheckedMistake, Evidence, Scores }
import ./classing { Class }
import ./judging { PairOutcome }
import ./mistakes { Kind }
import ./printing { excerpt, left_out, listing, located, visible }
import ./scoring { Recovery, perfect_score }
import ./shares { has_lost_its_tree }

pub fn check_text<Token: Owned + Copy + Shown>(check: Check<Token>, examples: Size) -> Text {
  sections: List<Text> = [
    if check.passed() { "The check passed.\n" } else { "The check failed.\n" },
    counts_section(check),
    scores_section(check),
    regressions_section(check, examples),
    edits_section(check, "Newly accepted mistakes", :newly_accepted, examples),
    edits_section(check, "Newly rejected mistakes", :newly_rejected, examples),
    pairs_section(check, "Worse or mixed pairs", [:worse, :mixed], examples),
    pairs_section(check, "Newly accepted pairs", [:newly_accepted], examples),
    pairs_section(check, "Newly rejected pairs", [:newly_rejected], examples),
    pairs_section(check, "Unpaired, as a mistake is now accepted alone", [:unpaired], examples),
  ]

  sections.filter(section => not section.is_empty()).join("\n")
}

fn counts_section<Token: Owned>(check: Check<Token>) -> Text {
  var rows: List<List<Text>> = [["class", "mistakes", "pairs"]]
  for class in Class.all {
    rows.push([
      class.words,
      if class == :unpaired {
        "-"
      } else {
        "{check.mistakes.count(each => each.class() == class)}"
      },
      "{check.pairs.count(each => each.class() == class)}",
    ])
  }

  format_table(rows, [:left, :right, :right])
}

fn scores_section<Token: Owned>(check: Check<Token>) -> Text {
  overall = check.scores()
    else return "No mistake drew a complaint from both versions, so there are no scores.\n"

  var rows: List<List<Text>> = [["kind", "mistakes", "before", "after"]]
  for kind in Kind.all {
    if check.scores(kind) is some(scores) { rows.push(scores_row(kind.name, scores)) }
  }

  rows.push(scores_row("all", overall))
  heading = "Scores out of {perfect_score}, for the mistakes that both versions complain of\n"
  heading + format_table(rows, [:left, :right, :right, :right])
}

fn scores_row(name: Str, scores: Scores) -> List<Text> {
  [name, "{scores.mistakes}", "{scores.before}", "{scores.after}"]
}

fn regressions_section<Token: Owned + Copy + Shown>(check: Check<Token>, examples: Size) -> Text {
  all = check.regressions()
  if all.is_empty() { return "" }

  shown = all.first_items(examples).map(each => regression_text(each, check.inputs[each.input]))
  heading = "Worse or mixed mistakes, largest fall in score first: {all.size}\n"
  heading + shown.join("") + left_out(all.size, examples)
}

fn regression_text<Token: Owned + Copy + Shown>(
  checked: CheckedMistake<Token>,
  tokens: [Token],
) -> Text {
  (some(before), some(after)) =
    (checked.before, checked.after) else panic("both versions complain of a worse or mixed mistake")

  heading = format_table([[Text(checked.class().words)] + mistake_row(checked, tokens)], [])
  rows: List<List<Text>> = [
    ["", "score", "distance", "false errors", "nodes kept"],
    measures_row("before", before),
    measures_row("after", after),
  ]

  var details = format_table(rows, [:left, :right, :right, :right, :right])
  if has_lost_its_tree(before, after) { details += "no node is at stake any more\n" }
  if checked.evidence is some(evidence) { details += evidence_text(evidence) }
  heading + details.lines().map(line => "  {line}\n").join("")
}

// The nodes are counted, since a percentage wouldn't show one more that's lost from a long input.
fn measures_row(version: Str, recovery: Recovery) -> List<Text> {
  [
    version,
    "{recovery.score()}",
    "{recovery.distance}",
    "{recovery.false_errors}",
    "{recovery.kept_nodes} of {recovery.nodes_at_stake()}",
  ]
}

fn evidence_text(evidence: Evidence) -> Text {
  said = evidence.diagnostics.map(each => "says \"{visible(each.message)}\" at {each.at}\n")
  lost =
    evidence.lost.map(node => "loses \"{visible(node.label)}\" from {node.start} to {node.end}\n")
  (said + lost).join("")
}

fn edits_section<Token: Owned + Copy + Shown>(
  check: Check<Token>,
  title: Str,
  class: Class,
  examples: Size,
) -> Text {
  all = check.mistakes.filter(each => each.class() == class)
  if all.is_empty() { return "" }

  "{title}: {all.size}\n"
    + listing(all, examples, each => mistake_row(each, check.inputs[each.input]))
}

fn mistake_row<Token: Owned + Copy + Shown>(
  checked: CheckedMistake<Token>,
  tokens: [Token],
) -> List<Text> {
  ["input {checked.input}", located(checked.mistake, tokens), excerpt(checked.mistake, tokens)]
}

fn pairs_section<Token: Owned + Copy + Shown>(
  check: Check<Token>,
  title: Str,
  classes: [Class],
  examples: Size,
) -> Text {
  all = check.pairs.filter(each => classes.has(each.class()))
  if all.is_empty() { return "" }

  "{title}: {all.size}\n" + listing(all, examples, each => {
    tokens = check.inputs[each.pair.input]
    [
      "input {each.pair.input}",
      located(each.pair.first, tokens),
      located(each.pair.second, tokens),
      "was {outcome_text(each.before)}",
      "now {outcome_text(each.after)}",
    ]
  })
}

fn outcome_text(outcome: PairOutcome) -> Text {
  match outcome {
    :hidden(hidden) => "{hidden.name} hidden"
    :accepted => "accepted together"
    :unpaired => "unpaired"
  }
}
