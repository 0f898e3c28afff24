// Grades how well a parser recovers from mistakes, by planting them in valid inputs.
//
// This is all that a caller imports: the types, and then `grade`, `inspect`, `join`,
// `read_baseline` and `check`.

pub module

import json { Json }
import ./baselines
import ./checking
import ./checks
import ./classing
import ./grading
import ./joining
import ./judging { default_slack }
import ./mistakes { site_of }
import ./pairing
import ./parses
import ./ranking
import ./reports
import ./rules { always_answers, are_valid, is_true_check, is_true_report, is_valid }
import ./scoring { lost_nodes, measure }
import ./subjects { subject_of }

pub type Score = scoring.Score

// What a parser returns.
pub type Parse = parses.Parse
pub type Diagnostic = parses.Diagnostic
pub type Node = parses.Node

// What is planted.
pub type Kind = mistakes.Kind
pub type Mistake<Token: Owned> = mistakes.Mistake<Token>

// What is found.
pub type Report<Token: Owned> = reports.Report<Token>
pub type Trial<Token: Owned> = reports.Trial<Token>
pub type Accepted<Token: Owned> = reports.Accepted<Token>
pub type Recovery = scoring.Recovery
pub type Summary = ranking.Summary
pub type Standing<Token: Owned> = ranking.Standing<Token>
pub type Pair<Token: Owned> = reports.Pair<Token>
pub type PairTrial<Token: Owned> = reports.PairTrial<Token>
pub type Hidden = judging.Hidden

// What has changed since a baseline.
pub type Check<Token: Owned> = checks.Check<Token>
pub type CheckedMistake<Token: Owned> = checks.CheckedMistake<Token>
pub type CheckedPair<Token: Owned> = checks.CheckedPair<Token>
pub type Evidence = checks.Evidence
pub type Scores = checks.Scores
pub type Class = classing.Class
pub type PairOutcome = judging.PairOutcome

// What is refused.
pub type Problem<Token: Owned> = subjects.Problem<Token>
pub type InvalidInput = subjects.InvalidInput
pub type BadPosition<Token: Owned> = subjects.BadPosition<Token>
pub type Stray = parses.Stray
pub type BadBaseline = baselines.BadBaseline

pub data Options {
  // Plants a sample of this size from each kind of mistake in each input, and not all of them.
  mistakes_per_kind: Size? = none,
  // How many of each input's distant pairs to plant, or none for all of them.
  pairs_per_input: Size? = 500,
  // The fewest tokens between the two mistakes of a pair.
  pair_gap: Gap = 8,
  // How many tokens a complaint may be from a mistake in a pair, or from where that mistake's
  // complaint landed alone, and still count for it.
  pair_slack: Size = default_slack,
  seed: Int = 0,
}

pub type Gap = pairing.Gap

// Plants mistakes in each of the inputs, and measures what `parse` makes of them. The parser has to
// accept each input as it is, and give the same answer whenever it gets the same tokens.
// `insertions` has the tokens to insert, which by default are all that appear in the inputs.
pub fn grade<Token: Owned + Copy + Key, E>(
  inputs: [List<Token>],
  options: Options = Options {},
  insertions: [Token]? = none,
  parse: fn([Token]) -> Parse fails E,
) -> Report<Token> fails E | Problem<Token> {
  // The report is true of the parser, and nothing is refused needlessly.
  claim if succeeds { is_true_report(result, inputs, options, insertions, parse) }
  claim if always_answers(parse) and are_valid(inputs, parse) { succeeds }

  grading.graded(inputs, options, insertions, parse)
}

// A closer look at one mistake.
pub data Inspection {
  parsed: Parse,        // As the parser returned it, with positions in the broken input.
  recovery: Recovery?,  // This is none if the edit was accepted, and then nothing is lost.
  lost: List<Node>,     // With positions in the original.
}

// Plants one mistake, such as the worst in a report, and names the nodes that it cost.
pub fn inspect<Token: Owned + Copy, E>(
  tokens: [Token],
  mistake: Mistake<Token>,
  parse: fn([Token]) -> Parse fails E,
) -> Inspection fails E | Problem<Token> {
  require mistake.fits(tokens.size)

  claim if succeeds {
    is_valid(tokens, parse) and result.parsed == parse(mistake.apply(tokens))
  }

  claim if succeeds {
    result.recovery == measure(parse(tokens).nodes, site_of(mistake, tokens.size), result.parsed)
      and result.lost.size == (result.recovery?.lost_nodes else 0)
  }

  claim if succeeds and result.recovery is not none {
    result.lost
      == lost_nodes(parse(tokens).nodes, site_of(mistake, tokens.size), result.parsed.nodes)
  }

  claim if always_answers(parse) and is_valid(tokens, parse) { succeeds }

  subject = subject_of(0, tokens, parse)
  site = site_of(mistake, tokens.size)
  parsed = subject.parse_broken([mistake], parse)
  recovery = measure(subject.nodes, site, parsed)
  lost: List<Node> = if recovery is none {
    []
  } else {
    lost_nodes(subject.nodes, site, parsed.nodes)
  }

  Inspection { parsed, recovery, lost }
}

// Makes one report of several, with their inputs in turn and numbered from 0 throughout. Each input
// keeps the slack that its pairs were judged with.
pub fn join<Token: Owned + Copy>(reports: [Report<Token>]) -> Report<Token> {
  joining.joined(reports)
}

// Reads back the report that `to_baseline` wrote.
pub fn read_baseline<Token: Owned + Copy + Key + Json>(text: Str) -> Report<Token>
    fails BadBaseline {
  baselines.report_from<Token>(text)
}

// Plants the baseline's mistakes and pairs again, and compares what `parse` makes of each with what
// the baseline says. The baseline is a report from `read_baseline`, `grade` or `join`.
pub fn check<Token: Owned + Copy + Key, E>(
  baseline: Report<Token>,
  parse: fn([Token]) -> Parse fails E,
) -> Check<Token> fails E | Problem<Token> {
  // The check is true of the baseline and the parser, and nothing is refused needlessly.
  claim if succeeds { is_true_check(result, baseline, parse) }
  claim if always_answers(parse) and are_valid(baseline.inputs, parse) { succeeds }

  checking.checked(baseline, parse)
}
