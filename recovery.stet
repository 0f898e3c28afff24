// Grades how well a parser recovers from mistakes, by planting them in valid inputs.

pub module

import json { Json }
import random { Rng }
import ./baselines
import ./checks { evidence_from, pairs_in, singles_in }
import ./classing { mistake_class }
import ./joining
import ./judging { default_slack }
import ./mistakes { site_of }
import ./pair_trials { outcome_of }
import ./pairing { choose_pairs }
import ./parses
import ./planting { choose_mistakes, is_worth_planting, tokens_to_insert }
import ./ranking
import ./reports { record_mistake }
import ./rules { adds_singles, always_answers, are_distant, covers, covers_pairs }
import ./rules { has_true_pairs, has_true_singles, is_pair_reported, is_reported }
import ./rules { is_subject, is_valid, leads_to }
import ./rules { could_plant, has_true_outcomes, has_true_recoveries, mirrors }
import ./scoring { lost_nodes, measure }
import ./subjects { Subject, subject_of }

pub type Score = scoring.Score

// What a parser returns.
pub type Parse = parses.Parse
pub type Diagnostic = parses.Diagnostic
pub type Node = parses.Node

// What is planted.
pub type Kind = mistakes.Kind
pub type Mistake<Token: Owned> = mistakes.Mistake<Token>

// What is found.
pub type Report<Token: Owned> = reports.Report<Token>
pub type Trial<Token: Owned> = reports.Trial<Token>
pub type Accepted<Token: Owned> = reports.Accepted<Token>
pub type Recovery = scoring.Recovery
pub type Summary = ranking.Summary
pub type Standing<Token: Owned> = ranking.Standing<Token>
pub type Pair<Token: Owned> = reports.Pair<Token>
pub type PairTrial<Token: Owned> = reports.PairTrial<Token>
pub type Hidden = judging.Hidden

// What has changed since a baseline.
pub type Check<Token: Owned> = checks.Check<Token>
pub type CheckedMistake<Token: Owned> = checks.CheckedMistake<Token>
pub type CheckedPair<Token: Owned> = checks.CheckedPair<Token>
pub type Evidence = checks.Evidence
pub type Scores = checks.Scores
pub type Class = classing.Class
pub type PairOutcome = judging.PairOutcome

// What is refused.
pub type Problem<Token: Owned> = subjects.Problem<Token>
pub type InvalidInput = subjects.InvalidInput
pub type BadPosition<Token: Owned> = subjects.BadPosition<Token>
pub type Stray = parses.Stray
pub type BadBaseline = baselines.BadBaseline

pub data Options {
  // Plants a sample of this size from each kind of mistake in each input, and not all of them.
  mistakes_per_kind: Size? = none,
  // How many of each input's distant pairs to plant, or none for all of them.
  pairs_per_input: Size? = 500,
  // The fewest tokens between the two mistakes of a pair.
  pair_gap: Gap = 8,
  // How many tokens a complaint may be from a mistake in a pair, or from where that mistake's
  // complaint landed alone, and still count for it.
  pair_slack: Size = default_slack,
  seed: Int = 0,
}

pub type Gap = pairing.Gap

// Plants mistakes in each of the inputs, and measures what `parse` makes of them. The parser has to
// accept each input as it is, and give the same answer whenever it gets the same tokens.
// `insertions` has the tokens to insert, which by default are all that appear in the inputs.
pub fn grade<Token: Owned + Copy + Key, E>(
  inputs: [List<Token>],
  options: Options = Options {},
  insertions: [Token]? = none,
  parse: fn([Token]) -> Parse fails E,
) -> Report<Token> fails E | Problem<Token> {
  // A report is of valid inputs, and all that it lists is true of the parser.
  claim if succeeds {
    identical(result.inputs, inputs) and every tokens in inputs { is_valid(tokens, parse) }
  }

  claim if succeeds {
    result.pair_slack == options.pair_slack and result.input_slacks.is_empty()
  }

  claim if succeeds {
    has_true_singles(result, parse) and has_true_pairs(result, options, parse)
  }

  // No mistake is left out unless the caller asked for a sample, and nothing is refused needlessly.
  claim if succeeds and options.mistakes_per_kind is none {
    covers(result, inputs.size, tokens_to_insert(inputs, insertions))
  }

  claim if succeeds and options.pairs_per_input is none {
    covers_pairs(result, inputs.size, options.pair_gap)
  }

  claim if always_answers(parse) and (every tokens in inputs { is_valid(tokens, parse) }) {
    succeeds
  }

  checked = subjects_of(inputs, parse)
  alphabet = tokens_to_insert(inputs, insertions)
  var report = Report<Token> { inputs, pair_slack: options.pair_slack }
  for done, subject in checked {
    // The report is true so far, and has all the mistakes of the inputs that are done.
    invariant has_true_singles(report, parse) and has_true_pairs(report, options, parse)
    invariant if options.mistakes_per_kind is none { covers(report, done, alphabet) }

    // It has all their pairs too, and no trials of any other input.
    invariant every trial in report.trials { trial.input < done }
    invariant if options.pairs_per_input is none { covers_pairs(report, done, options.pair_gap) }

    var rng = random.stream(options.seed, subject.input)
    earlier_trials = report.trials.size
    chosen = choose_mistakes(subject.tokens, alphabet, options.mistakes_per_kind, edit rng)
    grade_singles(edit report, subject, chosen, parse)
    prove every at, trial in report.trials { (at >= earlier_trials) == (trial.input == done) }
    grade_pairs(edit report, subject, earlier_trials, options, edit rng, parse)
  }

  report
}

// Every input is checked first, so that a bad one is reported before the long work begins.
fn subjects_of<Token: Owned + Copy, E>(
  inputs: [List<Token>],
  parse: fn([Token]) -> Parse fails E,
) -> List<Subject<Token>> fails E | Problem<Token> {
  claim if succeeds {
    result.size == inputs.size
      and (every at, each in result { each.input == at and is_subject(each, inputs, parse) })
      and every tokens in inputs { is_valid(tokens, parse) }
  }

  claim if (every tokens in inputs { is_valid(tokens, parse) }) { succeeds }

  var checked = List<Subject<Token>>()
  for input, tokens in inputs {
    invariant checked.size == input
    invariant every at, each in checked { each.input == at and is_subject(each, inputs, parse) }

    checked.push(subject_of(input, tokens, parse))
  }

  checked
}

// The claims here and on grade_pairs have conditions in place of a `proved require`. An importer
// would have to prove that too, which it can't if its parser edits anything, even a counter.
fn grade_singles<Token: Owned + Copy + Equal, E>(
  edit report: Report<Token>,
  subject: Subject<Token>,
  chosen: [Mistake<Token>],
  parse: fn([Token]) -> Parse fails E,
) fails E | Problem<Token> {
  spec before = old report
  spec is_ready = is_subject(subject, before.inputs, parse)
    and has_true_singles(before, parse)
    and every each in chosen {
      each.fits(subject.tokens.size) and is_worth_planting(each, subject.tokens)
    }

  claim adds_singles(before, report, subject.input)
  claim if succeeds {
    every each in chosen { is_reported(report, subject.input, each) }
  }

  claim if succeeds and is_ready { has_true_singles(report, parse) }
  claim if always_answers(parse) { succeeds }

  for mistake in chosen {
    record_mistake(edit report, subject, mistake, subject.parse_broken([mistake], parse))
  }
}

// Pairs up the subject's trials, which are those in the report from first_trial on. An accepted
// edit isn't among them, since it has no complaint to hide.
fn grade_pairs<Token: Owned + Copy + Equal, E>(
  edit report: Report<Token>,
  subject: Subject<Token>,
  first_trial: Size,
  options: Options,
  edit rng: Rng,
  parse: fn([Token]) -> Parse fails E,
) fails E | Problem<Token> {
  spec before = old report
  spec is_ready = is_subject(subject, before.inputs, parse)
    and has_true_singles(before, parse)
    and has_true_pairs(before, options, parse)
    and every at, trial in before.trials { at < first_trial or trial.input == subject.input }

  claim identical(before, Report {
    ..report,
    pairs: before.pairs,
    accepted_pairs: before.accepted_pairs,
  })

  claim if succeeds and is_ready { has_true_pairs(report, options, parse) }
  claim if always_answers(parse) { succeeds }

  // Earlier pairs stay, and without a limit every distant one is added.
  claim before.pairs.is_prefix_of(report.pairs)
    and before.accepted_pairs.is_prefix_of(report.accepted_pairs)
  claim if succeeds and options.pairs_per_input is none {
    every i in first_trial..before.trials.size {
      every j in first_trial..before.trials.size {
        if are_distant(before.trials[i].mistake, before.trials[j].mistake, options.pair_gap) {
          is_pair_reported(
            report,
            subject.input,
            before.trials[i].mistake,
            before.trials[j].mistake,
          )
        }
      }
    }
  }

  trials = report.trials[first_trial..]
  sites = trials.map(trial => site_of(trial.mistake, subject.tokens.size))
  chosen = choose_pairs(sites, options.pair_gap, options.pairs_per_input, edit rng)
  for done, (i, j) in chosen {
    invariant if is_ready { has_true_pairs(report, options, parse) }
    invariant every (one, other) in chosen[..done] {
      is_pair_reported(report, subject.input, trials[one].mistake, trials[other].mistake)
    }

    pair = Pair { input: subject.input, first: trials[i].mistake, second: trials[j].mistake }
    outcome =
      outcome_of(subject, pair, trials[i].recovery, trials[j].recovery, options.pair_slack, parse)
    prove are_distant(pair.first, pair.second, options.pair_gap)
    match outcome {
      :hidden(hidden) => report.pairs.push(PairTrial { pair, hidden })
      :accepted => report.accepted_pairs.push(pair)
      :unpaired => panic("a trial's mistake draws a complaint alone")
    }
  }

  // Distant mistakes have distant sites, so they were chosen.
  prove every i in 0..trials.size {
    every j in 0..trials.size {
      if are_distant(trials[i].mistake, trials[j].mistake, options.pair_gap) {
        sites[j].start - sites[i].end >= options.pair_gap
      }
    }
  }

  prove every i in 0..trials.size {
    every j in 0..trials.size {
      if options.pairs_per_input is none
          and are_distant(trials[i].mistake, trials[j].mistake, options.pair_gap) {
        is_pair_reported(report, subject.input, trials[i].mistake, trials[j].mistake)
      }
    }
  }
}

// A closer look at one mistake.
pub data Inspection {
  parsed: Parse,        // As the parser returned it, with positions in the broken input.
  recovery: Recovery?,  // This is none if the edit was accepted, and then nothing is lost.
  lost: List<Node>,     // With positions in the original.
}

// Plants one mistake, such as the worst in a report, and names the nodes that it cost.
pub fn inspect<Token: Owned + Copy, E>(
  tokens: [Token],
  mistake: Mistake<Token>,
  parse: fn([Token]) -> Parse fails E,
) -> Inspection fails E | Problem<Token> {
  require mistake.fits(tokens.size)

  claim if succeeds {
    is_valid(tokens, parse) and result.parsed == parse(mistake.apply(tokens))
  }

  claim if succeeds {
    result.recovery == measure(parse(tokens).nodes, site_of(mistake, tokens.size), result.parsed)
      and result.lost.size == (result.recovery?.lost_nodes else 0)
  }

  claim if succeeds and result.recovery is not none {
    result.lost
      == lost_nodes(parse(tokens).nodes, site_of(mistake, tokens.size), result.parsed.nodes)
  }

  claim if always_answers(parse) and is_valid(tokens, parse) { succeeds }

  subject = subject_of(0, tokens, parse)
  site = site_of(mistake, tokens.size)
  parsed = subject.parse_broken([mistake], parse)
  recovery = measure(subject.nodes, site, parsed)
  lost: List<Node> = if recovery is none {
    []
  } else {
    lost_nodes(subject.nodes, site, parsed.nodes)
  }

  Inspection { parsed, recovery, lost }
}

// Makes one report of several, with their inputs in turn and numbered from 0 throughout. Each input
// keeps the slack that its pairs were judged with.
pub fn join<Token: Owned + Copy>(reports: [Report<Token>]) -> Report<Token> {
  joining.joined(reports)
}

// Reads back the report that `to_baseline` wrote.
pub fn read_baseline<Token: Owned + Copy + Key + Json>(text: Str) -> Report<Token>
    fails BadBaseline {
  baselines.report_from<Token>(text)
}

// Plants the baseline's mistakes and pairs again, and compares what `parse` makes of each with what
// the baseline says. The baseline is a report from `read_baseline`, `grade` or `join`.
pub fn check<Token: Owned + Copy + Key, E>(
  baseline: Report<Token>,
  parse: fn([Token]) -> Parse fails E,
) -> Check<Token> fails E | Problem<Token> {
  // Each of the baseline's mistakes and pairs is there once, and its new outcome is the parser's.
  claim if succeeds { mirrors(result, baseline) }
  claim if succeeds {
    has_true_recoveries(result.mistakes, baseline.inputs, parse)
      and has_true_outcomes(result.pairs, baseline, parse)
  }

  // It refuses an input that isn't valid, and refuses nothing needlessly.
  claim if succeeds {
    every tokens in baseline.inputs { is_valid(tokens, parse) }
  }

  claim if always_answers(parse) and (every tokens in baseline.inputs { is_valid(tokens, parse) }) {
    succeeds
  }

  valid = subjects_of(baseline.inputs, parse)
  old_singles = singles_in(baseline)
  var singles = List<CheckedMistake<Token>>()
  for done, (input, mistake, before) in old_singles {
    invariant singles.size == done and has_true_recoveries(singles, baseline.inputs, parse)
    invariant every at, each in singles {
      (each.input, each.mistake, each.before) == old_singles[at]
    }

    singles.push(check_mistake(valid[input], mistake, before, parse))
  }

  alone = Map.of(singles, each => ((each.input, each.mistake), each.after))
  old_pairs = pairs_in(baseline)
  var pairs = List<CheckedPair<Token>>()
  for done, (pair, before) in old_pairs {
    invariant pairs.size == done and has_true_outcomes(pairs, baseline, parse)
    invariant every at, each in pairs { (each.pair, each.before) == old_pairs[at] }

    first = alone.get((pair.input, pair.first)) else panic("a pair's mistakes are in its report")
    second = alone.get((pair.input, pair.second)) else panic("a pair's mistakes are in its report")
    after = outcome_of(valid[pair.input], pair, first, second, baseline.slack_of(pair.input), parse)
    pairs.push(CheckedPair { pair, before, after })
  }

  Check { inputs: baseline.inputs, mistakes: singles, pairs }
}

fn check_mistake<Token: Owned + Copy + Equal, E>(
  subject: Subject<Token>,
  mistake: Mistake<Token>,
  before: Recovery?,
  parse: fn([Token]) -> Parse fails E,
) -> CheckedMistake<Token> fails E | Problem<Token> {
  claim if succeeds {
    result.input == subject.input and result.mistake == mistake and result.before == before
  }

  claim if succeeds
      and could_plant(mistake, subject.tokens)
      and parse(subject.tokens) returns whole
      and whole.nodes == subject.nodes {
    leads_to(mistake, result.after, subject.tokens, parse)
  }

  claim if always_answers(parse) { succeeds }

  site = site_of(mistake, subject.tokens.size)
  parsed = subject.parse_broken([mistake], parse)
  after = measure(subject.nodes, site, parsed)
  evidence = if mistake_class(before, after) is :worse | :mixed {
    evidence_from(subject.nodes, site, parsed)
  } else {
    none
  }

  CheckedMistake { input: subject.input, mistake, before, after, evidence }
}
