// Plants the mistakes and pairs of each input in turn, and records what the parser makes of them.
import random { Rng }
import ./mistakes { Mistake, site_of }
import ./pair_trials { outcome_of }
import ./pairing { choose_pairs }
import ./parses { Parse }
import ./planting { choose_mistakes, is_worth_planting, tokens_to_insert }
import ./recovery { Options }
import ./reports { Pair, PairTrial, Report, record_mistake }
import ./rules { adds_singles, always_answers, are_distant, are_valid, covers, covers_pairs }
import ./rules { has_true_pairs, has_true_singles, is_pair_reported, is_reported, is_subject }
import ./rules { is_true_report }
import ./subjects { Problem, Subject, subjects_of }

pub fn graded<Token: Owned + Copy + Key, E>(
  inputs: [List<Token>],
  options: Options,
  insertions: [Token]?,
  parse: fn([Token]) -> Parse fails E,
) -> Report<Token> fails E | Problem<Token> {
  claim if succeeds { is_true_report(result, inputs, options, insertions, parse) }
  claim if always_answers(parse) and are_valid(inputs, parse) { succeeds }

  checked = subjects_of(inputs, parse)
  alphabet = tokens_to_insert(inputs, insertions)
  var report = Report<Token> { inputs, pair_slack: options.pair_slack }
  for done, subject in checked {
    // The report is true so far, and has all the mistakes of the inputs that are done.
    invariant has_true_singles(report, parse) and has_true_pairs(report, options, parse)
    invariant if options.mistakes_per_kind is none { covers(report, done, alphabet) }

    // It has all their pairs too, and no trials of any other input.
    invariant every trial in report.trials { trial.input < done }
    invariant if options.pairs_per_input is none { covers_pairs(report, done, options.pair_gap) }

    var rng = random.stream(options.seed, subject.input)
    earlier_trials = report.trials.size
    chosen = choose_mistakes(subject.tokens, alphabet, options.mistakes_per_kind, edit rng)
    grade_singles(edit report, subject, chosen, parse)
    prove every at, trial in report.trials { (at >= earlier_trials) == (trial.input == done) }
    grade_pairs(edit report, subject, earlier_trials, options, edit rng, parse)
  }

  report
}

// The claims here and on grade_pairs have conditions in place of a `proved require`. An importer
// would have to prove that too, which it can't if its parser edits anything, even a counter.
fn grade_singles<Token: Owned + Copy + Equal, E>(
  edit report: Report<Token>,
  subject: Subject<Token>,
  chosen: [Mistake<Token>],
  parse: fn([Token]) -> Parse fails E,
) fails E | Problem<Token> {
  spec before = old report
  spec is_ready = is_subject(subject, before.inputs, parse)
    and has_true_singles(before, parse)
    and every each in chosen {
      each.fits(subject.tokens.size) and is_worth_planting(each, subject.tokens)
    }

  claim adds_singles(before, report, subject.input)
  claim if succeeds {
    every each in chosen { is_reported(report, subject.input, each) }
  }

  claim if succeeds and is_ready { has_true_singles(report, parse) }
  claim if always_answers(parse) { succeeds }

  for mistake in chosen {
    record_mistake(edit report, subject, mistake, subject.parse_broken([mistake], parse))
  }
}

// Pairs up the subject's trials, which are those in the report from first_trial on. An accepted
// edit isn't among them, since it has no complaint to hide.
fn grade_pairs<Token: Owned + Copy + Equal, E>(
  edit report: Report<Token>,
  subject: Subject<Token>,
  first_trial: Size,
  options: Options,
  edit rng: Rng,
  parse: fn([Token]) -> Parse fails E,
) fails E | Problem<Token> {
  spec before = old report
  spec is_ready = is_subject(subject, before.inputs, parse)
    and has_true_singles(before, parse)
    and has_true_pairs(before, options, parse)
    and every at, trial in before.trials { at < first_trial or trial.input == subject.input }

  claim identical(before, Report {
    ..report,
    pairs: before.pairs,
    accepted_pairs: before.accepted_pairs,
  })

  claim if succeeds and is_ready { has_true_pairs(report, options, parse) }
  claim if always_answers(parse) { succeeds }

  // Earlier pairs stay, and without a limit every distant one is added.
  claim before.pairs.is_prefix_of(report.pairs)
    and before.accepted_pairs.is_prefix_of(report.accepted_pairs)
  claim if succeeds and options.pairs_per_input is none {
    every i in first_trial..before.trials.size {
      every j in first_trial..before.trials.size {
        if are_distant(before.trials[i].mistake, before.trials[j].mistake, options.pair_gap) {
          is_pair_reported(
            report,
            subject.input,
            before.trials[i].mistake,
            before.trials[j].mistake,
          )
        }
      }
    }
  }

  trials = report.trials[first_trial..]
  sites = trials.map(trial => site_of(trial.mistake, subject.tokens.size))
  chosen = choose_pairs(sites, options.pair_gap, options.pairs_per_input, edit rng)
  for done, (i, j) in chosen {
    invariant if is_ready { has_true_pairs(report, options, parse) }
    invariant every (one, other) in chosen[..done] {
      is_pair_reported(report, subject.input, trials[one].mistake, trials[other].mistake)
    }

    pair = Pair { input: subject.input, first: trials[i].mistake, second: trials[j].mistake }
    outcome =
      outcome_of(subject, pair, trials[i].recovery, trials[j].recovery, options.pair_slack, parse)
    prove are_distant(pair.first, pair.second, options.pair_gap)

    // It's never unpaired, since a trial's mistake draws a complaint alone.
    if outcome is :hidden(hidden) {
      report.pairs.push(PairTrial { pair, hidden })
    } else {
      report.accepted_pairs.push(pair)
    }
  }

  // Distant mistakes have distant sites, so they were chosen.
  prove every i in 0..trials.size {
    every j in 0..trials.size {
      if are_distant(trials[i].mistake, trials[j].mistake, options.pair_gap) {
        sites[j].start - sites[i].end >= options.pair_gap
      }
    }
  }

  prove every i in 0..trials.size {
    every j in 0..trials.size {
      if options.pairs_per_input is none
          and are_distant(trials[i].mistake, trials[j].mistake, options.pair_gap) {
        is_pair_reported(report, subject.input, trials[i].mistake, trials[j].mistake)
      }
    }
  }
}
