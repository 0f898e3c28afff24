// A check's outcomes are the new parser's, and a parser is the same against its own reports.
import ../checks { Check }
import ../join_rules { contents, followed_by, has_tidy_slacks, slacks_of }
import ../judging { PairOutcome }
import ../parses { Parse }
import ../recovery { Options, check, grade, join }
import ../reports { Pair, Report }
import ../rules { has_true_singles, leads_to, pair_leads_to }
import ./joins { one_in_turn, runs_add_up }

// Whatever report `grade` gives, every new outcome in a check against it is true of the new parser.
pub proof fn outcomes_are_the_new_parsers(
  inputs: [List<Int>],
  options: Options,
  insertions: [Int]?,
  old_parse: fn([Int]) -> Parse,
  new_parse: fn([Int]) -> Parse,
) {
  claim if grade(inputs, options, insertions, old_parse) returns baseline
      and check(baseline, new_parse) returns checked {
    (every each in checked.mistakes {
      leads_to(each.mistake, each.after, inputs[each.input], new_parse)
    })
      and every each in checked.pairs {
        pair_leads_to(each.pair, each.after, inputs[each.pair.input], options.pair_slack, new_parse)
      }
  }
}

// A parser is the same in everything against any report that's its own. The laws below say which
// those are: each that `grade` gives, whatever its options, and any join of them.
pub proof fn any_own_report_is_the_same(baseline: Report<Int>, parse: fn([Int]) -> Parse) {
  require is_own(baseline, parse)

  claim if check(baseline, parse) returns checked { is_all_the_same(checked) }
}

spec fn is_all_the_same(checked: Check<Int>) -> Bool {
  (every each in checked.mistakes { each.before == each.after and each.class() == :same })
    and every each in checked.pairs { each.before == each.after and each.class() == :same }
}

// Whether a report has just what the parser gives, with each input's pairs judged by its own slack.
spec fn is_own(report: Report<Int>, parse: fn([Int]) -> Parse) -> Bool {
  has_true_singles(report, parse)
    and (every trial in report.pairs {
      is_own_pair(trial.pair, :hidden(trial.hidden), report, parse)
    })
    and every pair in report.accepted_pairs { is_own_pair(pair, :accepted, report, parse) }
}

spec fn is_own_pair(
  pair: Pair<Int>,
  outcome: PairOutcome,
  report: Report<Int>,
  parse: fn([Int]) -> Parse,
) -> Bool {
  pair.input < report.inputs.size
    and pair_leads_to(pair, outcome, report.inputs[pair.input], report.slack_of(pair.input), parse)
}

pub proof fn a_graded_report_is_own(
  inputs: [List<Int>],
  options: Options,
  insertions: [Int]?,
  parse: fn([Int]) -> Parse,
) {
  claim if grade(inputs, options, insertions, parse) returns report {
    is_own(report, parse) and has_tidy_slacks(report)
  }
}

// This is the usual case of the two laws above. It's stated in terms of just the public calls, so
// it would still hold the package to its word if `is_own` were wrong.
pub proof fn own_baseline_is_the_same(
  inputs: [List<Int>],
  options: Options,
  insertions: [Int]?,
  parse: fn([Int]) -> Parse,
) {
  claim if grade(inputs, options, insertions, parse) returns baseline
      and check(baseline, parse) returns checked {
    is_all_the_same(checked)
  }

  // A graded report is the parser's own, so the general law covers it.
  if grade(inputs, options, insertions, parse) returns baseline {
    a_graded_report_is_own(inputs, options, insertions, parse)
    any_own_report_is_the_same(baseline, parse)
  }
}

// Joining two at a time is enough, since stages make no difference.
pub proof fn a_join_stays_own(first: Report<Int>, second: Report<Int>, parse: fn([Int]) -> Parse) {
  require is_own(first, parse), is_own(second, parse)

  claim if join([first, second]) returns whole { is_own(whole, parse) }

  one_in_turn(first)
  one_in_turn(second)
  runs_add_up([first], [second])
  if join([first, second]) returns whole {
    prove identical(contents(whole), followed_by(contents(first), contents(second)))
    prove slacks_of(whole) == slacks_of(first) + slacks_of(second)

    prove every at, trial in whole.pairs {
      is_own_pair(trial.pair, :hidden(trial.hidden), whole, parse)
    } by {
      if at < first.pairs.size {
        stays_own(first.pairs[at].pair, trial.pair, :hidden(trial.hidden), first, whole, parse)
      } else {
        stays_own(
          second.pairs[at - first.pairs.size].pair,
          trial.pair,
          :hidden(trial.hidden),
          second,
          whole,
          parse,
        )
      }
    }

    prove every at, pair in whole.accepted_pairs { is_own_pair(pair, :accepted, whole, parse) } by {
      if at < first.accepted_pairs.size {
        stays_own(first.accepted_pairs[at], pair, :accepted, first, whole, parse)
      } else {
        stays_own(
          second.accepted_pairs[at - first.accepted_pairs.size],
          pair,
          :accepted,
          second,
          whole,
          parse,
        )
      }
    }
  }
}

// A pair's outcome depends on its input's tokens and slack, and not on their number.
proof fn stays_own(
  was: Pair<Int>,
  now: Pair<Int>,
  outcome: PairOutcome,
  report: Report<Int>,
  whole: Report<Int>,
  parse: fn([Int]) -> Parse,
) {
  require is_own_pair(was, outcome, report, parse), now.first == was.first, now.second == was.second
  require now.input < whole.inputs.size, whole.inputs[now.input] == report.inputs[was.input]
  require slacks_of(whole)[now.input] == slacks_of(report)[was.input]

  claim is_own_pair(now, outcome, whole, parse)
}
