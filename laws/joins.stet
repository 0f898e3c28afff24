// A join keeps everything in its reports, however they're grouped.
import ../join_rules { Contents, are_below, contents, first_chosen_slack, followed_by }
import ../join_rules { has_tidy_slacks, in_turn, is_well_numbered, shifted, slacks_of }
import ../judging { default_slack }
import ../recovery { join }
import ../reports { Report }

// Each item with the tokens of its input in place of their number.
spec fn on_tokens<Item: Exact>(
  numbered: [(Int, Item)],
  inputs: [List<Int>],
) -> [(List<Int>?, Item)] {
  numbered.map(each => (inputs.get(each.0), each.1))
}

// However the inputs are numbered, a join has each mistake and pair of each report once, in order,
// with the same outcome and on the same tokens, and nothing else.
pub proof fn joining_keeps_everything(reports: [Report<Int>]) {
  claim if join(reports) returns whole { is_made_of(contents(whole), reports) }

  if join(reports) returns whole {
    prove identical(contents(whole), in_turn(reports))
    numbers_follow_tokens(reports)
  }
}

spec fn is_made_of(whole: Contents<Int>, reports: [Report<Int>]) -> Bool {
  whole.inputs == reports.flat_map(each => each.inputs)
    and on_tokens(whole.trials, whole.inputs)
      == reports.flat_map(each => on_tokens(contents(each).trials, each.inputs))
    and on_tokens(whole.accepted, whole.inputs)
      == reports.flat_map(each => on_tokens(contents(each).accepted, each.inputs))
    and on_tokens(whole.pairs, whole.inputs)
      == reports.flat_map(each => on_tokens(contents(each).pairs, each.inputs))
    and on_tokens(whole.accepted_pairs, whole.inputs)
      == reports.flat_map(each => on_tokens(contents(each).accepted_pairs, each.inputs))
}

proof fn numbers_follow_tokens(reports: [Report<Int>]) {
  require every report in reports { is_well_numbered(contents(report)) }

  claim is_well_numbered(in_turn(reports)) and is_made_of(in_turn(reports), reports)

  if reports.last() is some(last) {
    numbers_follow_tokens(reports[..reports.size - 1])
    spec first = in_turn(reports[..reports.size - 1])
    spec second = contents(last)
    shift_keeps_tokens(first.trials, first.inputs, second.trials, second.inputs)
    shift_keeps_tokens(first.accepted, first.inputs, second.accepted, second.inputs)
    shift_keeps_tokens(first.pairs, first.inputs, second.pairs, second.inputs)
    shift_keeps_tokens(first.accepted_pairs, first.inputs, second.accepted_pairs, second.inputs)
  }
}

proof fn shift_keeps_tokens<Item: Exact>(
  first: [(Int, Item)],
  first_inputs: [List<Int>],
  second: [(Int, Item)],
  second_inputs: [List<Int>],
) {
  require are_below(first, first_inputs.size), are_below(second, second_inputs.size)

  spec both = first + shifted(second, first_inputs.size)

  claim are_below(both, first_inputs.size + second_inputs.size)
  claim identical(
    on_tokens(both, first_inputs + second_inputs),
    on_tokens(first, first_inputs) + on_tokens(second, second_inputs),
  )
}

// Joining any run of the reports first makes no difference, even if the run is empty.
pub proof fn stages_make_no_difference(
  reports: [Report<Int>],
  start: Size,
  end: Size,
  stage: Report<Int>,
  staged: [Report<Int>],
) {
  require start <= end <= reports.size
  require join(reports[start..end]) returns _, join(reports[start..end]) == stage
  require staged == reports[..start] + [stage] + reports[end..]

  claim if join(staged) returns in_stages and join(reports) returns at_once { in_stages == at_once }

  spec before = reports[..start]
  spec run = reports[start..end]
  spec after = reports[end..]
  runs_add_up(before, run)
  runs_add_up(before + run, after)
  runs_add_up(before + [stage], after)
  if join(staged) returns in_stages and join(reports) returns at_once {
    prove slacks_of(in_stages) == slacks_of(at_once)
    contents_settle_a_report(in_stages, at_once)
  }
}

// Joining one report gives that report. Any that comes from grading or joining has tidy slacks.
pub proof fn joining_one_gives_it(report: Report<Int>) {
  require has_tidy_slacks(report)

  claim if join([report]) returns whole { whole == report }

  if join([report]) returns whole { contents_settle_a_report(whole, report) }
}

internal proof fn one_in_turn(report: Report<Int>) {
  claim identical(in_turn([report]), contents(report))
  claim first_chosen_slack([report]) == report.pair_slack
}

internal proof fn runs_add_up(first: [Report<Int>], second: [Report<Int>]) {
  claim identical(in_turn(first + second), followed_by(in_turn(first), in_turn(second)))
  claim first_chosen_slack(first + second)
    == if first_chosen_slack(first) == default_slack {
      first_chosen_slack(second)
    } else {
      first_chosen_slack(first)
    }

  if second.last() is some(last) {
    spec earlier = second[..second.size - 1]
    runs_add_up(first, earlier)
    grouping_is_ignored(in_turn(first), in_turn(earlier), contents(last))
  }
}

proof fn grouping_is_ignored(first: Contents<Int>, second: Contents<Int>, third: Contents<Int>) {
  claim identical(
    followed_by(followed_by(first, second), third),
    followed_by(first, followed_by(second, third)),
  )
}

proof fn contents_settle_a_report(one: Report<Int>, other: Report<Int>) {
  require identical(contents(one), contents(other)), slacks_of(one) == slacks_of(other)
  require has_tidy_slacks(one), has_tidy_slacks(other)
  require not one.inputs.is_empty() or one.pair_slack == other.pair_slack

  claim one == other
}
