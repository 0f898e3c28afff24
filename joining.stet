// Joins reports that were graded separately.
import ./join_rules { contents, first_chosen_slack, followed_by, has_tidy_slacks, in_turn }
import ./join_rules { is_well_numbered, slacks_of }
import ./judging { default_slack }
import ./reports { Accepted, Pair, PairTrial, Report, Trial }

pub fn joined<Token: Owned + Copy>(reports: [Report<Token>]) -> Report<Token> {
  claim identical(contents(result), in_turn(reports))
  claim slacks_of(result) == reports.flat_map(report => slacks_of(report))
  claim every report in reports { is_well_numbered(contents(report)) }
  claim has_tidy_slacks(result)
  claim if result.inputs.is_empty() { result.pair_slack == first_chosen_slack(reports) }

  var whole = Report<Token> { inputs: [] }, slacks = List<Size>()
  for done, report in reports {
    // So far, the whole has what's in the reports that are done, in turn.
    invariant identical(contents(whole), in_turn(reports[..done]))
    invariant slacks == reports[..done].flat_map(each => slacks_of(each))
    invariant slacks.size == whole.inputs.size

    append(edit whole, report)
    slacks += slacks_in(report)
  }

  pair_slack = slacks.first() else slack_without_inputs(reports)
  input_slacks: List<Size> = if slacks.all(slack => slack == pair_slack) { [] } else { slacks }
  Report { ..whole, pair_slack, input_slacks }
}

fn slacks_in<Token: Owned>(report: Report<Token>) -> List<Size> {
  claim result == slacks_of(report)

  List.filled_by(report.inputs.size, input => report.slack_of(input))
}

// No pair was judged with this slack, but joining one report has to give that report. The default
// is passed over because it's what joining none gives, which mustn't change a later join.
fn slack_without_inputs<Token: Owned>(reports: [Report<Token>]) -> Size {
  claim result == first_chosen_slack(reports)

  reports.first_where(report => report.pair_slack != default_slack)?.pair_slack else default_slack
}

// Adds the report's inputs after the whole's, with all that was planted in them.
fn append<Token: Owned + Copy>(edit whole: Report<Token>, report: Report<Token>) {
  claim identical(contents(whole), followed_by(contents(old whole), contents(report)))
  claim is_well_numbered(contents(report))

  numbers = Numbers { start: whole.inputs.size, count: report.inputs.size }
  whole.inputs.extend(report.inputs)
  whole.trials += report.trials.map(each => Trial { ..each, input: numbers.of_input(each.input) })
  whole.accepted += report.accepted.map(each => Accepted {
    ..each,
    input: numbers.of_input(each.input),
  })

  whole.pairs += report.pairs.map(each => PairTrial { ..each, pair: numbers.applied_to(each.pair) })
  whole.accepted_pairs += report.accepted_pairs.map(pair => numbers.applied_to(pair))
}

// The new numbers that one report's inputs get.
data Numbers { start: Size, count: Size }

fn Numbers.of_input(self, input: Size) -> Size {
  require input < @count  // Any other would be given the next report's tokens.

  @start + input
}

fn Numbers.applied_to<Token: Owned + Copy>(self, pair: Pair<Token>) -> Pair<Token> {
  Pair { ..pair, input: @of_input(pair.input) }
}
