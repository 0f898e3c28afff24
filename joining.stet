// Joins reports that were graded separately.
import ./pairing { default_slack }
import ./reports { Accepted, Pair, PairTrial, Report, Trial }

pub fn joined<Token: Owned + Copy>(reports: [Report<Token>]) -> Report<Token> {
  slacks = reports.flat_map(report => slacks_in(report))
  pair_slack = slacks.first() else slack_without_inputs(reports)
  input_slacks: List<Size> = if slacks.all(slack => slack == pair_slack) { [] } else { slacks }

  var whole = Report<Token> { inputs: [], pair_slack, input_slacks }
  for report in reports { append(edit whole, report) }
  whole
}

fn slacks_in<Token: Owned>(report: Report<Token>) -> List<Size> {
  List.filled_by(report.inputs.size, input => report.slack_of(input))
}

// No pair was judged with this slack, but joining one report has to give that report. The default
// is passed over because it's what joining none gives, which mustn't change a later join.
fn slack_without_inputs<Token: Owned>(reports: [Report<Token>]) -> Size {
  reports.first_where(report => report.pair_slack != default_slack)?.pair_slack else default_slack
}

// Adds the report's inputs after the whole's, with all that was planted in them.
fn append<Token: Owned + Copy>(edit whole: Report<Token>, report: Report<Token>) {
  // Otherwise something could end up on another report's tokens.
  require names_own_inputs(report)

  start = whole.inputs.size
  whole.inputs.extend(report.inputs)
  whole.trials += report.trials.map(trial => Trial { ..trial, input: start + trial.input })
  whole.accepted += report.accepted.map(each => Accepted { ..each, input: start + each.input })
  whole.pairs += report.pairs.map(trial => PairTrial { ..trial, pair: moved(trial.pair, start) })
  whole.accepted_pairs += report.accepted_pairs.map(pair => moved(pair, start))
}

fn moved<Token: Owned + Copy>(pair: Pair<Token>, start: Size) -> Pair<Token> {
  Pair { ..pair, input: start + pair.input }
}

fn names_own_inputs<Token: Owned>(report: Report<Token>) -> Bool {
  count = report.inputs.size
  report.trials.all(trial => trial.input < count)
    and report.accepted.all(accepted => accepted.input < count)
    and report.pairs.all(trial => trial.pair.input < count)
    and report.accepted_pairs.all(pair => pair.input < count)
}
