// Compares joins with a model, and with the reports that they were made of.
import recovery { Accepted, Check, Options, Pair, PairTrial, Report, Trial, check, grade, join }
import recovery { read_baseline }
import ../helpers { Little }
import ./erratic { Letter, Word, changed_parse, erratic_parse }

// One call of grade, which may have no inputs.
data Batch { one: Word, other: Word, input_count: Little, slack: SmallSlack }

type SmallSlack = Size where it <= 3
type Batches = List<Batch> where it.size <= 4

fn inputs_of(batch: Batch) -> List<List<Letter>> {
  both: List<List<Letter>> = [batch.one, batch.other]
  both.first_items(batch.input_count)
}

fn graded(batches: [Batch], seed: u8) -> List<Report<Letter>> {
  valid = batches.flat_map(batch => inputs_of(batch))
  batches.map(batch => {
    options = Options {
      mistakes_per_kind: 3,
      pairs_per_input: 15,
      pair_gap: 1,
      pair_slack: batch.slack,
    }

    grade(inputs_of(batch), options, Letter.all, each => erratic_parse(each, valid, seed))
  })
}

test "a join has what the model finds by going through each input in turn" (
  batches: Batches,
  seed: u8,
) {
  reports = graded(batches, seed)
  whole = join(reports)
  var model = Report<Letter> {
    inputs: [],
    pair_slack: whole.pair_slack,
    input_slacks: whole.input_slacks,
  }

  for report in reports {
    for was, tokens in report.inputs {
      input = model.inputs.size
      expect whole.slack_of(input) == report.pair_slack
      model.inputs.push(tokens)
      for trial in report.trials {
        if trial.input == was { model.trials.push(Trial { ..trial, input }) }
      }

      for accepted in report.accepted {
        if accepted.input == was { model.accepted.push(Accepted { ..accepted, input }) }
      }

      for PairTrial { pair, hidden } in report.pairs {
        if pair.input == was {
          model.pairs.push(PairTrial { pair: Pair { ..pair, input }, hidden })
        }
      }

      for pair in report.accepted_pairs {
        if pair.input == was { model.accepted_pairs.push(Pair { ..pair, input }) }
      }
    }
  }

  expect whole == model
}

test "any run of reports can be joined and saved first" (batches: Batches, seed: u8) {
  reports = graded(batches, seed)
  whole = join(reports)
  for start in 0..=reports.size {
    for end in start..=reports.size {
      stage = read_baseline<Letter>(join(reports[start..end]).to_baseline())
      if end == start + 1 { expect stage == reports[start] }
      expect join(reports[..start] + [stage] + reports[end..]) == whole
    }
  }
}

// How a check found each pair, without the number of its input.
fn verdicts(result: Check<Letter>) -> List<(List<Letter>, Text)> {
  result.pairs.sorted_by(each => each.pair.input).map(each => {
    said = "{each.pair.first} {each.pair.second} {each.before} {each.after}"
    (result.inputs[each.pair.input], said)
  })
}

test "a check against a saved join judges pairs as the separate checks do, whatever their slacks" (
  batches: Batches,
  seed: u8,
  change: Little,
) {
  reports = graded(batches, seed)
  baseline = read_baseline<Letter>(join(reports).to_baseline())
  own = check(baseline, each => erratic_parse(each, baseline.inputs, seed))
  expect own.mistakes.all(each => each.class() == :same)
  expect own.pairs.all(each => each.class() == :same)

  together = check(baseline, each => changed_parse(each, baseline.inputs, seed, change))
  expect verdicts(together) == reports.flat_map(report => {
    verdicts(check(report, each => changed_parse(each, baseline.inputs, seed, change)))
  })
}
