// Compares whole reports with the model.
import recovery { Accepted, Options, Pair, PairTrial, Trial, grade }
import ../helpers { Little }
import ./erratic { Letter, Word, erratic_parse }
import ./model { model_hidden, model_mistakes, model_recovery, tokens_between }

test "single mistakes are graded as the model grades them" (one: Word, other: Word, seed: u8) {
  inputs: List<List<Letter>> = [one, other]
  var trials = List<Trial<Letter>>(), accepted = List<Accepted<Letter>>()
  for input, tokens in inputs {
    for mistake in model_mistakes(tokens) {
      match model_recovery(tokens, mistake, each => erratic_parse(each, inputs, seed)) {
        some(recovery) => trials.push(Trial { input, mistake, recovery })
        none => accepted.push(Accepted { input, mistake })
      }
    }
  }

  options = Options { pairs_per_input: 0 }
  report = grade(inputs, options, Letter.all, each => erratic_parse(each, inputs, seed))
  expect report.trials == trials and report.accepted == accepted
}

test "pairs are judged as the model judges them" (
  one: Word,
  other: Word,
  seed: u8,
  extra: Little,
  slack: Little,
) {
  inputs: List<List<Letter>> = [one, other]
  options = Options { pairs_per_input: none, pair_gap: 1 + extra, pair_slack: slack }
  report = grade(inputs, options, [:a], each => erratic_parse(each, inputs, seed))

  var pairs = Set<PairTrial<Letter>>(), accepted = Set<Pair<Letter>>()
  for first in report.trials {
    tokens = inputs[first.input]
    for second in report.trials {
      if second.input != first.input or second.mistake.at() <= first.mistake.at() { continue }
      if tokens_between(first.mistake, second.mistake.at(), tokens.size) < options.pair_gap {
        continue
      }

      pair = Pair { input: first.input, first: first.mistake, second: second.mistake }
      match model_hidden(tokens, first, second, slack, each => erratic_parse(each, inputs, seed)) {
        some(hidden) => pairs.add(PairTrial { pair, hidden })
        none => accepted.add(pair)
      }
    }
  }

  expect report.pairs.size == pairs.size and Set.of(report.pairs) == pairs
  expect report.accepted_pairs.size == accepted.size and Set.of(report.accepted_pairs) == accepted
}
