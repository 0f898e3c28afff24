// Compares sampled reports with whole ones.
import recovery { Kind, Options, Pair, Report, grade }
import ../helpers { Little }
import ./erratic { Letter, Word, erratic_parse }

test "a sampled report is part of the whole one, and as large as its limits allow" (
  one: Word,
  other: Word,
  seed: u8,
  extra: Little,
  pair_limit: Little,
) {
  inputs: List<List<Letter>> = [one, other]
  unlimited = Options { pairs_per_input: none, pair_gap: 1, seed }
  options = Options { ..unlimited, mistakes_per_kind: 1 + extra, pairs_per_input: pair_limit }
  whole = grade(inputs, unlimited, [:a], each => erratic_parse(each, inputs, seed))
  sample = grade(inputs, options, [:a], each => erratic_parse(each, inputs, seed))
  expect sample.trials == whole.trials.filter(trial => sample.trials.has(trial))
  expect sample.accepted == whole.accepted.filter(accepted => sample.accepted.has(accepted))
  expect sample.pairs.all(trial => whole.pairs.has(trial))
  expect sample.accepted_pairs.all(pair => whole.accepted_pairs.has(pair))

  for input in 0..inputs.size {
    for kind in Kind.all {
      expect planted_count(sample, input, kind) == min(1 + extra, planted_count(whole, input, kind))
    }

    scored = sample.trials.filter(trial => trial.input == input).map(trial => trial.mistake)
    possible =
      pairs_in(whole, input).filter(pair => scored.has(pair.first) and scored.has(pair.second))
    drawn = Set.of(pairs_in(sample, input))
    expect pairs_in(sample, input).size == drawn.size and Set.of(possible).has_all(drawn)
    expect drawn.size == min(pair_limit, possible.size)
  }
}

fn planted_count(report: Report<Letter>, input: Int, kind: Kind) -> Int {
  report.trials.count(each => each.input == input and each.mistake.kind() == kind)
    + report.accepted.count(each => each.input == input and each.mistake.kind() == kind)
}

fn pairs_in(report: Report<Letter>, input: Int) -> List<Pair<Letter>> {
  (report.pairs.map(trial => trial.pair) + report.accepted_pairs).filter(
    pair => pair.input == input
  )
}
