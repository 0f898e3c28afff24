// Compares checks with the model.
import recovery { Check, CheckedMistake, Hidden, Kind, Options, PairOutcome, Report, Trial, check }
import recovery { grade, read_baseline }
import ../helpers { Little }
import ./erratic { Letter, Word, changed_parse, erratic_parse }
import ./model { complaints, model_hidden, model_mistake_class, model_pair_class, model_recovery }
import ./model { model_scores }

// A saved sample, whose pairs have a slack that may not be the default.
fn sampled_baseline(inputs: [List<Letter>], seed: u8, slack: Size) -> Report<Letter> {
  options = Options {
    mistakes_per_kind: 4,
    pairs_per_input: 15,
    pair_gap: 1,
    pair_slack: slack,
    seed,
  }

  report = grade(inputs, options, Letter.all, each => erratic_parse(each, inputs, seed))
  read_baseline<Letter>(report.to_baseline())
}

test "a parser checked against its own saved baseline is the same in everything" (
  one: Word,
  other: Word,
  seed: u8,
  slack: Little,
) {
  inputs: List<List<Letter>> = [one, other]
  result = check(sampled_baseline(inputs, seed, slack), each => erratic_parse(each, inputs, seed))
  expect result.passed()
  expect result.mistakes.all(each => each.class() == :same and each.before == each.after)
  expect result.pairs.all(each => each.class() == :same and each.before == each.after)
}

test "a changed parser's mistakes are classed, listed and scored as the model does it" (
  one: Word,
  other: Word,
  seed: u8,
  change: Little,
) {
  inputs: List<List<Letter>> = [one, other]
  baseline = sampled_baseline(inputs, seed, 2)
  result = check(baseline, each => changed_parse(each, inputs, seed, change))
  expect result.mistakes.map(each => (each.input, each.mistake))
    == baseline.trials.map(each => (each.input, each.mistake))
      + baseline.accepted.map(each => (each.input, each.mistake))

  var listed = List<CheckedMistake<Letter>>(), scored = List<(Kind, Int, Int)>()
  for checked in result.mistakes {
    tokens = inputs[checked.input]
    before = model_recovery(tokens, checked.mistake, each => erratic_parse(each, inputs, seed))
    after =
      model_recovery(tokens, checked.mistake, each => changed_parse(each, inputs, seed, change))
    class = model_mistake_class(before, after)
    expect checked.before == before and checked.after == after and checked.class() == class
    expect (checked.evidence is not none) == (class is :worse | :mixed)
    if class is not (:same | :better) { expect not result.passed() }

    (some(was), some(now)) = (before, after) else continue
    scored.push((checked.mistake.kind(), was.score(), now.score()))
    if checked.evidence is some(evidence) {
      said =
        complaints(tokens, [checked.mistake], each => changed_parse(each, inputs, seed, change))
      expect evidence.diagnostics.map(each => each.at)
        == said.map(each => each.at).sorted().first_items(3)
      expect evidence.lost.size == min(3, now.lost_nodes)
      listed.insert(listed.count(each => fall(each) >= fall(checked)), checked)
    }
  }

  expect result.regressions() == listed
  expect result.scores() == model_scores(scored)
  for kind in Kind.all {
    expect result.scores(kind) == model_scores(scored.filter(each => each.0 == kind))
  }
}

fn fall(checked: CheckedMistake<Letter>) -> Int {
  (some(was), some(now)) = (checked.before, checked.after) else panic("it has no scores")
  was.score() - now.score()
}

fn outcome(hidden: Hidden?) -> PairOutcome {
  if hidden is some(which) { :hidden(which) } else { :accepted }
}

test "a changed parser's pairs are classed as the model classes them" (
  one: Word,
  other: Word,
  seed: u8,
  change: Little,
  slack: Little,
) {
  inputs: List<List<Letter>> = [one, other]
  baseline = sampled_baseline(inputs, seed, slack)
  result = check(baseline, each => changed_parse(each, inputs, seed, change))
  expect result.pairs.map(each => each.pair)
    == baseline.pairs.map(trial => trial.pair) + baseline.accepted_pairs

  for checked in result.pairs {
    input = checked.pair.input
    before = baseline.pairs.first_where(trial => trial.pair == checked.pair)?.hidden
    alone = [checked.pair.first, checked.pair.second].filter_map(mistake => {
      recovery = try model_recovery(
        inputs[input],
        mistake,
        each => changed_parse(each, inputs, seed, change),
      )
      Trial { input, mistake, recovery }
    })

    expect checked.before == outcome(before)
    if alone is [first, second] {
      after = model_hidden(
        inputs[input],
        first,
        second,
        slack,
        each => changed_parse(each, inputs, seed, change),
      )
      expect checked.after == outcome(after) and checked.class() == model_pair_class(before, after)
    } else {
      expect checked.after == :unpaired and checked.class() == :unpaired
    }

    // Any one pair can fail a check in which all else is fine.
    expect Check { ..result, mistakes: [], pairs: [checked] }.passed()
      == (checked.class() is :same | :better)
  }
}
