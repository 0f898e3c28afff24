// What each of grade's options does, and what happens when it's left out.
import recovery { Diagnostic, Hidden, Mistake, Options, Parse, Report, check, grade }
import ./entries { long_input, skipping, stopping }
import ./toys { inputs }

// The single mistakes that were planted in one input.
fn planted(report: Report<Char>, input: Size) -> List<Mistake<Char>> {
  report.trials.filter(trial => trial.input == input).map(trial => trial.mistake)
    + report.accepted.filter(accepted => accepted.input == input).map(accepted => accepted.mistake)
}

fn paired(report: Report<Char>, input: Size) -> List<(Mistake<Char>, Mistake<Char>)> {
  report.pairs
    .filter(trial => trial.pair.input == input)
    .map(trial => (trial.pair.first, trial.pair.second))
}

fn insertions_in(report: Report<Char>, input: Size) -> List<Mistake<Char>> {
  planted(report, input).filter(mistake => mistake.kind() == :insert)
}

test "the defaults are those in the README" {
  expect Options {} == Options {
    mistakes_per_kind: none,
    pairs_per_input: 500,
    pair_gap: 8,
    pair_slack: 2,
    seed: 0,
  }
}

test "by default, every input's tokens are inserted in every input" {
  report = grade(inputs(["a", "", "bcb", "da"]), _ => Parse {})
  expect insertions_in(report, 1)
    == [:insert(0, 'a'), :insert(0, 'b'), :insert(0, 'c'), :insert(0, 'd')]
  expect insertions_in(report, 0).has(:insert(0, 'd'))
  expect insertions_in(report, 3).has(:insert(2, 'c'))
}

test "an empty list of insertions means none, and not the default" {
  report = grade(inputs(["abab"]), insertions: [], skipping)
  expect insertions_in(report, 0).is_empty() and planted(report, 0).size == 4 + 3 + 4
}

test "the seed decides which mistakes are sampled" {
  options = Options { mistakes_per_kind: 3, seed: each(0, -1, Int.min_value()) }
  report = grade(inputs([long_input]), options, skipping)
  expect grade(inputs([long_input]), options, skipping) == report

  reseeded = grade(inputs([long_input]), Options { ..options, seed: options.seed + 1 }, skipping)
  expect planted(reseeded, 0) != planted(report, 0)
}

test "the seed decides which pairs are sampled, even if every mistake is planted" {
  report = grade(inputs([long_input]), Options { pairs_per_input: 5 }, skipping)
  reseeded = grade(inputs([long_input]), Options { pairs_per_input: 5, seed: 1 }, skipping)
  expect reseeded.trials == report.trials and reseeded.pairs != report.pairs
}

test "equal inputs get different samples" {
  twins = inputs([long_input, long_input])
  sampled = grade(twins, Options { mistakes_per_kind: 3 }, skipping)
  expect planted(sampled, 0) != planted(sampled, 1)

  whole = grade(twins, Options { pairs_per_input: 5 }, skipping)
  expect paired(whole, 0).size == 5 and paired(whole, 1).size == 5
  expect paired(whole, 0) != paired(whole, 1)
}

test "the options for pairs don't change which mistakes are sampled, or their scores" {
  twins = inputs([long_input, long_input])
  alone = grade(twins, Options { mistakes_per_kind: 3, pairs_per_input: 0 }, stopping)
  options = Options { mistakes_per_kind: 3, pairs_per_input: 4, pair_gap: each(1, 8) }
  report = grade(twins, options, stopping)
  expect report.pairs.size == 8
  expect report.trials == alone.trials and report.accepted == alone.accepted
  expect report.ranking() == alone.ranking() and report.summary() == alone.summary()
}

// Only complains of "x". If there are two, its second complaint comes this many tokens late.
fn lagging(tokens: [Char], lag: Size) -> Parse {
  first = tokens.find('x') else return Parse {}
  var parse = Parse { diagnostics: [Diagnostic { at: first }] }
  if tokens.find_last_where(token => token == 'x') is some(last) and last != first {
    parse.diagnostics.push(Diagnostic { at: min(last + 1 + lag, tokens.size) })
  }

  parse
}

test "by default, a pair's mistakes have at least 8 tokens between them" {
  expect grade(inputs(["abcdefg"]), insertions: ['x'], tokens => lagging(tokens, 0)).pairs == []
  expect paired(grade(inputs(["abcdefgh"]), insertions: ['x'], tokens => lagging(tokens, 0)), 0)
    == [(:insert(0, 'x'), :insert(8, 'x'))]
}

test "by default, a complaint counts for one of a pair if it's up to 2 tokens away" {
  (lag, hidden) = each((2, Hidden.neither), (3, Hidden.second))
  report = grade(inputs([long_input]), insertions: ['x'], tokens => lagging(tokens, lag))
  expect report.pairs.first_where(trial => trial.pair.second.at() == 8)?.hidden == hidden
}

test "a report keeps the slack that its pairs were judged with" {
  pair_slack = each(0, 2, 7)
  expect grade(inputs([long_input]), Options { pair_slack }, skipping).pair_slack == pair_slack
}

test "a check judges each input's pairs with that input's slack" {
  twins = inputs([long_input, long_input])
  strict = grade(twins, insertions: ['x'], tokens => lagging(tokens, 3))
  loose = grade(twins, Options { pair_slack: 3 }, ['x'], tokens => lagging(tokens, 3))
  expect strict.pairs != loose.pairs

  pairs = strict.pairs.filter(trial => trial.pair.input == 0)
    + loose.pairs.filter(trial => trial.pair.input == 1)
  result = check(Report { ..strict, pairs, input_slacks: [2, 3] }, tokens => lagging(tokens, 3))
  expect result.pairs.all(each => each.class() == :same)
}

test "the largest options overflow nothing" {
  most: Size = 1 << 56
  options = Options { mistakes_per_kind: most, pairs_per_input: most, pair_slack: most }
  report = grade(inputs([long_input]), options, skipping)
  expect report.trials == grade(inputs([long_input]), skipping).trials
  expect report.pairs.size > 500 and report.pairs.all(trial => trial.hidden == :neither)
  expect grade(inputs([long_input]), Options { pair_gap: most }, skipping).pairs.is_empty()
}
