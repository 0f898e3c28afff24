import recovery { Diagnostic, Options, Pair, Parse, grade }
import ./toys { inputs, quitting, skipping }

const long_input = "abababababababababab"

test "a parser that stops hides every second mistake, and one that carries on hides none" {
  stopped = grade(inputs([long_input]), quitting).pairs
  expect stopped.size == 500 and stopped.all(trial => trial.hidden == :second)

  carried_on = grade(inputs([long_input]), skipping).pairs
  expect carried_on.size == 500 and carried_on.all(trial => trial.hidden == :neither)
}

test "a short input has no distant pairs, unless the gap is narrowed" {
  expect grade(inputs(["abab"]), skipping).pairs.is_empty()
  expect grade(inputs(["abab"]), Options { pair_gap: 4 }, ['x'], skipping).pairs
      .map(each => each.pair)
    == [Pair<Char> { input: 0, first: :insert(0, 'x'), second: :insert(4, 'x') }]
}

test "pairs can be turned off" {
  expect grade(inputs([long_input]), Options { pairs_per_input: 0 }, skipping).pairs.is_empty()
}

fn even_size(tokens: [Char]) -> Parse {
  if tokens.size % 2 == 0 {
    Parse {}
  } else {
    Parse { diagnostics: [Diagnostic { at: tokens.size }] }
  }
}

test "two mistakes that cancel out are listed separately, and aren't called hidden" {
  report = grade(inputs([long_input]), Options { pairs_per_input: none }, even_size)
  expect report.accepted_pairs.has(Pair { input: 0, first: :delete(0), second: :delete(19) })
  expect report.pairs.is_empty()
}
