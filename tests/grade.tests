import recovery { Accepted, BadPosition, Diagnostic, InvalidInput, Mistake, Node, Options, Parse }
import recovery { Recovery, Report, grade }
import ./entries { skipping, stopping }
import ./toys { brackets, inputs }

fn recovery_from(report: Report<Char>, mistake: Mistake<Char>) -> Recovery? {
  report.trials.first_where(trial => trial.mistake == mistake)?.recovery
}

test "a parser that carries on keeps more structure than one that stops" {
  expected = Recovery {
    complaint: Diagnostic { at: 3, message: "expected an entry" },
    distance: 0,
    false_errors: 0,
    kept_nodes: 2,
    lost_nodes: 0,
  }

  expect recovery_from(grade(inputs(["ababab"]), skipping), :delete(2)) == expected
  expect recovery_from(grade(inputs(["ababab"]), stopping), :delete(2))
    == Recovery { ..expected, kept_nodes: 1, lost_nodes: 1 }
}

test "edits that draw no complaint are listed, and aren't trials" {
  report = grade(inputs(["ab", "abab"]), skipping)
  expect report.accepted == [
    Accepted<Char> { input: 0, mistake: :truncate(0) },
    Accepted<Char> { input: 1, mistake: :truncate(0) },
    Accepted<Char> { input: 1, mistake: :truncate(2) },
  ]

  expect recovery_from(report, :truncate(0)) is none and recovery_from(report, :truncate(2)) is none
}

test "a parser that never complains earns nothing" {
  report = grade(inputs(["abab"]), _ => Parse {})
  expect report.trials.is_empty() and report.accepted.size == 4 + 6 + 3 + 4
}

test "the caller can choose what's inserted, and how much is planted" {
  report = grade(inputs(["ab"]), insertions: ['x', 'x'], skipping)
  expect report.trials.map(trial => trial.mistake).filter(mistake => mistake.kind() == :insert)
    == [:insert(0, 'x'), :insert(1, 'x'), :insert(2, 'x')]

  sample = grade(inputs(["abababab"]), Options { mistakes_per_kind: 2 }, skipping)
  expect sample.trials.size + sample.accepted.size == 8
}

test "a token that's added to a run of equal ones is planted at its end, and measured from there" {
  report = grade(inputs(["((((x))))"]), brackets)
  planted = report.trials.map(each => each.mistake) + report.accepted.map(each => each.mistake)
  expect [0, 1, 2, 3].all(at => not planted.has(:insert(at, '(')))

  found = recovery_from(report, :insert(4, '(')) else panic("it's a trial")
  expect found.distance == 4 and found.score() == 733
}

test "there may be no inputs, or an empty one" {
  expect grade(inputs([]), skipping).trials.is_empty()
  expect grade(inputs([""]), insertions: ['a'], skipping).trials.size == 1
}

test "an input that the parser complains about is refused" {
  problem = InvalidInput {
    input: 1,
    diagnostic: Diagnostic { at: 2, message: "expected an entry" },
  }

  expect grade(inputs(["ab", "abb"]), skipping) fails :invalid_input(problem)
  expect "{problem}" == "input 1 isn't valid: the parser says \"expected an entry\" at token 2"
}

test "a position outside the broken input is refused, with the mistake that led to it" {
  node = Node { label: "file", start: 0, end: 2 }
  problem = BadPosition<Char> { input: 0, planted: [:delete(0)], stray: :node(node) }
  expect grade(inputs(["ab"]), _ => Parse { nodes: [node] }) fails :bad_position(problem)
  expect "{problem}"
    == "the parser returned the node \"file\" from 0 to 2, which doesn't fit its tokens (input 0, delete at 0)"
}

test "a bad node is refused in the valid input too" {
  (start, end) = each((-1, 1), (2, 1), (0, 3), (0, Int.max_value()))
  node = Node { label: "file", start, end }
  expect grade(inputs(["ab"]), _ => Parse { nodes: [node] }) fails :bad_position(BadPosition {
    input: 0,
    planted: [],
    stray: :node(node),
  })
}

test "a diagnostic outside the input is refused" {
  diagnostic = Diagnostic { at: each(-1, 2, Int.min_value()) }
  expect grade(inputs(["ab"]), tokens => {
    if tokens.size == 2 { Parse {} } else { Parse { diagnostics: [diagnostic] } }
  }) fails :bad_position(BadPosition {
    input: 0,
    planted: [:delete(0)],
    stray: :diagnostic(diagnostic),
  })
}

data TooShort { size: Int }

test "the parser's own failure reaches the caller" {
  expect grade(inputs(["ab"]), tokens => {
    if tokens.size < 2 { fail TooShort { size: tokens.size } }
    Parse {}
  }) fails TooShort { size: 1 }
}
