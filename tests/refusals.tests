// A bad answer is refused wherever it turns up, and the problem says where that was.
import recovery { BadPosition, Diagnostic, InvalidInput, Mistake, Node, Options, Parse, Problem }
import recovery { Stray, grade, inspect }
import ./entries { skipping }
import ./toys { inputs }

// Answers as `skipping` does, but adds the stray part if it's given just this text.
fn straying(tokens: [Char], text: Str, stray: Stray) -> Parse {
  var parse = skipping(tokens)
  if tokens == text.char_list() {
    match stray {
      :diagnostic(diagnostic) => parse.diagnostics.push(diagnostic)
      :node(node) => parse.nodes.push(node)
    }
  }

  parse
}

fn ending_at(end: Int) -> List<Stray> {
  [:diagnostic(Diagnostic { at: end }), :node(Node { label: "file", start: 0, end })]
}

// Each text is "ababab" with those mistakes in it, and no other mistakes make it.
fn broken_texts() -> List<(Text, List<Mistake<Char>>)> {
  [
    ("babab", [:delete(0)]),
    ("abxabab", [:insert(2, 'x')]),
    ("aba", [:truncate(3)]),
    ("abbb", [:delete(2), :delete(4)]),
    ("xabababx", [:insert(0, 'x'), :insert(6, 'x')]),
    ("xaba", [:insert(0, 'x'), :truncate(3)]),
  ]
}

test "a position may be at the end of a broken input, and no further, alone or in a pair" {
  (text, planted) = each(broken_texts())
  which = each(0, 1)
  valid = inputs(["ab", "", "ababab"])
  options = Options { pairs_per_input: none, pair_gap: 1 }

  at_end = ending_at(text.size)[which]
  expect grade(valid, options, ['x'], tokens => straying(tokens, text, at_end)) succeeds

  stray = ending_at(text.size + 1)[which]
  expect grade(valid, options, ['x'], tokens => straying(tokens, text, stray)) fails :bad_position(
    BadPosition { input: 2, planted, stray }
  )
}

test "a bad node in a later valid input is refused under that input's number" {
  stray = Stray.node(Node { label: "file", start: 0, end: 5 })
  expect grade(
    inputs(["ab", "abab"]),
    tokens => straying(tokens, "abab", stray),
  ) fails :bad_position(BadPosition { input: 1, planted: [], stray })
}

test "every input is checked before any mistake is planted" {
  stray = Stray.diagnostic(Diagnostic { at: -1 })
  diagnostic = Diagnostic { at: 2, message: "expected an entry" }
  expect grade(
    inputs(["ab", "abbb", "a"]),
    tokens => straying(tokens, "b", stray),
  ) fails :invalid_input(InvalidInput { input: 1, diagnostic })
}

test "an inspection refuses what a grading does" {
  diagnostic = Diagnostic { at: 0, message: "expected an entry" }
  expect inspect("bab".char_list(), :delete(0), skipping) fails :invalid_input(InvalidInput {
    input: 0,
    diagnostic,
  })

  stray = each(ending_at(2))
  expect inspect(
    "ab".char_list(),
    :delete(0),
    tokens => straying(tokens, "b", stray),
  ) fails :bad_position(BadPosition { input: 0, planted: [:delete(0)], stray })
}

test "a problem's text names the input, and both mistakes of a pair" {
  diagnostic = Diagnostic { at: 9, message: "no" }
  planted: List<Mistake<Char>> = [:swap(1), :insert(6, 'x')]
  bad = Problem<Char>.bad_position(BadPosition {
    input: 2,
    planted,
    stray: :diagnostic(diagnostic),
  })

  expect "{bad}"
    == "the parser returned a diagnostic at 9, which doesn't fit its tokens (input 2, swap at 1, insert at 6)"

  invalid = Problem<Char>.invalid_input(InvalidInput { input: 3, diagnostic })
  expect "{invalid}" == "input 3 isn't valid: the parser says \"no\" at token 9"
}
