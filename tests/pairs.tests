import recovery { Diagnostic, Hidden, Mistake, Options, Pair, Parse, grade }
import ./entries { Version, checked, entries, long_input, parse, skipping, stopping }
import ./helpers { Little }
import ./toys { brackets, inputs, unclosed }

test "a parser that stops hides every second mistake, and one that carries on hides none" {
  stopped = grade(inputs([long_input]), stopping).pairs
  expect stopped.size == 500 and stopped.all(trial => trial.hidden == :second)

  carried_on = grade(inputs([long_input]), skipping).pairs
  expect carried_on.size == 500 and carried_on.all(trial => trial.hidden == :neither)
}

test "a short input has no distant pairs, unless the gap is narrowed" {
  expect grade(inputs(["abab"]), skipping).pairs.is_empty()
  expect grade(inputs(["abab"]), Options { pair_gap: 4 }, ['x'], skipping).pairs
      .map(each => each.pair)
    == [Pair<Char> { input: 0, first: :insert(0, 'x'), second: :insert(4, 'x') }]
}

test "pairs can be turned off" {
  expect grade(inputs([long_input]), Options { pairs_per_input: 0 }, skipping).pairs.is_empty()
}

fn even_size(tokens: [Char]) -> Parse {
  if tokens.size % 2 == 0 {
    Parse {}
  } else {
    Parse { diagnostics: [Diagnostic { at: tokens.size }] }
  }
}

test "two mistakes that cancel out are listed separately, and aren't called hidden" {
  report = grade(inputs([long_input]), Options { pairs_per_input: none }, even_size)
  expect report.accepted_pairs.has(Pair { input: 0, first: :delete(0), second: :delete(19) })
  expect report.pairs.is_empty()
}

// Stops at its first complaint, and then says so at the end of the input.
fn signing_off(tokens: [Char]) -> Parse {
  var output = stopping(tokens)
  if not output.diagnostics.is_empty() {
    output.diagnostics.push(Diagnostic { at: tokens.size, message: "gave up" })
  }

  output
}

test "a false error that the first mistake draws anyway doesn't show that the second was seen" {
  pairs = grade(inputs([long_input]), Options { pairs_per_input: none }, signing_off).pairs
  expect pairs.size > 500 and pairs.all(trial => trial.hidden == :second)
}

// Stops at a "y", or at the first ";" after an "x".
fn noticing_late(tokens: [Char]) -> Parse {
  for at, token in tokens {
    if token == 'y' or (token == ';' and tokens[..at].has('x')) {
      return Parse { diagnostics: [Diagnostic { at }] }
    }
  }

  Parse {}
}

test "a mistake that's noticed late isn't hidden by one that the parser never reached" {
  report = grade(inputs(["abcdefgh;ij"]), insertions: ['x', 'y'], noticing_late)
  (y_at, hidden) = each((8, Hidden.first), (9, Hidden.second), (10, Hidden.second))
  pair = Pair<Char> { input: 0, first: :insert(0, 'x'), second: :insert(y_at, 'y') }
  expect report.pairs.first_where(trial => trial.pair == pair)?.hidden == hidden
}

test "a parser that complains of every token after an error hides the next, even an insertion" {
  (version, hidden) = each((Version.flood, Hidden.second), (Version.skip, Hidden.neither))
  pairs = grade([entries(8)], tokens => parse(tokens, version)).pairs
  expect pairs.size == 330 and pairs.count(trial => trial.pair.second is :insert(_, _)) == 133
  expect pairs.count(trial => trial.hidden == hidden) == 330
}

test "so one that stops is the same as it in every pair" {
  expect checked(:stop, against: :flood).pairs.count(each => each.class() == :same) == 330
}

test "one that piles its diagnostics up is credited with a second mistake that's an insertion" {
  pairs = grade([entries(8)], tokens => parse(tokens, :pile)).pairs
  insertions = pairs.filter(trial => trial.pair.second is :insert(_, _))
  expect insertions.size == 133 and insertions.all(trial => trial.hidden == :neither)
  expect pairs.size == 330 and pairs.count(trial => trial.hidden == :second) == 197
}

test "one whose messages have their positions is credited with some second mistakes too" {
  pairs = grade([entries(8)], tokens => parse(tokens, :numbered)).pairs
  expect pairs.size == 330 and pairs.count(trial => trial.hidden == :neither) == 197
  expect pairs.count(trial => trial.hidden == :second) == 133
}

test "a complaint that only the pair draws, far from both mistakes, counts for neither" {
  valid = inputs(["(xxxxxxxx(xxxxxxxx)xxxxxxxx)"])
  pair = Pair<Char> { input: 0, first: :delete(18), second: :delete(27) }
  broken = pair.first.apply(pair.second.apply(valid[0]))
  expect brackets(broken).diagnostics.map(each => each.at) == [0, 9]

  report = grade(valid, Options { pairs_per_input: none }, brackets)
  expect report.pairs.first_where(trial => trial.pair == pair)?.hidden == :second
}

test "a parser that reports each of two unmatched brackets sees both" {
  (first, second) = each([
    (Mistake<Char>.delete(18), Mistake<Char>.delete(27)),
    (:delete(18), :insert(28, '(')),
    (:delete(0), :insert(28, ')')),
  ])

  report =
    grade(inputs(["(xxxxxxxx(xxxxxxxx)xxxxxxxx)"]), Options { pairs_per_input: none }, unclosed)
  pair = Pair { input: 0, first, second }
  expect report.pairs.first_where(trial => trial.pair == pair)?.hidden == :neither
}

type Digits = List<Little> where it.size <= 9

// How a parser goes on once it has lost its way.
data Rant { delay: Little, extra_messages: Little, has_opening: Bool, includes_end: Bool }

// Stops reading where the tokens part from the valid ones. From a little later on, it says the same
// of every token.
fn ranting(tokens: [Little], valid: [Little], rant: Rant) -> Parse {
  if tokens == valid { return Parse {} }

  var agreed = 0, output = Parse {}
  while agreed < tokens.size and valid.get(agreed) == tokens[agreed] { agreed += 1 }

  start = min(agreed + rant.delay, tokens.size)
  if rant.has_opening {
    output.diagnostics.push(Diagnostic { at: start, message: "lost" })
  }

  for at in start..tokens.size + Int(rant.includes_end) {
    for number in 0..=rant.extra_messages {
      output.diagnostics.push(Diagnostic { at, message: "{number / 2}" })
    }
  }

  output
}

test "a parser that has stopped reading never sees a later mistake, whatever it repeats" (
  valid: Digits,
  rant: Rant,
  slack: Size,
) {
  options = Options { pairs_per_input: none, pair_gap: 4, pair_slack: slack }
  report = grade([valid], options, tokens => ranting(tokens, valid, rant))
  expect report.pairs.filter(trial => trial.hidden != :second) == []
}
