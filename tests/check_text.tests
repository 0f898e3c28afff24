import recovery { Check, CheckedMistake, CheckedPair, Diagnostic, Node, Pair, PairOutcome }
import recovery { Parse, check, grade }
import ./entries { checked, skipping }
import ./helpers { recovery_of }
import ./toys { inputs }

test "a failed check shows what failed it, with the parser's words and what it lost" {
  expect checked(:stop, against: :skip).to_text(examples: 1) == """
    The check failed.

    class           mistakes  pairs
    same                  21      0
    better                 1      0
    worse                 29    330
    mixed                 14      0
    newly accepted         0      0
    newly rejected         0      0
    unpaired               -      0

    Scores out of 1000, for the mistakes that both versions complain of
    kind      mistakes  before  after
    delete          16     916    749
    insert          18     925    768
    swap            15     833    755
    truncate         8     833    833
    all             57     885    768

    Worse or mixed mistakes, largest fall in score first: 43
    worse  input 0  delete key at 0  » ; key ; key
              score  distance  false errors  nodes kept
      before   1000         0             0      7 of 7
      after     666         0             0      0 of 7
      says "expected an entry" at 1
      loses "entry" from 2 to 4
      loses "entry" from 4 to 6
      loses "entry" from 6 to 8
    and 42 more

    Worse or mixed pairs: 330
    input 0  delete key at 0  delete ; at 9  was neither hidden  now second hidden
    and 329 more

    """
}

test "an example says so if its nodes are no longer at stake, and only then" {
  result = checked(:bare, against: :stop)
  deletion = result.mistakes.filter(each => each.mistake == :delete(4))
  expect Check { ..result, mistakes: deletion }.to_text().lines().last_items(6) == [
    "worse  input 0  delete key at 4  key ; key ; » ; key ; key",
    "          score  distance  false errors  nodes kept",
    "  before    761         0             0      2 of 7",
    "  after    1000         0             0      0 of 0",
    "  no node is at stake any more",
    `  says "expected an entry" at 5`,
  ]

  // These have no node at stake in either version, or only in the new one.
  no_tree = check(grade(inputs(["ab"]), skipping), babbling)
  for other in [no_tree.to_text(examples: 99), checked(:stop, against: :bare).to_text()] {
    expect other.contains("0 of 0") and not other.contains("at stake")
  }
}

test "a check that passes has just its counts and its scores" {
  text = checked(:skip, against: :skip).to_text()
  expect text.starts_with("The check passed.\n\nclass ")
  expect text.ends_with("\nall             57     885    885\n")
}

test "a list has five examples by default" {
  lines = checked(:lenient, against: :skip).to_text().lines()
  expect lines.filter(line => line.starts_with("and "))
    == ["and 2 more", "and 12 more", "and 190 more"]
  expect lines.count(line => line.contains("input 0")) == 15
}

// Loses all its nodes, and complains of every token. It lists both from last to first.
fn babbling(tokens: [Char]) -> Parse {
  parse = skipping(tokens)
  if parse.diagnostics.is_empty() {
    return Parse { nodes: parse.nodes.reversed().map(node => { Node { ..node, label: "a\tb" } }) }
  }

  Parse {
    diagnostics: List
      .filled_by(tokens.size, at => Diagnostic { at, message: "no\n{at}" })
      .reversed(),
  }
}

test "an example has the three earliest diagnostics and lost nodes, at positions in the original" {
  result = check(grade(inputs(["", "ababababab"]), skipping), babbling)
  deletion = result.mistakes.filter(each => each.input == 1 and each.mistake == :delete(1))
  expect Check { ..result, mistakes: deletion, pairs: [] }.to_text().lines().last_items(10) == [
    "mixed  input 1  delete b at 1  a » a b a b",
    "          score  distance  false errors  nodes kept",
    "  before    833         1             0      4 of 4",
    "  after     370         0             8      0 of 4",
    `  says "no\n0" at 0`,
    `  says "no\n1" at 2`,
    `  says "no\n2" at 3`,
    `  loses "a\tb" from 2 to 4`,
    `  loses "a\tb" from 4 to 6`,
    `  loses "a\tb" from 6 to 8`,
  ]
}

fn pair(input: Size, at: Size, before: PairOutcome, after: PairOutcome) -> CheckedPair<Char> {
  CheckedPair { pair: Pair { input, first: :swap(at), second: :delete(7) }, before, after }
}

// This has the other lists. No two inputs share a token, which shows if a row uses the wrong one.
fn sample() -> Check<Char> {
  some_recovery = recovery_of(0, 0, 0, 0)
  Check {
    inputs: inputs(["abcdefgh", "STUVWXYZ"]),
    mistakes: [
      CheckedMistake { input: 1, mistake: :delete(2), before: some_recovery, after: none },
      CheckedMistake { input: 0, mistake: :truncate(2), before: none, after: some_recovery },
      CheckedMistake { input: 0, mistake: :swap(2), before: none, after: none },
    ],
    pairs: [
      pair(0, 0, :hidden(:both), :hidden(:first)),
      pair(1, 0, :hidden(:first), :hidden(:second)),
      pair(0, 1, :hidden(:first), :hidden(:both)),
      pair(1, 1, :hidden(:neither), :accepted),
      pair(0, 2, :accepted, :hidden(:neither)),
      pair(1, 2, :accepted, :unpaired),
      pair(1, 3, :accepted, :accepted),
    ],
  }
}

test "each way to fail has a list, and what's the same or better is in none" {
  expect sample().to_text() == """
    The check failed.

    class           mistakes  pairs
    same                   1      1
    better                 0      1
    worse                  0      1
    mixed                  0      1
    newly accepted         1      1
    newly rejected         1      1
    unpaired               -      1

    No mistake drew a complaint from both versions, so there are no scores.

    Newly accepted mistakes: 1
    input 1  delete U at 2  S T » V W X Y

    Newly rejected mistakes: 1
    input 0  truncate after b at 2  a b »

    Worse or mixed pairs: 2
    input 1  swap S at 0  delete Z at 7  was first hidden  now second hidden
    input 0  swap b at 1  delete h at 7  was first hidden  now both hidden

    Newly accepted pairs: 1
    input 1  swap T at 1  delete Z at 7  was neither hidden  now accepted together

    Newly rejected pairs: 1
    input 0  swap c at 2  delete h at 7  was accepted together  now neither hidden

    Unpaired, as a mistake is now accepted alone: 1
    input 1  swap U at 2  delete Z at 7  was accepted together  now unpaired

    """
}

test "with no examples, each list has just its count" {
  lines = checked(:lenient, against: :skip).to_text(examples: 0).lines()
  expect lines.last_items(5) == [
    "Worse or mixed mistakes, largest fall in score first: 7",
    "",
    "Newly accepted mistakes: 17",
    "",
    "Unpaired, as a mistake is now accepted alone: 195",
  ]
}
