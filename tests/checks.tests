import recovery { BadPosition, Check, CheckedMistake, Class, Diagnostic, InvalidInput, Mistake }
import recovery { Kind, Node, Options, Parse, Scores, check, grade, join, read_baseline }
import ./entries { Version, checked, dropping, entries, parse, saved }

fn tally(classes: [Class]) -> Text {
  Class.all
    .filter(class => classes.has(class))
    .map(class => "{classes.count(each => each == class)} {class.words}")
    .join(", ")
}

fn mistake_counts(result: Check<Text>) -> Text { tally(result.mistakes.map(each => each.class())) }
fn pair_counts(result: Check<Text>) -> Text { tally(result.pairs.map(each => each.class())) }

fn found(result: Check<Text>, mistake: Mistake<Text>) -> CheckedMistake<Text> {
  result.mistakes.first_where(each => each.mistake == mistake) else panic("it wasn't planted")
}

fn scores_of(each: CheckedMistake<Text>) -> (Int, Int) {
  (some(before), some(after)) = (each.before, each.after) else panic("it was accepted")
  (before.score(), after.score())
}

test "a parser passes against its own baseline, even with a new message and label" {
  result = checked(each(Version.skip, Version.renamed), against: :skip)
  expect result.passed()
  expect mistake_counts(result) == "65 same" and pair_counts(result) == "330 same"
}

test "a parser that now stops at its first complaint fails" {
  result = checked(:stop, against: :skip)
  expect not result.passed()
  expect mistake_counts(result) == "21 same, 1 better, 29 worse, 14 mixed"
  expect pair_counts(result) == "330 worse"
  expect result.pairs.all(
    each => (each.before, each.after) == (:hidden(:neither), :hidden(:second))
  )
  expect found(result, :swap(14)).class() == :better
  expect found(result, :swap(12)).class() == :mixed
  expect scores_of(found(result, :swap(12))) == (833, 952)

  expect Kind.all.map(kind => result.scores(kind)) == [
    Scores { mistakes: 16, before: 916, after: 749 },
    Scores { mistakes: 18, before: 925, after: 768 },
    Scores { mistakes: 15, before: 833, after: 755 },
    Scores { mistakes: 8, before: 833, after: 833 },
  ]

  expect result.regressions().size == 29 + 14
  expect result.regressions()[0].mistake == :delete(0)
  expect scores_of(result.regressions()[0]) == (1000, 666)
}

test "so does one that now carries on, though most things are better" {
  result = checked(:skip, against: :stop)
  expect not result.passed()
  expect mistake_counts(result) == "21 same, 29 better, 1 worse, 14 mixed"
  expect pair_counts(result) == "330 better"
  expect Kind.all.all(kind => result.scores(kind) is some(mean) and mean.after >= mean.before)
  expect result.regressions()[..2].map(each => (each.mistake, scores_of(each)))
    == [(:swap(14), (1000, 833)), (:swap(12), (952, 833))]
}

test "a parser that has become lenient fails, and leaves pairs unpaired" {
  result = checked(:lenient, against: :skip)
  expect not result.passed()
  expect mistake_counts(result) == "33 same, 8 better, 7 mixed, 17 newly accepted"
  expect pair_counts(result) == "135 same, 195 unpaired"
  expect found(result, :swap(1)).class() == :mixed
  expect scores_of(found(result, :swap(1))) == (833, 833)
  expect result.scores(:delete) == Scores { mistakes: 8, before: 833, after: 833 }
  expect result.scores()?.mistakes == 57 - 17
}

test "one that has become strict fails too, and is given only the baseline's pairs" {
  result = checked(:skip, against: :lenient)
  expect not result.passed()
  expect mistake_counts(result) == "33 same, 8 worse, 7 mixed, 17 newly rejected"
  expect pair_counts(result) == "135 same"
  expect result.scores()?.mistakes == 57 - 17
}

test "a parser that has lost its whole tree fails, though its score rises" {
  result = checked(:bare, against: :stop)
  expect not result.passed()
  expect mistake_counts(result) == "9 same, 56 worse" and pair_counts(result) == "330 same"
  expect result.scores() == Scores { mistakes: 57, before: 768, after: 909 }
}

test "so does one that's left with just a root" {
  result = checked(:root, against: :stop)
  expect not result.passed()
  expect mistake_counts(result) == "11 same, 1 better, 53 worse"
  expect found(result, :insert(0, ";")).class() == :better
}

test "a lost tree is mixed where another measure improves, even if the score becomes perfect" {
  result = checked(:bare, against: :skip)
  expect not result.passed()
  expect mistake_counts(result) == "9 same, 41 worse, 15 mixed"
  expect pair_counts(result) == "330 worse"

  swapped = found(result, :swap(12))
  expect swapped.class() == :mixed and scores_of(swapped) == (833, 1000)
  expect Check { ..result, mistakes: [swapped] }.to_text().contains("no node is at stake any more")
}

test "a parser whose tree only shrinks passes" {
  result = checked(:three, against: :stop)
  expect result.passed()
  expect mistake_counts(result) == "29 same, 36 better" and pair_counts(result) == "330 same"
  expect result.scores() == Scores { mistakes: 57, before: 768, after: 856 }
}

test "a parser that never had a tree passes, and one that gains a tree is held to all of it" {
  own = checked(:bare, against: :bare)
  expect own.passed() and mistake_counts(own) == "65 same"
  expect read_baseline<Text>(saved(:bare)).summary() is some(all) and all.survival is none

  gained = checked(:stop, against: :bare)
  expect not gained.passed() and mistake_counts(gained) == "23 same, 42 worse"
}

test "a parser that accepts everything has no scores, and nor has its baseline" {
  result = check(read_baseline<Text>(saved(:skip)), _ => Parse {})
  expect not result.passed() and result.regressions().is_empty()
  expect result.scores() is none and result.scores(:swap) is none
}

test "a check gives the parser just what grading gave it, even if that was a sample" {
  var graded = Set<List<Text>>(), given = Set<List<Text>>()
  options = Options { mistakes_per_kind: 5, pairs_per_input: 7, seed: 3 }
  baseline = grade([entries(8), entries(9)], options, tokens => {
    graded.add(tokens)
    parse(tokens, :skip)
  })

  version = each(Version.all)
  _ = check(baseline, tokens => {
    given.add(tokens)
    parse(tokens, version)
  })

  expect given == graded
}

test "one more lost node in 3,000 is worse, though no score shows it" {
  report = grade([entries(3000)], Options { mistakes_per_kind: 20 }, tokens => dropping(tokens, 1))
  result = check(read_baseline<Text>(report.to_baseline()), tokens => dropping(tokens, 2))
  deletions = result.mistakes.filter(each => each.mistake is :delete(at) and at >= 4)
  expect not result.passed() and deletions.size == 20
  expect deletions.all(each => each.class() == :worse and scores_of(each).0 == scores_of(each).1)

  // They all tie, so they're listed in the baseline's order.
  expect result.regressions().filter(each => deletions.has(each)) == deletions
}

// Complains, a little late, of each token that is followed by the wrong one.
fn reciting(tokens: [Text], valid: [List<Text>]) -> Parse {
  var output = Parse {}
  for at, token in tokens {
    if valid.any(
      each => each.find(token) is some(place) and each.get(place + 1) != tokens.get(at + 1)
    ) {
      output.diagnostics.push(Diagnostic { at: min(at + 2, tokens.size), message: token })
    }
  }

  output
}

test "a sample of awkward tokens, or of no inputs, is written again as it was read, and passes" {
  awkward: List<List<Text>> = [["", " ", "\n", "\"", `\`, "é"], ["a", "b", "c", "d", "e"]]
  inputs = awkward.first_items(each(0, 2))
  options = Options { pair_slack: 0, pair_gap: 1, mistakes_per_kind: 4 }
  text = grade(inputs, options, tokens => reciting(tokens, inputs)).to_baseline()
  baseline = read_baseline<Text>(text)
  expect baseline.to_baseline() == text and baseline.inputs == inputs
  expect baseline.pairs.is_empty() == inputs.is_empty()

  result = check(baseline, tokens => reciting(tokens, inputs))
  expect result.passed() and result.mistakes.size == 16 * inputs.size
  expect result.mistakes.all(each => each.class() == :same)
  expect result.pairs.all(each => each.class() == :same)
}

test "any parser passes against a baseline with no inputs, and is never called" {
  var calls = 0
  result = check(read_baseline<Text>(join<Text>([]).to_baseline()), _ => {
    calls += 1
    Parse { diagnostics: [Diagnostic { at: 0 }] }
  })

  expect result.passed() and calls == 0
  expect result.to_text() == """
    The check passed.

    class           mistakes  pairs
    same                   0      0
    better                 0      0
    worse                  0      0
    mixed                  0      0
    newly accepted         0      0
    newly rejected         0      0
    unpaired               -      0

    No mistake drew a complaint from both versions, so there are no scores.

    """
}

test "a damaged baseline is refused, and so is a report's ordinary text" {
  lines = saved(:skip).lines()
  expect read_baseline<Text>("") fails :not_a_baseline
  expect read_baseline<Text>(
    grade([entries(8)], tokens => parse(tokens, :skip)).to_text()
  ) fails :not_a_baseline
  expect read_baseline<Text>(lines[..lines.size - 1].join("\n")) fails :cut_short
  expect read_baseline<Text>((lines[..200] + lines[201..]).join("\n")) fails :altered

  moved = saved(:skip).replace(`"mistake":{"delete":15}`, `"mistake":{"delete":16}`)
  expect read_baseline<Text>(moved) fails :misfit(19)
}

test "a parser that complains of a valid input is refused, before anything is planted" {
  baseline = grade([entries(2), entries(3)], tokens => parse(tokens, :skip))
  diagnostic = Diagnostic { at: 4, message: "too long" }
  expect check(baseline, tokens => {
    if tokens == entries(2) { Parse {} } else { Parse { diagnostics: [diagnostic] } }
  }) fails :invalid_input(InvalidInput { input: 1, diagnostic })
}

test "a stray position is refused in a valid input, a mistake, a pair or an unpaired pair" {
  (planted, version) = each([
    (List<Mistake<Text>>(), Version.skip),
    ([:swap(0)], :skip),
    ([:delete(1), :swap(12)], :skip),
    ([:delete(0), :swap(12)], :lenient),
  ])

  var broken = entries(8)
  for mistake in reverse planted { broken = mistake.apply(broken) }

  node = Node { label: "file", start: 0, end: broken.size + 1 }
  expect check(read_baseline<Text>(saved(:skip)), tokens => {
    if tokens == broken { Parse { nodes: [node] } } else { parse(tokens, version) }
  }) fails :bad_position(BadPosition { input: 0, planted, stray: :node(node) })
}

data Crashed {}

test "the parser's own failure reaches the caller of a check" {
  expect check(read_baseline<Text>(saved(:skip)), tokens => {
    if tokens.is_empty() { fail Crashed {} }
    parse(tokens, :skip)
  }) fails Crashed {}
}
