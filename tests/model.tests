// Compares whole reports, checks and joins with a slow model. The model does no arithmetic on
// shifts. It tags each place in the input with its index, and lets the edits carry the tags along.
import json { Json }
import random
import recovery { Accepted, Diagnostic, Hidden, Mistake, Node, Options, Pair, PairTrial, Parse }
import recovery { Check, CheckedMistake, Class, Kind, PairOutcome, Recovery, Report, Scores }
import recovery { Trial, check, grade, join, read_baseline }
import ./helpers { Little }

type Letter is Json = a | b | c
type Word = List<Letter> where it.size <= 7

// An inserted token has no origin. A swap exchanges the tokens of two places, and not their tags.
data Place { token: Letter, origin: Int? }

// Makes up a parse from the tokens alone, with empty, repeated and missing nodes.
fn erratic_parse(tokens: [Letter], valid: [List<Letter>], seed: u8) -> Parse {
  var number = Int(seed)
  for token in tokens { number = number * 4 + Int(token) + 1 }

  var rng = random.new(number), parse = Parse {}
  for start in 0..=tokens.size {
    for end in start..=min(start + 3, tokens.size) {
      for _ in 0..rng.below(3) {
        parse.nodes.push(Node { label: "{rng.below(2)}", start, end })
      }
    }
  }

  if valid.any(each => each == tokens) { return parse }
  for _ in 0..rng.below(4) {
    parse.diagnostics.push(Diagnostic { at: rng.below(tokens.size + 1), message: "{rng.below(2)}" })
  }

  // Half of the seeds also complain of each token in a run.
  if seed % 2 == 1 {
    for at in rng.below(tokens.size + 1)..tokens.size {
      parse.diagnostics.push(Diagnostic { at, message: "0" })
    }
  }

  parse
}

fn planted(tokens: [Letter], mistakes: [Mistake<Letter>]) -> List<Place> {
  var places = List.filled_by(tokens.size, at => Place { token: tokens[at], origin: at })
  for mistake in mistakes {
    index = places.find_where(place => place.origin == mistake.at()) else places.size
    match mistake {
      :delete(_) => _ = places.remove(index)
      :insert(_, token) => places.insert(index, Place { token, origin: none })
      :truncate(_) => places.truncate(index)
      :swap(at) => {
        places[index].token = tokens[at + 1]
        places[index + 1].token = tokens[at]
      }
    }
  }

  places
}

fn next_origin(places: [Place], at: Int, size: Int) -> Int {
  places[at..].filter_map(place => place.origin).first() else size
}

// The indexes of the original's tokens that the mistake removes or moves.
fn touched(mistake: Mistake<Letter>, size: Int) -> List<Int> {
  match mistake {
    :delete(at) => [at]
    :insert(_, _) => []
    :swap(at) => [at, at + 1]
    :truncate(at) => List.filled_by(size - at, offset => at + offset)
  }
}

fn tokens_between(mistake: Mistake<Letter>, position: Int, size: Int) -> Int {
  var count = 0
  for index in min(position, mistake.at())..max(position, mistake.at()) {
    if not touched(mistake, size).has(index) { count += 1 }
  }

  count
}

fn overlaps(node: Node, mistake: Mistake<Letter>, size: Int) -> Bool {
  if node.start == node.end { return tokens_between(mistake, node.start, size) == 0 }
  if mistake is :insert(at, _) { return node.start < at < node.end }
  touched(mistake, size).any(index => node.start <= index < node.end)
}

// A node is known by its label, the original tokens that it holds and the place where it begins.
fn identity(node: Node, places: [Place], size: Int) -> (Text, List<Int>, Int) {
  held = places[node.start..node.end].filter_map(place => place.origin)
  (node.label, held, next_origin(places, node.start, size))
}

fn placed(diagnostics: [Diagnostic], places: [Place], size: Int) -> List<Diagnostic> {
  diagnostics.map(each => {
    Diagnostic { ..each, at: next_origin(places, each.at, size) }
  })
}

// All that the parser says at the token that's nearest to the mistake, or the first of two.
fn nearest_complaints(
  tokens: [Letter],
  mistake: Mistake<Letter>,
  parse: fn([Letter]) -> Parse,
) -> List<Diagnostic> {
  places = planted(tokens, [mistake])
  said = parse(places.map(place => place.token)).diagnostics
  nearest = said.map(each => each.at).sorted().min_by(at => {
    tokens_between(mistake, next_origin(places, at, tokens.size), tokens.size)
  })

  placed(said.filter(each => each.at == nearest), places, tokens.size)
}

fn model_recovery(
  tokens: [Letter],
  mistake: Mistake<Letter>,
  parse: fn([Letter]) -> Parse,
) -> Recovery? {
  size = tokens.size
  places = planted(tokens, [mistake])
  parsed = parse(places.map(place => place.token))
  complaint = try nearest_complaints(tokens, mistake, parse).first()

  var found = parsed.nodes.map(node => identity(node, places, size)), kept = 0, lost = 0
  for node in parse(tokens).nodes {
    if overlaps(node, mistake, size) { continue }
    if found.find(identity(node, planted(tokens, []), size)) is some(index) {
      _ = found.remove(index)
      kept += 1
    } else {
      lost += 1
    }
  }

  Recovery {
    complaint,
    distance: tokens_between(mistake, complaint.at, size),
    false_errors: parsed.diagnostics.size - 1,
    kept_nodes: kept,
    lost_nodes: lost,
  }
}

// Every edit that changes the token at its own position.
fn model_mistakes(tokens: [Letter]) -> List<Mistake<Letter>> {
  var all = List<Mistake<Letter>>()
  for at in 0..tokens.size { all.push(:delete(at)) }
  for at in 0..=tokens.size {
    for letter in Letter.all { all.push(:insert(at, letter)) }
  }

  for at in 1..tokens.size { all.push(:swap(at - 1)) }
  for at in 0..tokens.size { all.push(:truncate(at)) }
  all.filter(each => planted(tokens, [each]).get(each.at())?.token != tokens.get(each.at()))
}

// What the parser says with these mistakes planted, at positions in the original.
fn complaints(
  tokens: [Letter],
  mistakes: [Mistake<Letter>],
  parse: fn([Letter]) -> Parse,
) -> List<Diagnostic> {
  places = planted(tokens, mistakes)
  placed(parse(places.map(place => place.token)).diagnostics, places, tokens.size)
}

// What the other mistake draws alone, and what it's taken to repeat at a token that this one
// inserts.
fn drawn_anyway(
  tokens: [Letter],
  pair: [Mistake<Letter>],
  mistake: Mistake<Letter>,
  parse: fn([Letter]) -> Parse,
) -> List<Diagnostic> {
  alone = complaints(tokens, pair.filter(each => each != mistake), parse)
  :insert(start, _) = mistake else return alone

  places = planted(tokens, pair)
  said = parse(places.map(place => place.token)).diagnostics.filter(each => {
    places.get(each.at) is some(place)
      and place.origin is none
      and next_origin(places, each.at, tokens.size) == start
  })

  nearest = List.filled_by(tokens.size, at => at).sorted_by(at => (2 * (at - start) + 1).abs())
  repeats = said.filter(found => {
    times = said.count(each => each == found)
    nearest.size >= 2
      and nearest[..2].all(at => times <= alone.count(each => each == Diagnostic { ..found, at }))
  })

  alone + placed(repeats, places, tokens.size)
}

// Crosses out one diagnostic for each that the other mistake draws anyway, and keeps those that are
// near this one. Its own complaints are kept too, if the pair draws more than the other does.
fn answers(
  trial: Trial<Letter>,
  own: [Diagnostic],
  together: [Diagnostic],
  anyway: [Diagnostic],
  size: Int,
  slack: Int,
) -> List<Diagnostic> {
  var left = copy together
  for each in anyway {
    if left.find(each) is some(index) { _ = left.remove(index) }
  }

  if together.size > anyway.size { left.append(together.filter(each => own.has(each))) }

  left.filter(each => {
    tokens_between(trial.mistake, each.at, size) <= slack
      or (each.at - trial.recovery.complaint.at).abs() <= slack
  })
}

fn model_hidden(
  tokens: [Letter],
  first: Trial<Letter>,
  second: Trial<Letter>,
  slack: Int,
  parse: fn([Letter]) -> Parse,
) -> Hidden? {
  size = tokens.size
  pair = [first.mistake, second.mistake]
  together = complaints(tokens, pair, parse)
  if together.is_empty() { return none }

  first_own = nearest_complaints(tokens, first.mistake, parse)
  second_own = nearest_complaints(tokens, second.mistake, parse)
  without_first = drawn_anyway(tokens, pair, first.mistake, parse)
  without_second = drawn_anyway(tokens, pair, second.mistake, parse)
  var for_first = answers(first, first_own, together, without_first, size, slack)
  var for_second = answers(second, second_own, together, without_second, size, slack)
  for i, one in together {
    for j, other in together {
      if i != j and for_first.has(one) and for_second.has(other) { return :neither }
    }
  }

  if for_first.is_empty() and for_second.is_empty() {
    for_first = together.filter(each => first_own.has(each))
    for_second = together.filter(each => second_own.has(each))
  }

  at = for_first.first()?.at else return if for_second.is_empty() { :both } else { :first }
  is_nearer_first =
    tokens_between(first.mistake, at, size) <= tokens_between(second.mistake, at, size)
  if is_nearer_first or for_second.is_empty() { :second } else { :first }
}

test "single mistakes are graded as the model grades them" (one: Word, other: Word, seed: u8) {
  inputs: List<List<Letter>> = [one, other]
  var trials = List<Trial<Letter>>(), accepted = List<Accepted<Letter>>()
  for input, tokens in inputs {
    for mistake in model_mistakes(tokens) {
      match model_recovery(tokens, mistake, each => erratic_parse(each, inputs, seed)) {
        some(recovery) => trials.push(Trial { input, mistake, recovery })
        none => accepted.push(Accepted { input, mistake })
      }
    }
  }

  options = Options { pairs_per_input: 0 }
  report = grade(inputs, options, Letter.all, each => erratic_parse(each, inputs, seed))
  expect report.trials == trials and report.accepted == accepted
}

test "pairs are judged as the model judges them" (
  one: Word,
  other: Word,
  seed: u8,
  extra: Little,
  slack: Little,
) {
  inputs: List<List<Letter>> = [one, other]
  options = Options { pairs_per_input: none, pair_gap: 1 + extra, pair_slack: slack }
  report = grade(inputs, options, [:a], each => erratic_parse(each, inputs, seed))

  var pairs = Set<PairTrial<Letter>>(), accepted = Set<Pair<Letter>>()
  for first in report.trials {
    tokens = inputs[first.input]
    for second in report.trials {
      if second.input != first.input or second.mistake.at() <= first.mistake.at() { continue }
      if tokens_between(first.mistake, second.mistake.at(), tokens.size) < options.pair_gap {
        continue
      }

      pair = Pair { input: first.input, first: first.mistake, second: second.mistake }
      match model_hidden(tokens, first, second, slack, each => erratic_parse(each, inputs, seed)) {
        some(hidden) => pairs.add(PairTrial { pair, hidden })
        none => accepted.add(pair)
      }
    }
  }

  expect report.pairs.size == pairs.size and Set.of(report.pairs) == pairs
  expect report.accepted_pairs.size == accepted.size and Set.of(report.accepted_pairs) == accepted
}

test "a sampled report is part of the whole one, and as large as its limits allow" (
  one: Word,
  other: Word,
  seed: u8,
  extra: Little,
  pair_limit: Little,
) {
  inputs: List<List<Letter>> = [one, other]
  unlimited = Options { pairs_per_input: none, pair_gap: 1, seed }
  options = Options { ..unlimited, mistakes_per_kind: 1 + extra, pairs_per_input: pair_limit }
  whole = grade(inputs, unlimited, [:a], each => erratic_parse(each, inputs, seed))
  sample = grade(inputs, options, [:a], each => erratic_parse(each, inputs, seed))
  expect sample.trials == whole.trials.filter(trial => sample.trials.has(trial))
  expect sample.accepted == whole.accepted.filter(accepted => sample.accepted.has(accepted))
  expect sample.pairs.all(trial => whole.pairs.has(trial))
  expect sample.accepted_pairs.all(pair => whole.accepted_pairs.has(pair))

  for input in 0..inputs.size {
    for kind in Kind.all {
      expect planted_count(sample, input, kind) == min(1 + extra, planted_count(whole, input, kind))
    }

    scored = sample.trials.filter(trial => trial.input == input).map(trial => trial.mistake)
    possible =
      pairs_in(whole, input).filter(pair => scored.has(pair.first) and scored.has(pair.second))
    drawn = Set.of(pairs_in(sample, input))
    expect pairs_in(sample, input).size == drawn.size and Set.of(possible).has_all(drawn)
    expect drawn.size == min(pair_limit, possible.size)
  }
}

fn planted_count(report: Report<Letter>, input: Int, kind: Kind) -> Int {
  report.trials.count(each => each.input == input and each.mistake.kind() == kind)
    + report.accepted.count(each => each.input == input and each.mistake.kind() == kind)
}

fn pairs_in(report: Report<Letter>, input: Int) -> List<Pair<Letter>> {
  (report.pairs.map(trial => trial.pair) + report.accepted_pairs).filter(
    pair => pair.input == input
  )
}

// Each measure is +1 if it improved, and -1 if it fell back.
fn model_class(moves: [Int]) -> Class {
  if moves.has(-1) and moves.has(1) { return :mixed }
  if moves.has(-1) { :worse } else if moves.has(1) { :better } else { :same }
}

fn edit_class(did_complain: Bool, does_complain: Bool) -> Class {
  if did_complain == does_complain {
    :same
  } else if does_complain {
    :newly_rejected
  } else {
    :newly_accepted
  }
}

// These trees are so small that a float tells any two shares apart.
fn model_share(recovery: Recovery) -> F64 {
  if recovery.lost_nodes == 0 { return 1.0 }
  F64(recovery.kept_nodes) / F64(recovery.kept_nodes + recovery.lost_nodes)
}

fn model_mistake_class(before: Recovery?, after: Recovery?) -> Class {
  (some(was), some(now)) =
    (before, after) else return edit_class(before is not none, after is not none)
  is_tree_gone = was.kept_nodes + was.lost_nodes > 0 and now.kept_nodes + now.lost_nodes == 0
  gain = if is_tree_gone { -1.0 } else { model_share(now) - model_share(was) }
  model_class([
    (was.distance - now.distance).sign(),
    (was.false_errors - now.false_errors).sign(),
    if gain > 0.0 { 1 } else if gain < 0.0 { -1 } else { 0 },
  ])
}

fn model_pair_class(before: Hidden?, after: Hidden?) -> Class {
  (some(was), some(now)) =
    (before, after) else return edit_class(before is not none, after is not none)
  model_class([Hidden.first, Hidden.second].map(one => {
    [one, :both].count(each => each == was) - [one, :both].count(each => each == now)
  }))
}

fn outcome(hidden: Hidden?) -> PairOutcome {
  if hidden is some(which) { :hidden(which) } else { :accepted }
}

// Answers as the old parser does for some inputs, and as another one for the rest.
fn changed_parse(tokens: [Letter], valid: [List<Letter>], seed: u8, change: Little) -> Parse {
  is_changed = tokens.sum(token => Int(token)) % 3 <= change
  erratic_parse(tokens, valid, if is_changed { seed +% 1 } else { seed })
}

// A saved sample, whose pairs have a slack that may not be the default.
fn sampled_baseline(inputs: [List<Letter>], seed: u8, slack: Size) -> Report<Letter> {
  options = Options {
    mistakes_per_kind: 4,
    pairs_per_input: 15,
    pair_gap: 1,
    pair_slack: slack,
    seed,
  }

  report = grade(inputs, options, Letter.all, each => erratic_parse(each, inputs, seed))
  read_baseline<Letter>(report.to_baseline())
}

test "a parser checked against its own saved baseline is the same in everything" (
  one: Word,
  other: Word,
  seed: u8,
  slack: Little,
) {
  inputs: List<List<Letter>> = [one, other]
  result = check(sampled_baseline(inputs, seed, slack), each => erratic_parse(each, inputs, seed))
  expect result.passed()
  expect result.mistakes.all(each => each.class() == :same and each.before == each.after)
  expect result.pairs.all(each => each.class() == :same and each.before == each.after)
}

test "a changed parser's mistakes are classed, listed and scored as the model does it" (
  one: Word,
  other: Word,
  seed: u8,
  change: Little,
) {
  inputs: List<List<Letter>> = [one, other]
  baseline = sampled_baseline(inputs, seed, 2)
  result = check(baseline, each => changed_parse(each, inputs, seed, change))
  expect result.mistakes.map(each => (each.input, each.mistake))
    == baseline.trials.map(each => (each.input, each.mistake))
      + baseline.accepted.map(each => (each.input, each.mistake))

  var listed = List<CheckedMistake<Letter>>(), scored = List<(Kind, Int, Int)>()
  for checked in result.mistakes {
    tokens = inputs[checked.input]
    before = model_recovery(tokens, checked.mistake, each => erratic_parse(each, inputs, seed))
    after =
      model_recovery(tokens, checked.mistake, each => changed_parse(each, inputs, seed, change))
    class = model_mistake_class(before, after)
    expect checked.before == before and checked.after == after and checked.class() == class
    expect (checked.evidence is not none) == (class is :worse | :mixed)
    if class is not (:same | :better) { expect not result.passed() }

    (some(was), some(now)) = (before, after) else continue
    scored.push((checked.mistake.kind(), was.score(), now.score()))
    if checked.evidence is some(evidence) {
      said =
        complaints(tokens, [checked.mistake], each => changed_parse(each, inputs, seed, change))
      expect evidence.diagnostics.map(each => each.at)
        == said.map(each => each.at).sorted().first_items(3)
      expect evidence.lost.size == min(3, now.lost_nodes)
      listed.insert(listed.count(each => fall(each) >= fall(checked)), checked)
    }
  }

  expect result.regressions() == listed
  expect result.scores() == model_scores(scored)
  for kind in Kind.all {
    expect result.scores(kind) == model_scores(scored.filter(each => each.0 == kind))
  }
}

fn fall(checked: CheckedMistake<Letter>) -> Int {
  (some(was), some(now)) = (checked.before, checked.after) else panic("it has no scores")
  was.score() - now.score()
}

fn model_scores(scored: [(Kind, Int, Int)]) -> Scores? {
  if scored.is_empty() { return none }
  before = scored.sum(each => each.1) / scored.size
  Scores { mistakes: scored.size, before, after: scored.sum(each => each.2) / scored.size }
}

test "a changed parser's pairs are classed as the model classes them" (
  one: Word,
  other: Word,
  seed: u8,
  change: Little,
  slack: Little,
) {
  inputs: List<List<Letter>> = [one, other]
  baseline = sampled_baseline(inputs, seed, slack)
  result = check(baseline, each => changed_parse(each, inputs, seed, change))
  expect result.pairs.map(each => each.pair)
    == baseline.pairs.map(trial => trial.pair) + baseline.accepted_pairs

  for checked in result.pairs {
    input = checked.pair.input
    before = baseline.pairs.first_where(trial => trial.pair == checked.pair)?.hidden
    alone = [checked.pair.first, checked.pair.second].filter_map(mistake => {
      recovery = try model_recovery(
        inputs[input],
        mistake,
        each => changed_parse(each, inputs, seed, change),
      )
      Trial { input, mistake, recovery }
    })

    expect checked.before == outcome(before)
    if alone is [first, second] {
      after = model_hidden(
        inputs[input],
        first,
        second,
        slack,
        each => changed_parse(each, inputs, seed, change),
      )
      expect checked.after == outcome(after) and checked.class() == model_pair_class(before, after)
    } else {
      expect checked.after == :unpaired and checked.class() == :unpaired
    }

    // Any one pair can fail a check in which all else is fine.
    expect Check { ..result, mistakes: [], pairs: [checked] }.passed()
      == (checked.class() is :same | :better)
  }
}

// One call of grade, which may have no inputs.
data Batch { one: Word, other: Word, input_count: Little, slack: SmallSlack }

type SmallSlack = Size where it <= 3
type Batches = List<Batch> where it.size <= 4

fn inputs_of(batch: Batch) -> List<List<Letter>> {
  both: List<List<Letter>> = [batch.one, batch.other]
  both.first_items(batch.input_count)
}

fn graded(batches: [Batch], seed: u8) -> List<Report<Letter>> {
  valid = batches.flat_map(batch => inputs_of(batch))
  batches.map(batch => {
    options = Options {
      mistakes_per_kind: 3,
      pairs_per_input: 15,
      pair_gap: 1,
      pair_slack: batch.slack,
    }

    grade(inputs_of(batch), options, Letter.all, each => erratic_parse(each, valid, seed))
  })
}

test "a join has what the model finds by going through each input in turn" (
  batches: Batches,
  seed: u8,
) {
  reports = graded(batches, seed)
  whole = join(reports)
  var model = Report<Letter> {
    inputs: [],
    pair_slack: whole.pair_slack,
    input_slacks: whole.input_slacks,
  }

  for report in reports {
    for was, tokens in report.inputs {
      input = model.inputs.size
      expect whole.slack_of(input) == report.pair_slack
      model.inputs.push(tokens)
      for trial in report.trials {
        if trial.input == was { model.trials.push(Trial { ..trial, input }) }
      }

      for accepted in report.accepted {
        if accepted.input == was { model.accepted.push(Accepted { ..accepted, input }) }
      }

      for PairTrial { pair, hidden } in report.pairs {
        if pair.input == was {
          model.pairs.push(PairTrial { pair: Pair { ..pair, input }, hidden })
        }
      }

      for pair in report.accepted_pairs {
        if pair.input == was { model.accepted_pairs.push(Pair { ..pair, input }) }
      }
    }
  }

  expect whole == model
}

test "any run of reports can be joined and saved first" (batches: Batches, seed: u8) {
  reports = graded(batches, seed)
  whole = join(reports)
  for start in 0..=reports.size {
    for end in start..=reports.size {
      stage = read_baseline<Letter>(join(reports[start..end]).to_baseline())
      if end == start + 1 { expect stage == reports[start] }
      expect join(reports[..start] + [stage] + reports[end..]) == whole
    }
  }
}

// How a check found each pair, without the number of its input.
fn verdicts(result: Check<Letter>) -> List<(List<Letter>, Text)> {
  result.pairs.sorted_by(each => each.pair.input).map(each => {
    said = "{each.pair.first} {each.pair.second} {each.before} {each.after}"
    (result.inputs[each.pair.input], said)
  })
}

test "a check against a saved join judges pairs as the separate checks do, whatever their slacks" (
  batches: Batches,
  seed: u8,
  change: Little,
) {
  reports = graded(batches, seed)
  baseline = read_baseline<Letter>(join(reports).to_baseline())
  own = check(baseline, each => erratic_parse(each, baseline.inputs, seed))
  expect own.mistakes.all(each => each.class() == :same)
  expect own.pairs.all(each => each.class() == :same)

  together = check(baseline, each => changed_parse(each, baseline.inputs, seed, change))
  expect verdicts(together) == reports.flat_map(report => {
    verdicts(check(report, each => changed_parse(each, baseline.inputs, seed, change)))
  })
}
