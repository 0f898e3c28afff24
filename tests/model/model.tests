// A slow model of grading and checking, which the other files here compare the package with. It
// does no arithmetic on shifts. It tags each place in the input with its index, and lets the edits
// carry the tags along. Keep it apart from the code that it checks, however alike they look.
import recovery { Class, Diagnostic, Hidden, Kind, Mistake, Node, Parse, Recovery, Scores, Trial }
import ./erratic { Letter }

// An inserted token has no origin. A swap exchanges the tokens of two places, and not their tags.
data Place { token: Letter, origin: Int? }

fn planted(tokens: [Letter], mistakes: [Mistake<Letter>]) -> List<Place> {
  var places = List.filled_by(tokens.size, at => Place { token: tokens[at], origin: at })
  for mistake in mistakes {
    index = places.find_where(place => place.origin == mistake.at()) else places.size
    match mistake {
      :delete(_) => _ = places.remove(index)
      :insert(_, token) => places.insert(index, Place { token, origin: none })
      :truncate(_) => places.truncate(index)
      :swap(at) => {
        places[index].token = tokens[at + 1]
        places[index + 1].token = tokens[at]
      }
    }
  }

  places
}

fn next_origin(places: [Place], at: Int, size: Int) -> Int {
  places[at..].filter_map(place => place.origin).first() else size
}

// The indexes of the original's tokens that the mistake removes or moves.
fn touched(mistake: Mistake<Letter>, size: Int) -> List<Int> {
  match mistake {
    :delete(at) => [at]
    :insert(_, _) => []
    :swap(at) => [at, at + 1]
    :truncate(at) => List.filled_by(size - at, offset => at + offset)
  }
}

pub fn tokens_between(mistake: Mistake<Letter>, position: Int, size: Int) -> Int {
  var count = 0
  for index in min(position, mistake.at())..max(position, mistake.at()) {
    if not touched(mistake, size).has(index) { count += 1 }
  }

  count
}

fn overlaps(node: Node, mistake: Mistake<Letter>, size: Int) -> Bool {
  if node.start == node.end { return tokens_between(mistake, node.start, size) == 0 }
  if mistake is :insert(at, _) { return node.start < at < node.end }
  touched(mistake, size).any(index => node.start <= index < node.end)
}

// A node is known by its label, the original tokens that it holds and the place where it begins.
fn identity(node: Node, places: [Place], size: Int) -> (Text, List<Int>, Int) {
  held = places[node.start..node.end].filter_map(place => place.origin)
  (node.label, held, next_origin(places, node.start, size))
}

fn placed(diagnostics: [Diagnostic], places: [Place], size: Int) -> List<Diagnostic> {
  diagnostics.map(each => {
    Diagnostic { ..each, at: next_origin(places, each.at, size) }
  })
}

// All that the parser says at the token that's nearest to the mistake, or the first of two.
fn nearest_complaints(
  tokens: [Letter],
  mistake: Mistake<Letter>,
  parse: fn([Letter]) -> Parse,
) -> List<Diagnostic> {
  places = planted(tokens, [mistake])
  said = parse(places.map(place => place.token)).diagnostics
  nearest = said.map(each => each.at).sorted().min_by(at => {
    tokens_between(mistake, next_origin(places, at, tokens.size), tokens.size)
  })

  placed(said.filter(each => each.at == nearest), places, tokens.size)
}

pub fn model_recovery(
  tokens: [Letter],
  mistake: Mistake<Letter>,
  parse: fn([Letter]) -> Parse,
) -> Recovery? {
  size = tokens.size
  places = planted(tokens, [mistake])
  parsed = parse(places.map(place => place.token))
  complaint = try nearest_complaints(tokens, mistake, parse).first()

  var found = parsed.nodes.map(node => identity(node, places, size)), kept = 0, lost = 0
  for node in parse(tokens).nodes {
    if overlaps(node, mistake, size) { continue }
    if found.find(identity(node, planted(tokens, []), size)) is some(index) {
      _ = found.remove(index)
      kept += 1
    } else {
      lost += 1
    }
  }

  Recovery {
    complaint,
    distance: tokens_between(mistake, complaint.at, size),
    false_errors: parsed.diagnostics.size - 1,
    kept_nodes: kept,
    lost_nodes: lost,
  }
}

// Every edit that changes the token at its own position.
pub fn model_mistakes(tokens: [Letter]) -> List<Mistake<Letter>> {
  var all = List<Mistake<Letter>>()
  for at in 0..tokens.size { all.push(:delete(at)) }
  for at in 0..=tokens.size {
    for letter in Letter.all { all.push(:insert(at, letter)) }
  }

  for at in 1..tokens.size { all.push(:swap(at - 1)) }
  for at in 0..tokens.size { all.push(:truncate(at)) }
  all.filter(each => planted(tokens, [each]).get(each.at())?.token != tokens.get(each.at()))
}

// What the parser says with these mistakes planted, at positions in the original.
pub fn complaints(
  tokens: [Letter],
  mistakes: [Mistake<Letter>],
  parse: fn([Letter]) -> Parse,
) -> List<Diagnostic> {
  places = planted(tokens, mistakes)
  placed(parse(places.map(place => place.token)).diagnostics, places, tokens.size)
}

// What the other mistake draws alone, and what it's taken to repeat at a token that this one
// inserts.
fn due_to_other(
  tokens: [Letter],
  pair: [Mistake<Letter>],
  mistake: Mistake<Letter>,
  parse: fn([Letter]) -> Parse,
) -> List<Diagnostic> {
  alone = complaints(tokens, pair.filter(each => each != mistake), parse)
  :insert(start, _) = mistake else return alone

  places = planted(tokens, pair)
  said = parse(places.map(place => place.token)).diagnostics.filter(each => {
    places.get(each.at) is some(place)
      and place.origin is none
      and next_origin(places, each.at, tokens.size) == start
  })

  nearest = List.filled_by(tokens.size, at => at).sorted_by(at => (2 * (at - start) + 1).abs())
  repeats = said.filter(found => {
    times = said.count(each => each == found)
    nearest.size >= 2
      and nearest[..2].all(at => times <= alone.count(each => each == Diagnostic { ..found, at }))
  })

  alone + placed(repeats, places, tokens.size)
}

// Crosses out one diagnostic for each that the other mistake draws anyway, and keeps those that are
// near this one. Its own complaints are kept too, if the pair draws more than the other does.
fn counting_for(
  trial: Trial<Letter>,
  own: [Diagnostic],
  in_original: [Diagnostic],
  due: [Diagnostic],
  size: Int,
  slack: Int,
) -> List<Diagnostic> {
  var left = copy in_original
  for each in due {
    if left.find(each) is some(index) { _ = left.remove(index) }
  }

  if in_original.size > due.size { left.append(in_original.filter(each => own.has(each))) }

  left.filter(each => {
    tokens_between(trial.mistake, each.at, size) <= slack
      or (each.at - trial.recovery.complaint.at).abs() <= slack
  })
}

pub fn model_hidden(
  tokens: [Letter],
  first: Trial<Letter>,
  second: Trial<Letter>,
  slack: Int,
  parse: fn([Letter]) -> Parse,
) -> Hidden? {
  size = tokens.size
  pair = [first.mistake, second.mistake]
  in_original = complaints(tokens, pair, parse)
  if in_original.is_empty() { return none }

  first_own = nearest_complaints(tokens, first.mistake, parse)
  second_own = nearest_complaints(tokens, second.mistake, parse)
  due_to_second = due_to_other(tokens, pair, first.mistake, parse)
  due_to_first = due_to_other(tokens, pair, second.mistake, parse)
  var for_first = counting_for(first, first_own, in_original, due_to_second, size, slack)
  var for_second = counting_for(second, second_own, in_original, due_to_first, size, slack)
  for i, one in in_original {
    for j, other in in_original {
      if i != j and for_first.has(one) and for_second.has(other) { return :neither }
    }
  }

  if for_first.is_empty() and for_second.is_empty() {
    for_first = in_original.filter(each => first_own.has(each))
    for_second = in_original.filter(each => second_own.has(each))
  }

  at = for_first.first()?.at else return if for_second.is_empty() { :both } else { :first }
  is_nearer_first =
    tokens_between(first.mistake, at, size) <= tokens_between(second.mistake, at, size)
  if is_nearer_first or for_second.is_empty() { :second } else { :first }
}

// Each measure is +1 if it improved, and -1 if it fell back.
fn model_class(moves: [Int]) -> Class {
  if moves.has(-1) and moves.has(1) { return :mixed }
  if moves.has(-1) { :worse } else if moves.has(1) { :better } else { :same }
}

fn edit_class(did_complain: Bool, does_complain: Bool) -> Class {
  if did_complain == does_complain {
    :same
  } else if does_complain {
    :newly_rejected
  } else {
    :newly_accepted
  }
}

// These trees are so small that a float tells any two shares apart.
fn model_share(recovery: Recovery) -> F64 {
  if recovery.lost_nodes == 0 { return 1.0 }
  F64(recovery.kept_nodes) / F64(recovery.kept_nodes + recovery.lost_nodes)
}

pub fn model_mistake_class(before: Recovery?, after: Recovery?) -> Class {
  (some(was), some(now)) =
    (before, after) else return edit_class(before is not none, after is not none)
  is_tree_gone = was.kept_nodes + was.lost_nodes > 0 and now.kept_nodes + now.lost_nodes == 0
  gain = if is_tree_gone { -1.0 } else { model_share(now) - model_share(was) }
  model_class([
    (was.distance - now.distance).sign(),
    (was.false_errors - now.false_errors).sign(),
    if gain > 0.0 { 1 } else if gain < 0.0 { -1 } else { 0 },
  ])
}

pub fn model_pair_class(before: Hidden?, after: Hidden?) -> Class {
  (some(was), some(now)) =
    (before, after) else return edit_class(before is not none, after is not none)
  model_class([Hidden.first, Hidden.second].map(one => {
    [one, :both].count(each => each == was) - [one, :both].count(each => each == now)
  }))
}

pub fn model_scores(scored: [(Kind, Int, Int)]) -> Scores? {
  if scored.is_empty() { return none }
  before = scored.sum(each => each.1) / scored.size
  Scores { mistakes: scored.size, before, after: scored.sum(each => each.2) / scored.size }
}
