// Laws that relate several functions. This file is only here for its proofs.
import ./classing { mistake_class }
import ./join_rules {
  Contents, contents, first_chosen_slack, followed_by, has_tidy_slacks, in_turn,
}
import ./join_rules { are_below, is_well_numbered, shifted, slacks_of }
import ./judging { PairOutcome, default_slack, position_without_pair }
import ./mistakes { Mistake, apply_all, site_of }
import ./parses { Node, Parse }
import ./planting { is_worth_planting }
import ./recovery { Options, check, grade, join }
import ./reports { Pair, Report }
import ./rules { could_plant, could_plant_pair, has_true_singles, leads_to, pair_leads_to }
import ./scoring { Recovery, fewer_is_better, lost_nodes, maps_to, share }
import ./verdict_rules { second_start_in_broken }

// Outside the edit, a token of the broken input is mapped back to the place that it came from.
pub proof fn tokens_map_back(tokens: [Int], mistake: Mistake<Int>, at: Size) {
  require mistake.fits(tokens.size)

  spec site = site_of(mistake, tokens.size)
  spec broken = mistake.apply(tokens)

  claim broken.size == tokens.size - (site.end - site.start) + site.added
  claim if at < broken.size and not (site.start <= at < site.start + site.added) {
    broken[at] == tokens[site.original_position(at)]
      and site.original_end(at + 1) == site.original_position(at) + 1
  }
}

// The same holds past both edits of a pair. A position at a token that an edit put there, or at the
// one after an edit, is mapped to that edit, and the end of the input stays the end.
pub proof fn tokens_map_back_past_a_pair(
  tokens: [Int],
  first: Mistake<Int>,
  second: Mistake<Int>,
  at: Size,
) {
  require first.fits(tokens.size), second.fits(tokens.size)
  require site_of(first, tokens.size).end < second.at()

  spec one = site_of(first, tokens.size)
  spec other = site_of(second, tokens.size)
  spec broken = apply_all([first, second], tokens)
  spec position = position_without_pair(one, other, at)
  spec moved = second_start_in_broken(one, other)

  claim if at < broken.size
      and not (one.start <= at < one.start + one.added)
      and not (moved <= at < moved + other.added) {
    broken[at] == tokens[position]
  }

  claim if one.start <= at <= one.start + one.added { one.distance_to(position) == 0 }
  claim if moved <= at <= moved + other.added { other.distance_to(position) == 0 }
  claim if first.apply(second.apply(tokens)) returns both and at == both.size {
    position == tokens.size
  }
}

// A distance is what someone would count in the broken input, so the shift adds nothing to it.
pub proof fn shift_adds_no_distance(mistake: Mistake<Int>, input_size: Size, at: Size) {
  require mistake.fits(input_size)

  spec site = site_of(mistake, input_size)
  spec distance = site.distance_to(site.original_position(at))

  claim distance == match mistake {
    :delete(start) | :truncate(start) => (at - start).abs()
    :insert(start, _) => max(0, max(start - at, at - (start + 1)))
    :swap(start) => max(0, max(start - at, at - (start + 2)))
  }
}

// A span overlaps a mistake if it holds a token that was touched, or both neighbors of a new one.
pub proof fn overlap_is_by_tokens(mistake: Mistake<Int>, input_size: Size, start: Size, end: Size) {
  require mistake.fits(input_size), start < end <= input_size

  claim site_of(mistake, input_size).overlaps(start, end) == match mistake {
    :delete(at) => start <= at < end
    :insert(at, _) => start <= at - 1 and at < end
    :swap(at) => start <= at < end or start <= at + 1 < end
    :truncate(at) => end - 1 >= at
  }
}

// An empty span has no tokens, so it overlaps a mistake that touches either of its neighbors.
pub proof fn empty_overlap_is_by_neighbors(mistake: Mistake<Int>, input_size: Size, place: Size) {
  require mistake.fits(input_size), place <= input_size

  claim site_of(mistake, input_size).overlaps(place, place) == match mistake {
    :delete(at) => at == place or at == place - 1
    :insert(at, _) => at == place
    :swap(at) => at <= place <= at + 2
    :truncate(at) => at <= place
  }
}

// How far a mistake moves a node that it doesn't overlap.
spec fn shift_of(node: Node, mistake: Mistake<Int>) -> Int {
  match mistake {
    :delete(at) if at < node.start => -1
    :insert(at, _) if at <= node.start => 1
    else => 0
  }
}

spec fn is_moved_copy(other: Node, node: Node, mistake: Mistake<Int>) -> Bool {
  other.label == node.label
    and other.start == node.start + shift_of(node, mistake)
    and other.end == node.end + shift_of(node, mistake)
}

// That shift is the right one, since it takes a node to where its tokens have gone.
pub proof fn nodes_move_with_their_tokens(tokens: [Int], mistake: Mistake<Int>, node: Node) {
  require mistake.fits(tokens.size), 0 <= node.start <= node.end <= tokens.size
  require not site_of(mistake, tokens.size).overlaps(node.start, node.end)

  spec shift = shift_of(node, mistake)

  claim mistake.apply(tokens)[node.start + shift..node.end + shift] == tokens[node.start..node.end]
}

// A node that only moved is kept, whatever else is in either parse. Equal nodes need a copy each.
pub proof fn moved_node_is_kept(
  original: [Node],
  mistake: Mistake<Int>,
  input_size: Size,
  broken: [Node],
  node: Node,
) {
  require mistake.fits(input_size), 0 <= node.start <= node.end <= input_size
  require every each in broken { 0 <= each.start <= each.end <= input_size + 1 }
  require broken.count(each => is_moved_copy(each, node, mistake))
    >= original.count(each => each == node)

  claim not lost_nodes(original, site_of(mistake, input_size), broken).has(node)
}

// Whether a node is the moved copy of one beside an insertion, but for holding the new token too.
spec fn takes_insertion_in(other: Node, node: Node, mistake: Mistake<Int>) -> Bool {
  mistake is :insert(at, _)
    and (node.start == at or node.end == at)
    and other.label == node.label
    and other.start == node.start
    and other.end == node.end + 1
}

// Nothing else keeps a node. It's lost if its label or its tokens changed.
pub proof fn changed_node_is_lost(
  original: [Node],
  mistake: Mistake<Int>,
  input_size: Size,
  broken: [Node],
  node: Node,
) {
  require mistake.fits(input_size), 0 <= node.start <= node.end <= input_size
  require original.has(node), not site_of(mistake, input_size).overlaps(node.start, node.end)
  require every each in broken { 0 <= each.start <= each.end <= input_size + 1 }
  require every each in broken {
    not is_moved_copy(each, node, mistake) and not takes_insertion_in(each, node, mistake)
  }

  claim lost_nodes(original, site_of(mistake, input_size), broken).has(node)
}

// Of two recoveries with the same nodes at stake, one that's no worse in any way scores no lower.
pub proof fn better_never_scores_lower(better: Recovery, worse: Recovery) {
  require better.distance <= worse.distance, better.false_errors <= worse.false_errors
  require better.lost_nodes <= worse.lost_nodes
  require better.kept_nodes + better.lost_nodes == worse.kept_nodes + worse.lost_nodes

  claim better.score() >= worse.score()

  prove fewer_is_better(better.distance) >= fewer_is_better(worse.distance)
  prove fewer_is_better(better.false_errors) >= fewer_is_better(worse.false_errors)
  prove share(better.kept_nodes, better.lost_nodes) >= share(worse.kept_nodes, worse.lost_nodes)
}

// A mistake that passes a check never scores lower than it did, even if its tree has changed.
pub proof fn passing_never_scores_lower(before: Recovery, after: Recovery) {
  require mistake_class(before, after).passes

  claim after.score() >= before.score()

  prove share(after.kept_nodes, after.lost_nodes)
      >= share(before.kept_nodes, before.lost_nodes) by {
    if before.lost_nodes > 0 and after.lost_nodes > 0 {
      rounding_keeps_order(
        before.kept_nodes * 1000,
        before.kept_nodes + before.lost_nodes,
        after.kept_nodes * 1000,
        after.kept_nodes + after.lost_nodes,
      )
    }
  }
}

proof fn rounding_keeps_order(part: Int, whole: Int, other_part: Int, other_whole: Int) {
  require part >= 0, other_part >= 0, whole > 0, other_whole > 0
  require part * other_whole <= other_part * whole

  claim part / whole <= other_part / other_whole

  spec rounded = part / whole
  prove rounded * whole <= part
}

// A mistake that's planted changes the input, and its position is the first at which they differ.
pub proof fn planting_changes_the_input(tokens: [Int], mistake: Mistake<Int>) {
  require mistake.fits(tokens.size), is_worth_planting(mistake, tokens)

  spec broken = mistake.apply(tokens)

  claim broken[..mistake.at()] == tokens[..mistake.at()]
  claim broken.get(mistake.at()) != tokens.get(mistake.at())
}

// No other mistake is passed over: one that changes the input at its own position is worth
// planting.
pub proof fn changes_are_worth_planting(tokens: [Int], mistake: Mistake<Int>) {
  require mistake.fits(tokens.size)

  claim is_worth_planting(mistake, tokens)
    or mistake.apply(tokens).get(mistake.at()) == tokens.get(mistake.at())
}

// A pair changes the input too, since the second mistake can't undo what the first did.
pub proof fn a_pair_changes_the_input(tokens: [Int], first: Mistake<Int>, second: Mistake<Int>) {
  require first.fits(tokens.size), second.fits(tokens.size), is_worth_planting(first, tokens)
  require site_of(first, tokens.size).end < second.at()

  claim apply_all([first, second], tokens).get(first.at()) != tokens.get(first.at())
}

// Whatever report `grade` gives, every new outcome in a check against it is true of the new parser.
pub proof fn outcomes_are_the_new_parsers(
  inputs: [List<Int>],
  options: Options,
  insertions: [Int]?,
  old_parse: fn([Int]) -> Parse,
  new_parse: fn([Int]) -> Parse,
) {
  claim if grade(inputs, options, insertions, old_parse) returns baseline
      and check(baseline, new_parse) returns checked {
    (every each in checked.mistakes {
      leads_to(each.mistake, each.after, inputs[each.input], new_parse)
    })
      and every each in checked.pairs {
        pair_leads_to(each.pair, each.after, inputs[each.pair.input], options.pair_slack, new_parse)
      }
  }
}

// A parser that's checked against its own report is the same in everything.
pub proof fn own_baseline_is_the_same(
  inputs: [List<Int>],
  options: Options,
  insertions: [Int]?,
  parse: fn([Int]) -> Parse,
) {
  claim if grade(inputs, options, insertions, parse) returns baseline
      and check(baseline, parse) returns checked {
    (every each in checked.mistakes { each.before == each.after and each.class() == :same })
      and every each in checked.pairs { each.before == each.after and each.class() == :same }
  }
}

// Each item with the tokens of its input in place of their number.
spec fn on_tokens<Item: Exact>(
  numbered: [(Int, Item)],
  inputs: [List<Int>],
) -> [(List<Int>?, Item)] {
  numbered.map(each => (inputs.get(each.0), each.1))
}

// However the inputs are numbered, a join has each mistake and pair of each report once, in order,
// with the same outcome and on the same tokens, and nothing else.
pub proof fn joining_keeps_everything(reports: [Report<Int>]) {
  claim if join(reports) returns whole { is_made_of(contents(whole), reports) }

  if join(reports) returns whole {
    prove identical(contents(whole), in_turn(reports))
    numbers_follow_tokens(reports)
  }
}

spec fn is_made_of(whole: Contents<Int>, reports: [Report<Int>]) -> Bool {
  whole.inputs == reports.flat_map(each => each.inputs)
    and on_tokens(whole.trials, whole.inputs)
      == reports.flat_map(each => on_tokens(contents(each).trials, each.inputs))
    and on_tokens(whole.accepted, whole.inputs)
      == reports.flat_map(each => on_tokens(contents(each).accepted, each.inputs))
    and on_tokens(whole.pairs, whole.inputs)
      == reports.flat_map(each => on_tokens(contents(each).pairs, each.inputs))
    and on_tokens(whole.accepted_pairs, whole.inputs)
      == reports.flat_map(each => on_tokens(contents(each).accepted_pairs, each.inputs))
}

proof fn numbers_follow_tokens(reports: [Report<Int>]) {
  require every report in reports { is_well_numbered(contents(report)) }

  claim is_well_numbered(in_turn(reports)) and is_made_of(in_turn(reports), reports)

  if reports.last() is some(last) {
    numbers_follow_tokens(reports[..reports.size - 1])
    spec first = in_turn(reports[..reports.size - 1])
    spec second = contents(last)
    shift_keeps_tokens(first.trials, first.inputs, second.trials, second.inputs)
    shift_keeps_tokens(first.accepted, first.inputs, second.accepted, second.inputs)
    shift_keeps_tokens(first.pairs, first.inputs, second.pairs, second.inputs)
    shift_keeps_tokens(first.accepted_pairs, first.inputs, second.accepted_pairs, second.inputs)
  }
}

proof fn shift_keeps_tokens<Item: Exact>(
  first: [(Int, Item)],
  first_inputs: [List<Int>],
  second: [(Int, Item)],
  second_inputs: [List<Int>],
) {
  require are_below(first, first_inputs.size), are_below(second, second_inputs.size)

  spec both = first + shifted(second, first_inputs.size)

  claim are_below(both, first_inputs.size + second_inputs.size)
  claim identical(
    on_tokens(both, first_inputs + second_inputs),
    on_tokens(first, first_inputs) + on_tokens(second, second_inputs),
  )
}

// Joining any run of the reports first makes no difference, even if the run is empty.
pub proof fn stages_make_no_difference(
  reports: [Report<Int>],
  start: Size,
  end: Size,
  stage: Report<Int>,
  staged: [Report<Int>],
) {
  require start <= end <= reports.size
  require join(reports[start..end]) returns _, join(reports[start..end]) == stage
  require staged == reports[..start] + [stage] + reports[end..]

  claim if join(staged) returns in_stages and join(reports) returns at_once { in_stages == at_once }

  spec before = reports[..start]
  spec run = reports[start..end]
  spec after = reports[end..]
  runs_add_up(before, run)
  runs_add_up(before + run, after)
  runs_add_up(before + [stage], after)
  if join(staged) returns in_stages and join(reports) returns at_once {
    prove slacks_of(in_stages) == slacks_of(at_once)
    contents_settle_a_report(in_stages, at_once)
  }
}

// Joining one report gives that report. Any that comes from grading or joining has tidy slacks.
pub proof fn joining_one_gives_it(report: Report<Int>) {
  require has_tidy_slacks(report)

  claim if join([report]) returns whole { whole == report }

  if join([report]) returns whole { contents_settle_a_report(whole, report) }
}

proof fn one_in_turn(report: Report<Int>) {
  claim identical(in_turn([report]), contents(report))
  claim first_chosen_slack([report]) == report.pair_slack
}

proof fn runs_add_up(first: [Report<Int>], second: [Report<Int>]) {
  claim identical(in_turn(first + second), followed_by(in_turn(first), in_turn(second)))
  claim first_chosen_slack(first + second)
    == if first_chosen_slack(first) == default_slack {
      first_chosen_slack(second)
    } else {
      first_chosen_slack(first)
    }

  if second.last() is some(last) {
    spec earlier = second[..second.size - 1]
    runs_add_up(first, earlier)
    grouping_is_ignored(in_turn(first), in_turn(earlier), contents(last))
  }
}

proof fn grouping_is_ignored(first: Contents<Int>, second: Contents<Int>, third: Contents<Int>) {
  claim identical(
    followed_by(followed_by(first, second), third),
    followed_by(first, followed_by(second, third)),
  )
}

proof fn contents_settle_a_report(one: Report<Int>, other: Report<Int>) {
  require identical(contents(one), contents(other)), slacks_of(one) == slacks_of(other)
  require has_tidy_slacks(one), has_tidy_slacks(other)
  require not one.inputs.is_empty() or one.pair_slack == other.pair_slack

  claim one == other
}

// Whether a report has just what the parser gives, with each input's pairs judged by its own slack.
spec fn is_own(report: Report<Int>, parse: fn([Int]) -> Parse) -> Bool {
  has_true_singles(report, parse)
    and (every trial in report.pairs {
      is_own_pair(trial.pair, :hidden(trial.hidden), report, parse)
    })
    and every pair in report.accepted_pairs { is_own_pair(pair, :accepted, report, parse) }
}

spec fn is_own_pair(
  pair: Pair<Int>,
  outcome: PairOutcome,
  report: Report<Int>,
  parse: fn([Int]) -> Parse,
) -> Bool {
  pair.input < report.inputs.size
    and pair_leads_to(pair, outcome, report.inputs[pair.input], report.slack_of(pair.input), parse)
}

// The next three laws say that a parser is the same against any join of its own reports, whatever
// options each was graded with. Joining two at a time is enough, since stages make no difference.
pub proof fn a_graded_report_is_own(
  inputs: [List<Int>],
  options: Options,
  insertions: [Int]?,
  parse: fn([Int]) -> Parse,
) {
  claim if grade(inputs, options, insertions, parse) returns report {
    is_own(report, parse) and has_tidy_slacks(report)
  }
}

pub proof fn a_join_stays_own(first: Report<Int>, second: Report<Int>, parse: fn([Int]) -> Parse) {
  require is_own(first, parse), is_own(second, parse)

  claim if join([first, second]) returns whole { is_own(whole, parse) }

  one_in_turn(first)
  one_in_turn(second)
  runs_add_up([first], [second])
  if join([first, second]) returns whole {
    prove identical(contents(whole), followed_by(contents(first), contents(second)))
    prove slacks_of(whole) == slacks_of(first) + slacks_of(second)

    prove every at, trial in whole.pairs {
      is_own_pair(trial.pair, :hidden(trial.hidden), whole, parse)
    } by {
      if at < first.pairs.size {
        stays_own(first.pairs[at].pair, trial.pair, :hidden(trial.hidden), first, whole, parse)
      } else {
        stays_own(
          second.pairs[at - first.pairs.size].pair,
          trial.pair,
          :hidden(trial.hidden),
          second,
          whole,
          parse,
        )
      }
    }

    prove every at, pair in whole.accepted_pairs { is_own_pair(pair, :accepted, whole, parse) } by {
      if at < first.accepted_pairs.size {
        stays_own(first.accepted_pairs[at], pair, :accepted, first, whole, parse)
      } else {
        stays_own(
          second.accepted_pairs[at - first.accepted_pairs.size],
          pair,
          :accepted,
          second,
          whole,
          parse,
        )
      }
    }
  }
}

// A pair's outcome depends on its input's tokens and slack, and not on their number.
proof fn stays_own(
  was: Pair<Int>,
  now: Pair<Int>,
  outcome: PairOutcome,
  report: Report<Int>,
  whole: Report<Int>,
  parse: fn([Int]) -> Parse,
) {
  require is_own_pair(was, outcome, report, parse), now.first == was.first, now.second == was.second
  require now.input < whole.inputs.size, whole.inputs[now.input] == report.inputs[was.input]
  require slacks_of(whole)[now.input] == slacks_of(report)[was.input]

  claim is_own_pair(now, outcome, whole, parse)
}

pub proof fn any_own_report_is_the_same(baseline: Report<Int>, parse: fn([Int]) -> Parse) {
  require is_own(baseline, parse)

  claim if check(baseline, parse) returns checked {
    (every each in checked.mistakes { each.before == each.after and each.class() == :same })
      and every each in checked.pairs { each.before == each.after and each.class() == :same }
  }
}
