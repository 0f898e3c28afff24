// What it means for one report to be the join of others.
import ./judging { Hidden, default_slack }
import ./mistakes { Mistake }
import ./reports { Report }
import ./scoring { Recovery }

// All that a report says, apart from its slacks. Each mistake and pair comes after the number of
// its input.
pub spec data Contents<Token: Owned> {
  inputs: [List<Token>],
  trials: [(Int, (Mistake<Token>, Recovery))],
  accepted: [(Int, Mistake<Token>)],
  pairs: [(Int, (Mistake<Token>, Mistake<Token>, Hidden))],
  accepted_pairs: [(Int, (Mistake<Token>, Mistake<Token>))],
}

pub spec fn contents<Token: Owned>(report: Report<Token>) -> Contents<Token> {
  Contents {
    inputs: report.inputs,
    trials: report.trials.map(each => (Int(each.input), (each.mistake, each.recovery))),
    accepted: report.accepted.map(each => (Int(each.input), each.mistake)),
    pairs: report.pairs.map(each => {
      (Int(each.pair.input), (each.pair.first, each.pair.second, each.hidden))
    }),
    accepted_pairs: report.accepted_pairs.map(each => (Int(each.input), (each.first, each.second))),
  }
}

pub spec fn slacks_of<Token: Owned>(report: Report<Token>) -> [Size] {
  range_list(0, report.inputs.size)
    .map(input => report.input_slacks.get(input) else report.pair_slack)
}

// Each list of the first, and then that of the second with its inputs numbered after the first's.
pub spec fn followed_by<Token: Owned>(
  first: Contents<Token>,
  second: Contents<Token>,
) -> Contents<Token> {
  count = first.inputs.size
  Contents {
    inputs: first.inputs + second.inputs,
    trials: first.trials + shifted(second.trials, count),
    accepted: first.accepted + shifted(second.accepted, count),
    pairs: first.pairs + shifted(second.pairs, count),
    accepted_pairs: first.accepted_pairs + shifted(second.accepted_pairs, count),
  }
}

pub spec fn shifted<Item: Exact>(numbered: [(Int, Item)], count: Int) -> [(Int, Item)] {
  numbered.map(each => (each.0 + count, each.1))
}

// The contents of all these reports, one after another.
pub spec fn in_turn<Token: Owned>(reports: [Report<Token>]) -> Contents<Token> {
  last = reports.last()
    else return Contents { inputs: [], trials: [], accepted: [], pairs: [], accepted_pairs: [] }

  followed_by(in_turn(reports[..reports.size - 1]), contents(last))
}

// Whether a report only lists its inputs' slacks if they differ, and its own is its first input's.
pub spec fn has_tidy_slacks<Token: Owned>(report: Report<Token>) -> Bool {
  report.input_slacks.is_empty()
    or (report.input_slacks.size == report.inputs.size
      and report.input_slacks[0] == report.pair_slack
      and any slack in report.input_slacks { slack != report.pair_slack })
}

// The first `pair_slack` that isn't the default, if there is one.
pub spec fn first_chosen_slack<Token: Owned>(reports: [Report<Token>]) -> Size {
  last = reports.last() else return default_slack
  earlier = first_chosen_slack(reports[..reports.size - 1])
  if earlier == default_slack { last.pair_slack } else { earlier }
}

// Whether each mistake and pair names one of the inputs.
pub spec fn is_well_numbered<Token: Owned>(all: Contents<Token>) -> Bool {
  count = all.inputs.size
  are_below(all.trials, count)
    and are_below(all.accepted, count)
    and are_below(all.pairs, count)
    and are_below(all.accepted_pairs, count)
}

pub spec fn are_below<Item: Exact>(numbered: [(Int, Item)], count: Int) -> Bool {
  every each in numbered { 0 <= each.0 < count }
}
