// The order of a parser's diagnostics decides nothing.
import ../judging { Half, Hidden, PairOutcome, PlantedPair, judge }
import ../mistakes { Mistake, Site, apply_all, site_of }
import ../parses { Diagnostic, Node, Parse }
import ../recovery { Options, check, grade }
import ../reports { Pair }
import ../rules { is_half, leads_to, pair_leads_to }
import ../scoring { Recovery, is_nearest, measure }
import ../verdict_rules { counts_for_first, counts_for_second, due_to_first, due_to_second }
import ../verdict_rules { is_complaint, is_repeat, is_right_verdict, mapped_back, repeats_at }
import ../verdict_rules { second_start_in_broken }

// A parser that only lists its diagnostics in another order is the same in everything.
pub proof fn order_changes_no_class(
  inputs: [List<Int>],
  options: Options,
  insertions: [Int]?,
  parse: fn([Int]) -> Parse,
  reordered: fn([Int]) -> Parse,
) {
  require only_reorders(parse, reordered)

  claim if grade(inputs, options, insertions, parse) returns baseline
      and check(baseline, reordered) returns checked {
    (every each in checked.mistakes {
      are_alike(each.before, each.after) and each.class() == :same
    }) and every each in checked.pairs { each.before == each.after and each.class() == :same }
  }

  if grade(inputs, options, insertions, parse) returns baseline
      and check(baseline, reordered) returns checked {
    prove every each in checked.mistakes { are_alike(each.before, each.after) } by {
      same_recovery(each.mistake, each.before, each.after, inputs[each.input], parse, reordered)
    }

    prove every each in checked.pairs { each.before == each.after } by {
      same_outcome(
        each.pair,
        each.before,
        each.after,
        inputs[each.pair.input],
        options.pair_slack,
        parse,
        reordered,
      )
    }
  }
}

spec fn only_reorders(parse: fn([Int]) -> Parse, reordered: fn([Int]) -> Parse) -> Bool {
  every tokens: List<Int> {
    if parse(tokens) returns one and reordered(tokens) returns other {
      is_permutation(one.diagnostics, other.diagnostics) and one.nodes == other.nodes
    }
  }
}

proof fn same_recovery(
  mistake: Mistake<Int>,
  before: Recovery?,
  after: Recovery?,
  tokens: [Int],
  parse: fn([Int]) -> Parse,
  reordered: fn([Int]) -> Parse,
) {
  require only_reorders(parse, reordered)
  require leads_to(mistake, before, tokens, parse), leads_to(mistake, after, tokens, reordered)

  claim are_alike(before, after)

  // Each recovery is measured from what its parser says of the same broken input.
  spec broken = apply_all([mistake], tokens)
  order_changes_no_measure(
    parse(tokens).nodes,
    site_of(mistake, tokens.size),
    parse(broken),
    reordered(broken),
  )
}

proof fn same_half(
  half: Half,
  again: Half,
  mistake: Mistake<Int>,
  tokens: [Int],
  parse: fn([Int]) -> Parse,
  reordered: fn([Int]) -> Parse,
) {
  require only_reorders(parse, reordered)
  require is_half(half, mistake, tokens, parse), is_half(again, mistake, tokens, reordered)

  claim is_reordering(half, again)

  spec broken = apply_all([mistake], tokens)
  spec said = parse(broken).diagnostics
  spec said_again = reordered(broken).diagnostics
  order_changes_no_measure(parse(tokens).nodes, half.site, parse(broken), reordered(broken))
  permutation_filter(said, said_again, each => is_nearest(each, said, half.site))
  filter_same(
    said_again,
    each => is_nearest(each, said, half.site),
    each => is_nearest(each, said_again, half.site),
  )
}

// Each outcome is a verdict on two halves, and those of one parser are reorderings of the other's.
proof fn same_outcome(
  pair: Pair<Int>,
  before: PairOutcome,
  after: PairOutcome,
  tokens: [Int],
  slack: Size,
  parse: fn([Int]) -> Parse,
  reordered: fn([Int]) -> Parse,
) {
  require only_reorders(parse, reordered), before != :unpaired
  require pair_leads_to(pair, before, tokens, slack, parse),
    pair_leads_to(pair, after, tokens, slack, reordered)

  claim before == after

  prove every half: Half {
    every again: Half {
      if is_half(half, pair.first, tokens, parse)
          and is_half(again, pair.first, tokens, reordered) {
        is_reordering(half, again)
      }
    }
  } by {
    same_half(half, again, pair.first, tokens, parse, reordered)
  }

  prove every half: Half {
    every again: Half {
      if is_half(half, pair.second, tokens, parse)
          and is_half(again, pair.second, tokens, reordered) {
        is_reordering(half, again)
      }
    }
  } by {
    same_half(half, again, pair.second, tokens, parse, reordered)
  }

  prove every planted: PlantedPair {
    every again: PlantedPair {
      if are_reorderings(planted, again)
          and judge(planted) returns verdict
          and judge(again) returns verdict_again {
        verdict == verdict_again
      }
    }
  } by {
    order_changes_no_verdict(planted, again)
  }
}

proof fn order_changes_no_measure(original: [Node], site: Site, one: Parse, other: Parse) {
  require is_permutation(one.diagnostics, other.diagnostics), one.nodes == other.nodes

  claim if measure(original, site, one) returns before
      and measure(original, site, other) returns after {
    are_alike(before, after)
  }
}

// Whether two recoveries differ in nothing but the message that's shown.
spec fn are_alike(one: Recovery?, other: Recovery?) -> Bool {
  if one is some(was) and other is some(now) {
    was.complaint.at == now.complaint.at and was == Recovery { ..now, complaint: was.complaint }
  } else {
    one is none and other is none
  }
}

spec fn is_reordering(one: Half, other: Half) -> Bool {
  one.site == other.site
    and one.complaint_at == other.complaint_at
    and is_permutation(one.complaints, other.complaints)
    and is_permutation(one.alone_in_original, other.alone_in_original)
}

spec fn are_reorderings(pair: PlantedPair, again: PlantedPair) -> Bool {
  is_reordering(pair.first, again.first)
    and is_reordering(pair.second, again.second)
    and is_permutation(pair.in_broken, again.in_broken)
    and pair.input_size == again.input_size
    and pair.slack == again.slack
}

proof fn order_changes_no_verdict(pair: PlantedPair, again: PlantedPair) {
  require are_reorderings(pair, again)

  claim if judge(pair) returns verdict and judge(again) returns verdict_again {
    verdict == verdict_again
  }

  if judge(pair) returns verdict
      and judge(again) returns verdict_again
      and verdict is :hidden(hidden)
      and verdict_again is :hidden(hidden_again) {
    spec first = pair.first.site
    spec second = pair.second.site
    same_mapped_back(pair, again)
    same_repeats(first, first.start, pair.second, again.second, pair, again)
    same_repeats(
      second,
      second_start_in_broken(first, second),
      pair.first,
      again.first,
      pair,
      again,
    )
    same_ones_count(pair, again)
    same_verdict(hidden, hidden_again, pair, again)
  }
}

proof fn same_mapped_back(pair: PlantedPair, again: PlantedPair) {
  require are_reorderings(pair, again)

  claim if judge(pair) returns _ and judge(again) returns _ {
    is_permutation(mapped_back(pair), mapped_back(again))
  }
}

proof fn same_repeats(
  site: Site,
  start_in_broken: Int,
  other: Half,
  other_again: Half,
  pair: PlantedPair,
  again: PlantedPair,
) {
  require is_reordering(other, other_again), are_reorderings(pair, again)

  claim is_permutation(
    repeats_at(site, start_in_broken, other, pair),
    repeats_at(site, start_in_broken, other_again, again),
  )

  filter_same(
    again.in_broken,
    each => each.at == start_in_broken and is_repeat(each, site, other, pair),
    each => each.at == start_in_broken and is_repeat(each, site, other_again, again),
  )
}

// Whether each diagnostic means for one pair just what it means for the other.
spec fn count_alike(pair: PlantedPair, again: PlantedPair) -> Bool {
  every each: Diagnostic {
    is_complaint(each, pair.first) == is_complaint(each, again.first)
      and is_complaint(each, pair.second) == is_complaint(each, again.second)
      and counts_for_first(each, pair) == counts_for_first(each, again)
      and counts_for_second(each, pair) == counts_for_second(each, again)
  }
}

proof fn same_ones_count(pair: PlantedPair, again: PlantedPair) {
  require are_reorderings(pair, again), is_permutation(mapped_back(pair), mapped_back(again))
  require is_permutation(due_to_first(pair), due_to_first(again))
  require is_permutation(due_to_second(pair), due_to_second(again))

  claim count_alike(pair, again)
}

// If the same diagnostics count for each mistake, only one verdict is right.
proof fn same_verdict(hidden: Hidden, hidden_again: Hidden, pair: PlantedPair, again: PlantedPair) {
  require are_reorderings(pair, again), is_permutation(mapped_back(pair), mapped_back(again))
  require count_alike(pair, again)
  require is_right_verdict(hidden, pair), is_right_verdict(hidden_again, again)

  claim hidden == hidden_again
}
