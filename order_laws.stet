// The order of a parser's diagnostics decides nothing. This file is only here to prove that.
import ./classing { PairOutcome }
import ./judging { Anyway, Half, Hidden, anyway_at, judge, position_without_pair }
import ./mistakes { Mistake, Site, apply_all, site_of }
import ./parses { Diagnostic, Node, Parse }
import ./recovery { Options, check, grade }
import ./reports { Pair }
import ./rules { is_half, leads_to, pair_comes_to }
import ./scoring { Recovery, is_nearest, measure }
import ./verdict_rules { answers, is_complaint, is_fair, is_repeat }

// A parser that only lists its diagnostics in another order is the same in everything.
pub proof fn order_changes_no_class(
  inputs: [List<Int>],
  options: Options,
  insertions: [Int]?,
  parse: fn([Int]) -> Parse,
  reordered: fn([Int]) -> Parse,
) {
  require only_reorders(parse, reordered)

  claim if grade(inputs, options, insertions, parse) returns baseline
      and check(baseline, reordered) returns checked {
    (every each in checked.mistakes {
      are_alike(each.before, each.after) and each.class() == :same
    }) and every each in checked.pairs { each.before == each.after and each.class() == :same }
  }

  if grade(inputs, options, insertions, parse) returns baseline
      and check(baseline, reordered) returns checked {
    prove every each in checked.mistakes { are_alike(each.before, each.after) } by {
      same_recovery(each.mistake, each.before, each.after, inputs[each.input], parse, reordered)
    }

    prove every each in checked.pairs { each.before == each.after } by {
      same_outcome(
        each.pair,
        each.before,
        each.after,
        inputs[each.pair.input],
        options.pair_slack,
        parse,
        reordered,
      )
    }
  }
}

spec fn only_reorders(parse: fn([Int]) -> Parse, reordered: fn([Int]) -> Parse) -> Bool {
  every tokens: List<Int> {
    if parse(tokens) returns one and reordered(tokens) returns other {
      is_permutation(one.diagnostics, other.diagnostics) and one.nodes == other.nodes
    }
  }
}

proof fn same_recovery(
  mistake: Mistake<Int>,
  before: Recovery?,
  after: Recovery?,
  tokens: [Int],
  parse: fn([Int]) -> Parse,
  reordered: fn([Int]) -> Parse,
) {
  require only_reorders(parse, reordered)
  require leads_to(mistake, before, tokens, parse), leads_to(mistake, after, tokens, reordered)

  claim are_alike(before, after)

  spec broken = apply_all([mistake], tokens)
  order_changes_no_measure(
    parse(tokens).nodes,
    site_of(mistake, tokens.size),
    parse(broken),
    reordered(broken),
  )
}

proof fn same_half(
  half: Half,
  again: Half,
  mistake: Mistake<Int>,
  tokens: [Int],
  parse: fn([Int]) -> Parse,
  reordered: fn([Int]) -> Parse,
) {
  require only_reorders(parse, reordered)
  require is_half(half, mistake, tokens, parse), is_half(again, mistake, tokens, reordered)

  claim is_reordering(half, again)

  spec broken = apply_all([mistake], tokens)
  spec said = parse(broken).diagnostics
  spec said_again = reordered(broken).diagnostics
  order_changes_no_measure(parse(tokens).nodes, half.site, parse(broken), reordered(broken))
  permutation_filter(said, said_again, each => is_nearest(each, said, half.site))
  filter_same(
    said_again,
    each => is_nearest(each, said, half.site),
    each => is_nearest(each, said_again, half.site),
  )
}

// Each outcome is a verdict on two halves, and those of one parser are reorderings of the other's.
proof fn same_outcome(
  pair: Pair<Int>,
  before: PairOutcome,
  after: PairOutcome,
  tokens: [Int],
  slack: Size,
  parse: fn([Int]) -> Parse,
  reordered: fn([Int]) -> Parse,
) {
  require only_reorders(parse, reordered), before != :unpaired
  require pair_comes_to(pair, before, tokens, slack, parse),
    pair_comes_to(pair, after, tokens, slack, reordered)

  claim before == after

  prove every half: Half {
    every again: Half {
      if is_half(half, pair.first, tokens, parse)
          and is_half(again, pair.first, tokens, reordered) {
        is_reordering(half, again)
      }
    }
  } by {
    same_half(half, again, pair.first, tokens, parse, reordered)
  }

  prove every half: Half {
    every again: Half {
      if is_half(half, pair.second, tokens, parse)
          and is_half(again, pair.second, tokens, reordered) {
        is_reordering(half, again)
      }
    }
  } by {
    same_half(half, again, pair.second, tokens, parse, reordered)
  }

  spec broken = apply_all([pair.first, pair.second], tokens)
  spec said = parse(broken).diagnostics
  spec said_again = reordered(broken).diagnostics
  prove every first: Half {
    every second: Half {
      every first_again: Half {
        every second_again: Half {
          if is_reordering(first, first_again)
              and is_reordering(second, second_again)
              and judge(first, second, said, tokens.size, slack) returns verdict
              and judge(first_again, second_again, said_again, tokens.size, slack) returns again {
            verdict == again
          }
        }
      }
    }
  } by {
    order_changes_no_verdict(
      first, second, said, first_again, second_again, said_again, tokens.size, slack,
    )
  }
}

proof fn order_changes_no_measure(original: [Node], site: Site, one: Parse, other: Parse) {
  require is_permutation(one.diagnostics, other.diagnostics), one.nodes == other.nodes

  claim if measure(original, site, one) returns before
      and measure(original, site, other) returns after {
    are_alike(before, after)
  }
}

// Whether two recoveries differ in nothing but the message that's shown.
spec fn are_alike(one: Recovery?, other: Recovery?) -> Bool {
  if one is some(was) and other is some(now) {
    was.complaint.at == now.complaint.at and was == Recovery { ..now, complaint: was.complaint }
  } else {
    one is none and other is none
  }
}

spec fn is_reordering(one: Half, other: Half) -> Bool {
  one.site == other.site
    and one.complaint_at == other.complaint_at
    and is_permutation(one.complaints, other.complaints)
    and is_permutation(one.diagnostics, other.diagnostics)
}

proof fn order_changes_no_verdict(
  first: Half,
  second: Half,
  diagnostics: [Diagnostic],
  first_again: Half,
  second_again: Half,
  diagnostics_again: [Diagnostic],
  input_size: Size,
  slack: Size,
) {
  require is_reordering(first, first_again), is_reordering(second, second_again)
  require is_permutation(diagnostics, diagnostics_again)

  claim if judge(first, second, diagnostics, input_size, slack) returns verdict
      and judge(first_again, second_again, diagnostics_again, input_size, slack) returns again {
    verdict == again
  }

  if judge(first, second, diagnostics, input_size, slack) returns verdict
      and judge(first_again, second_again, diagnostics_again, input_size, slack) returns again
      and verdict is some(hidden)
      and again is some(hidden_again) {
    spec together = diagnostics.map(each => {
      Diagnostic { ..each, at: position_without_pair(first.site, second.site, each.at) }
    })

    spec together_again = diagnostics_again.map(each => {
      Diagnostic { ..each, at: position_without_pair(first_again.site, second_again.site, each.at) }
    })

    spec moved = second.site.start + first.site.added - (first.site.end - first.site.start)
    spec without_first = anyway_at(first.site, first.site.start, second, diagnostics, input_size)
    spec without_second = anyway_at(second.site, moved, first, diagnostics, input_size)
    spec without_first_again =
      anyway_at(first.site, first.site.start, second_again, diagnostics_again, input_size)
    spec without_second_again =
      anyway_at(second.site, moved, first_again, diagnostics_again, input_size)
    prove is_permutation(together, together_again)
    same_anyway(
      first.site, first.site.start, second, second_again, diagnostics, diagnostics_again,
      input_size,
    )
    same_anyway(second.site, moved, first, first_again, diagnostics, diagnostics_again, input_size)
    same_answers(
      first, first_again, without_first, without_first_again, together, together_again, slack,
    )
    same_answers(
      second, second_again, without_second, without_second_again, together, together_again, slack,
    )
    same_fair(
      hidden, hidden_again, first, first_again, second, second_again, without_first,
      without_first_again, without_second, without_second_again, together, together_again, slack,
    )
  }
}

proof fn same_anyway(
  site: Site,
  moved: Int,
  other: Half,
  other_again: Half,
  diagnostics: [Diagnostic],
  diagnostics_again: [Diagnostic],
  input_size: Size,
) {
  require is_reordering(other, other_again), is_permutation(diagnostics, diagnostics_again)

  claim if anyway_at(site, moved, other, diagnostics, input_size) returns anyway
      and anyway_at(site, moved, other_again, diagnostics_again, input_size) returns again {
    is_permutation(anyway.alone, again.alone) and is_permutation(anyway.repeats, again.repeats)
  }

  filter_same(
    diagnostics_again,
    each => each.at == moved and is_repeat(each, site, other, diagnostics, input_size),
    each => each.at == moved and is_repeat(each, site, other_again, diagnostics_again, input_size),
  )
}

proof fn same_answers(
  half: Half,
  half_again: Half,
  anyway: Anyway,
  again: Anyway,
  together: [Diagnostic],
  together_again: [Diagnostic],
  slack: Int,
) {
  require is_reordering(half, half_again), is_permutation(together, together_again)
  require is_permutation(anyway.alone, again.alone), is_permutation(anyway.repeats, again.repeats)

  claim every each: Diagnostic {
    is_complaint(each, half) == is_complaint(each, half_again)
      and answers(each, half, anyway, together, slack)
        == answers(each, half_again, again, together_again, slack)
  }
}

// If the same diagnostics count for each mistake, only one verdict is fair.
proof fn same_fair(
  hidden: Hidden,
  hidden_again: Hidden,
  first: Half,
  first_again: Half,
  second: Half,
  second_again: Half,
  without_first: Anyway,
  without_first_again: Anyway,
  without_second: Anyway,
  without_second_again: Anyway,
  together: [Diagnostic],
  together_again: [Diagnostic],
  slack: Int,
) {
  require is_reordering(first, first_again),
    is_reordering(second, second_again),
    is_permutation(together, together_again)
  require every each: Diagnostic {
    is_complaint(each, first) == is_complaint(each, first_again)
      and answers(each, first, without_first, together, slack)
        == answers(each, first_again, without_first_again, together_again, slack)
  }

  require every each: Diagnostic {
    is_complaint(each, second) == is_complaint(each, second_again)
      and answers(each, second, without_second, together, slack)
        == answers(each, second_again, without_second_again, together_again, slack)
  }

  require is_fair(hidden, first, second, without_first, without_second, together, slack)
  require is_fair(
    hidden_again, first_again, second_again, without_first_again, without_second_again,
    together_again, slack,
  )

  claim hidden == hidden_again
}
