// What it means for a report to be true of a parser. `grade` and `check` claim it in these terms.
import ./checks { Check, CheckedMistake, CheckedPair }
import ./judging { Half, PairOutcome, PlantedPair, judge }
import ./mistakes { Mistake, apply_all, site_of }
import ./parses { Diagnostic, Parse, is_inside }
import ./planting { is_plantable, is_worth_planting, tokens_to_insert }
import ./recovery { Options }
import ./reports { Pair, Report }
import ./scoring { Recovery, is_nearest, measure }
import ./subjects { Subject }
import ./verdict_rules { is_borne_out }

// What `grade` claims of its report.
pub spec fn is_true_report<Token: Owned + Copy + Key, E>(
  report: Report<Token>,
  inputs: [List<Token>],
  options: Options,
  insertions: [Token]?,
  parse: fn([Token]) -> Parse fails E,
) -> Bool {
  // It's of valid inputs, and all that it lists is true of the parser.
  identical(report.inputs, inputs)
    and are_valid(inputs, parse)
    and report.pair_slack == options.pair_slack
    and report.input_slacks.is_empty()
    and has_true_singles(report, parse)
    and has_true_pairs(report, options, parse)
    // Nothing is left out unless the caller asked for a sample.
    and (options.mistakes_per_kind is not none
      or covers(report, inputs.size, tokens_to_insert(inputs, insertions)))
    and (options.pairs_per_input is not none or covers_pairs(report, inputs.size, options.pair_gap))
}

// What `check` claims of its result. Each of the baseline's mistakes and pairs is there once, and
// its new outcome is the parser's.
pub spec fn is_true_check<Token: Owned + Copy + Equal, E>(
  result: Check<Token>,
  baseline: Report<Token>,
  parse: fn([Token]) -> Parse fails E,
) -> Bool {
  are_valid(baseline.inputs, parse)
    and mirrors(result, baseline)
    and has_true_recoveries(result.mistakes, baseline.inputs, parse)
    and has_true_outcomes(result.pairs, baseline, parse)
}

pub spec fn are_valid<Token: Owned, E>(
  inputs: [List<Token>],
  parse: fn([Token]) -> Parse fails E,
) -> Bool {
  every tokens in inputs { is_valid(tokens, parse) }
}

// Whether the parser has no complaint about these tokens, and gives no position outside them.
pub spec fn is_valid<Token: Owned, E>(
  tokens: [Token],
  parse: fn([Token]) -> Parse fails E,
) -> Bool {
  parse(tokens) returns answer and answer.diagnostics.is_empty() and is_inside(answer, tokens.size)
}

// Whether the subject is the input of that number, with the nodes that the parser gives it.
pub spec fn is_subject<Token: Owned, E>(
  subject: Subject<Token>,
  inputs: [List<Token>],
  parse: fn([Token]) -> Parse fails E,
) -> Bool {
  subject.input < inputs.size
    and identical(subject.tokens, inputs[subject.input])
    and parse(subject.tokens) returns answer
    and answer.nodes == subject.nodes
}

// Whether planting the mistake changes the tokens, and leads to this recovery. With no recovery,
// that's whether the parser accepts the edit.
pub spec fn leads_to<Token: Owned + Copy + Equal, E>(
  mistake: Mistake<Token>,
  recovery: Recovery?,
  tokens: [Token],
  parse: fn([Token]) -> Parse fails E,
) -> Bool {
  opaque

  mistake.fits(tokens.size)
    and is_worth_planting(mistake, tokens)
    and parse(tokens) returns whole
    and apply_all([mistake], tokens) returns _
    and parse(apply_all([mistake], tokens)) returns answer
    and is_inside(answer, apply_all([mistake], tokens).size)
    and answer.diagnostics.is_empty() == (recovery is none)
    and measure(whole.nodes, site_of(mistake, tokens.size), answer) returns _
    and measure(whole.nodes, site_of(mistake, tokens.size), answer) == recovery
}

// Whether each trial and each accepted edit is what planting its mistake leads to.
pub spec fn has_true_singles<Token: Owned + Copy + Equal, E>(
  report: Report<Token>,
  parse: fn([Token]) -> Parse fails E,
) -> Bool {
  (every trial in report.trials {
    trial.input < report.inputs.size
      and leads_to(trial.mistake, trial.recovery, report.inputs[trial.input], parse)
  })
    and every accepted in report.accepted {
      accepted.input < report.inputs.size
        and leads_to(accepted.mistake, none, report.inputs[accepted.input], parse)
    }
}

// Whether the mistake draws a complaint alone, and the half has its site, all the complaints that
// tie with that one and all the diagnostics that it draws.
pub spec fn is_half<Token: Owned + Copy + Equal, E>(
  half: Half,
  mistake: Mistake<Token>,
  tokens: [Token],
  parse: fn([Token]) -> Parse fails E,
) -> Bool {
  opaque

  (any recovery: Recovery {
    leads_to(mistake, recovery, tokens, parse) and half.complaint_at == recovery.complaint.at
  })
    and mistake.fits(tokens.size)
    and half.site == site_of(mistake, tokens.size)
    and apply_all([mistake], tokens) returns _
    and parse(apply_all([mistake], tokens)) returns answer
    and half.complaints
      == answer.diagnostics
        .filter(each => is_nearest(each, answer.diagnostics, half.site))
        .map(each => {
          Diagnostic { ..each, at: half.site.original_position(each.at) }
        })
    and half.alone_in_original == answer.diagnostics.map(each => {
      Diagnostic { ..each, at: half.site.original_position(each.at) }
    })
}

// Whether planting the pair, and judging it with this slack, leads to this outcome.
pub spec fn pair_leads_to<Token: Owned + Copy + Equal, E>(
  pair: Pair<Token>,
  outcome: PairOutcome,
  tokens: [Token],
  slack: Size,
  parse: fn([Token]) -> Parse fails E,
) -> Bool {
  opaque

  if outcome == :unpaired {
    return leads_to(pair.first, none, tokens, parse) or leads_to(pair.second, none, tokens, parse)
  }

  any planted: PlantedPair {
    is_half(planted.first, pair.first, tokens, parse)
      and is_half(planted.second, pair.second, tokens, parse)
      and planted.first.site.end < planted.second.site.start
      and planted.input_size == tokens.size
      and planted.slack == slack
      and apply_all([pair.first, pair.second], tokens) returns _
      and parse(apply_all([pair.first, pair.second], tokens)) returns answer
      and is_inside(answer, apply_all([pair.first, pair.second], tokens).size)
      and planted.in_broken == answer.diagnostics
      and judge(planted) returns _
      and judge(planted) == outcome
      and if outcome is :hidden(hidden) { is_borne_out(hidden, planted) } else { true }
  }
}

// Whether each pair's mistakes are far apart, and planting them leads to what the report says.
pub spec fn has_true_pairs<Token: Owned + Copy + Equal, E>(
  report: Report<Token>,
  options: Options,
  parse: fn([Token]) -> Parse fails E,
) -> Bool {
  (every trial in report.pairs {
    is_true_pair(trial.pair, :hidden(trial.hidden), report.inputs, options, parse)
  })
    and every pair in report.accepted_pairs {
      is_true_pair(pair, :accepted, report.inputs, options, parse)
    }
}

spec fn is_true_pair<Token: Owned + Copy + Equal, E>(
  pair: Pair<Token>,
  outcome: PairOutcome,
  inputs: [List<Token>],
  options: Options,
  parse: fn([Token]) -> Parse fails E,
) -> Bool {
  pair.input < inputs.size
    and are_distant(pair.first, pair.second, options.pair_gap)
    and pair_leads_to(pair, outcome, inputs[pair.input], options.pair_slack, parse)
}

pub spec fn is_reported<Token: Owned + Equal>(
  report: Report<Token>,
  input: Int,
  mistake: Mistake<Token>,
) -> Bool {
  (any trial in report.trials { trial.input == input and trial.mistake == mistake })
    or any accepted in report.accepted { accepted.input == input and accepted.mistake == mistake }
}

// Whether a report only gained single mistakes, and its new trials are all of this input.
pub spec fn adds_singles<Token: Owned + Equal>(
  before: Report<Token>,
  after: Report<Token>,
  input: Int,
) -> Bool {
  identical(before, Report { ..after, trials: before.trials, accepted: before.accepted })
    and before.trials.is_prefix_of(after.trials)
    and before.accepted.is_prefix_of(after.accepted)
    and every at, trial in after.trials { at < before.trials.size or trial.input == input }
}

// Whether the report has every mistake that can be planted in its first `count` inputs.
pub spec fn covers<Token: Owned + Equal>(
  report: Report<Token>,
  count: Int,
  insertions: [Token],
) -> Bool {
  every input, tokens in report.inputs {
    every mistake: Mistake<Token> {
      if input < count and is_plantable(mistake, tokens, insertions) {
        is_reported(report, input, mistake)
      }
    }
  }
}

pub spec fn is_pair_reported<Token: Owned + Equal>(
  report: Report<Token>,
  input: Int,
  first: Mistake<Token>,
  second: Mistake<Token>,
) -> Bool {
  (any trial in report.pairs {
    trial.pair.input == input and trial.pair.first == first and trial.pair.second == second
  })
    or any pair in report.accepted_pairs {
      pair.input == input and pair.first == first and pair.second == second
    }
}

// Whether the second mistake begins at least `gap` tokens after the first ends. Nothing comes after
// a truncation.
pub spec fn are_distant<Token: Owned>(
  first: Mistake<Token>,
  second: Mistake<Token>,
  gap: Int,
) -> Bool {
  match first {
    :insert(at, _) => second.at() - at >= gap
    :delete(at) => second.at() - (at + 1) >= gap
    :swap(at) => second.at() - (at + 2) >= gap
    :truncate(_) => false
  }
}

// Whether the report has every distant pair of its trials in its first `count` inputs.
pub spec fn covers_pairs<Token: Owned + Equal>(
  report: Report<Token>,
  count: Int,
  gap: Int,
) -> Bool {
  every one in report.trials {
    every other in report.trials {
      if one.input == other.input
          and one.input < count
          and are_distant(one.mistake, other.mistake, gap) {
        is_pair_reported(report, one.input, one.mistake, other.mistake)
      }
    }
  }
}

// Whether the parser answers any tokens at all, without failing or giving a position outside them.
pub spec fn always_answers<Token: Owned, E>(parse: fn([Token]) -> Parse fails E) -> Bool {
  every tokens: List<Token> {
    parse(tokens) returns answer and is_inside(answer, tokens.size)
  }
}

// Whether a check has each of the baseline's mistakes and pairs in turn, with what the baseline
// says of it, and nothing else.
spec fn mirrors<Token: Owned + Equal>(result: Check<Token>, baseline: Report<Token>) -> Bool {
  identical(result.inputs, baseline.inputs)
    and result.mistakes.size == baseline.trials.size + baseline.accepted.size
    and result.pairs.size == baseline.pairs.size + baseline.accepted_pairs.size
    and (every at, each in result.mistakes {
      if at < baseline.trials.size {
        spec trial = baseline.trials[at]
        each.input == trial.input
          and each.mistake == trial.mistake
          and each.before == trial.recovery
      } else {
        spec accepted = baseline.accepted[at - baseline.trials.size]
        each.input == accepted.input and each.mistake == accepted.mistake and each.before is none
      }
    })
    and every at, each in result.pairs {
      if at < baseline.pairs.size {
        each.pair == baseline.pairs[at].pair and each.before == :hidden(baseline.pairs[at].hidden)
      } else {
        each.pair == baseline.accepted_pairs[at - baseline.pairs.size] and each.before == :accepted
      }
    }
}

// Whether `grade` could have planted this mistake.
pub spec fn could_plant<Token: Owned + Equal>(mistake: Mistake<Token>, tokens: [Token]) -> Bool {
  mistake.fits(tokens.size) and is_worth_planting(mistake, tokens)
}

pub spec fn could_plant_pair<Token: Owned + Equal>(pair: Pair<Token>, tokens: [Token]) -> Bool {
  could_plant(pair.first, tokens)
    and could_plant(pair.second, tokens)
    and are_distant(pair.first, pair.second, 1)
}

// Whether each new recovery in a check is what planting its mistake leads to.
pub spec fn has_true_recoveries<Token: Owned + Copy + Equal, E>(
  mistakes: [CheckedMistake<Token>],
  inputs: [List<Token>],
  parse: fn([Token]) -> Parse fails E,
) -> Bool {
  every each in mistakes {
    each.input < inputs.size
      and if could_plant(each.mistake, inputs[each.input]) {
        leads_to(each.mistake, each.after, inputs[each.input], parse)
      } else {
        true
      }
  }
}

// The same for each pair's new outcome, with the slack that its input has in the baseline.
pub spec fn has_true_outcomes<Token: Owned + Copy + Equal, E>(
  pairs: [CheckedPair<Token>],
  baseline: Report<Token>,
  parse: fn([Token]) -> Parse fails E,
) -> Bool {
  every each in pairs {
    spec input = each.pair.input
    input < baseline.inputs.size
      and if could_plant_pair(each.pair, baseline.inputs[input]) {
        pair_leads_to(
          each.pair,
          each.after,
          baseline.inputs[input],
          baseline.slack_of(input),
          parse,
        )
      } else {
        true
      }
  }
}
