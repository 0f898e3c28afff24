// Plants a baseline's mistakes and pairs again, and records what the parser makes of them now.
import ./checks { Check, CheckedMistake, CheckedPair, evidence_from, pairs_in, singles_in }
import ./classing { mistake_class }
import ./mistakes { Mistake, site_of }
import ./pair_trials { outcome_of }
import ./parses { Parse }
import ./reports { Report }
import ./rules { always_answers, are_valid, could_plant, has_true_outcomes, has_true_recoveries }
import ./rules { is_true_check, leads_to }
import ./scoring { Recovery, measure }
import ./subjects { Problem, Subject, subjects_of }

pub fn checked<Token: Owned + Copy + Key, E>(
  baseline: Report<Token>,
  parse: fn([Token]) -> Parse fails E,
) -> Check<Token> fails E | Problem<Token> {
  claim if succeeds { is_true_check(result, baseline, parse) }
  claim if always_answers(parse) and are_valid(baseline.inputs, parse) { succeeds }

  valid = subjects_of(baseline.inputs, parse)
  old_singles = singles_in(baseline)
  var singles = List<CheckedMistake<Token>>()
  for done, (input, mistake, before) in old_singles {
    invariant singles.size == done and has_true_recoveries(singles, baseline.inputs, parse)
    invariant every at, each in singles {
      (each.input, each.mistake, each.before) == old_singles[at]
    }

    singles.push(check_mistake(valid[input], mistake, before, parse))
  }

  alone = Map.of(singles, each => ((each.input, each.mistake), each.after))
  old_pairs = pairs_in(baseline)
  var pairs = List<CheckedPair<Token>>()
  for done, (pair, before) in old_pairs {
    invariant pairs.size == done and has_true_outcomes(pairs, baseline, parse)
    invariant every at, each in pairs { (each.pair, each.before) == old_pairs[at] }

    first = alone.get((pair.input, pair.first)) else panic("a pair's mistakes are in its report")
    second = alone.get((pair.input, pair.second)) else panic("a pair's mistakes are in its report")
    after = outcome_of(valid[pair.input], pair, first, second, baseline.slack_of(pair.input), parse)
    pairs.push(CheckedPair { pair, before, after })
  }

  Check { inputs: baseline.inputs, mistakes: singles, pairs }
}

fn check_mistake<Token: Owned + Copy + Equal, E>(
  subject: Subject<Token>,
  mistake: Mistake<Token>,
  before: Recovery?,
  parse: fn([Token]) -> Parse fails E,
) -> CheckedMistake<Token> fails E | Problem<Token> {
  claim if succeeds {
    result.input == subject.input and result.mistake == mistake and result.before == before
  }

  claim if succeeds
      and could_plant(mistake, subject.tokens)
      and parse(subject.tokens) returns whole
      and whole.nodes == subject.nodes {
    leads_to(mistake, result.after, subject.tokens, parse)
  }

  claim if always_answers(parse) { succeeds }

  site = site_of(mistake, subject.tokens.size)
  parsed = subject.parse_broken([mistake], parse)
  after = measure(subject.nodes, site, parsed)
  evidence = if mistake_class(before, after) is :worse | :mixed {
    evidence_from(subject.nodes, site, parsed)
  } else {
    none
  }

  CheckedMistake { input: subject.input, mistake, before, after, evidence }
}
