// What it means for a report to be true of a parser. The claims of `grade` are in these terms.
import ./mistakes { Mistake, apply_all, site_of }
import ./parses { Parse, is_inside }
import ./planting { is_worth_planting }
import ./reports { Report }
import ./scoring { Recovery, measure }
import ./subjects { Subject }

// Whether the parser has no complaint about these tokens, and gives no position outside them.
pub spec fn is_valid<Token: Owned, E>(
  tokens: [Token],
  parse: fn([Token]) -> Parse fails E,
) -> Bool {
  parse(tokens) returns answer and answer.diagnostics.is_empty() and is_inside(answer, tokens.size)
}

// Whether the subject is the report's input of that number, with the nodes that the parser gives
// it.
pub spec fn is_subject<Token: Owned, E>(
  subject: Subject<Token>,
  inputs: [List<Token>],
  parse: fn([Token]) -> Parse fails E,
) -> Bool {
  subject.input < inputs.size
    and identical(subject.tokens, inputs[subject.input])
    and parse(subject.tokens) returns answer
    and answer.nodes == subject.nodes
}

// Whether planting the mistake changes the tokens, and leads to this recovery. With no recovery,
// that's whether the parser accepts the edit.
pub spec fn leads_to<Token: Owned + Copy + Equal, E>(
  mistake: Mistake<Token>,
  recovery: Recovery?,
  tokens: [Token],
  parse: fn([Token]) -> Parse fails E,
) -> Bool {
  opaque

  mistake.fits(tokens.size)
    and is_worth_planting(mistake, tokens)
    and parse(tokens) returns whole
    and apply_all([mistake], tokens) returns _
    and parse(apply_all([mistake], tokens)) returns answer
    and is_inside(answer, apply_all([mistake], tokens).size)
    and answer.diagnostics.is_empty() == (recovery is none)
    and measure(whole.nodes, site_of(mistake, tokens.size), answer) returns _
    and measure(whole.nodes, site_of(mistake, tokens.size), answer) == recovery
}

pub spec fn has_true_singles<Token: Owned + Copy + Equal, E>(
  report: Report<Token>,
  parse: fn([Token]) -> Parse fails E,
) -> Bool {
  (every trial in report.trials {
    trial.input < report.inputs.size
      and leads_to(trial.mistake, trial.recovery, report.inputs[trial.input], parse)
  })
    and every accepted in report.accepted {
      accepted.input < report.inputs.size
        and leads_to(accepted.mistake, none, report.inputs[accepted.input], parse)
    }
}
