// The results of grading a parser.
import json { Json }
import ./baselines { baseline_text }
import ./judging { Hidden, default_slack }
import ./mistakes { Mistake, site_of }
import ./parses { Parse }
import ./printing { report_text }
import ./ranking { Standing, Summary, rank, summarize, token_involved }
import ./ranking { heading, is_in_order, mean_score, stands_for }
import ./scoring { Recovery, measure }
import ./subjects { Subject }

// A mistake that the parser complained about. `input` is an index into the report's inputs.
pub data Trial<Token: Owned> { input: Size, mistake: Mistake<Token>, recovery: Recovery }

// An edit that drew no complaint. Either it left the input valid, or the parser is too lenient.
pub data Accepted<Token: Owned> { input: Size, mistake: Mistake<Token> }

// Two distant mistakes that were planted together. Each draws a complaint when it's alone.
pub data Pair<Token: Owned> { input: Size, first: Mistake<Token>, second: Mistake<Token> }

pub data PairTrial<Token: Owned> { pair: Pair<Token>, hidden: Hidden }

pub data Report<Token: Owned> {
  inputs: List<List<Token>>,
  trials: List<Trial<Token>> = [],
  accepted: List<Accepted<Token>> = [],
  pairs: List<PairTrial<Token>> = [],
  accepted_pairs: List<Pair<Token>> = [],  // These drew no complaint together.
  pair_slack: Size = default_slack,        // What the pairs were judged with.
  // Each input's own slack, if they don't all have the same one. Otherwise this is empty.
  input_slacks: List<Size> = [],
}

// The slack that this input's pairs were judged with.
pub fn Report.slack_of(self, input: Size) -> Size { @input_slacks.get(input) else @pair_slack }

// Sums up all the trials. Returns none if there are none, as when the parser accepts everything.
pub fn Report.summary(self) -> Summary? {
  claim (result is none) == @trials.is_empty()
  claim if result is some(all) {
    all.trials == @trials.size and all.score == mean_score(@trials)
  }

  if @trials.is_empty() { none } else { summarize(@trials) }
}

// Ranks the kinds of mistake, worst first. A kind that has no trials is left out.
pub fn Report.ranking<Token: Owned + Copy + Key>(self) -> List<Standing<Token>> {
  claim is_in_order(result)
  claim every trial in @trials {
    any standing in result { standing.kind == trial.mistake.kind() }
  }

  claim every standing in result {
    standing.token is none
      and stands_for(standing, @trials.filter(trial => trial.mistake.kind() == standing.kind))
  }

  // No trial is of a kind that did worse than the first.
  claim every trial in @trials {
    result.size > 0
      and result[0].summary.score
        <= mean_score(@trials.filter(other => other.mistake.kind() == trial.mistake.kind()))
  }

  rank(@trials, _ => none)
}

// The same in more detail, where deleting ")" and deleting ";" are ranked separately. A swap goes
// by its first token, and a truncation by the last token that it left.
pub fn Report.ranking_by_token<Token: Owned + Copy + Key>(self) -> List<Standing<Token>> {
  claim is_in_order(result)
  claim every trial in @trials {
    any standing in result {
      heading(standing) == (trial.mistake.kind(), @token_of(trial))
    }
  }

  claim every standing in result {
    stands_for(
      standing,
      @trials.filter(trial => (trial.mistake.kind(), @token_of(trial)) == heading(standing)),
    )
  }

  rank(@trials, trial => @token_of(trial))
}

fn Report.token_of<Token: Owned + Copy>(self, trial: Trial<Token>) -> Token? {
  token_involved(trial.mistake, @inputs[trial.input])
}

// Lays the report out as plain text, with up to this many examples in each section.
pub fn Report.to_text<Token: Owned + Copy + Key + Shown>(self, examples: Size = 5) -> Text {
  report_text(self, examples)
}

// Writes the whole report, with its inputs, as text to commit and to check later parsers against.
pub fn Report.to_baseline<Token: Owned + Copy + Json>(self) -> Text { baseline_text(self) }

// Adds what the parser made of one mistake to the report.
pub fn record_mistake<Token: Owned + Copy>(
  edit report: Report<Token>,
  subject: Subject<Token>,
  mistake: Mistake<Token>,
  take parsed: Parse,
) {
  spec before = old report
  spec input = subject.input
  spec measured = measure(subject.nodes, site_of(mistake, subject.tokens.size), old parsed)

  // Just one list grows, by this mistake alone, and nothing else in the report changes.
  claim (measured is none) == (old parsed.diagnostics).is_empty()
  claim match measured {
    none => identical(report, Report { ..before, accepted: report.accepted })
      and identical(report.accepted, before.accepted + [Accepted { input, mistake }])
    some(recovery) => identical(report, Report { ..before, trials: report.trials })
      and identical(report.trials, before.trials + [Trial { input, mistake, recovery }])
  }

  match measure(subject.nodes, site_of(mistake, subject.tokens.size), parsed) {
    some(recovery) => report.trials.push(Trial { input: subject.input, mistake, recovery })
    none => report.accepted.push(Accepted { input: subject.input, mistake })
  }
}
