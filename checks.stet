// The results of checking a parser against a baseline.
import ./classing { Class, PairOutcome, mistake_class, pair_class }
import ./mistakes { Mistake }
import ./reports { Pair, Report }
import ./scoring { Recovery }

// `before` is from the baseline, and `after` from the parser that was checked. Each is none if that
// version accepts the edit.
pub data CheckedMistake<Token: Owned> {
  input: Size,
  mistake: Mistake<Token>,
  before: Recovery?,
  after: Recovery?,
}

pub fn CheckedMistake.class(self) -> Class { mistake_class(@before, @after) }

pub data CheckedPair<Token: Owned> { pair: Pair<Token>, before: PairOutcome, after: PairOutcome }

pub fn CheckedPair.class(self) -> Class { pair_class(@before, @after) }

// The lists are in the baseline's order, which has what it accepted last.
pub data Check<Token: Owned> {
  inputs: List<List<Token>>,
  mistakes: List<CheckedMistake<Token>>,
  pairs: List<CheckedPair<Token>>,
}

// Whether every mistake and every pair is the same or better.
pub fn Check.passed(self) -> Bool {
  @mistakes.all(each => each.class().passes) and @pairs.all(each => each.class().passes)
}

// Each of a baseline's mistakes, after the number of its input and before its recovery.
pub fn singles_in<Token: Owned + Copy>(
  baseline: Report<Token>,
) -> List<(Size, Mistake<Token>, Recovery?)> {
  var all = List<(Size, Mistake<Token>, Recovery?)>()
  for trial in baseline.trials { all.push((trial.input, trial.mistake, trial.recovery)) }
  for accepted in baseline.accepted { all.push((accepted.input, accepted.mistake, none)) }
  all
}

pub fn pairs_in<Token: Owned + Copy>(baseline: Report<Token>) -> List<(Pair<Token>, PairOutcome)> {
  baseline.pairs.map(trial => (trial.pair, PairOutcome.hidden(trial.hidden)))
    + baseline.accepted_pairs.map(pair => (pair, PairOutcome.accepted))
}
