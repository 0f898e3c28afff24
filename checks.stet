// The results of checking a parser against a baseline.
import ./check_printing { check_text }
import ./classing { Class, is_newly_hidden, is_worse_in_a_measure, mistake_class }
import ./classing { pair_class }
import ./judging { PairOutcome }
import ./mistakes { Kind, Mistake, Site }
import ./parses { Diagnostic, Node, Parse }
import ./reports { Pair, Report }
import ./scoring { Recovery, Score, lost_nodes }

// `before` is from the baseline, and `after` from the parser that was checked. Each is none if that
// version accepts the edit.
pub data CheckedMistake<Token: Owned> {
  input: Size,
  mistake: Mistake<Token>,
  before: Recovery?,
  after: Recovery?,
  evidence: Evidence? = none,  // Only a worse or mixed mistake has this.
}

pub fn CheckedMistake.class(self) -> Class { mistake_class(@before, @after) }

// The score before and after, if both versions complain.
fn CheckedMistake.scores(self) -> (Score, Score)? { ((try @before).score(), (try @after).score()) }

// The new parser's first few diagnostics and lost nodes, at positions in the original. A long input
// can have thousands for each mistake, so the rest are left to `inspect`.
pub data Evidence { diagnostics: List<Diagnostic>, lost: List<Node> }

const evidence_size = 3

pub fn evidence_from(original: [Node], site: Site, take broken: Parse) -> Evidence {
  diagnostics = broken.diagnostics
    .sorted_by(each => each.at)
    .first_items(evidence_size)
    .map(each => { Diagnostic { ..each, at: site.original_position(each.at) } })

  var lost = lost_nodes(original, site, take broken.nodes)
  lost.sort_by_int(node => node.start)
  Evidence { diagnostics, lost: lost.first_items(evidence_size) }
}

pub data CheckedPair<Token: Owned> { pair: Pair<Token>, before: PairOutcome, after: PairOutcome }

pub fn CheckedPair.class(self) -> Class { pair_class(@before, @after) }

// The lists are in the baseline's order, which has what it accepted last.
pub data Check<Token: Owned> {
  inputs: List<List<Token>>,
  mistakes: List<CheckedMistake<Token>>,
  pairs: List<CheckedPair<Token>>,
}

// Whether every mistake and every pair is the same or better.
pub fn Check.passed(self) -> Bool {
  claim result
    == ((every each in @mistakes { each.class() is :same | :better })
      and every each in @pairs { each.class() is :same | :better })

  // No fall gets through, whatever else improved.
  claim if result {
    not (any each in @mistakes { has_slipped(each) })
  }

  // Nor does a tree that has gone.
  claim if result {
    every each in @mistakes {
      has_nodes_at_stake(each.after) or not has_nodes_at_stake(each.before)
    }
  }

  claim if result {
    every each in @pairs {
      if each.before is :hidden(was) {
        each.after is :hidden(now) and not is_newly_hidden(was, now)
      }
    }
  }

  @mistakes.all(each => each.class().passes) and @pairs.all(each => each.class().passes)
}

spec fn has_nodes_at_stake(recovery: Recovery?) -> Bool {
  recovery is some(each) and (each.kept_nodes > 0 or each.lost_nodes > 0)
}

spec fn has_slipped<Token: Owned>(checked: CheckedMistake<Token>) -> Bool {
  checked.before is some(was) and checked.after is some(now) and is_worse_in_a_measure(was, now)
}

// The worse and the mixed mistakes, with the largest fall in score first. Those that tie stay in
// the baseline's order.
pub fn Check.regressions<Token: Owned + Copy>(self) -> List<CheckedMistake<Token>> {
  claim is_permutation(result, @mistakes.filter(each => has_slipped(each)))
  claim every j in 0..result.size {
    every i in 0..j { fall(result[i]) >= fall(result[j]) }
  }

  @mistakes.filter(each => each.class() is :worse | :mixed).sorted_by(each => rise_in_score(each))
}

spec fn fall<Token: Owned>(checked: CheckedMistake<Token>) -> Int {
  points(checked.before) - points(checked.after)
}

spec fn points(recovery: Recovery?) -> Int {
  if recovery is some(each) { each.score() } else { 0 }
}

fn rise_in_score<Token: Owned>(checked: CheckedMistake<Token>) -> Int {
  (before, after) =
    checked.scores() else panic("both versions complain of a worse or mixed mistake")
  after - before
}

// Both versions' mean scores, rounded down, and how many mistakes they're the mean of.
pub data Scores { mistakes: Size, before: Score, after: Score }

// The mean scores for one kind of mistake, or else for all. Only those that both versions complain
// of are scored, and this returns none if there are none.
pub fn Check.scores(self, kind: Kind? = none) -> Scores? {
  spec counted = @mistakes.filter(each => {
    each.before is not none
      and each.after is not none
      and (kind is none or kind == each.mistake.kind())
  })

  claim (result is none) == counted.is_empty()
  claim if result is some(mean) {
    mean.mistakes == counted.size
      and mean.before == counted.sum(each => points(each.before)) / counted.size
      and mean.after == counted.sum(each => points(each.after)) / counted.size
  }

  scored = @mistakes.filter_map(each => if kind is none or kind == each.mistake.kind() {
    each.scores()
  } else {
    none
  })

  // The sums below are then those of the claim, item for item.
  prove scored.map(each => Int(each.0)) == counted.map(each => points(each.before))
  prove scored.map(each => Int(each.1)) == counted.map(each => points(each.after))
  if scored.is_empty() { return none }

  Scores {
    mistakes: scored.size,
    before: scored.sum(each => Int(each.0)) / scored.size,
    after: scored.sum(each => Int(each.1)) / scored.size,
  }
}

// Lays the check out as plain text, with up to this many examples in each list.
pub fn Check.to_text<Token: Owned + Copy + Shown>(self, examples: Size = 5) -> Text {
  check_text(self, examples)
}

// Each of a baseline's mistakes, after the number of its input and before its recovery.
pub fn singles_in<Token: Owned + Copy>(
  baseline: Report<Token>,
) -> List<(Size, Mistake<Token>, Recovery?)> {
  baseline.trials.map(trial => (trial.input, trial.mistake, some(trial.recovery)))
    + baseline.accepted.map(accepted => (accepted.input, accepted.mistake, none))
}

pub fn pairs_in<Token: Owned + Copy>(baseline: Report<Token>) -> List<(Pair<Token>, PairOutcome)> {
  baseline.pairs.map(trial => (trial.pair, PairOutcome.hidden(trial.hidden)))
    + baseline.accepted_pairs.map(pair => (pair, PairOutcome.accepted))
}
