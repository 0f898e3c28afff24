// Sums up trials, and ranks the kinds of mistake by how badly they were handled.
import ./mistakes { Kind, Mistake }
import ./reports { Trial }
import ./scoring { Score, perfect_score }

pub data Summary {
  trials: Size,
  perfect: Size,  // The trials with a perfect score.
  score: Score,   // The mean, rounded down.
  mean_distance: F64,
  mean_false_errors: F64,
  // The share of the nodes that were kept, from 0 to 1. It's none if all overlapped their mistake.
  survival: F64?,
}

pub fn summarize<Token: Owned>(trials: [Trial<Token>]) -> Summary {
  require not trials.is_empty()

  kept = trials.sum(trial => Int(trial.recovery.kept_nodes))
  lost = trials.sum(trial => Int(trial.recovery.lost_nodes))
  Summary {
    trials: trials.size,
    perfect: trials.count(trial => trial.recovery.score() == perfect_score),
    score: trials.sum(trial => Int(trial.recovery.score())) / trials.size,
    mean_distance: ratio(trials.sum(trial => Int(trial.recovery.distance)), trials.size),
    mean_false_errors: ratio(trials.sum(trial => Int(trial.recovery.false_errors)), trials.size),
    survival: if kept + lost == 0 { none } else { ratio(kept, kept + lost) },
  }
}

fn ratio(part: Int, whole: Int) -> F64 { F64(part) / F64(whole) }

// One line of a ranking. `worst` is the first of its trials with the lowest score.
pub data Standing<Token: Owned> { kind: Kind, token: Token?, summary: Summary, worst: Trial<Token> }

// Groups the trials by their kind and by the token that `token_of` gives them, and puts the lowest
// score first. Groups that tie stay in the order of their first trials.
pub fn rank<Token: Owned + Copy + Key>(
  trials: [Trial<Token>],
  token_of: fn(Trial<Token>) -> Token?,
) -> List<Standing<Token>> {
  claim every i in 1..result.size { result[i - 1].summary.score <= result[i].summary.score }

  var standings = List<Standing<Token>>()
  for (kind, token), group in trials.group_by(trial => (trial.mistake.kind(), token_of(trial))) {
    worst = group.min_by(trial => trial.recovery.score()) else panic("a group is never empty")
    standings.push(Standing { kind, token, summary: summarize(group), worst })
  }

  standings.sort_by_int(standing => standing.summary.score)
  standings
}

// The token that was deleted, inserted or moved to the right, or the last that a truncation left.
pub fn token_involved<Token: Owned + Copy>(mistake: Mistake<Token>, tokens: [Token]) -> Token? {
  match mistake {
    :delete(at) | :swap(at) => tokens[at]
    :insert(_, token) => token
    :truncate(at) => if at == 0 { none } else { tokens[at - 1] }
  }
}
