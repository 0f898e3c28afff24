// Sums up trials, and ranks the kinds of mistake by how badly they were handled.
import ./mistakes { Kind, Mistake }
import ./reports { Trial }
import ./scoring { Score, perfect_score }
import ./shares { mean_share }

pub data Summary {
  trials: Size,
  perfect: Size,  // The trials with a perfect score.
  score: Score,   // The mean, rounded down.
  mean_distance: F64,
  mean_false_errors: F64,
  // The mean of the trials' shares of nodes kept, from 0 to 1. It leaves out those with no node at
  // stake, and is none if that's all of them.
  survival: F64?,
}

pub spec fn mean_score<Token: Owned>(trials: [Trial<Token>]) -> Int {
  if trials.is_empty() {
    0
  } else {
    trials.sum(trial => Int(trial.recovery.score())) / trials.size
  }
}

pub fn summarize<Token: Owned>(trials: [Trial<Token>]) -> Summary {
  require not trials.is_empty()

  claim result.trials == trials.size
  claim result.perfect == trials.count(trial => trial.recovery.score() == perfect_score)
  claim result.score == mean_score(trials)

  Summary {
    trials: trials.size,
    perfect: trials.count(trial => trial.recovery.score() == perfect_score),
    score: trials.sum(trial => Int(trial.recovery.score())) / trials.size,
    mean_distance: ratio(trials.sum(trial => Int(trial.recovery.distance)), trials.size),
    mean_false_errors: ratio(trials.sum(trial => Int(trial.recovery.false_errors)), trials.size),
    survival: mean_share(trials),
  }
}

fn ratio(part: Int, whole: Int) -> F64 { F64(part) / F64(whole) }

// One line of a ranking. `worst` is the first of its trials with the lowest score.
pub data Standing<Token: Owned> { kind: Kind, token: Token?, summary: Summary, worst: Trial<Token> }

pub spec fn heading<Token: Owned>(standing: Standing<Token>) -> (Kind, Token?) {
  (standing.kind, standing.token)
}

// Whether the lowest score is first, and so on down, and no two lines have the same heading.
pub spec fn is_in_order<Token: Owned + Equal>(standings: [Standing<Token>]) -> Bool {
  standings.all_distinct(standing => heading(standing)) and every j in 0..standings.size {
    every i in 0..j { standings[i].summary.score <= standings[j].summary.score }
  }
}

// Whether a line has the counts and the mean score of these trials, and the worst of them.
pub spec fn stands_for<Token: Owned + Equal>(
  standing: Standing<Token>,
  group: [Trial<Token>],
) -> Bool {
  opaque
  group.size > 0
    and standing.summary.trials == group.size
    and standing.summary.perfect == group.count(trial => trial.recovery.score() == perfect_score)
    and standing.summary.score == mean_score(group)
    and group.has(standing.worst)
    and every trial in group { standing.worst.recovery.score() <= trial.recovery.score() }
}

// Groups the trials by their kind and by the token that `token_of` gives them, and puts the lowest
// score first. Groups that tie stay in the order of their first trials.
pub fn rank<Token: Owned + Copy + Key>(
  trials: [Trial<Token>],
  token_of: fn(Trial<Token>) -> Token?,
) -> List<Standing<Token>> {
  claim is_in_order(result)

  // Each trial's group has a line, which is made from the whole group and nothing else.
  claim every trial in trials {
    any standing in result { heading(standing) == (trial.mistake.kind(), token_of(trial)) }
  }

  claim every standing in result {
    stands_for(
      standing,
      trials.filter(trial => (trial.mistake.kind(), token_of(trial)) == heading(standing)),
    )
  }

  groups = trials.group_by(trial => (trial.mistake.kind(), token_of(trial)))
  var standings = List<Standing<Token>>()
  for (kind, token), group in groups {
    invariant every each in standings { not _rest.has(heading(each)) }

    standings.push(standing_of(kind, token, group))
  }

  spec unsorted = standings
  standings.sort_by_int(standing => standing.summary.score)

  // Sorting keeps every line, and each line's group is just the trials under its heading.
  proof permutation_distinct(standings, unsorted, each => heading(each))
  prove every key, _ in groups {
    any each in standings { heading(each) == key }
  }

  prove every each in standings {
    groups.get(heading(each)) is some(its_trials) and stands_for(each, its_trials)
  }

  prove every each in standings {
    stands_for(
      each,
      trials.filter(trial => (trial.mistake.kind(), token_of(trial)) == heading(each)),
    )
  } by {
    if groups.get(heading(each)) is some(group) {
      prove identical(
        group,
        trials.filter(trial => (trial.mistake.kind(), token_of(trial)) == heading(each)),
      )
    }
  }

  standings
}

fn standing_of<Token: Owned + Copy + Equal>(
  kind: Kind,
  token: Token?,
  group: [Trial<Token>],
) -> Standing<Token> {
  claim heading(result) == (kind, token) and stands_for(result, group)

  worst = group.min_by(trial => trial.recovery.score()) else panic("a group is never empty")
  Standing { kind, token, summary: summarize(group), worst }
}

// The token that was deleted, inserted or moved to the right, or the last that a truncation left.
pub fn token_involved<Token: Owned + Copy>(mistake: Mistake<Token>, tokens: [Token]) -> Token? {
  match mistake {
    :delete(at) | :swap(at) => tokens[at]
    :insert(_, token) => token
    :truncate(at) => if at == 0 { none } else { tokens[at - 1] }
  }
}
