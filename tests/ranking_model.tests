// Compares rankings with a slow model, on made-up trials with few enough values that many tie.
import recovery { Kind, Mistake, Report, Standing, Summary, Trial }
import ./helpers { Little, recovery_of }
import ./toys { inputs }

data Draft {
  input: Little,
  kind: Kind,
  at: Little,
  distance: Little,
  false_errors: Little,
  kept: Little,
  lost: Little,
}

type Drafts = List<Draft> where it.size <= 24

const texts = ["abab", "bbca", "cabc"]
const inserted = "abx"

fn trial_of(draft: Draft) -> Trial<Char> {
  mistake: Mistake<Char> = match draft.kind {
    :delete => :delete(draft.at)
    :insert => :insert(draft.at, Char(inserted[draft.at]))
    :swap => :swap(draft.at)
    :truncate => :truncate(draft.at)
  }

  recovery = recovery_of(draft.distance, draft.false_errors, draft.kept, draft.lost)
  Trial { input: draft.input, mistake, recovery }
}

fn filed_under(draft: Draft) -> Char? {
  tokens = texts[draft.input].char_list()
  match draft.kind {
    :delete | :swap => tokens[draft.at]
    :insert => Char(inserted[draft.at])
    :truncate => tokens[..draft.at].last()
  }
}

fn model_score(draft: Draft) -> Int {
  at_stake = draft.kept + draft.lost
  survival = if at_stake == 0 { 1000 } else { 1000 * draft.kept / at_stake }
  (1000 / (1 + draft.distance) + 1000 / (1 + draft.false_errors) + survival) / 3
}

fn model_summary(drafts: [Draft]) -> Summary {
  shares = drafts
    .filter(each => each.kept + each.lost > 0)
    .map(each => F64(each.kept) / F64(each.kept + each.lost))
  Summary {
    trials: drafts.size,
    perfect: drafts.count(each => each.distance + each.false_errors + each.lost == 0),
    score: drafts.sum(each => model_score(each)) / drafts.size,
    mean_distance: F64(drafts.sum(each => each.distance)) / F64(drafts.size),
    mean_false_errors: F64(drafts.sum(each => each.false_errors)) / F64(drafts.size),
    survival: if shares.is_empty() { none } else { shares.sum() / F64(shares.size) },
  }
}

// Takes each group at its first trial, and puts it after all those that score no higher.
fn model_ranking(drafts: [Draft], token_of: fn(Draft) -> Char?) -> List<Standing<Char>> {
  var standings = List<Standing<Char>>()
  for first in drafts {
    token = token_of(first)
    if standings.any(each => each.kind == first.kind and each.token == token) { continue }

    group = drafts.filter(each => each.kind == first.kind and token_of(each) == token)
    var worst = first
    for each in group {
      if model_score(each) < model_score(worst) { worst = each }
    }

    summary = model_summary(group)
    place = standings.count(each => each.summary.score <= summary.score)
    standings.insert(place, Standing { kind: first.kind, token, summary, worst: trial_of(worst) })
  }

  standings
}

test "rankings and summaries are those of the model" (drafts: Drafts) {
  report = Report { inputs: inputs(texts), trials: drafts.map(draft => trial_of(draft)) }
  expect report.ranking() == model_ranking(drafts, _ => none)
  expect report.ranking_by_token() == model_ranking(drafts, draft => filed_under(draft))
  expect report.summary() == if drafts.is_empty() { none } else { model_summary(drafts) }
}

// The overall summary, and then that of each line of both rankings.
fn summaries(drafts: [Draft], growth_of: fn(Int) -> Int) -> List<Summary> {
  var trials = drafts.map(draft => trial_of(draft))
  for at, edit trial in trials {
    trial.recovery.kept_nodes *= growth_of(at)
    trial.recovery.lost_nodes *= growth_of(at)
  }

  report = Report { inputs: inputs(texts), trials }
  overall = report.summary() else return []
  [overall] + (report.ranking() + report.ranking_by_token()).map(standing => standing.summary)
}

test "a trial with a larger tree weighs no more in any summary" (
  drafts: Drafts,
  growth: [u16; 24],
) {
  expect summaries(drafts, at => 1 + Int(growth[at])) == summaries(drafts, _ => 1)
}
