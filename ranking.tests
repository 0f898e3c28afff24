import ./reports { Accepted, Report }
import ./scoring { Recovery }
import ./tests/helpers { recovery_of }

fn trial(mistake: Mistake<Char>, recovery: Recovery) -> Trial<Char> {
  Trial { input: 0, mistake, recovery }
}

fn sample() -> Report<Char> {
  Report {
    inputs: ["aba".char_list()],
    trials: [
      trial(:delete(0), recovery_of(0, 0, 4, 0)),       // 1000
      trial(:delete(1), recovery_of(1, 3, 3, 1)),       // 500
      trial(:delete(2), recovery_of(0, 0, 0, 2)),       // 666
      trial(:insert(0, 'x'), recovery_of(0, 0, 0, 0)),  // 1000
      trial(:truncate(0), recovery_of(0, 0, 0, 0)),     // 1000
      trial(:truncate(2), recovery_of(9, 9, 0, 1)),     // 66
    ],
    accepted: [Accepted { input: 0, mistake: :swap(0) }],
  }
}

test "the worst kind is first, and one that was always accepted isn't ranked" {
  expect sample().ranking().map(standing => (standing.kind, standing.summary.score))
    == [(:truncate, 533), (:delete, 722), (:insert, 1000)]
}

test "a standing has its kind's averages and its worst trial" {
  deletions = sample().ranking()[1]
  expect deletions.worst.mistake == :delete(1) and deletions.token is none
  expect deletions.summary == Summary {
    trials: 3,
    perfect: 1,
    score: 722,
    mean_distance: 1.0 / 3.0,
    mean_false_errors: 1.0,
    survival: (1.0 + 0.75 + 0.0) / 3.0,
  }

  expect sample().ranking()[2].summary.survival is none
}

test "a ranking by token says which tokens cause the trouble" {
  expect sample().ranking_by_token().map(each => (each.kind, each.token, each.summary.score)) == [
    (:truncate, 'b', 66),
    (:delete, 'b', 500),
    (:delete, 'a', 833),
    (:insert, 'x', 1000),
    (:truncate, none, 1000),
  ]
}

test "the overall summary covers every trial, and there's none without trials" {
  expect sample().summary()?.score == 705
  unscored = Report { ..sample(), trials: [] }
  expect unscored.summary() is none and unscored.ranking().is_empty()
}

test "a swap is filed under its first token, in its own input" {
  report = Report {
    inputs: ["ab".char_list(), "cde".char_list()],
    trials: [
      trial(:swap(0), recovery_of(0, 0, 0, 0)),
      Trial { ..trial(:swap(1), recovery_of(0, 0, 0, 0)), input: 1 },
    ],
  }

  expect report.ranking_by_token().map(standing => standing.token) == ['a', 'd']
}

test "a trial that scores 999 isn't perfect" {
  expect summarize([trial(:delete(0), recovery_of(0, 0, 1_000_000, 1))]).perfect == 0
}
