import recovery { Accepted, Diagnostic, Pair, PairTrial, Recovery, Report, Trial }

// A report that has a line of every sort, and a mistake of every kind.
fn sample() -> Report<Text> {
  recovery = Recovery {
    complaint: Diagnostic { at: 2, message: "expected \"b\"\n" },
    distance: 1,
    false_errors: 12,
    kept_nodes: 3,
    lost_nodes: 4,
  }

  Report {
    inputs: [[], ["a", "\n", "", "é"]],
    trials: [
      Trial { input: 1, mistake: :delete(0), recovery },
      Trial { input: 1, mistake: :swap(2), recovery },
      Trial { input: 1, mistake: :insert(4, `\`), recovery },
    ],
    accepted: [Accepted { input: 1, mistake: :truncate(3) }],
    pairs: [
      PairTrial { pair: Pair { input: 1, first: :delete(0), second: :swap(2) }, hidden: :second },
    ],
    accepted_pairs: [Pair { input: 1, first: :delete(0), second: :insert(4, `\`) }],
    pair_slack: 10,
  }
}

// Users have committed text like this, so it mustn't change.
const sample_lines = [
  `parser recovery baseline 1`,
  `{"pair_slack":10}`,
  `{"input":[]}`,
  `{"input":["a","\n","","é"]}`,
  `{"trial":{"input":1,"mistake":{"delete":0},"recovery":{"complaint":{"at":2,"message":"expected \"b\"\n"},"distance":1,"false_errors":12,"kept_nodes":3,"lost_nodes":4}}}`,
  `{"trial":{"input":1,"mistake":{"swap":2},"recovery":{"complaint":{"at":2,"message":"expected \"b\"\n"},"distance":1,"false_errors":12,"kept_nodes":3,"lost_nodes":4}}}`,
  `{"trial":{"input":1,"mistake":{"insert":[4,"\\"]},"recovery":{"complaint":{"at":2,"message":"expected \"b\"\n"},"distance":1,"false_errors":12,"kept_nodes":3,"lost_nodes":4}}}`,
  `{"accepted":{"input":1,"mistake":{"truncate":3}}}`,
  `{"pair":{"pair":{"input":1,"first":{"delete":0},"second":{"swap":2}},"hidden":"second"}}`,
  `{"accepted_pair":{"input":1,"first":{"delete":0},"second":{"insert":[4,"\\"]}}}`,
  `end 06283e3fe99eba6d`,
]

fn joined(lines: [Str]) -> Text { lines.map(line => "{line}\n").join("") }

test "a baseline has a line for each input, each mistake and each pair" {
  expect sample().to_baseline() == joined(sample_lines)
}
