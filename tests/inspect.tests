import recovery { Node, grade, inspect }
import ./entries { stopping }
import ./toys { inputs }

test "an inspection names the lost nodes, by their places in the original" {
  found = inspect("ababab".char_list(), :delete(2), stopping)
  expect found.lost == [Node { label: "entry", start: 4, end: 6 }]
  expect found.parsed == stopping("abbab".char_list())
}

test "an inspection agrees with the report" {
  report = grade(inputs(["ababab"]), stopping)
  for trial in report.trials {
    found = inspect(report.inputs[0], trial.mistake, stopping)
    expect found.recovery == trial.recovery and found.lost.size == trial.recovery.lost_nodes
  }

  for accepted in report.accepted {
    found = inspect(report.inputs[0], accepted.mistake, stopping)
    expect found.recovery is none and found.lost.is_empty()
  }
}
