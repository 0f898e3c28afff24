import system { FakeLog, FakeStdout }

test "carrying on keeps more structure and hides less, at the cost of some false errors" {
  inputs = programs.map(program => tokenize(program))
  stopped = recovery.grade(inputs, tokens => parse(tokens, :give_up))
  resumed = recovery.grade(inputs, tokens => parse(tokens, :skip_to_next_statement))
  expect stopped.accepted == resumed.accepted

  before = stopped.summary() else panic("no trials")
  after = resumed.summary() else panic("no trials")
  expect before.mean_false_errors == 0.0 and after.mean_false_errors > 0.0
  expect before.survival is some(less) and after.survival is some(more) and less < more

  expect stopped.pairs.all(trial => trial.hidden != :neither)
  expect resumed.pairs.count(trial => trial.hidden == :neither) > resumed.pairs.size / 2
}

test "the demo prints a report for each strategy" {
  var stdout = FakeStdout.new()
  code = with Console = edit stdout, Log = FakeLog.new() { main() }
  expect code == 0
  expect stdout.out.utf8_lossy().count("worst first") == 2
}
