import recovery { Class, Kind, Mistake, Options, Pair, Parse, Report }
import recovery { check, grade, join, read_baseline }
import sim
import tasks
import ./entries { Version, entries, parse }

fn long() -> Report<Text> { grade([entries(8)], tokens => parse(tokens, :skip)) }

fn short(version: Version = :skip) -> Report<Text> {
  grade([entries(3)], Options { pair_gap: 3 }, [], tokens => parse(tokens, version))
}

// How many inputs, trials, accepted edits and pairs it has, and its score.
fn totals(report: Report<Text>) -> List<Int> {
  summary = report.summary() else panic("it has no trials")
  [report.inputs.size, report.trials.size, report.accepted.size, report.pairs.size, summary.score]
}

fn standings(report: Report<Text>) -> List<(Kind, Int, Int)> {
  report.ranking().map(each => (each.kind, Int(each.summary.score), Int(each.summary.trials)))
}

fn worst(report: Report<Text>, kind: Kind) -> (Int, Mistake<Text>) {
  standing = report.ranking().first_where(each => each.kind == kind) else panic("it isn't ranked")
  (standing.worst.input, standing.worst.mistake)
}

fn numbered(zeros: Size, ones: Size) -> List<Size> {
  List.filled(zeros, Size(0)) + List.filled(ones, Size(1))
}

test "a join is scored from all its trials, and numbers its inputs throughout" {
  expect totals(long()) == [1, 57, 8, 330, 885] and totals(short()) == [1, 14, 3, 8, 868]

  report = join([long(), short()])
  expect report.inputs == [entries(8), entries(3)] and totals(report) == [2, 71, 11, 338, 882]
  expect standings(report)
    == [(:swap, 833, 20), (:truncate, 833, 11), (:delete, 916, 22), (:insert, 925, 18)]
  expect report.trials.map(trial => trial.input) == numbered(57, 14)
  expect report.accepted.map(accepted => accepted.input) == numbered(8, 3)
  expect report.pairs.map(trial => trial.pair.input) == numbered(330, 8)
}

test "the other order has the same scores, and other worst trials" {
  report = join([short(), long()])
  expect totals(report) == [2, 71, 11, 338, 882]
  expect standings(report) == standings(join([long(), short()]))
  expect report.trials.filter(trial => trial.mistake.kind() == :insert).map(trial => trial.input)
    == numbered(0, 18)
  expect worst(report, :insert) == (1, :insert(1, "key"))
  expect worst(report, :delete) == (0, :delete(1))
}

test "a parser is checked against a join that was saved" {
  baseline = read_baseline<Text>(join([long(), short()]).to_baseline())
  skip = check(baseline, tokens => parse(tokens, :skip))
  expect skip.passed()
  expect skip.mistakes.map(each => each.class()) == List.filled(82, Class.same)
  expect skip.pairs.map(each => each.class()) == List.filled(338, Class.same)

  stop = check(baseline, tokens => parse(tokens, :stop))
  counts = [Class.worse, :mixed, :better, :same].map(class => {
    stop.mistakes.count(each => each.class() == class)
  })

  expect not stop.passed() and counts == [33, 18, 2, 29] and stop.mistakes.size == 82
  expect stop.pairs.map(each => each.class()) == List.filled(338, Class.worse)
}

test "a baseline joins as its report does" {
  expect join([read_baseline<Text>(long().to_baseline()), short()]).to_baseline()
    == join([long(), short()]).to_baseline()
}

test "equal inputs stay separate" {
  report = join([long(), long()])
  expect totals(report) == [2, 114, 16, 660, 885]

  graded = grade([entries(8), entries(8)], tokens => parse(tokens, :skip))
  expect report == graded and report.to_text() == graded.to_text()
}

test "joining in stages gives what joining at once does" {
  report = join([long(), short(), long()])
  expect totals(report) == [3, 128, 19, 668, 883]
  expect join([join([long(), short()]), long()]) == report
  expect join([long(), join([short(), long()])]) == report
}

test "joining one report gives that report, and joining none gives one that adds nothing" {
  nothing = join<Text>([])
  expect nothing == Report<Text> { inputs: [] } and nothing.summary() is none
  expect join([long()]) == long()
  expect join([nothing, long()]) == long() and join([long(), nothing]) == long()
}

test "different parsers' reports keep their own outcomes" {
  report = join([long(), short(:stop)])
  expect report.summary()?.score == 863
  expect standings(report).map(each => (each.0, each.1))
    == [(:swap, 816), (:truncate, 833), (:delete, 871), (:insert, 925)]
  expect worst(report, :swap) == (1, :swap(1))
  expect report.pairs.filter(trial => trial.hidden == :second).map(trial => trial.pair.input)
    == numbered(0, 8)
}

fn with_slack(pair_slack: Size, count: Size = 1) -> Report<Text> {
  inputs = List.filled(count, entries(8))
  grade(inputs, Options { pair_slack }, tokens => parse(tokens, :skip))
}

test "each input keeps its slack, which is only listed if they differ" {
  report = join([with_slack(0), with_slack(7, 2), long()])
  expect report.pair_slack == 0 and report.input_slacks == [0, 7, 7, 2]
  expect join([report]) == report and read_baseline<Text>(report.to_baseline()) == report
  expect join([with_slack(7), with_slack(7)]) == with_slack(7, 2)
}

test "a report with no inputs has no say in the slack, but joins alone to itself" {
  empty = with_slack(7, 0)
  other = each(with_slack(0), long())
  expect join([empty, other]) == other and join([other, empty]) == other
  expect join([empty]) == empty
  expect join([join<Text>([]), empty]) == empty and join([empty, join<Text>([])]) == empty
}

// This is neither Json nor Shown.
type Bare { number: Int }

test "any token that can be graded can be joined" {
  report = grade<Bare>([[Bare { number: 1 }]], _ => Parse {})
  expect join([report, report]).accepted.size == 2 * report.accepted.size
}

test "a report that names an input which it doesn't have is never moved onto the next one's" {
  var report = short()
  pair = Pair { ..report.pairs[0].pair, input: 1 }
  match each(0..4) {
    0 => report.trials[0].input = 1
    1 => report.accepted[0].input = 1
    2 => report.pairs[0].pair = pair
    else => report.accepted_pairs.push(pair)
  }

  sim.allow_panics(1)
  expect tasks.isolated(() => join([report, long()])) fails tasks.StopReport { .. }
}
