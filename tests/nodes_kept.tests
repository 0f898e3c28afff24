import recovery { Report, grade, join }
import ./entries { Version, entries, parse }

fn graded(inputs: [List<Text>], version: Version) -> Report<Text> {
  grade(inputs, tokens => parse(tokens, version))
}

// The last column of this row in the report's first table.
fn nodes_kept(report: Report<Text>, row: Str) -> Text {
  line = report.to_text().lines().first_where(each => each.starts_with(row)) else panic("no row")
  line.cut_last(' ').1 else panic("a row has columns")
}

test "one long input doesn't drown many short ones" {
  short = graded(List.filled(100, entries(2)), :drop)
  at_stake = short.trials.count(each => each.recovery.kept_nodes + each.recovery.lost_nodes > 0)
  expect short.trials.size == 1500 and at_stake == 1300 and nodes_kept(short, "all") == "23.1%"

  long = graded([entries(50)], :drop)
  expect long.trials.size == 351 and nodes_kept(long, "all") == "97.0%"

  whole = join([short, long])
  expect ["all", "delete", "insert", "swap", "truncate"].map(row => nodes_kept(whole, row))
    == ["38.8%", "19.6%", "57.0%", "32.4%", "29.9%"]
  expect whole.summary()?.score == 714
}

test "the trials of one input weigh the same too" {
  report = graded([entries(8)], :stop)
  expect nodes_kept(report, "all") == "57.1%" and nodes_kept(report, "insert") == "52.8%"
  expect report.summary()?.score == 768
}

test "trials with no node at stake count towards the score, but not towards nodes kept" {
  whole = join([graded([entries(8)], :bare), graded([entries(8)], :stop)])
  expect whole.trials.size == 114 and whole.summary()?.score == 838
  expect nodes_kept(whole, "all") == "57.1%" and nodes_kept(whole, "insert") == "52.8%"
}
