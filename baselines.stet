// Writes a report as text that can be committed.
//
// The first line names the format, and the last has a checksum. Each one between is a Line, as
// JSON.
import crc { crc64 }
import json { Json }
import ./reports { Accepted, Pair, PairTrial, Report, Trial }

const first_line = "parser recovery baseline 1"

type Line<Token: Owned> =
  | pair_slack(Size)
  | input(List<Token>)
  | trial(Trial<Token>)
  | accepted(Accepted<Token>)
  | pair(PairTrial<Token>)
  | accepted_pair(Pair<Token>)

Line<Token: Owned + Json> is Json { is_saved = true }

pub fn baseline_text<Token: Owned + Copy + Json>(report: Report<Token>) -> Text {
  var lines: List<Text> = [first_line, json.encode(Line<Token>.pair_slack(report.pair_slack))]
  for tokens in report.inputs { lines.push(json.encode(Line<Token>.input(tokens))) }
  for trial in report.trials { lines.push(json.encode(Line<Token>.trial(trial))) }
  for accepted in report.accepted { lines.push(json.encode(Line<Token>.accepted(accepted))) }
  for trial in report.pairs { lines.push(json.encode(Line<Token>.pair(trial))) }
  for pair in report.accepted_pairs { lines.push(json.encode(Line<Token>.accepted_pair(pair))) }

  body = lines.join("\n")
  "{body}\n{last_line(body)}\n"
}

// A count of lines wouldn't do, since a line that has lost a digit or a token still reads.
fn last_line(body: Str) -> Text { "end {crc64(0, body).hex(16)}" }
