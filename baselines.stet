// Writes a report as text that can be committed, and reads it back.
//
// The first line names the format, and the last has a checksum. The others are Lines, in JSON.
import crc { crc64 }
import json { Json, RawJson }
import ./mistakes { Mistake, site_of }
import ./reports { Accepted, Pair, PairTrial, Report, Trial }
import ./rules { are_distant }

const first_line = "parser recovery baseline 1"

type Line<Token: Owned> =
  | pair_slack(Size)
  | input_slacks(List<Size>)
  | input(List<Token>)
  | trial(Trial<Token>)
  | accepted(Accepted<Token>)
  | pair(PairTrial<Token>)
  | accepted_pair(Pair<Token>)

Line<Token: Owned + Json> is Json { is_saved = true }

// Only a Line<RawJson> is ever written or read, and each token is converted separately. `stet add`
// rejects a package whose generic function gives json a generic type of its own.
fn line_text<Token: Owned + Json>(line: Line<Token>) -> Text {
  json.encode(converted(line, token => json.encode_raw(token)))
}

fn line_from<Token: Owned + Json>(text: Str) -> Line<Token> fails json.Error {
  converted(json.decode<Line<RawJson>>(text), raw => raw.decode<Token>())
}

fn converted<From: Owned, To: Owned, E>(
  line: Line<From>,
  convert: fn(From) -> To fails E,
) -> Line<To> fails E {
  match line {
    :pair_slack(slack) => :pair_slack(slack)
    :input_slacks(slacks) => :input_slacks(slacks)
    :input(tokens) => :input(tokens.map(token => convert(token)))
    :trial(Trial { input, mistake, recovery }) =>
      :trial(Trial { input, mistake: converted_mistake(mistake, convert), recovery })
    :accepted(Accepted { input, mistake }) =>
      :accepted(Accepted { input, mistake: converted_mistake(mistake, convert) })
    :pair(PairTrial { pair, hidden }) =>
      :pair(PairTrial { pair: converted_pair(pair, convert), hidden })
    :accepted_pair(pair) => :accepted_pair(converted_pair(pair, convert))
  }
}

fn converted_pair<From: Owned, To: Owned, E>(
  pair: Pair<From>,
  convert: fn(From) -> To fails E,
) -> Pair<To> fails E {
  first = converted_mistake(pair.first, convert)
  Pair { input: pair.input, first, second: converted_mistake(pair.second, convert) }
}

fn converted_mistake<From: Owned, To: Owned, E>(
  mistake: Mistake<From>,
  convert: fn(From) -> To fails E,
) -> Mistake<To> fails E {
  match mistake {
    :delete(at) => :delete(at)
    :insert(at, token) => :insert(at, convert(token))
    :swap(at) => :swap(at)
    :truncate(at) => :truncate(at)
  }
}

pub fn baseline_text<Token: Owned + Copy + Json>(report: Report<Token>) -> Text {
  var lines: List<Text> = [first_line, line_text<Token>(:pair_slack(report.pair_slack))]
  if not report.input_slacks.is_empty() {
    lines.push(line_text<Token>(:input_slacks(report.input_slacks)))
  }

  for tokens in report.inputs { lines.push(line_text<Token>(:input(tokens))) }
  for trial in report.trials { lines.push(line_text<Token>(:trial(trial))) }
  for accepted in report.accepted { lines.push(line_text<Token>(:accepted(accepted))) }
  for trial in report.pairs { lines.push(line_text<Token>(:pair(trial))) }
  for pair in report.accepted_pairs { lines.push(line_text<Token>(:accepted_pair(pair))) }

  body = lines.join("\n")
  "{body}\n{last_line(body)}\n"
}

// A count of lines wouldn't do, since a line that has lost a digit or a token still reads.
fn last_line(body: Str) -> Text { "end {crc64(0, body).hex(16)}" }

// Why a text was refused. Lines count from 1.
pub type BadBaseline =
  | not_a_baseline
  | cut_short
  | altered
  | unreadable(line: Size, reason: Text)
  | misfit(line: Size)
  | bad_pair(line: Size)

BadBaseline is Shown {
  fn text(self) -> Text {
    match self {
      :not_a_baseline => "this isn't a baseline, since it doesn't begin with \"{first_line}\""
      :cut_short => "the baseline doesn't end with its checksum, so it may have been cut short"
      :altered => "the baseline doesn't match its checksum, so part of it was lost or changed"
      :unreadable(line, reason) => "line {line} of the baseline can't be read: {reason}"
      :misfit(line) => "line {line} of the baseline has a mistake that doesn't fit its input"
      :bad_pair(line) =>
        "line {line} of the baseline isn't a pair of two of its trials, in order and apart"
    }
  }
}

pub fn report_from<Token: Owned + Copy + Key + Json>(text: Str) -> Report<Token> fails BadBaseline {
  claim if succeeds { can_be_planted(result) }

  lines = text.trim_end().lines()
  if lines.first() != first_line { fail :not_a_baseline }

  last = lines.size - 1
  if not lines[last].starts_with("end ") { fail :cut_short }

  var report = Report<Token> { inputs: [] }, tried = Set<(Size, Mistake<Token>)>()
  for at in 1..last {
    invariant can_be_planted(report)
    invariant every (input, mistake) in tried {
      any trial in report.trials { trial.input == input and trial.mistake == mistake }
    }

    number = at + 1
    line = line_from<Token>(lines[at]) catch error { fail :unreadable(number, "{error}") }
    match take line {
      :pair_slack(slack) => report.pair_slack = slack
      :input_slacks(slacks) => report.input_slacks = slacks
      :input(tokens) => report.inputs.push(tokens)
      :trial(trial) => {
        if not fits(trial.input, trial.mistake, report.inputs) { fail :misfit(number) }
        tried.add((trial.input, trial.mistake))
        report.trials.push(trial)
      }
      :accepted(accepted) => {
        if not fits(accepted.input, accepted.mistake, report.inputs) { fail :misfit(number) }
        report.accepted.push(accepted)
      }
      :pair(trial) => {
        vet_pair(trial.pair, report.inputs, tried, number)
        report.pairs.push(trial)
      }
      :accepted_pair(pair) => {
        vet_pair(pair, report.inputs, tried, number)
        report.accepted_pairs.push(pair)
      }
    }
  }

  // This comes last, so that a fault which has a line is reported there.
  if lines[last] != last_line(lines[..last].join("\n")) { fail :altered }
  report
}

fn fits<Token: Owned>(input: Size, mistake: Mistake<Token>, inputs: [List<Token>]) -> Bool {
  input < inputs.size and mistake.fits(inputs[input].size)
}

fn vet_pair<Token: Owned + Copy + Key>(
  pair: Pair<Token>,
  inputs: [List<Token>],
  tried: Set<(Size, Mistake<Token>)>,
  line: Size,
) fails BadBaseline {
  if not (fits(pair.input, pair.first, inputs) and fits(pair.input, pair.second, inputs)) {
    fail :misfit(line)
  }

  is_apart = site_of(pair.first, inputs[pair.input].size).end < pair.second.at()
  if not (is_apart
      and tried.has((pair.input, pair.first))
      and tried.has((pair.input, pair.second))) {
    fail :bad_pair(line)
  }
}

// Whether each mistake fits its input, and each pair is two of the trials, in order and apart.
pub spec fn can_be_planted<Token: Owned + Equal>(report: Report<Token>) -> Bool {
  (every trial in report.trials { is_in_range(trial.input, trial.mistake, report.inputs) })
    and (every accepted in report.accepted {
      is_in_range(accepted.input, accepted.mistake, report.inputs)
    })
    and (every trial in report.pairs { is_of_trials(trial.pair, report.trials) })
    and every pair in report.accepted_pairs { is_of_trials(pair, report.trials) }
}

spec fn is_in_range<Token: Owned>(
  input: Size,
  mistake: Mistake<Token>,
  inputs: [List<Token>],
) -> Bool {
  input < inputs.size and mistake.fits(inputs[input].size)
}

spec fn is_of_trials<Token: Owned + Equal>(pair: Pair<Token>, trials: [Trial<Token>]) -> Bool {
  are_distant(pair.first, pair.second, 1)
    and (any trial in trials { trial.input == pair.input and trial.mistake == pair.first })
    and any trial in trials { trial.input == pair.input and trial.mistake == pair.second }
}
