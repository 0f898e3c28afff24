import json { Json }
import recovery { Accepted, Diagnostic, Mistake, Options, Pair, PairTrial, Parse }
import recovery { Recovery, Report, Trial, grade, read_baseline }
import ./helpers { recovery_of }

// A report that has a line of every sort, and a mistake of every kind.
fn sample() -> Report<Text> {
  complaint = Diagnostic { at: 2, message: "expected \"b\"\n" }
  recovery = Recovery { ..recovery_of(1, 12, 3, 4), complaint }
  Report {
    inputs: [[], ["a", "\n", "", "é"]],
    trials: [
      Trial { input: 1, mistake: :delete(0), recovery },
      Trial { input: 1, mistake: :swap(2), recovery },
      Trial { input: 1, mistake: :insert(4, `\`), recovery },
    ],
    accepted: [Accepted { input: 1, mistake: :truncate(3) }],
    pairs: [
      PairTrial { pair: Pair { input: 1, first: :delete(0), second: :swap(2) }, hidden: :second },
    ],
    accepted_pairs: [Pair { input: 1, first: :delete(0), second: :insert(4, `\`) }],
    pair_slack: 10,
  }
}

// Users have committed text like this, so it mustn't change.
const sample_lines = [
  `parser recovery baseline 1`,
  `{"pair_slack":10}`,
  `{"input":[]}`,
  `{"input":["a","\n","","é"]}`,
  `{"trial":{"input":1,"mistake":{"delete":0},"recovery":{"complaint":{"at":2,"message":"expected \"b\"\n"},"distance":1,"false_errors":12,"kept_nodes":3,"lost_nodes":4}}}`,
  `{"trial":{"input":1,"mistake":{"swap":2},"recovery":{"complaint":{"at":2,"message":"expected \"b\"\n"},"distance":1,"false_errors":12,"kept_nodes":3,"lost_nodes":4}}}`,
  `{"trial":{"input":1,"mistake":{"insert":[4,"\\"]},"recovery":{"complaint":{"at":2,"message":"expected \"b\"\n"},"distance":1,"false_errors":12,"kept_nodes":3,"lost_nodes":4}}}`,
  `{"accepted":{"input":1,"mistake":{"truncate":3}}}`,
  `{"pair":{"pair":{"input":1,"first":{"delete":0},"second":{"swap":2}},"hidden":"second"}}`,
  `{"accepted_pair":{"input":1,"first":{"delete":0},"second":{"insert":[4,"\\"]}}}`,
  `end 06283e3fe99eba6d`,
]

fn joined(lines: [Str]) -> Text { lines.map(line => "{line}\n").join("") }

test "a baseline has a line for each input, each mistake and each pair" {
  expect sample().to_baseline() == joined(sample_lines)
}

test "a baseline reads back as its report" {
  expect read_baseline<Text>(joined(sample_lines)) == sample()
}

test "it still does if a checkout or an editor changed its line ends" {
  text = joined(sample_lines)
  changed = each(text.replace("\n", "\r\n"), Text(text.trim_end()), "{text}\n", "\u{feff}{text}")
  expect read_baseline<Text>(changed) == sample()
}

test "inputs with different slacks add one line, which is read back and can't be lost" {
  report = Report { ..sample(), input_slacks: [10, 0] }
  text = report.to_baseline()
  line = `{"input_slacks":[10,0]}`
  expect text == joined(sample_lines[..2] + [line] + sample_lines[2..10] + ["end 09c7cf20a96bbcbd"])
  expect read_baseline<Text>(text) == report
  expect read_baseline<Text>(text.replace("{line}\n", "")) fails :altered
}

// Grades a parser that complains of any change in size, and reads its baseline back.
fn reads_back<Token: Owned + Copy + Key + Json>(tokens: List<Token>, message: Str = "") -> Bool {
  options = Options { mistakes_per_kind: 3, pair_gap: 1 }
  report = grade([tokens], options, broken => {
    if broken.size == tokens.size {
      Parse {}
    } else {
      Parse { diagnostics: [Diagnostic { at: 0, message }] }
    }
  })

  read_baseline<Token>(report.to_baseline()) == report
}

type Word is Json = key | semicolon

test "texts come back exactly" (tokens: List<Text>, message: Text) {
  expect reads_back(tokens, message)
}

test "so do texts that look like a line's end, or a baseline's" {
  expect reads_back<Text>(["\r", "\r\n", "\u{85}", "\u{2028}", "\u{0}", "\u{feff}", "\nend 0", " "])
}

test "so do integers, characters and variants" (
  numbers: List<Int>,
  bytes: List<u8>,
  wide: List<u64>,
  characters: List<Char>,
  words: List<Word>,
) {
  expect reads_back(numbers + [Int.min_value(), Int.max_value()])
  expect reads_back(bytes) and reads_back(wide) and reads_back(characters) and reads_back(words)
}

test "a baseline that has lost any one line is refused" {
  at = each(0..sample_lines.size)
  expect read_baseline<Text>(joined(sample_lines[..at] + sample_lines[at + 1..])) fails _
}

test "so is one that has a line twice" {
  at = each(0..sample_lines.size)
  expect read_baseline<Text>(joined(sample_lines[..at + 1] + sample_lines[at..])) fails _
}

test "so is one that has lost any one character, or all from there on" {
  characters = joined(sample_lines).trim_end().char_list().map(character => "{character}")
  for at in 0..characters.size {
    before = characters[..at].join("")
    expect read_baseline<Text>(before) fails _
    expect read_baseline<Text>(before + characters[at + 1..].join("")) fails _
  }
}

test "a loss that leaves every line readable is refused too" {
  (whole, rest) = each((`{"pair_slack":10}`, `{"pair_slack":1}`), (`"a",`, `"",`), (":12,", ":2,"))
  expect read_baseline<Text>(joined(sample_lines).replace(whole, rest)) fails :altered
}

test "a baseline of other tokens is refused" {
  expect read_baseline<Word>(joined(sample_lines)) fails :unreadable(4, _)
  expect read_baseline<Int>(joined(sample_lines)) fails :unreadable(4, _)
}

test "a mistake that doesn't fit is refused wherever it is, even under the right checksum" {
  (input, mistake) = each([
    (Size(1), Mistake<Text>.delete(4)),
    (1, :insert(5, "a")),
    (1, :swap(3)),
    (1, :truncate(4)),
    (0, :delete(0)),
    (2, :delete(0)),
  ])

  var report = sample()
  line = each(5, 8, 9, 10)
  match line {
    5 => report.trials[0] = Trial { ..report.trials[0], input, mistake }
    8 => report.accepted[0] = Accepted { input, mistake }
    9 => report.pairs[0].pair = Pair { input, first: mistake, second: :swap(2) }
    else => report.accepted_pairs[0] = Pair { input, first: :delete(0), second: mistake }
  }

  expect read_baseline<Text>(report.to_baseline()) fails :misfit(line)
}

test "a pair is refused if it's out of order, has no gap or has a mistake that isn't a trial" {
  (first, second) = each([
    (Mistake<Text>.swap(2), Mistake<Text>.delete(0)),
    (:delete(0), :delete(0)),
    (:swap(2), :insert(4, `\`)),
    (:insert(0, "a"), :swap(2)),
    (:delete(0), :truncate(3)),
  ])

  report = Report { ..sample(), accepted_pairs: [Pair { input: 1, first, second }] }
  expect read_baseline<Text>(report.to_baseline()) fails :bad_pair(10)
}

fn reason(text: Str) -> Text {
  _ = read_baseline<Text>(text) catch problem { return "{problem}" }
  panic("it was read")
}

test "each refusal gives its reason" {
  text = joined(sample_lines)
  expect reason(text.replace("baseline 1", "baseline 2"))
    == `this isn't a baseline, since it doesn't begin with "parser recovery baseline 1"`
  expect reason(joined(sample_lines[..1]))
    == "the baseline doesn't end with its checksum, so it may have been cut short"
  expect reason(text.replace("10", "11"))
    == "the baseline doesn't match its checksum, so part of it was lost or changed"
  expect reason(text.replace("10", "-1"))
    == `line 2 of the baseline can't be read: "pair_slack": must be at least 0, and not too large`
  expect reason(text.replace(`"truncate":3`, `"truncate":4`))
    == "line 8 of the baseline has a mistake that doesn't fit its input"
  expect reason(text.replace(`"second":{"swap":2}`, `"second":{"delete":2}`))
    == "line 9 of the baseline isn't a pair of two of its trials, in order and apart"
}
