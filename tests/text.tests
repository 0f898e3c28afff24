import recovery { Accepted, Options, Parse, Report, grade }
import unicode
import ./entries { stopping }
import ./toys { inputs }

test "a report has its ranking, its worst cases, its pairs and its accepted edits" {
  text = grade(inputs(["abab"]), Options { pair_gap: 3 }, ['x'], stopping).to_text(examples: 1)
  expect text == """
    Scores out of 1000, worst first
    kind      score  trials  perfect  distance  false errors  nodes kept
    delete      749       4        1      0.50          0.00       50.0%
    insert      766       5        1      0.40          0.00       50.0%
    swap        833       3        1      0.33          0.00       50.0%
    truncate    833       2        0      1.00          0.00      100.0%
    all         785      14        3      0.50          0.00       54.2%

    Handled worst, by token
    mistake   score  worst case    broken input
    delete b    666  input 0 at 1  a » a b

    Distant pairs: 6
    neither hidden     0
    first hidden       0
    second hidden      6
    both hidden        0
    accepted together  0
    input 0  delete a at 0  insert x at 4  second hidden
    and 5 more

    Accepted without complaint, and not scored: 2
    input 0  truncate everything at 0  »
    and 1 more

    """
}

test "a parser that accepts everything gets no score, and a line break is spelled out" {
  text = grade(inputs(["\n"]), _ => Parse {}).to_text()
  expect text.lines() == [
    "No mistake drew a complaint, so there is no score.",
    "",
    "No distant pairs were planted.",
    "",
    "Accepted without complaint, and not scored: 3",
    `input 0  delete \n at 0            »`,
    `input 0  insert \n at 1            \n » \n`,
    "input 0  truncate everything at 0  »",
  ]
}

// How a report names a token, which the parser lets us delete.
fn name_of(token: Str) -> Text {
  report = Report<Text> {
    inputs: [[Text(token)]],
    accepted: [Accepted { input: 0, mistake: :delete(0) }],
  }

  row = report.to_text().lines().last() else panic("a report has lines")
  row.trim_prefix("input 0  delete ").trim_suffix(" at 0  »")
}

test "a token that can't be seen is spelled out, and not as another token is" {
  expect name_of(" ") == `\s` and name_of("  ") == `\s\s` and name_of("") == `\empty`
  expect name_of("\u{c}") == `\u{c}` and name_of("\u{a0}") == `\u{a0}`
  expect name_of("\n") == `\n` and name_of(`\n`) == `\\n`
  expect name_of("end if") == "end if" and name_of("é→") == "é→"
}

// Whether a reader can see that the name is there, where it ends and each character in it.
fn is_legible(name: Str) -> Bool {
  not name.is_empty()
    and name == name.trim()
    and name.char_list().all(c => unicode.is_printable(c) and not unicode.is_default_ignorable(c))
}

test "any token has a name that can be read" (token: Text) { expect is_legible(name_of(token)) }

test "no two tokens have the same name" {
  pieces = [
    "",
    " ",
    "\n",
    "\r",
    "\t",
    "\u{0}",
    "\u{1b}",
    "\u{a0}",
    "\u{200e}",
    "\u{fffd}",
    `\`,
    "n",
    "s",
    "empty",
    `u{0}`,
  ]

  var tokens = Set<Text>()
  for first in pieces {
    for second in pieces {
      for third in pieces { tokens.add("{first}{second}{third}") }
    }
  }

  names = tokens.map(token => name_of(token))
  expect Set.of(names).size == tokens.size and names.all(name => is_legible(name))
}
