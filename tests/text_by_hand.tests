// Lays out a report that's written by hand, so that it has a row of every sort. No two inputs share
// a token, which shows if a row takes its tokens from the wrong one.
import recovery { Accepted, Hidden, Mistake, Pair, PairTrial, Recovery, Report, Trial }
import ./helpers { recovery_of }
import ./toys { inputs }

fn trial(input: Size, mistake: Mistake<Char>, recovery: Recovery) -> Trial<Char> {
  Trial { input, mistake, recovery }
}

fn pair(input: Size, at: Size) -> Pair<Char> {
  Pair { input, first: :swap(at), second: :delete(11) }
}

fn judged(input: Size, at: Size, hidden: Hidden) -> PairTrial<Char> {
  PairTrial { pair: pair(input, at), hidden }
}

fn sample() -> Report<Char> {
  Report {
    inputs: inputs(["abcdefghijkl", "MNOPQRSTUVWX", "\t\r0123456789"]),
    trials: [
      trial(0, :delete(1), recovery_of(0, 0, 2, 0)),       // 1000
      trial(0, :insert(1, '+'), recovery_of(1, 0, 1, 1)),  // 666
      trial(1, :swap(5), recovery_of(3, 0, 0, 2)),         // 416
      trial(1, :truncate(6), recovery_of(1, 0, 0, 0)),     // 833
      trial(2, :insert(2, '+'), recovery_of(4, 0, 1, 3)),  // 483
    ],
    accepted: [
      Accepted { input: 1, mistake: :delete(6) },
      Accepted { input: 2, mistake: :truncate(2) },
    ],
    pairs: [
      judged(0, 0, :neither),
      judged(0, 1, :first),
      judged(0, 2, :neither),
      judged(1, 0, :both),
      judged(1, 1, :neither),
      judged(1, 2, :second),
      judged(2, 0, :first),
    ],
    accepted_pairs: [pair(0, 3), pair(1, 3)],
  }
}

test "each row has its own input's tokens, and every pair is counted" {
  expect sample().to_text() == """
    Scores out of 1000, worst first
    kind      score  trials  perfect  distance  false errors  nodes kept
    swap        416       1        0      3.00          0.00        0.0%
    insert      574       2        0      2.50          0.00       37.5%
    truncate    833       1        0      1.00          0.00           -
    delete     1000       1        1      0.00          0.00      100.0%
    all         679       5        1      1.80          0.00       43.8%

    Handled worst, by token
    mistake           score  worst case    broken input
    swap R              416  input 1 at 5  N O P Q » S R T U
    insert +            574  input 2 at 2  \\t \\r » + 0 1 2
    truncate after R    833  input 1 at 6  O P Q R »

    Distant pairs: 9
    neither hidden     3
    first hidden       2
    second hidden      1
    both hidden        1
    accepted together  2
    input 0  swap b at 1   delete l at 11  first hidden
    input 1  swap M at 0   delete X at 11  both hidden
    input 1  swap O at 2   delete X at 11  second hidden
    input 2  swap \\t at 0  delete 9 at 11  first hidden

    Accepted without complaint, and not scored: 2
    input 1  delete S at 6           O P Q R » T U V W
    input 2  truncate after \\r at 2  \\t \\r »

    """
}

test "a list says how many it left out, but only if it left some out" {
  expect sample().to_text(examples: 4) == sample().to_text()
  expect sample().to_text(examples: 3).lines().filter(line => line.starts_with("and "))
    == ["and 1 more"]
}

test "a section has five examples by default" {
  accepted = List.filled_by(7, at => Accepted<Char> { input: 0, mistake: :delete(at) })
  expect Report { ..sample(), accepted }.to_text().ends_with("\nand 2 more\n")
}

test "with no examples, only the counts are left" {
  expect sample().to_text(examples: 0).lines()[7..] == [
    "",
    "Distant pairs: 9",
    "neither hidden     3",
    "first hidden       2",
    "second hidden      1",
    "both hidden        1",
    "accepted together  2",
    "",
    "Accepted without complaint, and not scored: 2",
  ]
}

test "pairs are reported even if all of them were accepted" {
  expect Report { ..sample(), pairs: [] }.to_text().lines().has("Distant pairs: 2")
}

test "nothing is listed as handled worst if every recovery was perfect" {
  text = Report { ..sample(), trials: sample().trials[..1] }.to_text()
  expect text.contains("worst first") and not text.contains("Handled worst")
}
