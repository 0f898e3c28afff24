# Notes

## Open questions about the spec
None.

## Rules that must always hold
1. An edit that my parser accepts without complaint is listed separately, and never scored.
2. A node that overlaps the planted edit never counts as lost, and nor does one that only moved.
3. A distance counts the tokens between the complaint and the edit. The edit's shift adds nothing.
4. Every planted mistake changes my input, in just the way that the report says.
5. A mistake is only called hidden if my parser complains of it alone, and the other is far away.
   One complaint never counts for both, and nor are both called seen if one adds no diagnostic.
6. The ranking begins with the worst kind, and a better recovery never gets a lower score.
7. An input that isn't valid, or a position that's outside the input, is refused and not graded.
8. A parser checked against its own baseline, saved and read back, passes with everything the same.
9. A mistake that's handled worse on any measure, or is newly hidden, is listed and fails the check,
   however much else improved.
10. Every mistake and pair of the baseline is in the result exactly once, and nothing else is.
11. Every mistake and pair of each report is in the joined one exactly once, with the same outcome
    and on the same tokens, and nothing else is.
12. Joining in stages gives the same report as joining all at once.
13. A check fails if a mistake that had nodes at stake has none any more.
14. Every trial with a node at stake weighs the same in "nodes kept".
15. Reordering my parser's diagnostics changes no measure, verdict or class.

## Other rules
- The complaint is the diagnostic nearest to the mistake. Every other is a false error, even one
  that comes before it.
- How far is "distant", and how near a pair's complaint has to be, are options.
- A mistake is hidden if it adds no diagnostic to those that the other draws alone. So a parser that
  repeats one message at every token after an error hides the next.
- The three measures have equal weight. Kinds are compared by their rounded scores, so two that
  differ by less than 1 in 1000 can tie.
- An insertion doesn't overlap the node beside it. It has to be strictly inside.
- A mistake in a run of equal tokens is measured from the run's end.
- In a run of equal tokens, a deletion or an insertion of that token is only planted at the run's
  end, since a parser gets the same text wherever it's done. Equal neighbors aren't swapped.
- Deleting the last token and truncating just before it give the same text, and count once in each
  kind. A truncation may leave nothing.
- A node beside an inserted token is kept even if it takes that token in.
- An empty node that touches the edit counts as overlapping it.
- Two equal nodes in the original need two matches. Extra nodes in a broken parse cost nothing.
- If every node overlaps the edit, that third of the score is given in full.
- Of two diagnostics that are equally near, the earlier in the input is the complaint. Of two at
  the same position, the first listed is shown, but in a pair either counts as the mistake's own.
- The two tokens nearest to an insertion are those on either side, or else the input's first or last
  two. So one complaint beside an insertion never makes a repeat.
- A mistake's own complaint may be one that the other of its pair draws too. It still counts if the
  pair draws more diagnostics than the other does alone, not counting repeats, or if nothing else
  counts for either.
- If a pair's only fitting complaint would do for either mistake, it goes to the nearer, or on a
  tie to the first.
- Pairs don't affect scores or rankings. If single mistakes are sampled, pairs come from that sample.
- Each input is sampled afresh, even if two are equal. The options for pairs don't change which
  single mistakes are sampled.
- An empty list of insertions means that nothing is inserted.
- The overall summary gives each trial the same weight, so insertions, which are the most numerous,
  usually dominate it.
- A kind with no trials isn't ranked. Kinds that tie keep the order of their first trials.
- A ranking by token files a swap under its first token, and a truncation under the last one left.
- A report's text escapes what can't be seen in a token, as in `\n`, `\u{1b}` and `\empty`, and
  doubles a backslash. Spaces are `\s` if the token begins or ends with one.
- A baseline's order is its report's: trials, accepted edits, pairs and then accepted pairs.
- A baseline that's been edited or merged by hand is refused, and has to be saved again.
- A baseline still reads if its line ends became CR LF, or the blank space at its end changed.
- A baseline is refused if a pair's mistakes aren't both among its trials, in order and apart.
- A check plants an unpaired pair too, and refuses a stray position there, but gives it no verdict.
- A fall in score is the difference of the two rounded scores, and a rise is a negative fall.
- A kind has no scores in a check if it has no mistake that both versions complain of.
- An example shows the diagnostics and lost nodes that are earliest in the input. Those that begin
  at the same position stay in the parser's order.
- A check's text leaves out a list that's empty. With no examples, each list has just its count.
- Reports with different `pair_slack`s may be joined. Each input keeps the slack that it was graded
  with, in the report, its baseline and a check.
- A joined report's `pair_slack` is its first input's, so a report with no inputs has no say in it.
  If none has inputs, it's the first that isn't the default, so that joining one gives that report.
- A baseline only lists each input's slack if they differ. Versions from before joining refuse such
  a baseline, and read any other.
