# Notes

## Open questions about the spec
None.

## Rules that must always hold
1. An edit that my parser accepts without complaint is listed separately, and never scored.
2. A node that overlaps the planted edit never counts as lost, and nor does one that only moved.
3. A distance counts the tokens between the complaint and the edit. The edit's shift adds nothing.
4. Every planted mistake changes my input, in just the way that the report says.
5. A mistake is only called hidden if my parser complains of it alone, and the other is far away.
   One complaint never counts for both, and nor are both called seen if one adds no diagnostic to
   those that the other draws alone.
6. The ranking begins with the worst kind, and a better recovery never gets a lower score.
7. An input that isn't valid, or a position that's outside the input, is refused and not graded.
8. A parser checked against its own baseline, saved and read back, passes with everything the same.
9. A check fails, however much else improved, if a mistake is handled worse on any measure, is newly
   hidden, or had nodes at stake and has none any more. That mistake is listed.
10. Every mistake and pair of the baseline is in the result exactly once, and nothing else is.
11. Every mistake and pair of each report is in the joined one exactly once, with the same outcome
    and on the same tokens, and nothing else is.
12. Joining in stages gives the same report as joining all at once.
13. Every trial with a node at stake weighs the same in "nodes kept".
14. Reordering my parser's diagnostics changes no measure, verdict or class.

## Other rules
### Planting
- In a run of equal tokens, a deletion or an insertion of that token is only planted at the run's
  end, since a parser gets the same text wherever it's done. Equal neighbors aren't swapped.
- Deleting the last token and truncating just before it give the same text, and count once in each
  kind. A truncation may leave nothing.
- An empty list of insertions means that nothing is inserted.
- Each input is sampled afresh, even if two are equal.
- Pairs come from the single mistakes that were planted. They don't affect which of those are
  sampled, or any score or ranking.

### Measuring and ranking
- Of two diagnostics that are equally near, the earlier in the input is the complaint. Of two at the
  same position, the first listed is shown.
- An insertion only overlaps a node that it's strictly inside, but an empty node overlaps any edit
  that it touches.
- Extra nodes in a broken parse cost nothing.
- Insertions, which are the most numerous trials, usually dominate the overall summary.
- Kinds are ranked by their rounded scores, so two that differ by less than 1 in 1000 can tie. Those
  keep the order of their first trials. A kind with no trials isn't ranked.
- A ranking by token files a swap under its first token, and a truncation under the last one left.
- A report's text escapes what can't be seen in a token, as in `\n`, `\u{1b}` and `\empty`, and
  doubles a backslash. Spaces are `\s` if the token begins or ends with one.

### Baselines, checks and joins
- A baseline's order is its report's: trials, accepted edits, pairs and then accepted pairs.
- A baseline still reads if its line ends became CR LF, or the blank space at its end changed.
- A baseline is refused if a mistake doesn't fit its input, or a pair's mistakes aren't both among
  its trials, in order and apart.
- A check plants an unpaired pair too, but gives it no verdict.
- A fall in score is the difference of the two rounded scores, and a rise is a negative fall.
  Regressions that tie keep the baseline's order.
- A check has no scores, for a kind or overall, if there's no mistake that both versions complain
  of.
- In an example, diagnostics or lost nodes that begin at the same position stay in the parser's
  order.
- A check's text leaves out a list that's empty. With no examples, each list has just its count.
- A joined report's own `pair_slack` is its first input's, so a report with no inputs has no say in
  it. If none has inputs, it's the first that isn't the default. Its baseline only lists each
  input's slack if they differ, and only then do versions from before joining refuse it.
