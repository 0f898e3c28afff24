# Notes

## Open questions about the spec
- **Which diagnostic is "the complaint"?** We take the one nearest to the mistake, and count every
  other as a false error, even one that comes before it. Taking the first would make a grade depend
  on the order in which a parser lists them.
- **How far is "distant", and what is "hidden"?** The spec gives no numbers, so both are options.
  README.md has the defaults. We call a mistake hidden if it adds no diagnostic to those that the
  other draws alone, so a parser that repeats one message at every token after an error hides the
  next. Going by position alone would call that seen.
- **What is "handled worst"?** We give equal weight to the three measures that the spec names.
  Kinds are compared by their rounded scores, so two that differ by less than 1 in 1000 can tie.
- **Does an insertion overlap the node beside it?** We say no. It has to be strictly inside.
- **Where is a mistake in a run of equal tokens?** We measure from the run's end. So if an extra `(`
  follows `((((`, a parser that blames the first is 4 tokens off, though the text is the same.
  Counting the whole run as the mistake would make that 0, and would put fewer nodes at stake.

## Rules that must always hold
1. An edit that my parser accepts without complaint is listed separately, and never scored.
2. A node that overlaps the planted edit never counts as lost, and nor does one that only moved.
3. A distance counts the tokens between the complaint and the edit. The edit's shift adds nothing.
4. Every planted mistake changes my input, in just the way that the report says.
5. A mistake is only called hidden if my parser complains of it alone, and the other is far away.
   One complaint never counts for both, and nor are both called seen if one adds no diagnostic.
6. The ranking begins with the worst kind, and a better recovery never gets a lower score.
7. An input that isn't valid, or a position that's outside the input, is refused and not graded.

## Other rules
- In a run of equal tokens, a deletion or an insertion of that token is only planted at the run's
  end, since a parser gets the same text wherever it's done. Equal neighbors aren't swapped.
- Deleting the last token and truncating just before it give the same text, and count once in each
  kind. A truncation may leave nothing.
- A node beside an inserted token is kept even if it takes that token in.
- An empty node that touches the edit counts as overlapping it.
- Two equal nodes in the original need two matches. Extra nodes in a broken parse cost nothing.
- If every node overlaps the edit, that third of the score is given in full.
- Of two diagnostics that are equally near, the earlier in the input is the complaint. Of two at
  the same position, it's the first listed, which only decides the message.
- A mistake's own complaint may be one that the other of its pair draws too. It still counts if the
  pair draws more diagnostics than the other does alone, or if nothing else counts for either.
- If a pair's only fitting complaint would do for either mistake, it goes to the nearer, or on a
  tie to the first.
- Pairs don't affect scores or rankings. If single mistakes are sampled, pairs come from that sample.
- Each input is sampled afresh, even if two are equal. The options for pairs don't change which
  single mistakes are sampled.
- An empty list of insertions means that nothing is inserted.
- The overall summary gives each trial the same weight, so insertions, which are the most numerous,
  usually dominate it.
- A kind with no trials isn't ranked. Kinds that tie keep the order of their first trials.
- A ranking by token files a swap under its first token, and a truncation under the last one left.
- A report's text escapes what can't be seen in a token, as in `\n`, `\u{1b}` and `\empty`, and
  doubles a backslash. Spaces are `\s` if the token begins or ends with one.
