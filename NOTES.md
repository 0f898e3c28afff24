# Notes

## Open questions about the spec
- **Which diagnostic is "the complaint"?** We take the one nearest to the mistake, and count every
  other as a false error, even one that comes before it. Taking the first would make a grade depend
  on the order in which a parser lists them.
- **How far is "distant", and what is "hidden"?** The spec gives no numbers, so both are options.
  README.md has the defaults.
- **What is "handled worst"?** We give equal weight to the three measures that the spec names.
- **Does an insertion overlap the node beside it?** We say no. It has to be strictly inside.

## Rules that must always hold
1. An edit that my parser accepts without complaint is listed separately, and never scored.
2. A node that overlaps the planted edit never counts as lost, and nor does one that only moved.
3. A distance counts the tokens between the complaint and the edit. The edit's shift adds nothing.
4. Every planted mistake changes my input, in just the way that the report says.
5. A mistake is only called hidden if my parser complains of it alone, and the other is far away.
   One complaint never counts for both.
6. The ranking begins with the worst kind, and a better recovery never gets a lower score.
7. An input that isn't valid, or a position that's outside the input, is refused and not graded.
