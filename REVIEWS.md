# Reviews

## 2027-01-09, at 5d74992
Tried, from a program that adds the package:
- Parsers with known answers, which skip, stop, report only their last error, complain of every token
  after an error, give every diagnostic one position, or build no tree.
- Saving, reading and checking 13 types of token, with extreme integers, control characters, a 20 MB
  token and the extremes of `seed` and `pair_slack`. Also saving and reading 3 million tokens, a
  baseline inside another, one that's there twice, one that's cut short and one with CR LF.
- 125 joins of three reports, with mixed slacks, empty inputs and no inputs, in stages and saved.
- The README's sizes, 2,000 inputs at once, and the time as `pair_slack` grows.

There are two bugs, both about pairs. Below, *Skip* is the README's parser, and *Stop* returns at its
first complaint. *Flood* is Skip up to its first complaint. It then says "expected an entry" at that
token and every later one, and never recovers. *Long* is `key ;` eight times.

### Bug 1: a parser that never recovers is said to see every second mistake that's an insertion
- **Input:** `grade` Flood on Long, with the default options. One pair is "delete at 0" with
  "insert `key` at 9".
- **Right answer:** the second mistake is hidden in all 330 pairs. NOTES.md says that "a parser that
  repeats one message at every token after an error hides the next". README.md says that a diagnostic
  which the other mistake draws anyway, with the same position and message, isn't a mistake's own.
  The deletion alone already draws that message at every position from 1 to 15.
- **What it did:** it gives `:neither` for that pair, and for all 133 whose second mistake is an
  insertion. The other 197 are `:second`. A check of Stop against that report calls the 133 worse,
  though neither parser notices a second mistake.

### Bug 2: pairs take minutes if a parser gives many diagnostics
- **Input:** one input of `key ;` repeated, with `mistakes_per_kind: 25` and the default 500 pairs.
  The parser is Flood with a wide `pair_slack`. Or, with the default slack, it's Flood with all its
  diagnostics put at the end of the input, as from a parser that doesn't keep track of positions.
- **Right answer:** about the time of the table's first row. Each run of a size plants the same
  mistakes and pairs, and gets as many diagnostics and the same counts of verdicts. README.md offers
  sampling as the way to grade 100,000 tokens in seconds, and warns of no cost in `pair_slack`.
- **What it did:** it took these times, in a program from `stet build`. `check` is slow too: against
  Skip's report on 4,000 tokens, the last row's parser takes 14 s, where Flood takes 0.2 s.

| Parser | `pair_slack` | 4,000 tokens | 20,000 tokens | 100,000 tokens |
|-|-|-|-|-|
| Flood | 2 | 0.2 s | 0.9 s | 6 s |
| Flood | 1,000 | not run | not run | 119 s |
| Flood | 1,000,000 | 4 s | 79 s | not run |
| Flood, all at the end | 2 | 14 s | 307 s | not run |

### For the owner to decide
These follow the README, but could hurt a user.
- **A parser that loses its whole tree passes a check.** Save Stop's report on Long, and check the
  same parser with no nodes at all. It passes, with 42 mistakes better, and its score rises from 768
  to 909. A share is of each version's own tree, and nothing says that the tree has gone.
- **A position in a message changes which mistakes are hidden.** If Flood says "unexpected token at
  {at}", 64 more of Long's pairs are `:neither`, since a deletion renumbers the later messages. Taking
  the number out again fails a check, with those 64 pairs worse and every mistake the same.
- **A run of equal tokens costs a right answer points.** Insert `(` in `( ( ( ( x ) ) ) )`. A parser
  that blames the bracket which is left unmatched, the first, is 4 tokens off and scores 733.
- **A baseline with no inputs passes any parser.** So a build whose list of files has come out empty
  saves one, and prints "The check passed." from then on.
