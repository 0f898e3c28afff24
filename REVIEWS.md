# Reviews
Bugs 1 to 4 below have since been fixed, and a parser that loses its whole tree now fails a check.

## 2027-01-09, at 5d74992
Tried, from a program that adds the package:
- Parsers with known answers, which skip, stop, report only their last error, complain of every token
  after an error, give every diagnostic one position, or build no tree.
- Saving, reading and checking 13 types of token, with extreme integers, control characters, a 20 MB
  token and the extremes of `seed` and `pair_slack`. Also saving and reading 3 million tokens, a
  baseline inside another, one that's there twice, one that's cut short and one with CR LF.
- 125 joins of three reports, with mixed slacks, empty inputs and no inputs, in stages and saved.
- The README's sizes, 2,000 inputs at once, and the time as `pair_slack` grows.

There are two bugs, both about pairs. Below, *Skip* is the README's parser, and *Stop* returns at its
first complaint. *Flood* is Skip up to its first complaint. It then says "expected an entry" at that
token and every later one, and never recovers. *Long* is `key ;` eight times.

### Bug 1: a parser that never recovers is said to see every second mistake that's an insertion
- **Input:** `grade` Flood on Long, with the default options. One pair is "delete at 0" with
  "insert `key` at 9".
- **Right answer:** the second mistake is hidden in all 330 pairs. NOTES.md says that "a parser that
  repeats one message at every token after an error hides the next". README.md says that a diagnostic
  which the other mistake draws anyway, with the same position and message, isn't a mistake's own.
  The deletion alone already draws that message at every position from 1 to 15.
- **What it did:** it gives `:neither` for that pair, and for all 133 whose second mistake is an
  insertion. The other 197 are `:second`. A check of Stop against that report calls the 133 worse,
  though neither parser notices a second mistake.

### Bug 2: pairs take minutes if a parser gives many diagnostics
- **Input:** one input of `key ;` repeated, with `mistakes_per_kind: 25` and the default 500 pairs.
  The parser is Flood with a wide `pair_slack`. Or, with the default slack, it's Flood with all its
  diagnostics put at the end of the input, as from a parser that doesn't keep track of positions.
- **Right answer:** about the time of the table's first row. Each run of a size plants the same
  mistakes and pairs, and gets as many diagnostics and the same counts of verdicts. README.md offers
  sampling as the way to grade 100,000 tokens in seconds, and warns of no cost in `pair_slack`.
- **What it did:** it took these times, in a program from `stet build`. `check` is slow too: against
  Skip's report on 4,000 tokens, the last row's parser takes 14 s, where Flood takes 0.2 s.

| Parser | `pair_slack` | 4,000 tokens | 20,000 tokens | 100,000 tokens |
|-|-|-|-|-|
| Flood | 2 | 0.2 s | 0.9 s | 6 s |
| Flood | 1,000 | not run | not run | 119 s |
| Flood | 1,000,000 | 4 s | 79 s | not run |
| Flood, all at the end | 2 | 14 s | 307 s | not run |

### For the owner to decide
These follow the README, but could hurt a user.
- **A parser that loses its whole tree passes a check.** Save Stop's report on Long, and check the
  same parser with no nodes at all. It passes, with 42 mistakes better, and its score rises from 768
  to 909. A share is of each version's own tree, and nothing says that the tree has gone.
- **A position in a message changes which mistakes are hidden.** If Flood says "unexpected token at
  {at}", 64 more of Long's pairs are `:neither`, since a deletion renumbers the later messages. Taking
  the number out again fails a check, with those 64 pairs worse and every mistake the same.
- **A run of equal tokens costs a right answer points.** Insert `(` in `( ( ( ( x ) ) ) )`. A parser
  that blames the bracket which is left unmatched, the first, is 4 tokens off and scores 733.
- **A baseline with no inputs passes any parser.** So a build whose list of files has come out empty
  saves one, and prints "The check passed." from then on.

## 2027-01-09, at 4c66ed3
Tried where the review above didn't look, from a program that adds the package:
- A recursive-descent parser that assumes a missing token, with its diagnostics reversed, sorted and
  without repeats, on about 40,000 pairs. Also a parser that only matches brackets.
- Joins of short inputs with long ones, against each trial's own measures.
- Saving and reading tokens that are optionals, tuples, bytes, Bools or records with defaults, and
  messages with line breaks. The text of tokens that are invisible, wide or right-to-left.
- The time to join 100,000 reports, and to grade, print, save, read and check 80,000 inputs. The
  time to grade 100,000 tokens that are all different, all equal or all nested.

There are two more bugs. Bug 2 also shows with a correct parser: on 12,500 nested brackets, with 25
mistakes of each kind, one that reports each unclosed bracket at the end of the input takes 22 s.
One that reports it at the bracket takes 0.2 s.

### Bug 3: one long input drowns all the others in "nodes kept"
- **Input:** *Drop* is Skip, but leaves out its first node whenever it complains. Grade it on 100
  inputs of `key ; key ;`, which gives 1,500 trials and "nodes kept" of 29.4%. Grade it on `key ;`
  50,000 times with `mistakes_per_kind: 25`, which gives 89 trials and 99.9%. Join the two.
- **Right answer:** 37% overall, or 28% if trials with no node at stake are left out. The ticket for
  joins says that the summary, rankings and text have "each trial weighing the same". README.md says
  that "a sampled input only counts for the trials that were drawn from it", and NOTES.md that the
  summary "gives each trial the same weight".
- **What it did:** it prints 99.9% overall and for every kind, and `summary().survival` is 0.9997.
  Yet the 900 deletions, swaps and truncations of the short inputs keep no node at all. So the
  figure for how much structure survives hides the loss. With Drop in the README's own join, it's
  99.6%, where the trials' mean is 88.5%. The scores do weigh each trial the same.

### Bug 4: the order of a parser's diagnostics changes what's hidden, and can fail a check
- **Input:** *Assume* reads the demo's grammar. Where a token or a value is missing, it complains as
  the demo does, and carries on as if it were there. It skips a token that can't begin a statement,
  and says "expected a statement". Grade it on `name = ( 1 + 1 + 1 + 1 + 1 ) ;` with the default
  options and each parse's diagnostics reversed. Then check Assume itself against that report.
- **Right answer:** the check passes, with everything the same, since the two give the same
  diagnostics. `Parse` says that "the order of the lists doesn't affect a grade". NOTES.md says that
  the order of two at the same position "only decides the message".
- **What it did:** the check fails. All 132 mistakes are the same, but one pair is worse:
  `delete ( at 2  insert ; at 12  was second hidden  now both hidden`. With every pair planted, two
  are worse. With one more `+ 1` it's four, and one of them goes from neither hidden to first hidden.

Assume says this of that pair, at positions in the broken inputs:

| Planted | "expected ;" | "expected )" | "expected a statement" |
|-|-|-|-|
| Delete at 2 | 11 | | 11 and 12 |
| Insert `;` at 12 | | 12 | 13 and 14 |
| Both | | | 12 and 13 |

### For the owner to decide
These follow the README, but could hurt a user.
- **A parser that finds both of two missing brackets is said to hide one.** Take `( X ( X ) X )`,
  where X is eight `x`s, and a parser that complains at each unmatched bracket. With both `)`
  deleted, it complains at both `(`, and the verdict is "second hidden". Either deletion alone only
  leaves the outer `(` unmatched, so the complaint at the inner one counts for neither. Of that
  input's 762 judged pairs, 115 draw two diagnostics and still have a mistake called hidden.
- **If the parser panics, nothing says which mistake did it.** One that relies on a closing `eof`
  token panics when that's deleted. The whole run ends with a stack trace that names neither the
  input nor the edit, and no option protects a token from being deleted or truncated.
