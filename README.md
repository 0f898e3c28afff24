# recovery
Grades how useful a parser stays while its text is broken. You supply valid token sequences and a
function that returns diagnostics and labeled spans. The package deletes, inserts, swaps and
truncates tokens, and reports how near each complaint lands, how many false errors come with it and
how much of the tree survives. It also plants distant pairs of mistakes, to see whether one hides
the other, and ranks the kinds of mistake that are handled worst.

## Using it
Add the package with `stet add DIR tools/recovery`, where DIR is this folder.

```stet
import tools/recovery { Diagnostic, Node, Parse, grade }

// Reads any number of "key ;", and skips whatever else it meets.
fn parse(tokens: [Text]) -> Parse {
  var output = Parse {}, at = 0
  while at < tokens.size {
    if tokens[at] == "key" and tokens.get(at + 1) == ";" {
      output.nodes.push(Node { label: "entry", start: at, end: at + 2 })
      at += 2
    } else {
      output.diagnostics.push(Diagnostic { at, message: "expected an entry" })
      at += 1
    }
  }

  output
}

fn main() {
  inputs = ["key ; ".repeat(8).words().map(word => Text(word))]
  report = grade(inputs, tokens => parse(tokens))
  Console.print(report.to_text())
}
```

The output begins:

```text
Scores out of 1000, worst first
kind      score  trials  perfect  distance  false errors  nodes kept
swap        833      15        0      0.00          1.00      100.0%
truncate    833       8        0      1.00          0.00      100.0%
delete      916      16        8      0.50          0.00      100.0%
insert      925      18       10      0.44          0.00      100.0%
all         885      57       18      0.42          0.26      100.0%
```

demo/main.stet is a larger example, which compares two recovery strategies in one parser.

- **A token** is any type that can be a Map's key, such as a Text or a variant. Pass tokens' kinds
  without their source positions, since each different token is tried as an insertion.
- **A position** is an index into the tokens that your function was just given, and their count
  means the end of the input. A node runs from `start` up to but not including `end`.
- **Your function** has to give the same answer for the same tokens. If it fails or panics, so does
  `grade`. `grade` also fails, with a `Problem`, if the function complains about an input that's
  meant to be valid, or returns a position outside its tokens.

| Call or field | What it gives |
|-|-|
| `grade(inputs, options, insertions, parse)` | A `Report`. The middle two arguments can be left out. `insertions` lists the tokens to insert, which by default are all those in the inputs. |
| `report.trials` | Each mistake that drew a complaint, with its `Recovery`. |
| `report.accepted` | Each edit that drew none. Either it's still valid, or the parser is too lenient. These are never scored. |
| `report.pairs` | Each pair that drew a complaint, and whether its `:first`, `:second`, `:both` or `:neither` was hidden. |
| `report.accepted_pairs` | Each pair that drew none, because its mistakes cancel out. |
| `report.summary()` | The averages over all trials, or none if there are no trials. |
| `report.ranking()` | The kinds of mistake, worst first, each with its averages and its worst trial. |
| `report.ranking_by_token()` | The same, with deleting `)` ranked apart from deleting `;`. |
| `report.to_text(examples = 5)` | The report as text. In an excerpt, `»` marks the mistake. |
| `inspect(tokens, mistake, parse)` | One mistake's parse and recovery, and which nodes it cost. The mistake has to fit the tokens. |
| `mistake.apply(tokens)` | The broken input. |

| Field of `Options` | Default | What it sets |
|-|-|-|
| `mistakes_per_kind` | none | How many mistakes of each kind to sample in each input. With none, all are planted. |
| `pairs_per_input` | 500 | How many distant pairs to sample in each input. With none, all are planted. |
| `pair_gap` | 8 | The fewest tokens between a pair's mistakes. |
| `pair_slack` | 2 | How far off a complaint may be and still count for one of a pair. |
| `seed` | 0 | Which sample is drawn. The same seed gives the same report. |

Planting everything takes one parse for each position and each different token, so the time grows
with the square of an input's length. With the demo's parser, 1,000 tokens take under a second, and
4,000 take about 8 seconds. For long inputs, set `mistakes_per_kind`: at 100, an input of 100,000
tokens takes about 3 seconds.

## What's measured
- **Distance** is the number of tokens between the edit and the nearest diagnostic, after mapping
  that back to the original. A complaint at an edited token, or at the one after it, is at 0.
- **False errors** are all the other diagnostics.
- **A node is kept** if the broken parse has one with the same label over the same original tokens,
  and is otherwise **lost**. A node that overlaps the edit is neither.
- **The score** runs from 0 to 1000. It's the mean of 1 / (1 + distance), 1 / (1 + false errors) and
  the share of nodes kept. One bad recovery in a long input loses only a small share of its nodes,
  so compare scores from the same inputs.
- **One of a pair is hidden** if it has no diagnostic of its own, either near it or near where its
  complaint landed when it was planted alone. Only mistakes that draw a complaint alone are paired.

## What's proved and what's tested
These are proved, for calls that return. Where tokens matter, the proofs take them to be integers.
- Applying a mistake makes exactly the edit that it names, and a mistake that passes the test for
  being worth planting changes the input at its own position.
- Every token outside a single edit is mapped back to where it came from, and the edit's shift adds
  nothing to a distance.
- A mistake's parse is recorded as accepted, and not as a trial, exactly if it has no diagnostics.
- A recovery's distance is that of the nearest diagnostic, and all the others are false errors.
- A node that overlaps the edit is never lost. Any other is lost exactly if no node of the broken
  parse is left to match it.
- A score is 1000 exactly if the distance is 0 with no false errors and no lost nodes. With the same
  nodes at stake, a recovery that's no worse in any way never scores lower.
- A ranking is in order of score, lowest first.
- Given where a pair's complaints landed in the original, neither mistake is called hidden exactly
  if each can be given a complaint of its own.
- The check of a parse's positions passes exactly if all are inside the input and no node ends
  before it starts.

The rest is only tested: that `grade` puts those parts together, which mistakes and pairs it chooses,
sampling, mapping positions back past two edits, which nodes overlap when they're empty, the
refusals, a ranking's groups and averages, and the text. Trials and pairs are compared with a slow,
independent model, on generated inputs and an erratic parser.
