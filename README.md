# recovery
Grades how useful a parser stays while its text is broken. You supply valid token sequences and a
function that returns diagnostics and labeled spans. The package deletes, inserts, swaps and
truncates tokens, and reports how near each complaint lands, how many false errors come with it and
how much of the tree survives. It also plants distant pairs of mistakes, to see whether one hides
the other, and ranks the kinds of mistake that are handled worst. You can commit a report as a
baseline, and have your build fail when a changed parser does worse.

## Using it
Add the package with `stet add DIR tools/recovery`, where DIR is this folder. Put this parser in
src/parser.stet.

<!-- example: parser -->
```stet
import tools/recovery { Diagnostic, Node, Parse }

// Reads any number of "key ;", and skips whatever else it meets.
pub fn parse(tokens: [Text]) -> Parse {
  var output = Parse {}, at = 0
  while at < tokens.size {
    if tokens[at] == "key" and tokens.get(at + 1) == ";" {
      output.nodes.push(Node { label: "entry", start: at, end: at + 2 })
      at += 2
    } else {
      output.diagnostics.push(Diagnostic { at, message: "expected an entry" })
      at += 1
    }
  }

  output
}
```

Put this in src/main.stet, and run `stet run src/main.stet`.

<!-- example: grade -->
```stet
import tools/recovery { grade }
import ./parser { parse }

fn main() {
  inputs = ["key ; ".repeat(8).words().map(word => Text(word))]
  report = grade(inputs, tokens => parse(tokens))
  Console.print(report.to_text())
}
```

The output begins:

<!-- example: report -->
```text
Scores out of 1000, worst first
kind      score  trials  perfect  distance  false errors  nodes kept
swap        833      15        0      0.00          1.00      100.0%
truncate    833       8        0      1.00          0.00      100.0%
delete      916      16        8      0.50          0.00      100.0%
insert      925      18       10      0.44          0.00      100.0%
all         885      57       18      0.42          0.26      100.0%
```

demo/main.stet is a larger example, which compares two recovery strategies in one parser.

- **A token** is any type that can be a Map's key, such as a Text or a variant. Pass tokens' kinds
  without their source positions, since each different token is tried as an insertion.
- **A position** is an index into the tokens that your function was just given, and their count
  means the end of the input. A node runs from `start` up to but not including `end`.
- **The order of your diagnostics** only decides which messages are shown. Messages are only
  compared with each other, so renaming them one for one changes no verdict.
- **Your function** has to give the same answer for the same tokens. If it fails or panics, so does
  `grade`. `grade` also fails, with a `Problem`, if the function complains about an input that's
  meant to be valid, or returns a position outside its tokens.

| Call or field | What it gives |
|-|-|
| `grade(inputs, options, insertions, parse)` | A `Report`. The middle two arguments can be left out. `insertions` lists the tokens to insert, which by default are all those in the inputs. |
| `report.trials` | Each mistake that drew a complaint, with its `Recovery`. |
| `report.accepted` | Each edit that drew none. Either it's still valid, or the parser is too lenient. These are never scored. |
| `report.pairs` | Each pair that drew a complaint, and whether its `:first`, `:second`, `:both` or `:neither` was hidden. |
| `report.accepted_pairs` | Each pair that drew none, because its mistakes cancel out. |
| `report.summary()` | The averages over all trials, or none if there are no trials. |
| `report.ranking()` | The kinds of mistake, worst first, each with its averages and its worst trial. |
| `report.ranking_by_token()` | The same, with deleting `)` ranked apart from deleting `;`. |
| `report.to_text(examples = 5)` | The report as text. In an excerpt, `»` marks the mistake. |
| `report.to_baseline()` | The whole report as text to commit, with its inputs and the slack of each. |
| `report.slack_of(input)` | The `pair_slack` that this input was graded with. |
| `join(reports)` | One `Report` made from several, as shown below. |
| `inspect(tokens, mistake, parse)` | One mistake's parse and recovery, and which nodes it cost. The mistake has to fit the tokens. |
| `mistake.apply(tokens)` | The broken input. |

| Field of `Options` | Default | What it sets |
|-|-|-|
| `mistakes_per_kind` | none | How many mistakes of each kind to sample in each input. With none, all are planted. |
| `pairs_per_input` | 500 | How many distant pairs to sample in each input. With none, all are planted. |
| `pair_gap` | 8 | The fewest tokens between a pair's mistakes. |
| `pair_slack` | 2 | How far off a complaint may be and still count for one of a pair. |
| `seed` | 0 | Which sample is drawn. The same seed gives the same report. |

Planting everything takes one parse for each position and each different token, so the time grows
with the square of an input's length. With the demo's parser, 1,000 tokens take under a second, and
4,000 take about 8 seconds. For long inputs, set `mistakes_per_kind`: at 100, an input of 100,000
tokens takes about 3 seconds. Judging a pair takes time in proportion to its diagnostics, wherever
they are and whatever the slack.

## Failing a build when the parser slips
This program uses the `parse` from above. If your package.stet has `limits` for it, add the line
`may edit parser.baseline` there.

<!-- example: check -->
```stet
import io
import tools/recovery { check, grade, read_baseline }
import ./parser { parse }

fn main() -> u8 {
  if Env.args() is [word] and word == "save" {
    inputs = ["key ; ".repeat(8).words().map(each => Text(each))]
    io.save("parser.baseline", grade(inputs, tokens => parse(tokens)).to_baseline())
    return 0
  }

  baseline = read_baseline<Text>(io.read_text("parser.baseline"))
  result = check(baseline, tokens => parse(tokens))
  Console.print(result.to_text())
  if result.passed() { 0 } else { 1 }
}
```

1. Run `stet run src/main.stet -- save`, and commit parser.baseline.
2. Have your build run `stet run src/main.stet`. It exits with 1 if the check fails or is refused.
3. If it fails, mend the parser. Or if you meant the change, save again and commit that. Save after
   an improvement too, or the parser can slip back unnoticed.

If you make `parse` return at its first complaint, the build fails, and its output begins:

<!-- example: failure -->
```text
The check failed.

class           mistakes  pairs
same                  21      0
better                 1      0
worse                 29    330
mixed                 14      0
newly accepted         0      0
newly rejected         0      0
unpaired               -      0

Scores out of 1000, for the mistakes that both versions complain of
kind      mistakes  before  after
delete          16     916    749
insert          18     925    768
swap            15     833    755
truncate         8     833    833
all             57     885    768

Worse or mixed mistakes, largest fall in score first: 43
worse  input 0  delete key at 0  » ; key ; key
          score  distance  false errors  nodes kept
  before   1000         0             0      7 of 7
  after     666         0             0      0 of 7
  says "expected an entry" at 1
  loses "entry" from 2 to 4
  loses "entry" from 4 to 6
  loses "entry" from 6 to 8
```

A check plants exactly the baseline's mistakes and pairs, and judges pairs with the slack that they
were graded with. It refuses an invalid input or a stray position as `grade` does. It takes about
as long as grading did. Each mistake and pair gets one `Class`, and the check passes only if all are
`:same` or `:better`.

| Class | A mistake | A pair |
|-|-|-|
| `:same` | No measure changed, or both versions accept it. | The same mistakes are hidden, or both versions accept it. |
| `:better` | A measure improved, and none fell back. | A mistake is newly seen, and none is newly hidden. |
| `:worse` | A measure fell back, and none improved. | A mistake is newly hidden, and none is newly seen. |
| `:mixed` | One fell back, and one improved. | One is newly hidden, and one newly seen. |
| `:newly_accepted` | Only the baseline's parser complains. | Only the baseline's parser complains of the two together. |
| `:newly_rejected` | Only the new parser complains. | Only the new parser complains of the two together. |
| `:unpaired` | | One of its mistakes no longer draws a complaint alone. This comes before the others. |

The measures are the distance, the false errors and the share of nodes kept. Each version's share is
of its own tree, isn't rounded, and is whole if no node is at stake. So you can rename a message or
a label, and one more lost node counts even where the score can't show it.

But if a mistake had nodes at stake in the baseline and has none now, its share has fallen, whatever
it was before and even if its score rises. A tree that only shrinks can still pass.

| Call or field | What it gives |
|-|-|
| `read_baseline<Token>(text)` | The `Report` that was saved. It fails with a `BadBaseline`, which says why, if the text isn't a baseline, has lost anything or has a mistake that doesn't fit. |
| `check(baseline, parse)` | A `Check`. The baseline can also come straight from `grade` or `join`. |
| `result.passed()` | The verdict. |
| `result.mistakes` | Each mistake, with its `class()` and its `Recovery` `before` and `after`. That's none where the edit is accepted. |
| `result.pairs` | Each pair, with its `class()` and its outcomes `before` and `after`: `:hidden(which)`, `:accepted` or `:unpaired`. |
| `result.scores(kind)` | Both versions' mean scores, for one kind or, if it's left out, for all. Only mistakes that both complain of are scored, and it's none if there are none. |
| `result.regressions()` | The worse and mixed mistakes, largest fall in score first, with ties in the baseline's order. Each has `evidence`: the new parser's three earliest diagnostics and lost nodes, at positions in the original. |
| `result.to_text(examples = 5)` | The check as text. |

Saving and reading need a token that's `Json`. Texts, characters and integers already are. For a
variant, write `import json { Json }` and `type Token is Json = key | semicolon`. A baseline ends
with a checksum, so don't edit or merge one by hand. Save it again.

A baseline from an earlier version of this package still reads, but it has that version's verdicts.
A pair whose verdict has since been corrected may show as changed, and fail a check, until you save
again.

## Joining reports
If your inputs need different options, grade them separately, and `join` the reports. That gives you
one ranking and one baseline. This also uses the `parse` from above.

<!-- example: join -->
```stet
import tools/recovery { Options, grade, join }
import ./parser { parse }

fn entries(count: Size) -> List<Text> { "key ; ".repeat(count).words().map(word => Text(word)) }

fn main() {
  snippets = grade([entries(3), entries(8)], tokens => parse(tokens))
  files = grade([entries(500)], Options { mistakes_per_kind: 25 }, tokens => parse(tokens))
  Console.print(join([snippets, files]).to_text())
}
```

The reports can come from `grade`, `read_baseline` or `join`. Their inputs follow each other, and
are numbered from 0 throughout, so the file above is input 2. Every trial weighs the same, so a
sampled input only counts for the trials that were drawn from it. Each input keeps its own
`pair_slack`, and a check uses that.

## What's measured
- **Distance** is the number of tokens between the edit and the nearest diagnostic, after mapping
  that back to the original. A complaint at an edited token, or at the one after it, is at 0.
  A mistake in a run of equal tokens is measured from the run's end. So if an extra `(` follows
  `((((`, a parser that blames the first is 4 tokens off, though the text is the same.
- **False errors** are all the other diagnostics.
- **A node is kept** if the broken parse has one with the same label over the same original tokens,
  and is otherwise **lost**. A node that overlaps the edit is neither.
- **Nodes kept,** in a summary or a ranking, is the mean of the trials' own unrounded shares, so
  each trial weighs the same. Those with no node at stake are left out, and if all are, there's no
  figure.
- **The score** runs from 0 to 1000. It's the mean of 1 / (1 + distance), 1 / (1 + false errors) and
  the share of nodes kept. One bad recovery in a long input loses only a small share of its nodes,
  so compare scores from the same inputs.
- **One of a pair is hidden** if it has no diagnostic of its own, either near it or near where its
  complaint landed when it was planted alone. A diagnostic that the other mistake draws as often
  anyway, with the same position and message, isn't its own. NOTES.md has the rule for a complaint
  that both draw. Only mistakes that draw a complaint alone are paired.
- **A repeat at an inserted token** isn't the insertion's own either. It's a repeat if the other
  mistake alone draws that message, at least as often, at each of the two tokens nearest to the
  insertion. So a parser that says the same of every token after an error hides the next mistake.
- **The limit of that rule** is that a repeat can't always be told from a new complaint. One more
  copy anywhere else counts as new, as it has to for two unclosed brackets at the end of the input.
  So does a message that differs at all. A parser that never recovers can therefore still be
  credited with a second mistake, if it piles its diagnostics in one place, or its messages contain
  their position or their token. And one that does notice an insertion, but says just what it says
  of the tokens around, gets no credit.

## What's proved and what's tested
The proofs cover calls that return, so they don't rule out a panic or a parser that never ends.
Where tokens matter, they take them to be integers. Those about `grade`, `inspect` and `check` hold
for any parser that edits nothing and uses no ports. rules.stet, join_rules.stet, order_laws.stet
and proved.stet have the exact terms.

**Proved of a report from `grade`**
- Each trial's mistake changes its input and draws a complaint, and its recovery is measured from
  what the parser returns for just that edit. Each accepted edit changes its input and draws none.
- Unless you ask for a sample, every mistake is reported, apart from those that leave the same token
  at their position, such as deleting the first of `( (`. That includes inserting each of your
  `insertions`, or else each token of all the inputs.
- With no limit on pairs, every two trials of an input that are far enough apart are paired.
- A pair's mistakes each draw a complaint alone, and have at least `pair_gap` tokens between them.
  The pair is listed as accepted exactly if they draw none together.
- Any other pair is judged by the rule above for what's hidden, and one complaint never counts for
  both mistakes. A mistake is never hidden if the pair still draws its complaint, and the other
  mistake alone doesn't draw that, nor the same message beside an inserted token.
- The two are never both called seen if one adds no diagnostic to those that the other draws alone.
- You only get a report if the parser accepts each input as it is, and nothing in it comes from an
  answer with a position outside the tokens. If the inputs are valid, and the parser always answers
  with positions inside its tokens, nothing is refused.

**Proved of the measures**
- Applying a mistake makes exactly the edit that it names.
- Every token outside an edit, or outside both edits of a pair, is mapped back to where it came
  from. A single edit's shift adds nothing to a distance.
- The complaint is the nearest diagnostic, or the earlier of two that are equally near. The distance
  is measured to it, and all the other diagnostics are false errors.
- A node that overlaps the edit is never lost. Nor is one that only moved, though two equal nodes
  need two matches. Any other is lost, unless it just took in a token that was inserted beside it.
- A score is 1000 exactly if the distance is 0 with no false errors and no lost nodes. With the same
  nodes at stake, a recovery that's no worse in any way never scores lower.
- `inspect` measures a mistake as `grade` does, and lists just the nodes that it counts lost. It
  never refuses a valid input if the parser always answers with positions inside its tokens.

**Proved of a ranking**
- `report.ranking()` has one line for each kind that has trials, lowest score first. A line has the
  count, the perfect count and the mean score of all that kind's trials, and one that scored lowest.
- So does a ranking by token, for each of its groups. Which token a mistake is filed under is only
  tested.
- `report.summary()` has the count and the mean score of all the trials.

**Proved of a check**
- It has each of the baseline's mistakes and pairs once, in order and with the baseline's outcome,
  and nothing else.
- Against a report from `grade`, each new outcome is what grading gives for that mistake or pair,
  with the same slack. A pair is unpaired exactly if one of its mistakes is accepted alone.
- Against its own report from `grade`, a parser is the same in everything. That a report survives
  being saved and read back is only tested.
- Against that report, a parser that only lists its diagnostics in another order has the same
  measures, verdicts and classes. That renaming messages changes none of them is only tested.
- The check passes exactly if every class is same or better. It fails if any measure of any mistake
  fell back, if a mistake that had nodes at stake has none any more, or if one of a pair is newly
  hidden. A mistake that passes never scores lower than it did.
- The functions that choose a class follow the table above. That a check uses their answer for
  what's newly accepted or newly rejected, and so fails, is only tested.
- `result.regressions()` has just the mistakes with a measure that fell back, largest fall in score
  first. `result.scores()` has the means of just those that both versions complain of.
- It refuses an input that isn't valid. If the inputs are valid, and the parser always answers with
  positions inside its tokens, nothing is refused.
- In a baseline that's been read, each mistake fits its input, and each pair is two of its trials,
  in order and apart.

**Proved of a join**
- It has each report's inputs in turn, each with its own slack. It has each of their trials,
  accepted edits, pairs and accepted pairs once, in that order, with the same outcome and on the
  same tokens, and nothing else.
- Joining any run of the reports first gives the same report as joining them all at once.
- Joining just one report from `grade` or `join` gives that report.
- Against any join of its own reports from `grade`, a parser is the same in everything, whatever
  options each had. A check judges each pair with the slack of its input.

**Only tested**
- That a report has nothing twice, that it inserts no tokens but yours, and the order of its lists.
- A sample's size, its fairness and the seed's effect. The function that draws one is proved to give
  no repeats, and to stop short only when there's no more to draw.
- The options' defaults, the score's exact formula, nodes kept and the other averages, and the order
  of ties in a ranking.
- Which `Problem` a refusal gives, and the text of a report or a check.
- That a baseline reads back as the report that was saved, and that one which has lost anything is
  refused. That rests on a 64-bit checksum, which is for accidents and won't stop a forgery.
- A regression's `evidence`, the order of regressions that tie, and that a check refuses a stray
  position in an unpaired pair.
- That `join` returns for reports from `grade` and `read_baseline`, and that a saved report joins as
  it did before it was saved.
- The routine and the join above, with this page's own code, and the same on 100,000 tokens
  (test/baseline.sh).
- That a project whose parser has effects can add the package and prove its own claims, and that
  sampling 100,000 tokens takes one parse for each thing reported, and one more for each of a pair's
  mistakes that draws false errors alone (test/importer.sh).
- That pairs stay quick with a diagnostic for every token (test/many_diagnostics.sh).

Trials, pairs, checks and joins are also compared with a slow, independent model, on generated
inputs and an erratic parser. Samples are compared with whole reports, and rankings with a model of
their own.

**Checked at run time:** that a mistake given to `inspect` or `apply` fits the tokens, that a
report which you built yourself for `check` has mistakes that fit and lists those of its pairs, that
one for `join` names only inputs that it has, and any index or sum that the compiler couldn't prove
safe. Those panic if they fail.
