# recovery
An editor needs a parser that stays useful while the text is broken. This package grades how well
yours does. You give it valid token sequences, and a function that returns diagnostics and labeled
spans. It deletes, inserts, swaps and truncates tokens, and reports how near each complaint lands,
how many false errors come with it and how much of the tree survives. It also plants distant pairs
of mistakes, to see whether one hides the other, and ranks the kinds of mistake that are handled
worst. You can commit a report as a baseline, and have your build fail when the parser gets worse.

## Grading a parser
Add the package to your project with `stet add DIR tools/recovery`, where DIR is this folder. Then
put this parser in src/parser.stet.

<!-- example: parser -->
```stet
import tools/recovery { Diagnostic, Node, Parse }

// Reads any number of "key ;", and skips whatever else it meets.
pub fn parse(tokens: [Text]) -> Parse {
  var output = Parse {}, at = 0
  while at < tokens.size {
    if tokens[at] == "key" and tokens.get(at + 1) == ";" {
      output.nodes.push(Node { label: "entry", start: at, end: at + 2 })
      at += 2
    } else {
      output.diagnostics.push(Diagnostic { at, message: "expected an entry" })
      at += 1
    }
  }

  output
}
```

Put this in src/main.stet, and run `stet run src/main.stet`.

<!-- example: grade -->
```stet
import tools/recovery { grade }
import ./parser { parse }

fn main() {
  inputs = ["key ; ".repeat(8).words().map(word => Text(word))]
  report = grade(inputs, tokens => parse(tokens))
  Console.print(report.to_text())
}
```

The output begins with the ranking. demo/main.stet is a larger example.

<!-- example: report -->
```text
Scores out of 1000, worst first
kind      score  trials  perfect  distance  false errors  nodes kept
swap        833      15        0      0.00          1.00      100.0%
truncate    833       8        0      1.00          0.00      100.0%
delete      916      16        8      0.50          0.00      100.0%
insert      925      18       10      0.44          0.00      100.0%
all         885      57       18      0.42          0.26      100.0%
```

To grade your own parser, write a function like `parse`.
- **A token** can be of any type that can be a Map's key, such as a Text or a variant. Leave out its
  source position, since each different token is tried as an insertion.
- **A position** is an index into the tokens that your function was just given, and their count
  means the end of the input. A node runs from `start` up to but not including `end`.
- **Your function** has to give the same answer for the same tokens. If it fails or panics, so does
  `grade`. `grade` also fails, with a `Problem`, if the function complains about an input that's
  meant to be valid, or returns a position outside its tokens.

The whole call is `grade(inputs, options, insertions, parse)`, and you can leave out the middle two.
`insertions` lists the tokens to insert, which by default are all those in the inputs.

| Field of `Options` | Default | What it sets |
|-|-|-|
| `mistakes_per_kind` | none | How many mistakes of each kind to sample in each input. With none, all are planted. |
| `pairs_per_input` | 500 | How many distant pairs to sample in each input. With none, all are planted. |
| `pair_gap` | 8 | The fewest tokens between a pair's mistakes. |
| `pair_slack` | 2 | How far off a complaint may be and still count for one of a pair. |
| `seed` | 0 | Which sample is drawn. The same seed gives the same report. |

| Part of a `Report` | What it gives |
|-|-|
| `trials` | Each mistake that drew a complaint, with its `Recovery`. |
| `accepted` | Each edit that drew none, because it's still valid or the parser is too lenient. These are never scored. |
| `pairs` | Each pair that drew a complaint, and whether its `:first`, `:second`, `:both` or `:neither` was hidden. |
| `accepted_pairs` | Each pair that drew none. |
| `summary()` | The averages over all trials, if there are any. |
| `ranking()` | The kinds of mistake, worst first, each with its summary and its worst trial. |
| `ranking_by_token()` | The same, with deleting `)` ranked apart from deleting `;`. |
| `to_text(examples = 5)` | The report as text. In an excerpt, `»` marks the mistake. |

To look closer at one mistake, `inspect(tokens, mistake, parse)` gives its parse, its recovery and
the nodes that it cost, and `mistake.apply(tokens)` gives the broken input.

## What's measured
- **The complaint** is the diagnostic that's nearest to the mistake, and all the others are **false
  errors**.
- **The distance** is the number of tokens between the edit and the complaint, after mapping that
  back to the original. A complaint at an edited token, or at the one after it, is at 0.
- **A node is kept** if the broken parse has one with the same label over the same original tokens,
  and is otherwise **lost**. A node that overlaps the edit is neither, and so isn't **at stake**.
- **The score** runs from 0 to 1000. It's the mean of 1 / (1 + distance), 1 / (1 + false errors) and
  the share of nodes kept, which is whole if none is at stake.
- **"Nodes kept"** in a report's text is a summary's `survival`. It's the mean of the trials' own
  unrounded shares. Trials with no node at stake are left out, and if all are, there's no figure.

The order of your diagnostics only decides which messages are shown. Messages are only compared with
each other, so renaming them one for one changes no verdict.

### When one of a pair is hidden
Only mistakes that draw a complaint alone are paired. A mistake's *own complaints* are all that the
parser says at that complaint's token when the mistake is alone. A pair is judged in four steps.
1. For each mistake, some of the pair's diagnostics are **due to the other**. Those are what the
   other draws alone, with the same position and message and as often, and its repeats at a token
   that this one inserts. A diagnostic there is a repeat if the other alone draws that message, at
   least as often, at both of the nearest tokens. Those are the two on either side, or else the
   input's first or last two.
2. A diagnostic **counts for the mistake** if it isn't due to the other, and is within `pair_slack`
   of the mistake or of its own complaints. An own complaint counts even if the other draws it too,
   as long as the pair draws more diagnostics than are due to the other.
3. A mistake is **hidden** unless it can be given a diagnostic that counts for it, and one
   diagnostic never goes to both. If there's only one, and it counts for both, it goes to the nearer
   mistake, or on a tie to the first.
4. If nothing counts for either, an own complaint that's still there shows that its mistake was
   seen. If both have one, only the mistake that's nearer to the first's complaint is seen, or on a
   tie the first. If neither has, both are hidden.

So a parser that says the same of every token after an error hides the next mistake.

## Failing a build when the parser slips
This program saves a baseline, or checks the parser against it. If your package.stet has `limits`
for the program, add the line `may edit parser.baseline` there.

<!-- example: check -->
```stet
import io
import tools/recovery { check, grade, read_baseline }
import ./parser { parse }

fn main() -> u8 {
  if Env.args() is [word] and word == "save" {
    inputs = ["key ; ".repeat(8).words().map(each => Text(each))]
    io.save("parser.baseline", grade(inputs, tokens => parse(tokens)).to_baseline())
    return 0
  }

  baseline = read_baseline<Text>(io.read_text("parser.baseline"))
  result = check(baseline, tokens => parse(tokens))
  Console.print(result.to_text())
  if result.passed() { 0 } else { 1 }
}
```

1. Run `stet run src/main.stet -- save`, and commit parser.baseline.
2. Have your build run `stet run src/main.stet`. It exits with 1 if the check fails or is refused.
3. If it fails, mend the parser. Or if you meant the change, save again and commit that. Save after
   an improvement too, or the parser can slip back unnoticed.

If you make `parse` return at its first complaint, the build fails, and its output begins like this.

<!-- example: failure -->
```text
The check failed.

class           mistakes  pairs
same                  21      0
better                 1      0
worse                 29    330
mixed                 14      0
newly accepted         0      0
newly rejected         0      0
unpaired               -      0

Scores out of 1000, for the mistakes that both versions complain of
kind      mistakes  before  after
delete          16     916    749
insert          18     925    768
swap            15     833    755
truncate         8     833    833
all             57     885    768

Worse or mixed mistakes, largest fall in score first: 43
worse  input 0  delete key at 0  » ; key ; key
          score  distance  false errors  nodes kept
  before   1000         0             0      7 of 7
  after     666         0             0      0 of 7
  says "expected an entry" at 1
  loses "entry" from 2 to 4
  loses "entry" from 4 to 6
  loses "entry" from 6 to 8
```

The baseline can also come straight from `grade` or `join`. A check plants exactly its mistakes and
pairs, and refuses what `grade` would. It gives each a `Class`, and passes only if all are `:same`
or `:better`.

| Class | A mistake | A pair |
|-|-|-|
| `:same` | No measure changed, or both versions accept it. | The same mistakes are hidden, or both versions accept it. |
| `:better` | A measure improved, and none fell back. | A mistake is newly seen, and none is newly hidden. |
| `:worse` | A measure fell back, and none improved. | A mistake is newly hidden, and none is newly seen. |
| `:mixed` | One fell back, and one improved. | One is newly hidden, and one newly seen. |
| `:newly_accepted` | Only the baseline's parser complains. | The same is true of the two together. |
| `:newly_rejected` | Only the new parser complains. | The same is true of the two together. |
| `:unpaired` | | One of its mistakes no longer draws a complaint alone. This comes before the others. |

The measures are the distance, the false errors and the share of nodes kept. Each version's share is
of its own tree, isn't rounded, and is whole if no node is at stake. So you can rename a label, and
one more lost node always counts. But if a mistake had nodes at stake and has none now, its share
has fallen, even if its score rises.

| Part of a `Check` | What it gives |
|-|-|
| `mistakes` | Each mistake, with its `class()` and its `Recovery` `before` and `after`. That's none where the edit is accepted. |
| `pairs` | Each pair, with its `class()` and its outcomes `before` and `after`. An outcome is `:hidden(which)`, `:accepted` or `:unpaired`. |
| `scores(kind)` | Both versions' mean scores for the mistakes that both complain of. Leave out the kind to have all of them. |
| `regressions()` | The worse and mixed mistakes, largest fall in score first. Each has `evidence`, which is the new parser's three earliest diagnostics and lost nodes, at positions in the original. |

Saving and reading need a token that's `Json`, as texts, characters and integers are. For a variant,
write `import json { Json }` and `type Token is Json = key | semicolon`. `read_baseline` fails with
a `BadBaseline`, which says why, if the text isn't a baseline or has been damaged. That includes one
that you've edited or merged by hand, so save it again instead.

## Joining reports
If your inputs need different options, grade them separately and `join` the reports. That gives you
one ranking and one baseline.

<!-- example: join -->
```stet
import tools/recovery { Options, grade, join }
import ./parser { parse }

fn entries(count: Size) -> List<Text> { "key ; ".repeat(count).words().map(word => Text(word)) }

fn main() {
  snippets = grade([entries(3), entries(8)], tokens => parse(tokens))
  files = grade([entries(500)], Options { mistakes_per_kind: 25 }, tokens => parse(tokens))
  Console.print(join([snippets, files]).to_text())
}
```

The reports can come from `grade`, `read_baseline` or `join`. Their inputs are numbered from 0
throughout, so the file above is input 2. Each input keeps the `pair_slack` that it was graded with.
`report.slack_of(input)` gives that, and a check uses it.

## Limits
- **Long inputs need sampling.** Planting everything takes one parse for each position and each
  different token, so the time grows with the square of an input's length. With the demo's parser,
  1,000 tokens take under a second, and 4,000 take about 8 seconds. With `mistakes_per_kind` at 100,
  100,000 tokens take about 3 seconds. Judging a pair takes time in proportion to its diagnostics,
  whatever the slack, and a check takes about as long as grading did.
- **Only scores from the same inputs can be compared,** since one bad recovery in a long input loses
  only a small share of its nodes. Every trial weighs the same, so a sampled input only counts for
  the trials that were drawn from it.
- **A run of equal tokens can cost a right answer points,** since a mistake in one is measured from
  its end. If an extra `(` follows `((((`, a parser that blames the first is 4 tokens off.
- **A repeat can't always be told from a new complaint.** One more copy anywhere but at an inserted
  token counts as new, as it has to for two unclosed brackets at the end of the input. So does a
  message that differs at all. A parser that never recovers can therefore be credited with a second
  mistake, if it piles its diagnostics in one place, or its messages contain their position or their
  token. And one that notices an insertion, but says just what it says of the tokens around, gets no
  credit.
- **A complaint that only the pair draws counts for neither mistake** if it's far from both of them
  and from their own complaints. Say that two nested brackets each lose their `)`, and the parser
  complains at both `(`. Either deletion alone only leaves the outer one unmatched, so one of the
  two is called hidden.
- **If the parser panics, nothing says which mistake did it.**
- **A baseline with no inputs passes any parser,** so make sure that your list of inputs isn't
  empty.
- **A tree that only shrinks can pass a check,** since each share is of that version's own tree.
- **A baseline from an earlier version of this package has that version's verdicts.** It still
  reads, but a pair whose verdict has since been corrected may fail a check until you save again.
- **A baseline's 64-bit checksum is for accidents,** and won't stop a forgery.

## What's proved and what's only tested
The proofs cover calls that return, so they don't rule out a panic or a parser that never ends. They
take tokens to be integers. Those about `grade`, `inspect` and `check` hold for any parser that
edits nothing and uses no ports. The exact terms are in rules.stet, verdict_rules.stet,
join_rules.stet and laws/.

### Proved
- **A report is true of your parser.** Each mistake changes its input in just the way that it names.
  It's measured from what the parser returns for that edit, or listed as accepted if that draws no
  complaint. `inspect` measures it in the same way, and lists just the nodes that it counts lost.
- **Nothing is left out unless you ask for a sample.** Every mistake is reported, apart from those
  that leave the same token at their position. With no limit on pairs, every two distant trials of
  an input are paired.
- **The complaint, the distance and the false errors follow their rules above,** and an edit's shift
  adds nothing to a distance.
- **A node that overlaps the edit is never lost.** Nor is one that only moved, though two equal
  nodes need two matches. Any other is lost, unless it just took in a token that was inserted beside
  it.
- **A score is 1000 exactly if the distance is 0,** with no false errors and no lost nodes. With the
  same nodes at stake, one that's no worse in any way never scores lower.
- **Each pair is judged by the rule above,** or listed as accepted if it draws no complaint. Its
  mistakes each draw one alone, and are at least `pair_gap` apart. They're never both called seen if
  one adds no diagnostic to those that the other draws alone. A mistake is never hidden if the pair
  still draws its complaint, and the other alone draws neither that nor the same message beside an
  inserted token.
- **A ranking has one line for each group of trials, lowest score first.** A line has the group's
  count, perfect count and mean score, and a trial that scored lowest. The overall summary has the
  count and the mean score of all the trials.
- **A check has each of the baseline's mistakes and pairs once,** in order, and nothing else.
  Against a report from `grade`, each new outcome is what grading gives, with the same slack.
- **A check passes exactly if every class is same or better.** It fails if any measure fell back, if
  a mistake has no node at stake any more, or if one of a pair is newly hidden. A mistake that
  passes never scores lower than it did. The functions that choose a class follow the table above.
- **`regressions()` has just the mistakes with a measure that fell back,** largest fall in score
  first. `scores()` has the means of just those that both versions complain of.
- **A parser is the same in everything against its own report,** or any join of its own reports from
  `grade`. Against its report from `grade`, it still is if it lists its diagnostics in another
  order.
- **A join has each of its reports' mistakes and pairs once,** in order, with the same outcome,
  tokens and slack, and nothing else. Joining in stages makes no difference, and joining just one
  report from `grade` or `join` gives that report.
- **An invalid input is refused,** and nothing in a report comes from a position outside the tokens.
  If the inputs are valid, and the parser always answers with positions inside its tokens, `grade`,
  `inspect` and `check` refuse nothing.
- **In a baseline that's been read,** each mistake fits its input, and each pair is two of its
  trials, in order and apart.

### Only tested
- A report has nothing twice, inserts no tokens but yours, and has its lists in order.
- A sample has the right size, is fair and follows the seed.
- The options' defaults, the score's exact formula, nodes kept and the other averages are right. So
  are the order of ties, and the token that a ranking files a mistake under.
- Renaming messages changes no measure, verdict or class.
- A baseline reads back as the report that was saved, joins as that does, and is refused if it has
  lost anything. `join` returns for any reports from `grade` and `read_baseline`.
- A check fails for what's newly accepted or newly rejected, and refuses a stray position in an
  unpaired pair.
- A refusal's `Problem`, a regression's `evidence` and the text of a report or a check are right.
- This page's examples run as shown, and its check works on 100,000 tokens (test/baseline.sh).
- A project whose parser has effects can add the package and prove its own claims. Sampling takes
  one parse for each thing reported, and one more for each of a pair's mistakes that draws false
  errors alone (test/importer.sh).
- Pairs stay quick with a diagnostic for every token (test/many_diagnostics.sh).

Trials, pairs, checks, joins and rankings are also compared with slow models, on generated inputs.

### Checked at run time
A call panics if a mistake that you give to `inspect` or `apply` doesn't fit the tokens. If you
build a report yourself, `check` panics unless its mistakes fit and include those of its pairs, and
`join` panics if it names an input that it doesn't have. Any index or sum that the compiler couldn't
prove safe is checked too.
