#!/bin/sh
# Adds the package to a new project, as a user would. That project has to prove its own claim, though
# its parser counts its calls, which a `proved require` in the package could make impossible. It
# then grades a sample of a long input, which has to take just one parse for each thing reported,
# and one more for each half of a pair that draws false errors alone.
set -eu
. test/new_project.inc

new_project
cat > src/main.stet <<'STET'
import tools/recovery { Diagnostic, Node, Options, Parse, grade }

type Token = key | semicolon

fn parse(tokens: [Token]) -> Parse {
  var output = Parse {}, at = 0
  while at < tokens.size {
    if tokens[at] == :key and tokens.get(at + 1) == :semicolon {
      output.nodes.push(Node { label: "entry", start: at, end: at + 2 })
      at += 2
    } else {
      output.diagnostics.push(Diagnostic { at })
      at += 1
    }
  }

  output
}

// Returns how many mistakes and pairs were reported, and how many parses that took, apart from
// those that find a pair's false errors.
fn counts(inputs: [List<Token>]) -> (Int, Int, Int) {
  claim if succeeds { result.0 >= 0 }

  var parses = 0
  report = grade(inputs, Options { mistakes_per_kind: 100 }, tokens => {
    parses += 1
    parse(tokens)
  })

  singles = report.trials.size + report.accepted.size
  pairs = report.pairs.map(trial => trial.pair) + report.accepted_pairs
  noisy = report.trials.filter(trial => trial.recovery.false_errors > 0).map(trial => trial.mistake)
  repeats = pairs.count(pair => noisy.has(pair.first)) + pairs.count(pair => noisy.has(pair.second))
  (singles, pairs.size, parses - repeats)
}

fn main() {
  tokens = List.filled_by(100_000, at => if at % 2 == 0 { Token.key } else { Token.semicolon })
  (singles, pairs, parses) = counts([tokens])
  Console.print("{singles} {pairs} {parses}")
}
STET

stet prove
stet build

# This takes a few seconds. Planting everything would take hours.
printed=$(timeout 120 tmp/main)
[ "$printed" = "400 500 901" ] || { echo "expected 400 500 901, and got $printed"; exit 1; }
