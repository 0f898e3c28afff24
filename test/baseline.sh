#!/bin/sh
# Runs each of the README's examples in a new project, just as it's shown. That grades a parser,
# joins two reports, saves a baseline, passes a check, and then fails one with a worse parser. The
# README's check is also given baselines of 100,000 tokens, one of them a join with two slacks.
set -eu
. test/new_project.inc

# Prints the README's block of code that follows the line <!-- example: NAME -->.
example() {
  awk -v marker="<!-- example: $1 -->" '
    $0 == marker { found = 1 }
    found && /^```/ { if (inside) exit; inside = 1; next }
    inside
    END { if (!inside) { print "README.md has no " marker > "/dev/stderr"; exit 1 } }
  ' "$package/README.md"
}

# Runs a command, which has to exit with this code, and keeps what it prints.
exits_with() {
  expected=$1
  shift
  code=0
  timeout 120 "$@" > printed 2>&1 || code=$?
  [ "$code" = "$expected" ] || { cat printed; echo "expected $expected from $*, and got $code"; exit 1; }
}

printed() { grep -q -e "$1" printed || { cat printed; echo "expected a line with $1"; exit 1; }; }

# The README shows how the output begins.
printed_as_in() {
  example "$1" > shown
  head -n "$(wc -l < shown)" printed | diff shown -
}

new_project "may edit parser.baseline"
example parser > src/parser.stet

example grade > src/main.stet
exits_with 0 stet run src/main.stet
printed_as_in report

example join > src/main.stet
exits_with 0 stet run src/main.stet
printed '^all  *883  *167 '
printed '^Distant pairs: 830$'

# Saves a sample of a long input. Given two slacks, it saves the join of a report with each.
cat > src/main.stet <<'STET'
import io
import tools/recovery { Options, grade, join }
import ./parser { parse }

fn main() {
  inputs = ["key ; ".repeat(50_000).words().map(word => Text(word))]
  reports = Env.args().map(slack => {
    pair_slack = slack.to_int() else panic("a slack is a number")
    options = Options { mistakes_per_kind: 25, pairs_per_input: 50, pair_slack }
    grade(inputs, options, tokens => parse(tokens))
  })

  baseline = if reports is [only] { only } else { join(reports) }
  io.save("parser.baseline", baseline.to_baseline())
}
STET
stet build
mkdir long joined
(cd long && exits_with 0 ../tmp/main 2)
(cd joined && exits_with 0 ../tmp/main 0 5)

example check > src/main.stet
exits_with 0 stet run src/main.stet -- save
exits_with 0 stet run src/main.stet
printed '^The check passed'

stet build
(cd long && exits_with 0 ../tmp/main && printed '^same  *100  *50$')
(cd joined && exits_with 0 ../tmp/main && printed '^same  *200  *100$')

# The parser now stops at its first complaint.
mv src/parser.stet src/skipping.stet
cat > src/parser.stet <<'STET'
import tools/recovery { Parse }
import ./skipping

pub fn parse(tokens: [Text]) -> Parse {
  whole = skipping.parse(tokens)
  first = whole.diagnostics.first() else return whole
  Parse { diagnostics: [first], nodes: whole.nodes.filter(node => node.end <= first.at) }
}
STET
stet build
(cd long && exits_with 1 ../tmp/main && printed '^Worse or mixed pairs: 50$')
exits_with 1 tmp/main
printed_as_in failure

# The baseline loses a line.
sed -i.whole 100d parser.baseline
exits_with 1 tmp/main
printed 'part of it was lost or changed'
