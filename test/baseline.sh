#!/bin/sh
# Follows the README's routine in a new project, with the README's own code: saves a baseline, passes
# a check, and then changes the parser and fails one. It does the same with 100,000 tokens.
# Then it runs the README's join, and checks a parser against a long join that has two slacks.
set -eu
. test/new_project.inc

# Prints the README's nth block of code in a language.
block() {
  awk -v fence="\`\`\`$1" -v nth="$2" '
    /^```$/ { inside = 0 }
    inside
    $0 == fence && ++seen == nth { inside = 1 }' "$package/README.md"
}

# Runs a command, which has to exit with this code, and keeps what it prints.
exits_with() {
  expected=$1
  shift
  code=0
  timeout 120 "$@" > printed 2>&1 || code=$?
  [ "$code" = "$expected" ] || { cat printed; echo "expected $expected from $*, and got $code"; exit 1; }
}

printed() { grep -q -e "$1" printed || { cat printed; echo "expected a line with $1"; exit 1; }; }

new_project "may edit parser.baseline"
{ block stet 2; echo; block stet 1 | sed -n '/^fn parse/,/^}/p'; } > skipping
sed 's/^      at += 1$/      return output/' skipping > stopping

cp skipping src/main.stet
exits_with 0 stet run src/main.stet -- save
exits_with 0 stet run src/main.stet
printed '^The check passed'

# The long input is sampled, and is saved by the same parser.
sed -e 's/repeat(8)/repeat(50_000)/' -e 's/grade(inputs,/& recovery.Options { mistakes_per_kind: 25, pairs_per_input: 50 },/' \
  skipping > src/main.stet
stet build
mkdir long
(cd long && exits_with 0 ../tmp/main save && exits_with 0 ../tmp/main && printed '^same  *100  *50$')

cp stopping src/main.stet
stet build
(cd long && exits_with 1 ../tmp/main && printed '^Worse or mixed pairs: 50$')

# The README shows how the text begins.
exits_with 1 tmp/main
block text 2 > shown
head -n "$(wc -l < shown)" printed | diff shown -

sed -i.whole 100d parser.baseline
exits_with 1 tmp/main
printed 'part of it was lost or changed'

{ block stet 3; echo; block stet 1 | sed -n '/^fn parse/,/^}/p'; } > src/main.stet
exits_with 0 stet run src/main.stet
printed '^all  *883  *167 '
printed '^Distant pairs: 830$'

sed -e 's/repeat(8)/repeat(50_000)/' -e 's/grade(inputs, tokens => parse(tokens))/joined(inputs)/' \
  skipping > src/main.stet
cat >> src/main.stet <<'STET'

fn joined(inputs: [List<Text>]) -> recovery.Report<Text> {
  recovery.join([Size(0), 5].map(pair_slack => {
    options = recovery.Options { mistakes_per_kind: 25, pairs_per_input: 50, pair_slack }
    grade(inputs, options, tokens => parse(tokens))
  }))
}
STET
stet build
(cd long && exits_with 0 ../tmp/main save && exits_with 0 ../tmp/main && printed '^same  *200  *100$')
