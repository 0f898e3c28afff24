#!/usr/bin/env bash
# Times parsers that give a diagnostic for nearly every token. Each run has to take under five times
# as long as one whose diagnostics are spread out and mostly beyond the slack. These are processor
# times, so a busy machine matters little.
set -eu
package=$PWD
scratch=$(mktemp -d)
trap 'rm -rf "$scratch"' EXIT

stet new "$scratch/app" tool empty
cd "$scratch/app"
rm -f src/*.tests
cat > src/main.stet <<'STET'
import tools/recovery { Diagnostic, Node, Options, Parse, check, grade }

// Reads "key ;". After an error it skips a token, or complains of all the rest, in one of these ways.
type Habit = skip | flood | pile

fn parse(tokens: [Text], habit: Habit) -> Parse {
  var output = Parse {}, at = 0
  while at < tokens.size {
    is_reading = habit == :skip or output.diagnostics.is_empty()
    if is_reading and tokens[at] == "key" and tokens.get(at + 1) == ";" {
      output.nodes.push(Node { label: "entry", start: at, end: at + 2 })
      at += 2
    } else {
      place = if habit == :pile { tokens.size } else { at }
      output.diagnostics.push(Diagnostic { at: place, message: "expected an entry" })
      at += 1
    }
  }

  output
}

fn unclosed(tokens: [Text]) -> Parse {
  var output = Parse {}, open = 0
  for at, token in tokens {
    if token == "(" {
      open += 1
    } else if open > 0 {
      open -= 1
    } else {
      output.diagnostics.push(Diagnostic { at, message: "unmatched )" })
    }
  }

  output.diagnostics.grow_by(open, Diagnostic { at: tokens.size, message: "unmatched (" })
  output
}

fn input(text: Str) -> List<List<Text>> { [text.words().map(word => Text(word))] }

// Prints how many pairs were planted.
fn main() {
  [job, name, slack] = Env.args().map(each => "{each}") else panic("it takes three arguments")
  habit = Habit.from_name(name) else panic("no such habit")
  pair_slack = slack.to_int() else panic("the slack isn't a number")
  options = Options { mistakes_per_kind: 25, pair_slack }
  entries = input("key ; ".repeat(10_000))
  if job == "check" {
    baseline = grade(entries, options, tokens => parse(tokens, :skip))
    Console.print("{check(baseline, tokens => parse(tokens, habit)).pairs.size}")
    return
  }

  report = if job == "brackets" {
    grade(input("( ".repeat(12_500) + ") ".repeat(12_500)), options, unclosed)
  } else {
    grade(entries, options, tokens => parse(tokens, habit))
  }

  Console.print("{report.pairs.size + report.accepted_pairs.size}")
}
STET

stet add "$package" tools/recovery
stet build

# Prints how many milliseconds a run takes. It has to plant 500 pairs.
time_of() {
  TIMEFORMAT=%3U
  { time timeout 30 tmp/main "$@" > printed 2>&1; } 2> seconds || echo "it failed or was stopped" >> printed
  [ "$(cat printed)" = 500 ] || { echo "$*: expected 500 pairs: $(cat printed)" >&2; exit 1; }
  echo $((10#$(tr -d '.,' < seconds)))
}

keeps_up() {
  took=$(time_of "$@")
  echo "$*: $took ms, against $usual"
  [ "$took" -lt $((5 * usual)) ] || { echo "that's too slow"; exit 1; }
}

usual=$(time_of grade flood 2)
keeps_up grade flood 1000000
keeps_up grade pile 2
keeps_up check pile 2
keeps_up brackets skip 2
