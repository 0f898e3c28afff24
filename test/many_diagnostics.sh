#!/usr/bin/env bash
# Times parsers that give a diagnostic for nearly every token. Each run has to take under five times
# as long as one whose diagnostics are spread out and mostly beyond the slack. These are processor
# times, which don't count waiting for a core.
set -eu
. test/new_project.inc

new_project
cat > src/main.stet <<'STET'
import tools/recovery { Diagnostic, Node, Options, Parse, check, grade }

// What a parser of "key ;" does at an error.
type Habit =
  | skip   // It complains, and skips the token.
  | burst  // The same, but it complains thousands of times.
  | flood  // It complains of that token and every later one.
  | pile   // The same, but at the end of the input.

fn parse(tokens: [Text], habit: Habit, is_numbered: Bool = false) -> Parse {
  var output = Parse {}, at = 0
  while at < tokens.size {
    is_reading = habit is :skip | :burst or output.diagnostics.is_empty()
    if is_reading and tokens[at] == "key" and tokens.get(at + 1) == ";" {
      output.nodes.push(Node { label: "entry", start: at, end: at + 2 })
      at += 2
    } else {
      place = if habit == :pile { tokens.size } else { at }
      copies = if habit == :burst { 3000 } else { 1 }
      for _ in 0..copies {
        var message: Text = "expected an entry"
        if is_numbered { message += " {output.diagnostics.size}" }
        output.diagnostics.push(Diagnostic { at: place, message })
      }

      at += 1
    }
  }

  output
}

fn unclosed(tokens: [Text]) -> Parse {
  var output = Parse {}, open = 0
  for at, token in tokens {
    if token == "(" {
      open += 1
    } else if open > 0 {
      open -= 1
    } else {
      output.diagnostics.push(Diagnostic { at, message: "unmatched )" })
    }
  }

  output.diagnostics.grow_by(open, Diagnostic { at: tokens.size, message: "unmatched (" })
  output
}

fn input(text: Str) -> List<List<Text>> { [text.words().map(word => Text(word))] }

// Prints how many pairs were planted.
fn main() {
  [job, name, messages, slack] = Env.args().map(each => "{each}") else panic("bad arguments")
  is_numbered = messages == "numbered"
  habit = Habit.from_name(name) else panic("no such habit")
  pair_slack = slack.to_int() else panic("the slack isn't a number")
  options = Options { mistakes_per_kind: 25, pair_slack }
  entries = input("key ; ".repeat(10_000))
  if job == "check" {
    baseline = grade(entries, options, tokens => parse(tokens, :skip))
    Console.print("{check(baseline, tokens => parse(tokens, habit, is_numbered)).pairs.size}")
    return
  }

  report = if job == "brackets" {
    grade(input("( ".repeat(12_500) + ") ".repeat(12_500)), options, unclosed)
  } else {
    grade(entries, options, tokens => parse(tokens, habit, is_numbered))
  }

  Console.print("{report.pairs.size + report.accepted_pairs.size}")
}
STET

stet build

# Prints how many milliseconds a run takes. It has to plant 500 pairs.
time_of() {
  TIMEFORMAT=%3U
  { time timeout 30 tmp/main "$@" > printed 2>&1; } 2> seconds ||
    echo "it failed or was stopped" >> printed
  [ "$(cat printed)" = 500 ] || { echo "$*: expected 500 pairs: $(cat printed)" >&2; exit 1; }
  echo $((10#$(tr -d '.,' < seconds)))
}

# A shared machine's speed drifts, so if a run is over the limit, both are timed once more.
keeps_up() {
  took=$(time_of "$@")
  if [ "$took" -ge $((5 * usual)) ]; then
    usual=$(time_of grade flood "$3" 2)
    took=$(time_of "$@")
  fi

  echo "$*: $took ms, against $usual"
  [ "$took" -lt $((5 * usual)) ] || { echo "that's too slow"; exit 1; }
}

for messages in numbered equal; do
  usual=$(time_of grade flood $messages 2)
  for habit in burst flood pile; do
    for slack in 2 1000000; do keeps_up grade $habit $messages $slack; done
  done

  keeps_up check pile $messages 2
done

keeps_up brackets skip equal 2
