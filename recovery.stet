// Grades how well a parser recovers from mistakes, by planting them in valid inputs.

pub module

import random
import ./mistakes
import ./parses
import ./planting { choose_mistakes, tokens_to_insert }
import ./ranking
import ./reports { record_mistake }
import ./scoring
import ./subjects { Subject, subject_of }

pub type Score = scoring.Score

// What a parser returns.
pub type Parse = parses.Parse
pub type Diagnostic = parses.Diagnostic
pub type Node = parses.Node

// What is planted.
pub type Kind = mistakes.Kind
pub type Mistake<Token: Owned> = mistakes.Mistake<Token>

// What is found.
pub type Report<Token: Owned> = reports.Report<Token>
pub type Trial<Token: Owned> = reports.Trial<Token>
pub type Accepted<Token: Owned> = reports.Accepted<Token>
pub type Recovery = scoring.Recovery
pub type Summary = ranking.Summary
pub type Standing<Token: Owned> = ranking.Standing<Token>

// What is refused.
pub type Problem<Token: Owned> = subjects.Problem<Token>
pub type InvalidInput = subjects.InvalidInput
pub type BadPosition<Token: Owned> = subjects.BadPosition<Token>
pub type Stray = parses.Stray

pub data Options {
  // Plants a sample of this size from each kind of mistake in each input, and not all of them.
  mistakes_per_kind: Size? = none,
  seed: Int = 0,
}

// Plants mistakes in each of the inputs, and measures what `parse` makes of them. The parser has to
// accept each input as it is, and give the same answer whenever it gets the same tokens.
// `insertions` has the tokens to insert, which by default are all that appear in the inputs.
pub fn grade<Token: Owned + Copy + Key, E>(
  inputs: [List<Token>],
  options: Options = Options {},
  insertions: [Token]? = none,
  parse: fn([Token]) -> Parse fails E,
) -> Report<Token> fails E | Problem<Token> {
  // Every input is checked first, so that a bad one is reported before the long work begins.
  var checked = List<Subject<Token>>()
  for input, tokens in inputs { checked.push(subject_of(input, tokens, parse)) }

  alphabet = tokens_to_insert(inputs, insertions)
  var report = Report<Token> { inputs }
  for subject in checked {
    var rng = random.stream(options.seed, subject.input)
    for mistake in choose_mistakes(subject.tokens, alphabet, options.mistakes_per_kind, edit rng) {
      record_mistake(edit report, subject, mistake, subject.parse_broken([mistake], parse))
    }
  }

  report
}
