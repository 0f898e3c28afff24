// Runs the caller's parser on one of the inputs, and refuses answers that can't be graded.
import ./mistakes { Mistake, apply_all }
import ./parses { Diagnostic, Node, Parse, Stray, first_stray, is_inside }
import ./rules { are_valid, is_subject }

pub type Problem<Token: Owned> = invalid_input(InvalidInput) | bad_position(BadPosition<Token>)

Problem<Token: Owned> is Shown {
  fn text(self) -> Text {
    match self {
      :invalid_input(problem) => problem.text()
      :bad_position(problem) => problem.text()
    }
  }
}

// The parser complained about an input before anything was planted in it. Grading it would pass
// that complaint off as a response to each mistake.
pub data InvalidInput { input: Size, diagnostic: Diagnostic }

InvalidInput is Shown {
  fn text(self) -> Text {
    "input {@input} isn't valid: the parser says \"{@diagnostic.message}\" at token {@diagnostic.at}"
  }
}

// The parser returned a position that isn't in its tokens, such as a byte offset, which has no
// place in the original to be mapped to.
pub data BadPosition<Token: Owned> { input: Size, planted: List<Mistake<Token>>, stray: Stray }

BadPosition<Token: Owned> is Shown {
  fn text(self) -> Text {
    part = match @stray {
      :diagnostic(diagnostic) => "a diagnostic at {diagnostic.at}"
      :node(node) => "the node \"{node.label}\" from {node.start} to {node.end}"
    }

    edits = @planted.map(mistake => ", {mistake.kind().name} at {mistake.at()}").join("")
    "the parser returned {part}, which doesn't fit its tokens (input {@input}{edits})"
  }
}

// A valid input, with its index among the caller's inputs and the nodes that the parser gave it.
pub type Subject<Token: Owned> {
  pub readonly input: Size,
  pub readonly tokens: List<Token>,
  pub readonly nodes: List<Node>,
}

pub fn subject_of<Token: Owned + Copy, E>(
  input: Size,
  tokens: [Token],
  parse: fn([Token]) -> Parse fails E,
) -> Subject<Token> fails E | Problem<Token> {
  claim if parse(tokens) returns answer {
    succeeds == (answer.diagnostics.is_empty() and is_inside(answer, tokens.size))
  }

  claim if succeeds {
    result.input == input
      and identical(result.tokens, tokens)
      and result.nodes == parse(tokens).nodes
  }

  parsed = parse(tokens)
  if parsed.diagnostics.first() is some(diagnostic) {
    fail Problem<Token>.invalid_input(InvalidInput { input, diagnostic })
  }

  if first_stray(parsed, tokens.size) is some(stray) {
    fail Problem<Token>.bad_position(BadPosition { input, planted: [], stray })
  }

  Subject { input, tokens, nodes: parsed.nodes }
}

// Every input is checked first, so that a bad one is reported before the long work begins.
pub fn subjects_of<Token: Owned + Copy, E>(
  inputs: [List<Token>],
  parse: fn([Token]) -> Parse fails E,
) -> List<Subject<Token>> fails E | Problem<Token> {
  claim if succeeds {
    result.size == inputs.size
      and (every at, each in result { each.input == at and is_subject(each, inputs, parse) })
      and are_valid(inputs, parse)
  }

  claim if are_valid(inputs, parse) { succeeds }

  var checked = List<Subject<Token>>()
  for input, tokens in inputs {
    invariant checked.size == input
    invariant every at, each in checked { each.input == at and is_subject(each, inputs, parse) }

    checked.push(subject_of(input, tokens, parse))
  }

  checked
}

// Parses the input with these mistakes in it, which are in order of position and don't overlap.
pub fn Subject.parse_broken<Token: Owned + Copy, E>(
  self,
  planted: [Mistake<Token>],
  parse: fn([Token]) -> Parse fails E,
) -> Parse fails E | Problem<Token> {
  spec edited = apply_all(planted, @tokens)

  claim if parse(edited) returns answer { succeeds == is_inside(answer, edited.size) }
  claim if succeeds { result == parse(edited) }

  broken = apply_all(planted, @tokens)
  parsed = parse(broken)
  if first_stray(parsed, broken.size) is some(stray) {
    fail Problem<Token>.bad_position(BadPosition { input: @input, planted, stray })
  }

  parsed
}
