// What a parser returns. Each position is an index into the tokens that it was given.

// A complaint about the token at `at`, or about the end of the input if that's the input's size.
pub data Diagnostic { at: Int, message: Text = "" }

// A node of the tree, which covers the tokens from start up to but not including end.
pub data Node { label: Text, start: Int, end: Int }

// The order of the lists doesn't affect a grade.
pub data Parse { diagnostics: List<Diagnostic> = [], nodes: List<Node> = [] }

// A part of a parse whose position isn't in the input.
pub type Stray = diagnostic(Diagnostic) | node(Node)

pub spec fn is_inside(parse: Parse, input_size: Int) -> Bool {
  (every diagnostic in parse.diagnostics { 0 <= diagnostic.at <= input_size })
    and every node in parse.nodes { 0 <= node.start <= node.end <= input_size }
}

pub fn first_stray(parse: Parse, input_size: Size) -> Stray? {
  claim (result is none) == is_inside(parse, input_size)

  for diagnostic in parse.diagnostics {
    if not (0 <= diagnostic.at <= input_size) { return :diagnostic(diagnostic) }
  }

  for node in parse.nodes {
    if not (0 <= node.start <= node.end <= input_size) { return :node(node) }
  }

  none
}
