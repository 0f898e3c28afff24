// What a parser returns. Each position is an index into the tokens that it was given.

// A complaint about the token at `at`, or about the end of the input if that's the input's size.
pub data Diagnostic { at: Int, message: Text = "" }

// A node of the tree, which covers the tokens from start up to but not including end.
pub data Node { label: Text, start: Int, end: Int }

// The order of the lists doesn't affect a grade.
pub data Parse { diagnostics: List<Diagnostic> = [], nodes: List<Node> = [] }
