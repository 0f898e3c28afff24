// A recursive-descent parser for a tiny language, with two ways of handling an error.
//
//     statement  = "name" "=" expression ";" | "{" statement* "}"
//     expression = term ("+" term)*
//     term       = "name" | "1" | "(" expression ")"
import recovery { Diagnostic, Node, Parse }

pub type Strategy = give_up | skip_to_next_statement

// The complaint has already been recorded.
data Stuck {}

type Parser { tokens: [Text], strategy: Strategy, at: Int = 0, output: Parse = Parse {} }

pub fn parse(tokens: [Text], strategy: Strategy) -> Parse {
  var parser = Parser { tokens, strategy }
  parser.statements(is_nested: false) catch _ {}  // Giving up leaves the nodes that were finished.
  parser.output
}

fn Parser.statements(edit self, is_nested: Bool) fails Stuck {
  while @at < @tokens.size and not (is_nested and @is_at("}")) {
    start = @at

    // allow(may-not-terminate): each level of nesting first consumes a "{".
    @statement() catch stuck {
      if @strategy == :give_up { fail stuck }
      @skip_statement(start)
    }
  }
}

// Skips past the next ";" or up to the next brace, but always gets beyond the statement's start.
fn Parser.skip_statement(edit self, start: Int) {
  while @at < @tokens.size {
    if @accept(";") { return }
    if @at > start and (@is_at("\{") or @is_at("}")) { return }
    @at += 1
  }
}

fn Parser.statement(edit self) fails Stuck {
  start = @at
  if @accept("\{") {
    @statements(is_nested: true)
    @demand("}")
    @finish("block", start)
  } else {
    @demand("name")
    @demand("=")
    @expression()
    @demand(";")
    @finish("assignment", start)
  }
}

fn Parser.expression(edit self) fails Stuck {
  start = @at

  // allow(may-not-terminate): each level of nesting first consumes a "(".
  @term()
  while @accept("+") {
    @term()
    @finish("sum", start)
  }
}

fn Parser.term(edit self) fails Stuck {
  start = @at
  if @accept("(") {
    @expression()
    @demand(")")
    @finish("group", start)
  } else if @accept("name") or @accept("1") {
    @finish("value", start)
  } else {
    @complain("expected a value")
  }
}

fn Parser.is_at(self, token: Str) -> Bool { @tokens.get(@at) == token }

fn Parser.accept(edit self, token: Str) -> Bool {
  if not @is_at(token) { return false }
  @at += 1
  true
}

fn Parser.demand(edit self, token: Str) fails Stuck {
  if not @accept(token) { @complain("expected {token}") }
}

fn Parser.complain(edit self, message: Str) fails Stuck {
  @output.diagnostics.push(Diagnostic { at: @at, message })
  fail Stuck {}
}

fn Parser.finish(edit self, label: Str, start: Int) {
  @output.nodes.push(Node { label, start, end: @at })
}
