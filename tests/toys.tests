// Tiny parsers whose answers are easy to work out by hand. Each character is a token.
import recovery { Diagnostic, Parse }

pub fn inputs(texts: [Str]) -> List<List<Char>> { texts.map(text => text.char_list()) }

// Only matches brackets, and complains at the end of the input of each one that's left open.
pub fn unclosed(tokens: [Char]) -> Parse {
  var parse = Parse {}, open = 0
  for at, token in tokens {
    if token == '(' {
      open += 1
    } else if token == ')' and open > 0 {
      open -= 1
    } else if token == ')' {
      parse.diagnostics.push(Diagnostic { at, message: "unmatched )" })
    }
  }

  parse.diagnostics.grow_by(open, Diagnostic { at: tokens.size, message: "unmatched (" })
  parse
}

// Only matches brackets too, but complains at each one that's unmatched.
pub fn brackets(tokens: [Char]) -> Parse {
  var parse = Parse {}, open = List<Int>()
  for at, token in tokens {
    if token == '(' {
      open.push(at)
    } else if token == ')' and open.pop() is none {
      parse.diagnostics.push(Diagnostic { at, message: "unmatched )" })
    }
  }

  parse.diagnostics += open.map(at => Diagnostic { at, message: "unmatched (" })
  parse
}
