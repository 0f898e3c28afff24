// The parser that the package and the model are compared on.
import json { Json }
import random
import recovery { Diagnostic, Node, Parse }
import ../helpers { Little }

pub type Letter is Json = a | b | c
pub type Word = List<Letter> where it.size <= 7

// Makes up a parse from the tokens alone, with empty, repeated and missing nodes.
pub fn erratic_parse(tokens: [Letter], valid: [List<Letter>], seed: u8) -> Parse {
  var number = Int(seed)
  for token in tokens { number = number * 4 + Int(token) + 1 }

  var rng = random.new(number), parse = Parse {}
  for start in 0..=tokens.size {
    for end in start..=min(start + 3, tokens.size) {
      for _ in 0..rng.below(3) {
        parse.nodes.push(Node { label: "{rng.below(2)}", start, end })
      }
    }
  }

  if valid.any(each => each == tokens) { return parse }
  for _ in 0..rng.below(4) {
    parse.diagnostics.push(Diagnostic { at: rng.below(tokens.size + 1), message: "{rng.below(2)}" })
  }

  // Half of the seeds also complain of each token in a run.
  if seed % 2 == 1 {
    for at in rng.below(tokens.size + 1)..tokens.size {
      parse.diagnostics.push(Diagnostic { at, message: "0" })
    }
  }

  parse
}

// Answers as the old parser does for some inputs, and as another one for the rest.
pub fn changed_parse(tokens: [Letter], valid: [List<Letter>], seed: u8, change: Little) -> Parse {
  is_changed = tokens.sum(token => Int(token)) % 3 <= change
  erratic_parse(tokens, valid, if is_changed { seed +% 1 } else { seed })
}
