// Chooses the mistakes to plant in an input.
import random { Rng }
import ./mistakes { Kind, Mistake }
import ./sampling { draw }

// Returns the caller's choice of tokens, or else those in the inputs, without repeats.
pub fn tokens_to_insert<Token: Owned + Copy + Key>(
  inputs: [List<Token>],
  choice: [Token]?,
) -> List<Token> {
  claim result.all_distinct(token => token)
  claim every token: Token {
    result.has(token)
      == if choice is some(tokens) {
        tokens.has(token)
      } else {
        inputs.any(tokens => tokens.has(token))
      }
  }

  if choice is some(tokens) { return Set.of(tokens).keys() }

  var seen = Set<Token>()
  for tokens in inputs { seen.extend(tokens) }
  seen.keys()
}

// Returns the mistakes of each kind in turn, with no more of any kind than the limit.
pub fn choose_mistakes<Token: Owned + Copy + Equal>(
  tokens: [Token],
  insertions: [Token],
  limit: Size?,
  edit rng: Rng,
) -> List<Mistake<Token>> {
  claim every mistake in result { is_plantable(mistake, tokens, insertions) }

  // Without a limit, none that's worth planting is left out.
  claim if limit is none {
    every mistake: Mistake<Token> {
      if is_plantable(mistake, tokens, insertions) { result.has(mistake) }
    }
  }

  var chosen = List<Mistake<Token>>()
  for done, kind in Kind.all {
    invariant every mistake: Mistake<Token> {
      if limit is none
          and Int(mistake.kind()) < done
          and is_plantable(mistake, tokens, insertions) {
        chosen.has(mistake)
      }
    }

    count = candidate_count(kind, tokens.size, insertions.size)
    numbers = draw(count, limit, edit rng, number => {
      is_worth_planting(candidate(kind, number, insertions), tokens)
    })

    for number in numbers { chosen.push(candidate(kind, number, insertions)) }

    // Each mistake of this kind is the candidate of some number, so it was drawn.
    prove every mistake: Mistake<Token> {
      if limit is none and mistake.kind() == kind and is_plantable(mistake, tokens, insertions) {
        chosen.has(mistake)
      }
    } by {
      spec number = number_of(mistake, insertions)
      prove 0 <= number < count
    }
  }

  chosen
}

pub spec fn is_plantable<Token: Owned + Equal>(
  mistake: Mistake<Token>,
  tokens: [Token],
  insertions: [Token],
) -> Bool {
  mistake.fits(tokens.size)
    and is_worth_planting(mistake, tokens)
    and if mistake is :insert(_, token) { insertions.has(token) } else { true }
}

// The candidates of a kind are numbered, so that a sample can be drawn without listing them all.
fn candidate_count(kind: Kind, input_size: Size, insertion_count: Size) -> Size {
  match kind {
    :delete | :truncate => input_size
    :insert => (input_size + 1) * insertion_count
    :swap => max(input_size - 1, 0)
  }
}

fn candidate<Token: Owned + Copy>(kind: Kind, number: Size, insertions: [Token]) -> Mistake<Token> {
  match kind {
    :delete => :delete(number)
    :insert => :insert(number / insertions.size, insertions[number % insertions.size])
    :swap => :swap(number)
    :truncate => :truncate(number)
  }
}

// Undoes `candidate`.
spec fn number_of<Token: Owned + Equal>(mistake: Mistake<Token>, insertions: [Token]) -> Int {
  match mistake {
    :insert(at, token) => at * insertions.size + (insertions.find(token) else 0)
    :delete(at) | :swap(at) | :truncate(at) => at
  }
}

// Swapping equal tokens changes nothing. Deleting from a run of equal tokens, or adding to one,
// gives the same text wherever it's done, so no parser could tell where. That's only planted at the
// run's end, which is the first place where the text differs.
pub fn is_worth_planting<Token: Owned + Equal>(mistake: Mistake<Token>, tokens: [Token]) -> Bool {
  require mistake.fits(tokens.size)

  match mistake {
    :delete(at) => at + 1 == tokens.size or tokens[at] != tokens[at + 1]
    :insert(at, token) => at == tokens.size or token != tokens[at]
    :swap(at) => tokens[at] != tokens[at + 1]
    :truncate(_) => true
  }
}
