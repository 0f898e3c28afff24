// Chooses the mistakes to plant in an input.
import random { Rng }
import ./mistakes { Kind, Mistake }
import ./sampling { draw }

// Returns the caller's choice of tokens, or else those in the inputs, without repeats.
pub fn tokens_to_insert<Token: Owned + Copy + Key>(
  inputs: [List<Token>],
  choice: [Token]?,
) -> List<Token> {
  if choice is some(tokens) { return Set.of(tokens).keys() }

  var seen = Set<Token>()
  for tokens in inputs { seen.extend(tokens) }
  seen.keys()
}

// Returns the mistakes of each kind in turn, with no more of any kind than the limit.
pub fn choose_mistakes<Token: Owned + Copy + Equal>(
  tokens: [Token],
  insertions: [Token],
  limit: Size?,
  edit rng: Rng,
) -> List<Mistake<Token>> {
  var chosen = List<Mistake<Token>>()
  for kind in Kind.all {
    count = candidate_count(kind, tokens.size, insertions.size)
    numbers = draw(count, limit, edit rng, number => {
      is_worth_planting(candidate(kind, number, insertions), tokens)
    })

    for number in numbers { chosen.push(candidate(kind, number, insertions)) }
  }

  chosen
}

// The candidates of a kind are numbered, so that a sample can be drawn without listing them all.
fn candidate_count(kind: Kind, input_size: Size, insertion_count: Size) -> Size {
  match kind {
    :delete | :truncate => input_size
    :insert => (input_size + 1) * insertion_count
    :swap => max(input_size - 1, 0)
  }
}

fn candidate<Token: Owned + Copy>(kind: Kind, number: Size, insertions: [Token]) -> Mistake<Token> {
  match kind {
    :delete => :delete(number)
    :insert => :insert(number / insertions.size, insertions[number % insertions.size])
    :swap => :swap(number)
    :truncate => :truncate(number)
  }
}

// Swapping equal tokens changes nothing. Deleting from a run of equal tokens, or adding to one,
// gives the same text wherever it's done, so no parser could tell where. That's only planted at the
// run's end, which is the first place where the text differs.
pub fn is_worth_planting<Token: Owned + Equal>(mistake: Mistake<Token>, tokens: [Token]) -> Bool {
  require mistake.fits(tokens.size)

  match mistake {
    :delete(at) => at + 1 == tokens.size or tokens[at] != tokens[at + 1]
    :insert(at, token) => at == tokens.size or token != tokens[at]
    :swap(at) => tokens[at] != tokens[at + 1]
    :truncate(_) => true
  }
}
