import random

fn chosen(text: Str, insertions: Str, limit: Size? = none, seed: Int = 0) -> List<Mistake<Char>> {
  var rng = random.new(seed)
  choose_mistakes(text.char_list(), insertions.char_list(), limit, edit rng)
}

test "a run of equal tokens is only edited at its end" {
  expect chosen("aab", "a") == [
    :delete(1),
    :delete(2),
    :insert(2, 'a'),
    :insert(3, 'a'),
    :swap(1),
    :truncate(0),
    :truncate(1),
    :truncate(2),
  ]
}

expect chosen("", "ab") == [:insert(0, 'a'), :insert(0, 'b')]
expect chosen("", "").is_empty()
expect chosen("abc", "abc", limit: 0).is_empty()

test "a limit applies to each kind, and the seed decides the sample" {
  sample = chosen("abcdefghij", "xyz", limit: 3)
  expect Kind.all.all(kind => sample.count(mistake => mistake.kind() == kind) == 3)
  expect sample == chosen("abcdefghij", "xyz", limit: 3)
  expect sample != chosen("abcdefghij", "xyz", limit: 3, seed: 1)
}

type Letter = a | b | c
type Word = List<Letter> where it.size <= 8

test "each kind makes every broken text that it can, and makes it once" (tokens: Word) {
  var possible = List<Mistake<Letter>>()
  for at in 0..=tokens.size {
    possible.append([:delete(at), :swap(at), :truncate(at)])
    for letter in Letter.all { possible.push(:insert(at, letter)) }
  }

  possible.retain(mistake => mistake.fits(tokens.size) and mistake.apply(tokens) != tokens)

  var rng = random.new(0)
  planted = choose_mistakes(tokens, Letter.all, none, edit rng)
  texts = Set.of(planted.map(mistake => (mistake.kind(), mistake.apply(tokens))))
  expect texts.size == planted.size
  expect texts == Set.of(possible.map(mistake => (mistake.kind(), mistake.apply(tokens))))
}
