import random

test "a draw has as many different wanted numbers as it may" (count: u8, limit: u8?, seed: u8) {
  var rng = random.new(seed)
  drawn = draw(count, limit.map(most => Size(most)), edit rng, number => number % 2 == 1)
  expect drawn.size == min(count / 2, limit else count)
  expect drawn.all(number => number % 2 == 1 and number < count)
  expect drawn.is_sorted() and Set.of(drawn).size == drawn.size
}

test "each number is about as likely as any other" {
  var rng = random.new(1), times = [0; 10]
  for _ in 0..2000 {
    for number in draw(10, 3, edit rng, _ => true) { times[number] += 1 }
  }

  expect times.all(seen => 520 <= seen <= 680)
}

test "a few can be drawn from a huge range" {
  var rng = random.new(1)
  expect draw(1 << 50, 5, edit rng, _ => true).size == 5
}
