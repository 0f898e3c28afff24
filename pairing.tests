import random

type Small = Size where it <= 12
type Few = List<(Small, Small)> where it.size <= 20

test "the pairs are just those that are far enough apart" (spans: Few, extra: Small, limit: Small) {
  sites = spans.map(((start, size)) => Site { start, end: start + size % 3, added: 0 })
  gap = 1 + extra
  var distant = Set<(Size, Size)>()
  for i, first in sites {
    for j, second in sites {
      if second.start - first.end >= gap { distant.add((i, j)) }
    }
  }

  var rng = random.new(0)
  all = choose_pairs(sites, gap, none, edit rng)
  expect all.size == distant.size and Set.of(all) == distant

  sample = choose_pairs(sites, gap, limit, edit rng)
  expect sample.size == min(limit, distant.size) and Set.of(sample).size == sample.size
  expect sample.all(pair => distant.has(pair))
}
