// Chooses pairs of distant mistakes to plant together.
import random { Rng }
import ./mistakes { Site }
import ./sampling { draw }

// The fewest tokens between two mistakes. With none between them, they would be a single mistake.
pub type Gap = Size where it >= 1

// Returns pairs of indexes into sites, whose second begins at least `gap` tokens after their first
// ends. If there are more than the limit, it returns a sample of that size.
pub fn choose_pairs(sites: [Site], gap: Gap, limit: Size?, edit rng: Rng) -> List<(Size, Size)> {
  claim every (first, second) in result {
    first < sites.size and second < sites.size and sites[second].start - sites[first].end >= gap
  }

  // Without a limit, no distant pair is left out.
  claim if limit is none {
    every first in 0..sites.size {
      every second in 0..sites.size {
        if sites[second].start - sites[first].end >= gap { result.has((first, second)) }
      }
    }
  }

  // A site's partners are all those from some point on in this order. So the pairs can be numbered
  // without being listed, and totals[i] counts those whose first is one of sites[..=i].
  by_start = List.filled_by(sites.size, index => Size(index)).sorted_by(index => sites[index].start)

  var totals = List<Size>(), total = 0
  for at, site in sites {
    invariant totals.size == at and total == total_before(totals, at)
    invariant every i in 0..at { counts_partners(totals, i, by_start, sites, gap) }
    invariant every i in 0..at {
      every j in 0..=i {
        total_before(totals, j) <= totals[i] and totals[j] <= totals[i]
      }
    }

    total += sites.size - by_start.partition_point(other => sites[other].start < site.end + gap)
    totals.push(total)
  }

  numbers = draw(total, limit, edit rng, _ => true)
  pairs = numbers.map(number => {
    first = totals.partition_point(so_far => so_far <= number)
    (Size(first), by_start[sites.size - (totals[first] - number)])
  })

  // Each distant pair has a number, which is among those of its first site.
  prove every first in 0..sites.size {
    every place in 0..sites.size {
      if limit is none and sites[by_start[place]].start - sites[first].end >= gap {
        pairs.has((first, by_start[place]))
      }
    }
  } by {
    spec number = totals[first] - (sites.size - place)
    prove counts_partners(totals, first, by_start, sites, gap)  // So the number is in range.
    prove numbers.has(number)

    // The pair that's made from that number has this first site.
    if numbers.find(number) is some(at) { prove pairs[at].0 == first }
  }

  pairs
}

spec fn total_before(totals: [Size], at: Int) -> Int { totals.get(at - 1) else 0 }

// Whether the step up to totals[first] is the number of sites that are far enough after that one.
spec fn counts_partners(
  totals: [Size],
  first: Int,
  by_start: [Size],
  sites: [Site],
  gap: Int,
) -> Bool {
  count = totals[first] - total_before(totals, first)
  0 <= count <= sites.size and every place in 0..sites.size {
    (sites[by_start[place]].start - sites[first].end >= gap) == (place >= sites.size - count)
  }
}
