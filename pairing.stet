// Chooses pairs of distant mistakes, and judges whether one hid the other.
import random { Rng }
import ./mistakes { Site }
import ./parses { Diagnostic }
import ./sampling { draw }

// The fewest tokens between two mistakes. With none between them, they would be a single mistake.
pub type Gap = Size where it >= 1

// Returns pairs of indexes into sites, whose second begins at least `gap` tokens after their first
// ends. If there are more than the limit, it returns a sample of that size.
pub fn choose_pairs(sites: [Site], gap: Gap, limit: Size?, edit rng: Rng) -> List<(Size, Size)> {
  claim every (first, second) in result {
    first < sites.size and second < sites.size and sites[second].start - sites[first].end >= gap
  }

  // Without a limit, no distant pair is left out.
  claim if limit is none {
    every first in 0..sites.size {
      every second in 0..sites.size {
        if sites[second].start - sites[first].end >= gap { result.has((first, second)) }
      }
    }
  }

  // A site's partners are all those from some point on in this order. So the pairs can be numbered
  // without being listed, and totals[i] counts those whose first is one of sites[..=i].
  by_start = List.filled_by(sites.size, index => Size(index)).sorted_by(index => sites[index].start)

  var totals = List<Size>(), total = 0
  for at, site in sites {
    invariant totals.size == at and total == total_before(totals, at)
    invariant every i in 0..at { counts_partners(totals, i, by_start, sites, gap) }
    invariant every i in 0..at {
      every j in 0..=i {
        total_before(totals, j) <= totals[i] and totals[j] <= totals[i]
      }
    }

    total += sites.size - by_start.partition_point(other => sites[other].start < site.end + gap)
    totals.push(total)
  }

  numbers = draw(total, limit, edit rng, _ => true)
  pairs = numbers.map(number => {
    first = totals.partition_point(so_far => so_far <= number)
    (Size(first), by_start[sites.size - (totals[first] - number)])
  })

  // Each distant pair has a number, which is among those of its first site.
  prove every first in 0..sites.size {
    every place in 0..sites.size {
      if limit is none and sites[by_start[place]].start - sites[first].end >= gap {
        pairs.has((first, by_start[place]))
      }
    }
  } by {
    spec number = totals[first] - (sites.size - place)
    prove counts_partners(totals, first, by_start, sites, gap)
    prove numbers.has(number)
    if numbers.find(number) is some(at) { prove pairs[at].0 == first }
  }

  pairs
}

spec fn total_before(totals: [Size], at: Int) -> Int { totals.get(at - 1) else 0 }

// Whether the step up to totals[first] is the number of sites that are far enough after that one.
spec fn counts_partners(
  totals: [Size],
  first: Int,
  by_start: [Size],
  sites: [Site],
  gap: Int,
) -> Bool {
  count = totals[first] - total_before(totals, first)
  0 <= count <= sites.size and every place in 0..sites.size {
    (sites[by_start[place]].start - sites[first].end >= gap) == (place >= sites.size - count)
  }
}

// Which of a pair's mistakes drew no complaint of its own.
pub type Hidden = neither | first | second | both

// One mistake of a pair, and where in the original its complaint landed when it was planted alone.
pub data Half { site: Site, complaint_alone: Int }

// A parser may only be able to notice a mistake long after it, as with an unclosed bracket. So the
// place where it did so before counts as well as the mistake's own.
fn Half.is_answered_at(self, at: Int, slack: Size) -> Bool {
  claim result == answers(at, self, slack)

  @site.distance_to(at) <= slack or (at - @complaint_alone).abs() <= slack
}

spec fn answers(at: Int, half: Half, slack: Int) -> Bool {
  half.site.start - slack <= at <= half.site.end + slack
    or half.complaint_alone - slack <= at <= half.complaint_alone + slack
}

// Maps a position back to the original, from an input with both mistakes in it. The second was
// planted first, so it's undone last.
pub fn position_without_pair(first: Site, second: Site, at: Int) -> Int {
  second.original_position(first.original_position(at))
}

// Judges the diagnostics for an input with both mistakes in it. Returns none if it was accepted.
pub fn judge(first: Half, second: Half, diagnostics: [Diagnostic], slack: Size) -> Hidden? {
  spec positions = diagnostics.map(each => position_without_pair(first.site, second.site, each.at))

  claim (result is none) == diagnostics.is_empty()
  claim if result is some(hidden) { is_fair(hidden, first, second, positions, slack) }

  if diagnostics.is_empty() { return none }

  landed = diagnostics.map(each => position_without_pair(first.site, second.site, each.at))
  which_hidden(first, second, landed, slack)
}

// Whether this is the right verdict on complaints at these positions in the original.
spec fn is_fair(hidden: Hidden, first: Half, second: Half, positions: [Int], slack: Int) -> Bool {
  // Both are seen exactly if each can be given a complaint of its own.
  are_both_seen = any i in 0..positions.size {
    any j in 0..positions.size {
      i != j and answers(positions[i], first, slack) and answers(positions[j], second, slack)
    }
  }

  // Otherwise a complaint that would do for either goes to the nearer, or on a tie to the first.
  match hidden {
    :neither => are_both_seen
    :second => not are_both_seen and any at in positions {
      answers(at, first, slack)
        and (not answers(at, second, slack) or gap_to(at, first) <= gap_to(at, second))
    }
    :first => not are_both_seen and any at in positions {
      answers(at, second, slack)
        and (not answers(at, first, slack) or gap_to(at, second) < gap_to(at, first))
    }
    :both => every at in positions {
      not answers(at, first, slack) and not answers(at, second, slack)
    }
  }
}

spec fn gap_to(at: Int, half: Half) -> Int { max(0, max(half.site.start - at, at - half.site.end)) }

// The positions are those of the complaints, in the original.
fn which_hidden(first: Half, second: Half, positions: [Int], slack: Size) -> Hidden {
  claim is_fair(result, first, second, positions, slack)

  for_first = positions.find_where(at => first.is_answered_at(at, slack))
  for_second = positions.find_where(at => second.is_answered_at(at, slack))
  match (for_first, for_second) {
    (none, none) => :both
    (none, some(_)) => :first
    (some(_), none) => :second
    (some(i), some(j)) => {
      has_another = i != j
        or positions[i + 1..].any(
          at => first.is_answered_at(at, slack) or second.is_answered_at(at, slack)
        )
      if has_another { return :neither }

      // The only complaint would do for either, so it goes to the nearer.
      at = positions[i]
      if first.site.distance_to(at) <= second.site.distance_to(at) { :second } else { :first }
    }
  }
}
