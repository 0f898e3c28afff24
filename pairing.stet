// Chooses pairs of distant mistakes, and judges whether one hid the other.
import random { Rng }
import ./mistakes { Site }
import ./parses { Diagnostic }
import ./sampling { draw }
import ./tallies { Tally }

// The fewest tokens between two mistakes. With none between them, they would be a single mistake.
pub type Gap = Size where it >= 1

pub const default_slack = 2

// Returns pairs of indexes into sites, whose second begins at least `gap` tokens after their first
// ends. If there are more than the limit, it returns a sample of that size.
pub fn choose_pairs(sites: [Site], gap: Gap, limit: Size?, edit rng: Rng) -> List<(Size, Size)> {
  claim every (first, second) in result {
    first < sites.size and second < sites.size and sites[second].start - sites[first].end >= gap
  }

  // Without a limit, no distant pair is left out.
  claim if limit is none {
    every first in 0..sites.size {
      every second in 0..sites.size {
        if sites[second].start - sites[first].end >= gap { result.has((first, second)) }
      }
    }
  }

  // A site's partners are all those from some point on in this order. So the pairs can be numbered
  // without being listed, and totals[i] counts those whose first is one of sites[..=i].
  by_start = List.filled_by(sites.size, index => Size(index)).sorted_by(index => sites[index].start)

  var totals = List<Size>(), total = 0
  for at, site in sites {
    invariant totals.size == at and total == total_before(totals, at)
    invariant every i in 0..at { counts_partners(totals, i, by_start, sites, gap) }
    invariant every i in 0..at {
      every j in 0..=i {
        total_before(totals, j) <= totals[i] and totals[j] <= totals[i]
      }
    }

    total += sites.size - by_start.partition_point(other => sites[other].start < site.end + gap)
    totals.push(total)
  }

  numbers = draw(total, limit, edit rng, _ => true)
  pairs = numbers.map(number => {
    first = totals.partition_point(so_far => so_far <= number)
    (Size(first), by_start[sites.size - (totals[first] - number)])
  })

  // Each distant pair has a number, which is among those of its first site.
  prove every first in 0..sites.size {
    every place in 0..sites.size {
      if limit is none and sites[by_start[place]].start - sites[first].end >= gap {
        pairs.has((first, by_start[place]))
      }
    }
  } by {
    spec number = totals[first] - (sites.size - place)
    prove counts_partners(totals, first, by_start, sites, gap)
    prove numbers.has(number)
    if numbers.find(number) is some(at) { prove pairs[at].0 == first }
  }

  pairs
}

spec fn total_before(totals: [Size], at: Int) -> Int { totals.get(at - 1) else 0 }

// Whether the step up to totals[first] is the number of sites that are far enough after that one.
spec fn counts_partners(
  totals: [Size],
  first: Int,
  by_start: [Size],
  sites: [Site],
  gap: Int,
) -> Bool {
  count = totals[first] - total_before(totals, first)
  0 <= count <= sites.size and every place in 0..sites.size {
    (sites[by_start[place]].start - sites[first].end >= gap) == (place >= sites.size - count)
  }
}

// Which of a pair's mistakes drew no complaint of its own.
pub type Hidden = neither | first | second | both

// One mistake of a pair, and what it drew when it was planted alone, at positions in the original.
pub data Half {
  site: Site,
  complaint_at: Int,
  complaints: List<Diagnostic>,   // All that the parser said at that token. Any of them will do.
  diagnostics: List<Diagnostic>,  // These include the complaints.
}

// Says of each of a pair's diagnostics whether it's one of this mistake's complaints.
fn Half.complaints_in(self, together: [Diagnostic]) -> List<Bool> {
  claim result.size == together.size
  claim every at, each in together { result[at] == is_complaint(each, self) }

  own = Set.of(@complaints)
  together.map(each => each.at == @complaint_at and own.has(each))
}

pub spec fn is_complaint(found: Diagnostic, half: Half) -> Bool {
  found.at == half.complaint_at and half.complaints.has(found)
}

// What a pair would draw even if one of its mistakes went unseen, at positions in the original.
// That is all that the other draws alone, and its repeats at a token which this one inserts.
internal data Anyway { alone: [Diagnostic], repeats: List<Diagnostic> }

// Alone, the other mistake never meets an inserted token. But if it complains of the tokens around,
// it's taken to complain of that one too. `diagnostics` are the pair's, and `moved` is where the
// site begins in the pair's input.
internal fn anyway_at(
  site: Site,
  moved: Int,
  other: Half,
  diagnostics: [Diagnostic],
  input_size: Size,
) -> Anyway {
  claim result.alone == other.diagnostics
  claim result.repeats
    == diagnostics
      .filter(each => each.at == moved and is_repeat(each, site, other, diagnostics, input_size))
      .map(each => { Diagnostic { ..each, at: site.start } })

  claim if site.start <= input_size {
    every each in result.repeats { may_be_repeat(each, site, other) }
  }

  if site.start != site.end or input_size < 2 {
    return Anyway { alone: other.diagnostics, repeats: [] }
  }

  left = max(0, min(site.start - 1, input_size - 2))
  right = left + 1
  var said = Tally {}, around = Tally {}
  said.add(diagnostics, 1, at => at == moved)
  around.add(other.diagnostics, 1, at => at == left or at == right)
  repeats = diagnostics
    .filter(each => {
      each.at == moved
        and said.count_of(each) <= around.count_of(Diagnostic { ..each, at: left })
        and said.count_of(each) <= around.count_of(Diagnostic { ..each, at: right })
    })
    .map(each => { Diagnostic { ..each, at: site.start } })

  Anyway { alone: other.diagnostics, repeats }
}

// Whether the site is an insertion, and a pair says this no more often than its other mistake says
// it alone at each of the two tokens nearest to the site.
internal spec fn is_repeat(
  found: Diagnostic,
  site: Site,
  other: Half,
  diagnostics: [Diagnostic],
  input_size: Int,
) -> Bool {
  (left, right) = if site.start == 0 {
    (0, 1)
  } else if site.start >= input_size {
    (input_size - 2, input_size - 1)
  } else {
    (site.start - 1, site.start)
  }

  times = diagnostics.count(each => each == found)
  site.start == site.end
    and input_size >= 2
    and times <= other.diagnostics.count(each => each.at == left and each.message == found.message)
    and times <= other.diagnostics.count(each => each.at == right and each.message == found.message)
}

// Whether this is at an insertion, and the other mistake draws its message at a token beside that.
internal spec fn may_be_repeat(found: Diagnostic, site: Site, other: Half) -> Bool {
  site.start == found.at == site.end and any each in other.diagnostics {
    each.message == found.message and found.at - 1 <= each.at <= found.at
  }
}

// Says of each of a pair's diagnostics whether it can count for this mistake.
fn Half.answers_among(self, together: [Diagnostic], anyway: Anyway, slack: Size) -> List<Bool> {
  claim result.size == together.size
  claim every at, each in together { result[at] == answers(each, self, anyway, together, slack) }

  // What the other mistake draws anyway says nothing about this one.
  var surplus = Tally {}
  surplus.add(together, 1, at => @is_near(at, slack))
  surplus.add(anyway.alone, -1, at => @is_near(at, slack))
  surplus.add(anyway.repeats, -1, at => @is_near(at, slack))

  // Its own complaint counts, as long as it adds to what the other mistake draws.
  adds_any = together.size > anyway.alone.size + anyway.repeats.size
  is_own = @complaints_in(together)
  List.filled_by(together.size, at => {
    (adds_any and is_own[at])
      or (@is_near(together[at].at, slack) and surplus.count_of(together[at]) > 0)
  })
}

// A parser may only be able to notice a mistake long after it, as with an unclosed bracket. So the
// place where it did so before counts as well as the mistake's own.
fn Half.is_near(self, at: Int, slack: Size) -> Bool {
  @site.distance_to(at) <= slack or (at - @complaint_at).abs() <= slack
}

internal spec fn answers(
  found: Diagnostic,
  half: Half,
  anyway: Anyway,
  together: [Diagnostic],
  slack: Int,
) -> Bool {
  expected = anyway.alone + anyway.repeats
  if expected.count(each => each == found) < together.count(each => each == found) {
    half.site.start - slack <= found.at <= half.site.end + slack
      or half.complaint_at - slack <= found.at <= half.complaint_at + slack
  } else {
    is_complaint(found, half) and expected.size < together.size
  }
}

// Maps a position back to the original, from an input with both mistakes in it. The second was
// planted first, so it's undone last.
pub fn position_without_pair(first: Site, second: Site, at: Int) -> Int {
  second.original_position(first.original_position(at))
}

// Judges the diagnostics for an input with both mistakes in it. Returns none if it was accepted.
pub fn judge(
  first: Half,
  second: Half,
  diagnostics: [Diagnostic],
  input_size: Size,
  slack: Size,
) -> Hidden? {
  spec together = diagnostics.map(each => {
    Diagnostic { ..each, at: position_without_pair(first.site, second.site, each.at) }
  })

  spec shift = first.site.added - (first.site.end - first.site.start)

  claim (result is none) == diagnostics.is_empty()
  claim if result is some(hidden) {
    is_fair(
      hidden,
      first,
      second,
      anyway_at(first.site, first.site.start, second, diagnostics, input_size),
      anyway_at(second.site, second.site.start + shift, first, diagnostics, input_size),
      together,
      slack,
    )
  }

  if diagnostics.is_empty() { return none }

  landed = diagnostics.map(each => {
    Diagnostic { ..each, at: position_without_pair(first.site, second.site, each.at) }
  })

  moved = second.site.start - first.site.end + first.site.start + first.site.added
  without_first = anyway_at(first.site, first.site.start, second, diagnostics, input_size)
  without_second = anyway_at(second.site, moved, first, diagnostics, input_size)
  which_hidden(first, second, without_first, without_second, landed, slack)
}

// Whether this is the right verdict on a pair's diagnostics, at their positions in the original.
internal spec fn is_fair(
  hidden: Hidden,
  first: Half,
  second: Half,
  without_first: Anyway,
  without_second: Anyway,
  together: [Diagnostic],
  slack: Int,
) -> Bool {
  // Both are seen exactly if each can be given a diagnostic of its own.
  are_both_seen = any i in 0..together.size {
    any j in 0..together.size {
      i != j
        and answers(together[i], first, without_first, together, slack)
        and answers(together[j], second, without_second, together, slack)
    }
  }

  is_either_seen = any each in together {
    answers(each, first, without_first, together, slack)
      or answers(each, second, without_second, together, slack)
  }

  if are_both_seen {
    hidden == :neither
  } else if is_either_seen {
    any each in together {
      spec suits_first = answers(each, first, without_first, together, slack)
      spec suits_second = answers(each, second, without_second, together, slack)
      hidden != :both and hidden == one_at_most(suits_first, suits_second, each.at, first, second)
    }
  } else {
    has_first = any each in together { is_complaint(each, first) }
    has_second = any each in together { is_complaint(each, second) }
    hidden == one_at_most(has_first, has_second, first.complaint_at, first, second)
  }
}

// The verdict on a diagnostic that can count for just one mistake. If it would do for either, it
// goes to the nearer, or on a tie to the first.
spec fn one_at_most(
  suits_first: Bool,
  suits_second: Bool,
  at: Int,
  first: Half,
  second: Half,
) -> Hidden {
  if suits_first and (not suits_second or gap_to(at, first) <= gap_to(at, second)) {
    :second
  } else if suits_second {
    :first
  } else {
    :both
  }
}

spec fn gap_to(at: Int, half: Half) -> Int { max(0, max(half.site.start - at, at - half.site.end)) }

// The diagnostics have their positions in the original.
fn which_hidden(
  first: Half,
  second: Half,
  without_first: Anyway,
  without_second: Anyway,
  together: [Diagnostic],
  slack: Size,
) -> Hidden {
  claim is_fair(result, first, second, without_first, without_second, together, slack)

  for_first = first.answers_among(together, without_first, slack)
  for_second = second.answers_among(together, without_second, slack)
  match (for_first.find(true), for_second.find(true)) {
    (none, some(_)) => :first
    (some(_), none) => :second
    (some(i), some(j)) => {
      has_another = i != j or for_first[i + 1..].has(true) or for_second[i + 1..].has(true)
      if has_another { :neither } else { farther_from(together[i].at, first, second) }
    }

    // A complaint that's still there is one that both mistakes draw, as two unclosed brackets do.
    // That shows that one of them was seen.
    (none, none) => match (
      first.complaints_in(together).has(true),
      second.complaints_in(together).has(true),
    ) {
      (false, false) => :both
      (false, true) => :first
      (true, false) => :second
      (true, true) => farther_from(first.complaint_at, first, second)
    }
  }
}

// A complaint that would do for either mistake goes to the nearer, which leaves this one hidden.
fn farther_from(at: Int, first: Half, second: Half) -> Hidden {
  if first.site.distance_to(at) <= second.site.distance_to(at) { :second } else { :first }
}
