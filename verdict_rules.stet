// What it means for the verdict on a pair to be right. judging.stet is proved to follow this, and
// says what `in_broken` and `in_original` mean. Keep the two apart, or one slip would change both.
import ./judging { Half, Hidden, PlantedPair, position_without_pair }
import ./mistakes { Site }
import ./parses { Diagnostic }

// The rule for which of a pair's mistakes are hidden.
pub spec fn is_right_verdict(hidden: Hidden, pair: PlantedPair) -> Bool {
  in_original = mapped_back(pair)

  // Both are seen exactly if each can be given a diagnostic of its own.
  are_both_seen = any i in 0..in_original.size {
    any j in 0..in_original.size {
      i != j and counts_for_first(in_original[i], pair) and counts_for_second(in_original[j], pair)
    }
  }

  is_either_seen = any each in in_original {
    counts_for_first(each, pair) or counts_for_second(each, pair)
  }

  if are_both_seen {
    hidden == :neither
  } else if is_either_seen {
    any each in in_original {
      spec suits_first = counts_for_first(each, pair)
      spec suits_second = counts_for_second(each, pair)
      hidden != :both and hidden == one_at_most(suits_first, suits_second, each.at, pair)
    }
  } else {
    has_first = any each in in_original { is_complaint(each, pair.first) }
    has_second = any each in in_original { is_complaint(each, pair.second) }
    hidden == one_at_most(has_first, has_second, pair.first.complaint_at, pair)
  }
}

// A pair's diagnostics, at their positions in the original.
pub spec fn mapped_back(pair: PlantedPair) -> [Diagnostic] {
  pair.in_broken.map(each => {
    Diagnostic { ..each, at: position_without_pair(pair.first.site, pair.second.site, each.at) }
  })
}

// Where a pair's second mistake begins once the first has moved it. Nothing moves the first.
pub spec fn second_start_in_broken(first: Site, second: Site) -> Int {
  second.start + first.added - (first.end - first.start)
}

pub spec fn counts_for_first(found: Diagnostic, pair: PlantedPair) -> Bool {
  counts_for(found, pair.first, due_to_second(pair), mapped_back(pair), pair.slack)
}

pub spec fn counts_for_second(found: Diagnostic, pair: PlantedPair) -> Bool {
  counts_for(found, pair.second, due_to_first(pair), mapped_back(pair), pair.slack)
}

// Whether one of a pair's diagnostics can show that this mistake was seen. It does if it's nearby
// and the other mistake doesn't account for it, or if it's this one's complaint and the other
// doesn't account for as many diagnostics as there are.
pub spec fn counts_for(
  found: Diagnostic,
  half: Half,
  due_to_other: [Diagnostic],
  in_original: [Diagnostic],
  slack: Int,
) -> Bool {
  if due_to_other.count(each => each == found) < in_original.count(each => each == found) {
    half.site.start - slack <= found.at <= half.site.end + slack
      or half.complaint_at - slack <= found.at <= half.complaint_at + slack
  } else {
    is_complaint(found, half) and due_to_other.size < in_original.size
  }
}

pub spec fn is_complaint(found: Diagnostic, half: Half) -> Bool {
  found.at == half.complaint_at and half.complaints.has(found)
}

// What a pair would draw even if its second mistake went unseen, at positions in the original. That
// is all that the first draws alone, and its repeats at a token which the second inserts.
pub spec fn due_to_first(pair: PlantedPair) -> [Diagnostic] {
  start = second_start_in_broken(pair.first.site, pair.second.site)
  pair.first.alone_in_original + repeats_at(pair.second.site, start, pair.first, pair)
}

// The same the other way round.
pub spec fn due_to_second(pair: PlantedPair) -> [Diagnostic] {
  start = pair.first.site.start
  pair.second.alone_in_original + repeats_at(pair.first.site, start, pair.second, pair)
}

// The other mistake's repeats at a token that's inserted at the site, at their position in the
// original.
pub spec fn repeats_at(
  site: Site,
  start_in_broken: Int,
  other: Half,
  pair: PlantedPair,
) -> [Diagnostic] {
  claim if site.start <= pair.input_size {
    every each in result { may_be_repeat(each, site, other) }
  }

  pair.in_broken
    .filter(each => each.at == start_in_broken and is_repeat(each, site, other, pair))
    .map(each => { Diagnostic { ..each, at: site.start } })
}

// Whether the site is an insertion, and a pair says this no more often than its other mistake says
// it alone at each of the two tokens nearest to the site.
pub spec fn is_repeat(
  found_in_broken: Diagnostic,
  site: Site,
  other: Half,
  pair: PlantedPair,
) -> Bool {
  (left, right) = if site.start == 0 {
    (0, 1)
  } else if site.start >= pair.input_size {
    (pair.input_size - 2, pair.input_size - 1)
  } else {
    (site.start - 1, site.start)
  }

  times = pair.in_broken.count(each => each == found_in_broken)
  message = found_in_broken.message
  site.start == site.end
    and pair.input_size >= 2
    and times <= other.alone_in_original.count(each => each.at == left and each.message == message)
    and times <= other.alone_in_original.count(each => each.at == right and each.message == message)
}

// The verdict on a diagnostic that can count for just one mistake. If it would do for either, it
// goes to the nearer, or on a tie to the first.
spec fn one_at_most(suits_first: Bool, suits_second: Bool, at: Int, pair: PlantedPair) -> Hidden {
  is_first_nearer = tokens_between(at, pair.first.site) <= tokens_between(at, pair.second.site)
  if suits_first and (not suits_second or is_first_nearer) {
    :second
  } else if suits_second {
    :first
  } else {
    :both
  }
}

spec fn tokens_between(at: Int, site: Site) -> Int { max(0, max(site.start - at, at - site.end)) }

// Whether a verdict fits what the parser says of each mistake alone and of both together, whatever
// the rule for judging may be. laws/verdicts.stet proves that the rule above always gives one.
pub spec fn is_borne_out(hidden: Hidden, pair: PlantedPair) -> Bool {
  opaque

  first = pair.first
  second = pair.second
  in_original = mapped_back(pair)

  // If a mistake adds nothing to what the other draws, they weren't both seen.
  (hidden != :neither or (adds_to(first, in_original) and adds_to(second, in_original)))
    // If its complaint is still there, and isn't down to the other, it wasn't hidden.
    and (hidden is :neither | :second or not has_own_complaint(first, second, in_original))
    and (hidden is :neither | :first or not has_own_complaint(second, first, in_original))
    // If either's complaint is still there, they weren't both hidden.
    and (hidden != :both
      or not (any each in in_original { is_complaint(each, first) or is_complaint(each, second) }))
}

// Whether a pair draws anything that this one of its mistakes doesn't draw alone.
spec fn adds_to(half: Half, in_original: [Diagnostic]) -> Bool {
  in_original.size > half.alone_in_original.size
    or any each in in_original { is_beyond(each, half, in_original) }
}

// Whether a pair draws this mistake's complaint, and that can't be down to the other.
spec fn has_own_complaint(half: Half, other: Half, in_original: [Diagnostic]) -> Bool {
  any each in in_original { is_own_complaint(each, half, other, in_original) }
}

pub spec fn is_own_complaint(
  found: Diagnostic,
  half: Half,
  other: Half,
  in_original: [Diagnostic],
) -> Bool {
  is_complaint(found, half)
    and is_beyond(found, other, in_original)
    and not may_be_repeat(found, half.site, other)
}

// Whether a pair draws this diagnostic more often than one of its mistakes does alone.
spec fn is_beyond(found: Diagnostic, half: Half, in_original: [Diagnostic]) -> Bool {
  in_original.count(each => each == found) > half.alone_in_original.count(each => each == found)
}

// Whether this is at an insertion, and the other mistake draws its message at a token beside that.
pub spec fn may_be_repeat(found: Diagnostic, site: Site, other: Half) -> Bool {
  site.start == found.at == site.end and any each in other.alone_in_original {
    each.message == found.message and found.at - 1 <= each.at <= found.at
  }
}
