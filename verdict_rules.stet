// What it means for the verdict on a pair to be right.
import ./judging { Anyway, Half, Hidden, position_without_pair }
import ./mistakes { Site }
import ./parses { Diagnostic }

pub spec fn is_complaint(found: Diagnostic, half: Half) -> Bool {
  found.at == half.complaint_at and half.complaints.has(found)
}

// Whether the site is an insertion, and a pair says this no more often than its other mistake says
// it alone at each of the two tokens nearest to the site.
pub spec fn is_repeat(
  found: Diagnostic,
  site: Site,
  other: Half,
  diagnostics: [Diagnostic],
  input_size: Int,
) -> Bool {
  (left, right) = if site.start == 0 {
    (0, 1)
  } else if site.start >= input_size {
    (input_size - 2, input_size - 1)
  } else {
    (site.start - 1, site.start)
  }

  times = diagnostics.count(each => each == found)
  site.start == site.end
    and input_size >= 2
    and times <= other.diagnostics.count(each => each.at == left and each.message == found.message)
    and times <= other.diagnostics.count(each => each.at == right and each.message == found.message)
}

// Whether this is at an insertion, and the other mistake draws its message at a token beside that.
pub spec fn may_be_repeat(found: Diagnostic, site: Site, other: Half) -> Bool {
  site.start == found.at == site.end and any each in other.diagnostics {
    each.message == found.message and found.at - 1 <= each.at <= found.at
  }
}

pub spec fn answers(
  found: Diagnostic,
  half: Half,
  anyway: Anyway,
  together: [Diagnostic],
  slack: Int,
) -> Bool {
  expected = anyway.alone + anyway.repeats
  if expected.count(each => each == found) < together.count(each => each == found) {
    half.site.start - slack <= found.at <= half.site.end + slack
      or half.complaint_at - slack <= found.at <= half.complaint_at + slack
  } else {
    is_complaint(found, half) and expected.size < together.size
  }
}

// Whether this is the right verdict on a pair's diagnostics, at their positions in the original.
pub spec fn is_fair(
  hidden: Hidden,
  first: Half,
  second: Half,
  without_first: Anyway,
  without_second: Anyway,
  together: [Diagnostic],
  slack: Int,
) -> Bool {
  // Both are seen exactly if each can be given a diagnostic of its own.
  are_both_seen = any i in 0..together.size {
    any j in 0..together.size {
      i != j
        and answers(together[i], first, without_first, together, slack)
        and answers(together[j], second, without_second, together, slack)
    }
  }

  is_either_seen = any each in together {
    answers(each, first, without_first, together, slack)
      or answers(each, second, without_second, together, slack)
  }

  if are_both_seen {
    hidden == :neither
  } else if is_either_seen {
    any each in together {
      spec suits_first = answers(each, first, without_first, together, slack)
      spec suits_second = answers(each, second, without_second, together, slack)
      hidden != :both and hidden == one_at_most(suits_first, suits_second, each.at, first, second)
    }
  } else {
    has_first = any each in together { is_complaint(each, first) }
    has_second = any each in together { is_complaint(each, second) }
    hidden == one_at_most(has_first, has_second, first.complaint_at, first, second)
  }
}

// The verdict on a diagnostic that can count for just one mistake. If it would do for either, it
// goes to the nearer, or on a tie to the first.
spec fn one_at_most(
  suits_first: Bool,
  suits_second: Bool,
  at: Int,
  first: Half,
  second: Half,
) -> Hidden {
  if suits_first and (not suits_second or gap_to(at, first) <= gap_to(at, second)) {
    :second
  } else if suits_second {
    :first
  } else {
    :both
  }
}

spec fn gap_to(at: Int, half: Half) -> Int { max(0, max(half.site.start - at, at - half.site.end)) }

// Whether a verdict fits what the parser says of each mistake alone and of both together, whatever
// the rule for judging may be.
pub spec fn is_borne_out(
  hidden: Hidden,
  first: Half,
  second: Half,
  diagnostics: [Diagnostic],
) -> Bool {
  opaque

  together = diagnostics.map(each => {
    Diagnostic { ..each, at: position_without_pair(first.site, second.site, each.at) }
  })

  // If a mistake adds nothing to what the other draws, they weren't both seen.
  (hidden != :neither or (adds_to(first, together) and adds_to(second, together)))
    // If its complaint is still there, and isn't down to the other, it wasn't hidden.
    and (hidden is :neither | :second or not has_own_complaint(first, second, together))
    and (hidden is :neither | :first or not has_own_complaint(second, first, together))
    // If either's complaint is still there, they weren't both hidden.
    and (hidden != :both
      or not (any each in together { is_complaint(each, first) or is_complaint(each, second) }))
}

// Whether a pair draws anything that this one of its mistakes doesn't draw alone.
spec fn adds_to(half: Half, together: [Diagnostic]) -> Bool {
  together.size > half.diagnostics.size or any each in together { is_beyond(each, half, together) }
}

// Whether a pair draws this mistake's complaint, and that can't be down to the other.
spec fn has_own_complaint(half: Half, other: Half, together: [Diagnostic]) -> Bool {
  any each in together { is_own_complaint(each, half, other, together) }
}

pub spec fn is_own_complaint(
  found: Diagnostic,
  half: Half,
  other: Half,
  together: [Diagnostic],
) -> Bool {
  is_complaint(found, half)
    and is_beyond(found, other, together)
    and not may_be_repeat(found, half.site, other)
}

// Whether a pair draws this diagnostic more often than one of its mistakes does alone.
spec fn is_beyond(found: Diagnostic, half: Half, together: [Diagnostic]) -> Bool {
  together.count(each => each == found) > half.diagnostics.count(each => each == found)
}
