// The rule for judging a pair does no harm.
import ../judging { Anyway, Half, anyway_at, judge, position_without_pair }
import ../parses { Diagnostic }
import ../verdict_rules { answers, is_borne_out, is_fair, is_own_complaint, may_be_repeat }

// The rule for judging never gives a verdict that isn't borne out.
pub proof fn verdicts_are_borne_out(
  first: Half,
  second: Half,
  diagnostics: [Diagnostic],
  input_size: Size,
  slack: Size,
) {
  claim if max(first.site.end, second.site.end) <= input_size
      and (every each in first.complaints { first.diagnostics.has(each) })
      and (every each in second.complaints { second.diagnostics.has(each) })
      and judge(first, second, diagnostics, input_size, slack) returns verdict
      and verdict is some(hidden) {
    is_borne_out(hidden, first, second, diagnostics)
  }

  spec together = diagnostics.map(each => {
    Diagnostic { ..each, at: position_without_pair(first.site, second.site, each.at) }
  })

  spec moved = second.site.start + first.site.added - (first.site.end - first.site.start)
  if max(first.site.end, second.site.end) <= input_size
      and (every each in first.complaints { first.diagnostics.has(each) })
      and (every each in second.complaints { second.diagnostics.has(each) })
      and judge(first, second, diagnostics, input_size, slack) returns verdict
      and verdict is some(hidden) {
    spec without_first = anyway_at(first.site, first.site.start, second, diagnostics, input_size)
    spec without_second = anyway_at(second.site, moved, first, diagnostics, input_size)
    prove is_fair(hidden, first, second, without_first, without_second, together, slack)
    prove every found in together {
      if is_own_complaint(found, first, second, together) {
        answers(found, first, without_first, together, slack)
          and (together.count(each => each == found) > 1
            or not answers(found, second, without_second, together, slack))
      }
    } by {
      own_complaint_answers(found, first, second, without_first, without_second, together, slack)
    }

    prove every found in together {
      if is_own_complaint(found, second, first, together) {
        answers(found, second, without_second, together, slack)
          and (together.count(each => each == found) > 1
            or not answers(found, first, without_first, together, slack))
      }
    } by {
      own_complaint_answers(found, second, first, without_second, without_first, together, slack)
    }
  }
}

// Such a complaint counts for its own mistake, and the other can't take the only copy.
proof fn own_complaint_answers(
  found: Diagnostic,
  half: Half,
  other: Half,
  without_half: Anyway,
  without_other: Anyway,
  together: [Diagnostic],
  slack: Int,
) {
  require slack >= 0
  require without_half.alone == other.diagnostics, without_other.alone == half.diagnostics
  require every each in without_half.repeats { may_be_repeat(each, half.site, other) }
  require every each in half.complaints { half.diagnostics.has(each) }
  require every each in other.complaints { other.diagnostics.has(each) }

  claim if is_own_complaint(found, half, other, together) {
    answers(found, half, without_half, together, slack)
      and (together.count(each => each == found) > 1
        or not answers(found, other, without_other, together, slack))
  }
}
