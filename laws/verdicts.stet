// The rule for judging a pair does no harm.
import ../judging { Half, PlantedPair, judge }
import ../parses { Diagnostic }
import ../verdict_rules { counts_for, counts_for_first, counts_for_second, is_borne_out }
import ../verdict_rules { is_own_complaint, is_right_verdict, mapped_back, may_be_repeat }
import ../verdict_rules { repeats_at, second_start_in_broken }

// The rule for judging never gives a verdict that isn't borne out.
pub proof fn verdicts_are_borne_out(pair: PlantedPair) {
  spec first = pair.first
  spec second = pair.second
  spec is_sound = max(first.site.end, second.site.end) <= pair.input_size
    and (every each in first.complaints { first.alone_in_original.has(each) })
    and every each in second.complaints { second.alone_in_original.has(each) }

  claim if is_sound and judge(pair) returns outcome and outcome is :hidden(hidden) {
    is_borne_out(hidden, pair)
  }

  if is_sound and judge(pair) returns outcome and outcome is :hidden(hidden) {
    spec in_original = mapped_back(pair)
    spec at_first = repeats_at(first.site, first.site.start, second, pair)
    spec at_second =
      repeats_at(second.site, second_start_in_broken(first.site, second.site), first, pair)
    prove every found in in_original {
      if is_own_complaint(found, first, second, in_original) {
        counts_for_first(found, pair)
          and (in_original.count(each => each == found) > 1 or not counts_for_second(found, pair))
      }
    } by {
      own_complaint_counts(found, first, second, at_first, at_second, in_original, pair.slack)
    }

    prove every found in in_original {
      if is_own_complaint(found, second, first, in_original) {
        counts_for_second(found, pair)
          and (in_original.count(each => each == found) > 1 or not counts_for_first(found, pair))
      }
    } by {
      own_complaint_counts(found, second, first, at_second, at_first, in_original, pair.slack)
    }
  }
}

// Such a complaint counts for its own mistake, and the other can't take the only copy.
proof fn own_complaint_counts(
  found: Diagnostic,
  half: Half,
  other: Half,
  repeats_at_half: [Diagnostic],
  repeats_at_other: [Diagnostic],
  in_original: [Diagnostic],
  slack: Int,
) {
  require slack >= 0
  require every each in repeats_at_half { may_be_repeat(each, half.site, other) }
  require every each in half.complaints { half.alone_in_original.has(each) }
  require every each in other.complaints { other.alone_in_original.has(each) }

  spec due_to_half = half.alone_in_original + repeats_at_other
  spec due_to_other = other.alone_in_original + repeats_at_half

  claim if is_own_complaint(found, half, other, in_original) {
    counts_for(found, half, due_to_other, in_original, slack)
      and (in_original.count(each => each == found) > 1
        or not counts_for(found, other, due_to_half, in_original, slack))
  }
}
