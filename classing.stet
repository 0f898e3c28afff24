// Classes the change in how a mistake or a pair is handled, between two versions of a parser.
import ./judging { Hidden, PairOutcome }
import ./scoring { Recovery }
import ./shares { share_gain }

// Only a pair can be unpaired.
pub table Class  | passes: Bool | words: Str {
  same           | true         | "same"
  better         | true         | "better"
  worse          | false        | "worse"
  mixed          | false        | "mixed"
  newly_accepted | false        | "newly accepted"
  newly_rejected | false        | "newly rejected"
  unpaired       | false        | "unpaired"
}

// A recovery is none if that version accepts the edit.
pub fn mistake_class(before: Recovery?, after: Recovery?) -> Class {
  claim if before is some(was) and after is some(now) {
    is_class_of(result, is_worse_in_a_measure(was, now), is_better_in_a_measure(was, now))
  } else {
    is_class_of_edit(result, before is none, after is none)
  }

  match (before, after) {
    (some(was), some(now)) => {
      gains = [
        was.distance - now.distance,
        was.false_errors - now.false_errors,
        share_gain(was, now),
      ]
      class_of(gains.any(gain => gain < 0), gains.any(gain => gain > 0))
    }
    (some(_), none) => :newly_accepted
    (none, some(_)) => :newly_rejected
    (none, none) => :same
  }
}

pub fn pair_class(before: PairOutcome, after: PairOutcome) -> Class {
  claim if before == :unpaired or after == :unpaired {
    result == :unpaired
  } else if before is :hidden(was) and after is :hidden(now) {
    is_class_of(result, is_newly_hidden(was, now), is_newly_hidden(now, was))
  } else {
    is_class_of_edit(result, before == :accepted, after == :accepted)
  }

  match (before, after) {
    (:unpaired, _) | (_, :unpaired) => :unpaired
    (:hidden(was), :hidden(now)) => class_of(hides_another(was, now), hides_another(now, was))
    (:hidden(_), :accepted) => :newly_accepted
    (:accepted, :hidden(_)) => :newly_rejected
    (:accepted, :accepted) => :same
  }
}

table class_of(fell: Bool, rose: Bool) -> Class {
  false | false => :same
  false | true  => :better
  true  | false => :worse
  true  | true  => :mixed
}

// Whether either mistake is hidden now, and wasn't before.
fn hides_another(before: Hidden, after: Hidden) -> Bool {
  (after is :first | :both and before is :neither | :second)
    or (after is :second | :both and before is :neither | :first)
}

spec fn is_class_of(class: Class, fell: Bool, rose: Bool) -> Bool {
  (class == :worse) == (fell and not rose)
    and (class == :better) == (rose and not fell)
    and (class == :mixed) == (fell and rose)
    and (class == :same) == not (fell or rose)
}

spec fn is_class_of_edit(class: Class, was_accepted: Bool, is_accepted: Bool) -> Bool {
  (class == :newly_accepted) == (is_accepted and not was_accepted)
    and (class == :newly_rejected) == (was_accepted and not is_accepted)
    and (class == :same) == (was_accepted and is_accepted)
}

pub spec fn is_worse_in_a_measure(was: Recovery, now: Recovery) -> Bool {
  now.distance > was.distance
    or now.false_errors > was.false_errors
    or loses_more(was, now)
    or (is_treeless(now) and not is_treeless(was))
}

spec fn is_better_in_a_measure(was: Recovery, now: Recovery) -> Bool {
  now.distance < was.distance
    or now.false_errors < was.false_errors
    or (loses_more(now, was) and not is_treeless(now))
}

spec fn is_treeless(recovery: Recovery) -> Bool {
  recovery.kept_nodes == 0 and recovery.lost_nodes == 0
}

// This goes by the share that's lost, where the code goes by the share that's kept.
spec fn loses_more(was: Recovery, now: Recovery) -> Bool {
  (was.lost_nodes == 0 and now.lost_nodes > 0)
    or now.lost_nodes * (was.kept_nodes + was.lost_nodes)
      > was.lost_nodes * (now.kept_nodes + now.lost_nodes)
}

pub spec fn is_newly_hidden(was: Hidden, now: Hidden) -> Bool {
  now != was and now != :neither and was != :both
}
