// Classes the change in how a mistake or a pair is handled, between two versions of a parser.
import ./pairing { Hidden }
import ./scoring { Recovery }

// Only a pair can be unpaired.
pub table Class  | passes: Bool | words: Str {
  same           | true         | "same"
  better         | true         | "better"
  worse          | false        | "worse"
  mixed          | false        | "mixed"
  newly_accepted | false        | "newly accepted"
  newly_rejected | false        | "newly rejected"
  unpaired       | false        | "unpaired"
}

// A pair is unpaired if either of its mistakes draws no complaint alone.
pub type PairOutcome = hidden(Hidden) | accepted | unpaired

// A recovery is none if that version accepts the edit.
pub fn mistake_class(before: Recovery?, after: Recovery?) -> Class {
  match (before, after) {
    (some(was), some(now)) => class_of(has_fallen(was, now), has_fallen(now, was))
    (some(_), none) => :newly_accepted
    (none, some(_)) => :newly_rejected
    (none, none) => :same
  }
}

pub fn pair_class(before: PairOutcome, after: PairOutcome) -> Class {
  match (before, after) {
    (:unpaired, _) | (_, :unpaired) => :unpaired
    (:hidden(was), :hidden(now)) => class_of(hides_another(was, now), hides_another(now, was))
    (:hidden(_), :accepted) => :newly_accepted
    (:accepted, :hidden(_)) => :newly_rejected
    (:accepted, :accepted) => :same
  }
}

table class_of(fell: Bool, rose: Bool) -> Class {
  false | false => :same
  false | true  => :better
  true  | false => :worse
  true  | true  => :mixed
}

// Whether any of the three measures is worse. The shares are cross-multiplied, since one node in a
// long input is less than a score can show.
fn has_fallen(before: Recovery, after: Recovery) -> Bool {
  (kept_before, all_before) = exact_share(before)
  (kept_after, all_after) = exact_share(after)
  after.distance > before.distance
    or after.false_errors > before.false_errors
    or kept_after * all_before < kept_before * all_after
}

// The share of nodes kept, as a fraction. It's whole if none is at stake.
fn exact_share(recovery: Recovery) -> (i128, i128) {
  at_stake = recovery.kept_nodes + recovery.lost_nodes
  if at_stake == 0 { (1, 1) } else { (recovery.kept_nodes, at_stake) }
}

// Whether either mistake is hidden now, and wasn't before.
fn hides_another(before: Hidden, after: Hidden) -> Bool {
  (after is :first | :both and before is :neither | :second)
    or (after is :second | :both and before is :neither | :first)
}
