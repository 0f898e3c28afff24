// A better recovery never scores lower.
import ../classing { mistake_class }
import ../scoring { Recovery, fewer_is_better }
import ../shares { rounded_share }

// Of two recoveries with the same nodes at stake, one that's no worse in any way scores no lower.
pub proof fn better_never_scores_lower(better: Recovery, worse: Recovery) {
  require better.distance <= worse.distance, better.false_errors <= worse.false_errors
  require better.lost_nodes <= worse.lost_nodes
  require better.kept_nodes + better.lost_nodes == worse.kept_nodes + worse.lost_nodes

  claim better.score() >= worse.score()

  prove fewer_is_better(better.distance) >= fewer_is_better(worse.distance)
  prove fewer_is_better(better.false_errors) >= fewer_is_better(worse.false_errors)
  prove rounded_share(better) >= rounded_share(worse)
}

// A mistake that passes a check never scores lower than it did, even if its tree has changed.
pub proof fn passing_never_scores_lower(before: Recovery, after: Recovery) {
  require mistake_class(before, after).passes

  claim after.score() >= before.score()

  prove rounded_share(after) >= rounded_share(before) by {
    if before.lost_nodes > 0 and after.lost_nodes > 0 {
      rounding_keeps_order(
        before.kept_nodes * 1000,
        before.kept_nodes + before.lost_nodes,
        after.kept_nodes * 1000,
        after.kept_nodes + after.lost_nodes,
      )
    }
  }
}

proof fn rounding_keeps_order(part: Int, whole: Int, other_part: Int, other_whole: Int) {
  require part >= 0, other_part >= 0, whole > 0, other_whole > 0
  require part * other_whole <= other_part * whole

  claim part / whole <= other_part / other_whole

  spec rounded = part / whole
  prove rounded * whole <= part
}
