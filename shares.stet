// The share of nodes kept, as a score, a summary and a check each need it.
//
// A recovery has no share if no node is at stake, because every node overlaps the mistake or the
// parser builds none. The three treat that differently, since they ask different questions:
// - A score counts it as whole. Every trial needs a score, and this one has lost nothing.
// - A summary leaves it out. It says how much structure survives, and this trial had none to show.
// - A check counts it as whole, unless the baseline had nodes at stake. That's a fall, or else a
//   parser could improve on any baseline by building no tree.
import ./reports { Trial }
import ./scoring { Recovery, Score, perfect_score }

data Share { kept: Size, at_stake: Int }

const whole = Share { kept: 1, at_stake: 1 }

fn share_of(recovery: Recovery) -> Share? {
  at_stake = recovery.nodes_at_stake()
  if at_stake == 0 { none } else { Share { kept: recovery.kept_nodes, at_stake } }
}

// For a score. It's rounded down, so it's only perfect if no node was lost.
pub fn rounded_share(recovery: Recovery) -> Score {
  share = share_of(recovery) else whole
  if share.kept == share.at_stake { return perfect_score }
  Int(i128(share.kept) * perfect_score / share.at_stake)
}

// For a summary, in which each trial weighs the same. Returns none if no trial has a share.
pub fn mean_share<Token: Owned>(trials: [Trial<Token>]) -> F64? {
  var total = 0.0, counted = 0
  for trial in trials {
    share = share_of(trial.recovery) else continue
    total += F64(share.kept) / F64(share.at_stake)
    counted += 1
  }

  if counted == 0 { none } else { total / F64(counted) }
}

// For a check. Returns 1 if the share rose, and -1 if it fell. The shares are cross-multiplied,
// since one node in a long input is less than a score can show.
pub fn share_gain(before: Recovery, after: Recovery) -> Int {
  if has_lost_its_tree(before, after) { return -1 }

  was = share_of(before) else whole
  now = share_of(after) else whole
  Int((i128(now.kept) * was.at_stake - i128(was.kept) * now.at_stake).sign())
}

// Whether a mistake had nodes at stake, and has none now.
pub fn has_lost_its_tree(before: Recovery, after: Recovery) -> Bool {
  share_of(before) is not none and share_of(after) is none
}
