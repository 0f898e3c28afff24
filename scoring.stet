// Measures how a parser recovered from one mistake.
import ./mistakes { Site }
import ./parses { Diagnostic, Node, Parse }
import ./shares { rounded_share }

pub const perfect_score = 1000

pub type Score = Int where 0 <= it <= perfect_score

pub data Recovery {
  complaint: Diagnostic,  // The one nearest to the mistake, at its position in the original.
  distance: Size,
  false_errors: Size,  // All the other diagnostics.
  kept_nodes: Size,    // Nodes that overlap the mistake are neither kept nor lost.
  lost_nodes: Size,
}

internal fn Recovery.nodes_at_stake(self) -> Int { @kept_nodes + @lost_nodes }

// Gives equal weight to how near the complaint is, how few false errors there are and how much of
// the structure was kept.
pub fn Recovery.score(self) -> Score {
  claim (result == perfect_score) == (@distance == 0 and @false_errors == 0 and @lost_nodes == 0)

  (fewer_is_better(@distance) + fewer_is_better(@false_errors) + rounded_share(self)) / 3
}

internal fn fewer_is_better(count: Size) -> Score { perfect_score / (1 + count) }

// Compares the parse of a broken input with the original's nodes. Returns none if the parser
// accepted the input.
pub fn measure(original: [Node], site: Site, take broken: Parse) -> Recovery? {
  claim (result is none) == (old broken.diagnostics).is_empty()
  claim if result is some(recovery) {
    recovery.false_errors == (old broken.diagnostics).size - 1
      and recovery.lost_nodes == lost_nodes(original, site, old broken.nodes).size
      and recovery.kept_nodes + recovery.lost_nodes
        == original.count(node => not site.overlaps(node.start, node.end))
  }

  claim if result is some(recovery) {
    (any each in old broken.diagnostics { recovery.distance == distance_of(each, site) })
      and every each in old broken.diagnostics { recovery.distance <= distance_of(each, site) }
  }

  // The complaint is one of the parser's, and is at that distance. None that's as near is earlier.
  claim if result is some(recovery) {
    recovery.distance == site.distance_to(recovery.complaint.at)
      and (any each in old broken.diagnostics {
        recovery.complaint == Diagnostic { ..each, at: site.original_position(each.at) }
      })
      and every each in old broken.diagnostics {
        distance_of(each, site) > recovery.distance
          or site.original_position(each.at) >= recovery.complaint.at
      }
  }

  nearest = try nearest_diagnostic(broken.diagnostics, site)
  complaint = Diagnostic { ..nearest, at: site.original_position(nearest.at) }
  false_errors = broken.diagnostics.size - 1
  at_stake = original.count(node => not site.overlaps(node.start, node.end))
  lost = lost_nodes(original, site, take broken.nodes).size
  Recovery {
    complaint,
    distance: site.distance_to(complaint.at),
    false_errors,
    kept_nodes: at_stake - lost,
    lost_nodes: lost,
  }
}

// Of two that are equally near, this takes the earlier in the input. It keeps its position in the
// broken input.
fn nearest_diagnostic(diagnostics: [Diagnostic], site: Site) -> read Diagnostic? {
  diagnostics.min_by(each => (distance_of(each, site), each.at))
}

// The complaint and every other diagnostic at the same token, at their position in the original.
// Only their order tells them apart, so nothing may depend on which of them a Recovery shows.
pub fn complaints_among(diagnostics: [Diagnostic], site: Site) -> List<Diagnostic> {
  claim result == diagnostics
    .filter(each => is_nearest(each, diagnostics, site))
    .map(each => { Diagnostic { ..each, at: site.original_position(each.at) } })

  nearest = nearest_diagnostic(diagnostics, site) else return []
  diagnostics
    .filter(each => each.at == nearest.at)
    .map(each => { Diagnostic { ..each, at: site.original_position(each.at) } })
}

// Whether no other diagnostic is nearer to the site, and none that's as near is earlier.
internal spec fn is_nearest(found: Diagnostic, diagnostics: [Diagnostic], site: Site) -> Bool {
  every each in diagnostics {
    (exact_distance_of(found, site), found.at) <= (exact_distance_of(each, site), each.at)
  }
}

// The same as distance_of, but it can't overflow, so proofs may apply it to any diagnostic.
spec fn exact_distance_of(diagnostic: Diagnostic, site: Site) -> Int {
  past = diagnostic.at - (site.start + site.added)
  if past >= 0 {
    past
  } else {
    max(0, max(site.start - diagnostic.at, diagnostic.at - site.end))
  }
}

fn distance_of(diagnostic: Diagnostic, site: Site) -> Int {
  site.distance_to(site.original_position(diagnostic.at))
}

// Returns the original's nodes that lie outside the site and have no match in the broken parse. A
// match has the same label and tokens, and stands for one node only.
pub fn lost_nodes(original: [Node], site: Site, take broken: List<Node>) -> List<Node> {
  claim every node in result {
    original.has(node) and not site.overlaps(node.start, node.end)
  }

  claim every node: Node {
    site.overlaps(node.start, node.end)
      or result.count(each => each == node) == max(
        0,
        original.count(each => each == node)
          - (old broken).count(each => maps_to(each, site, node)),
      )
  }

  var unmatched = Map<Node, Int>()
  for at, node in take broken {
    invariant every key: Node {
      (unmatched.get(key) else 0) == (old broken)[..at].count(each => maps_to(each, site, key))
    }

    unmatched.increment(mapped_back(node, site))
  }

  var lost = List<Node>()
  spec found = unmatched
  for at, node in original {
    invariant every key: Node {
      site.overlaps(key.start, key.end) or {
        spec missing = original[..at].count(each => each == key) - (found.get(key) else 0)
        lost.count(each => each == key) == max(0, missing)
          and (unmatched.get(key) else 0) == max(0, -missing)
      }
    }

    if site.overlaps(node.start, node.end) { continue }
    if edit unmatched.get(node) is some(count) and count > 0 { count -= 1 } else { lost.push(node) }
  }

  lost
}

fn mapped_back(take node: Node, site: Site) -> Node {
  Node { ..node, start: site.original_position(node.start), end: site.original_end(node.end) }
}

internal spec fn maps_to(broken: Node, site: Site, original: Node) -> Bool {
  broken.label == original.label
    and site.original_position(broken.start) == original.start
    and site.original_end(broken.end) == original.end
}
