// Laws that relate several functions. This file is only here for its proofs.
import ./mistakes { Mistake, site_of }
import ./planting { is_worth_planting }
import ./scoring { Recovery, fewer_is_better, share }

// Outside the edit, a token of the broken input is mapped back to the place that it came from.
pub proof fn tokens_map_back(tokens: [Int], mistake: Mistake<Int>, at: Size) {
  require mistake.fits(tokens.size)

  spec site = site_of(mistake, tokens.size)
  spec broken = mistake.apply(tokens)

  claim broken.size == tokens.size - (site.end - site.start) + site.added
  claim if at < broken.size and not (site.start <= at < site.start + site.added) {
    broken[at] == tokens[site.original_position(at)]
      and site.original_end(at + 1) == site.original_position(at) + 1
  }
}

// A distance is what someone would count in the broken input, so the shift adds nothing to it.
pub proof fn shift_adds_no_distance(mistake: Mistake<Int>, input_size: Size, at: Size) {
  require mistake.fits(input_size)

  spec site = site_of(mistake, input_size)
  spec distance = site.distance_to(site.original_position(at))

  claim distance == match mistake {
    :delete(start) | :truncate(start) => (at - start).abs()
    :insert(start, _) => max(0, max(start - at, at - (start + 1)))
    :swap(start) => max(0, max(start - at, at - (start + 2)))
  }
}

// A span overlaps a mistake if it holds a token that was touched, or both neighbors of a new one.
pub proof fn overlap_is_by_tokens(mistake: Mistake<Int>, input_size: Size, start: Size, end: Size) {
  require mistake.fits(input_size), start < end <= input_size

  claim site_of(mistake, input_size).overlaps(start, end) == match mistake {
    :delete(at) => start <= at < end
    :insert(at, _) => start <= at - 1 and at < end
    :swap(at) => start <= at < end or start <= at + 1 < end
    :truncate(at) => end - 1 >= at
  }
}

// Of two recoveries with the same nodes at stake, one that's no worse in any way scores no lower.
pub proof fn better_never_scores_lower(better: Recovery, worse: Recovery) {
  require better.distance <= worse.distance, better.false_errors <= worse.false_errors
  require better.lost_nodes <= worse.lost_nodes
  require better.kept_nodes + better.lost_nodes == worse.kept_nodes + worse.lost_nodes

  claim better.score() >= worse.score()

  prove fewer_is_better(better.distance) >= fewer_is_better(worse.distance)
  prove fewer_is_better(better.false_errors) >= fewer_is_better(worse.false_errors)
  prove share(better.kept_nodes, better.lost_nodes) >= share(worse.kept_nodes, worse.lost_nodes)
}

// A mistake that's planted changes the input, and its position is the first at which they differ.
pub proof fn planting_changes_the_input(tokens: [Int], mistake: Mistake<Int>) {
  require mistake.fits(tokens.size), is_worth_planting(mistake, tokens)

  spec broken = mistake.apply(tokens)

  claim broken[..mistake.at()] == tokens[..mistake.at()]
  claim broken.get(mistake.at()) != tokens.get(mistake.at())
}
