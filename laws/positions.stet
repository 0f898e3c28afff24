// Positions in a broken input are mapped back to where they came from.
import ../judging { position_without_pair }
import ../mistakes { Mistake, apply_all, site_of }
import ../verdict_rules { second_start_in_broken }

// Outside the edit, a token of the broken input is mapped back to the place that it came from.
pub proof fn tokens_map_back(tokens: [Int], mistake: Mistake<Int>, at: Size) {
  require mistake.fits(tokens.size)

  spec site = site_of(mistake, tokens.size)
  spec broken = mistake.apply(tokens)

  claim broken.size == tokens.size - (site.end - site.start) + site.added
  claim if at < broken.size and not (site.start <= at < site.start + site.added) {
    broken[at] == tokens[site.original_position(at)]
      and site.original_end(at + 1) == site.original_position(at) + 1
  }
}

// The same holds past both edits of a pair. A position at a token that an edit put there, or at the
// one after an edit, is mapped to that edit, and the end of the input stays the end.
pub proof fn tokens_map_back_past_a_pair(
  tokens: [Int],
  first: Mistake<Int>,
  second: Mistake<Int>,
  at: Size,
) {
  require first.fits(tokens.size), second.fits(tokens.size)
  require site_of(first, tokens.size).end < second.at()

  spec one = site_of(first, tokens.size)
  spec other = site_of(second, tokens.size)
  spec broken = apply_all([first, second], tokens)
  spec position = position_without_pair(one, other, at)
  spec moved = second_start_in_broken(one, other)

  claim if at < broken.size
      and not (one.start <= at < one.start + one.added)
      and not (moved <= at < moved + other.added) {
    broken[at] == tokens[position]
  }

  claim if one.start <= at <= one.start + one.added { one.distance_to(position) == 0 }
  claim if moved <= at <= moved + other.added { other.distance_to(position) == 0 }
  claim if first.apply(second.apply(tokens)) returns both and at == both.size {
    position == tokens.size
  }
}

// A distance is what someone would count in the broken input, so the shift adds nothing to it.
pub proof fn shift_adds_no_distance(mistake: Mistake<Int>, input_size: Size, at: Size) {
  require mistake.fits(input_size)

  spec site = site_of(mistake, input_size)
  spec distance = site.distance_to(site.original_position(at))

  claim distance == match mistake {
    :delete(start) | :truncate(start) => (at - start).abs()
    :insert(start, _) => max(0, max(start - at, at - (start + 1)))
    :swap(start) => max(0, max(start - at, at - (start + 2)))
  }
}
