// Judges whether one mistake of a pair hid the other. verdict_rules.stet states the rule.
//
// A name that ends in `in_broken` has positions in the input with both mistakes in it, as the
// parser gave them. One that ends in `in_original` has them mapped back to the valid input.
import ./mistakes { Site }
import ./parses { Diagnostic }
import ./tallies { Tally }
import ./verdict_rules { counts_for, is_complaint, is_repeat, is_right_verdict, repeats_at }

pub const default_slack = 2

// Which of a pair's mistakes drew no complaint of its own.
pub type Hidden = neither | first | second | both

// A pair is unpaired if either of its mistakes draws no complaint alone.
pub type PairOutcome = hidden(Hidden) | accepted | unpaired

// One mistake of a pair, and what it drew when it was planted alone, at positions in the original.
pub data Half {
  site: Site,
  complaint_at: Int,
  complaints: List<Diagnostic>,  // All that the parser said at that token. Any of them will do.
  alone_in_original: List<Diagnostic>,  // All that it said anywhere, including the complaints.
}

// All that the verdict on a pair goes by.
pub data PlantedPair {
  first: Half,
  second: Half,
  in_broken: List<Diagnostic>,  // What the two drew together.
  input_size: Size,             // The original's.
  slack: Size,
}

pub fn judge(pair: PlantedPair) -> PairOutcome {
  claim if pair.in_broken.is_empty() {
    result == :accepted
  } else {
    result is :hidden(hidden) and is_right_verdict(hidden, pair)
  }

  if pair.in_broken.is_empty() { :accepted } else { :hidden(which_hidden(pair)) }
}

fn which_hidden(pair: PlantedPair) -> Hidden {
  claim is_right_verdict(result, pair)

  first = pair.first
  second = pair.second
  in_original = pair.in_broken.map(each => {
    Diagnostic { ..each, at: position_without_pair(first.site, second.site, each.at) }
  })

  second_in_broken = second.site.start - first.site.end + first.site.start + first.site.added
  repeats_at_first = find_repeats(first.site, first.site.start, second, pair)
  repeats_at_second = find_repeats(second.site, second_in_broken, first, pair)
  for_first = first.which_count(in_original, second, repeats_at_first, pair.slack)
  for_second = second.which_count(in_original, first, repeats_at_second, pair.slack)
  match (for_first.find(true), for_second.find(true)) {
    (none, some(_)) => :first
    (some(_), none) => :second
    (some(i), some(j)) => {
      has_another = i != j or for_first[i + 1..].has(true) or for_second[i + 1..].has(true)
      if has_another { :neither } else { farther_from(in_original[i].at, first, second) }
    }

    // A complaint that's still there is one that both mistakes draw, as two unclosed brackets do.
    // That shows that one of them was seen.
    (none, none) => match (
      first.which_are_complaints(in_original).has(true),
      second.which_are_complaints(in_original).has(true),
    ) {
      (false, false) => :both
      (false, true) => :first
      (true, false) => :second
      (true, true) => farther_from(first.complaint_at, first, second)
    }
  }
}

// Maps a position back to the original, from an input with both mistakes in it. The second was
// planted first, so it's undone last.
pub fn position_without_pair(first: Site, second: Site, at: Int) -> Int {
  second.original_position(first.original_position(at))
}

// Alone, the other mistake never meets a token that's inserted at the site. But if it complains of
// the tokens around, it's taken to complain of that one too. This returns those repeats, at their
// position in the original.
fn find_repeats(
  site: Site,
  start_in_broken: Int,
  other: Half,
  pair: PlantedPair,
) -> List<Diagnostic> {
  claim result == repeats_at(site, start_in_broken, other, pair)

  if site.start != site.end or pair.input_size < 2 { return [] }

  left = max(0, min(site.start - 1, pair.input_size - 2))
  right = left + 1
  var said = Tally {}, around = Tally {}
  said.add(pair.in_broken, 1, at => at == start_in_broken)
  around.add(other.alone_in_original, 1, at => at == left or at == right)
  repeats = pair.in_broken.filter(each => {
    each.at == start_in_broken
      and said.count_of(each) <= around.count_of(Diagnostic { ..each, at: left })
      and said.count_of(each) <= around.count_of(Diagnostic { ..each, at: right })
  })

  prove repeats == pair.in_broken.filter(
    each => each.at == start_in_broken and is_repeat(each, site, other, pair)
  )
  repeats.map(each => { Diagnostic { ..each, at: site.start } })
}

// Says of each of a pair's diagnostics whether it can count for this mistake.
fn Half.which_count(
  self,
  in_original: [Diagnostic],
  other: Half,
  repeats: [Diagnostic],
  slack: Size,
) -> List<Bool> {
  spec due_to_other = other.alone_in_original + repeats

  claim result.size == in_original.size
  claim every at, each in in_original {
    result[at] == counts_for(each, self, due_to_other, in_original, slack)
  }

  // What the other mistake draws anyway says nothing about this one.
  var surplus = Tally {}
  surplus.add(in_original, 1, at => @is_near(at, slack))
  surplus.add(other.alone_in_original, -1, at => @is_near(at, slack))
  surplus.add(repeats, -1, at => @is_near(at, slack))

  // Its own complaint counts, as long as it adds to what the other mistake draws.
  adds_any = in_original.size > other.alone_in_original.size + repeats.size
  is_own = @which_are_complaints(in_original)
  List.filled_by(in_original.size, at => {
    (adds_any and is_own[at])
      or (@is_near(in_original[at].at, slack) and surplus.count_of(in_original[at]) > 0)
  })
}

// Says of each of a pair's diagnostics whether it's one of this mistake's complaints.
fn Half.which_are_complaints(self, in_original: [Diagnostic]) -> List<Bool> {
  claim result.size == in_original.size
  claim every at, each in in_original { result[at] == is_complaint(each, self) }

  own = Set.of(@complaints)
  in_original.map(each => each.at == @complaint_at and own.has(each))
}

// A parser may only be able to notice a mistake long after it, as with an unclosed bracket. So the
// place where it did so before counts as well as the mistake's own.
fn Half.is_near(self, at: Int, slack: Size) -> Bool {
  @site.distance_to(at) <= slack or (at - @complaint_at).abs() <= slack
}

// A complaint that would do for either mistake goes to the nearer, which leaves this one hidden.
fn farther_from(at: Int, first: Half, second: Half) -> Hidden {
  if first.site.distance_to(at) <= second.site.distance_to(at) { :second } else { :first }
}
