// Judges whether one mistake of a pair hid the other. verdict_rules.stet states the rule.
import ./mistakes { Site }
import ./parses { Diagnostic }
import ./tallies { Tally }
import ./verdict_rules { answers, is_complaint, is_fair, is_repeat, may_be_repeat }

pub const default_slack = 2

// Which of a pair's mistakes drew no complaint of its own.
pub type Hidden = neither | first | second | both

// One mistake of a pair, and what it drew when it was planted alone, at positions in the original.
pub data Half {
  site: Site,
  complaint_at: Int,
  complaints: List<Diagnostic>,   // All that the parser said at that token. Any of them will do.
  diagnostics: List<Diagnostic>,  // These include the complaints.
}

// Says of each of a pair's diagnostics whether it's one of this mistake's complaints.
fn Half.complaints_in(self, together: [Diagnostic]) -> List<Bool> {
  claim result.size == together.size
  claim every at, each in together { result[at] == is_complaint(each, self) }

  own = Set.of(@complaints)
  together.map(each => each.at == @complaint_at and own.has(each))
}

// What a pair would draw even if one of its mistakes went unseen, at positions in the original.
// That is all that the other draws alone, and its repeats at a token which this one inserts.
pub data Anyway { alone: [Diagnostic], repeats: List<Diagnostic> }

// Alone, the other mistake never meets an inserted token. But if it complains of the tokens around,
// it's taken to complain of that one too. `diagnostics` are the pair's, and `moved` is where the
// site begins in the pair's input.
pub fn anyway_at(
  site: Site,
  moved: Int,
  other: Half,
  diagnostics: [Diagnostic],
  input_size: Size,
) -> Anyway {
  claim result.alone == other.diagnostics
  claim result.repeats
    == diagnostics
      .filter(each => each.at == moved and is_repeat(each, site, other, diagnostics, input_size))
      .map(each => { Diagnostic { ..each, at: site.start } })

  claim if site.start <= input_size {
    every each in result.repeats { may_be_repeat(each, site, other) }
  }

  if site.start != site.end or input_size < 2 {
    return Anyway { alone: other.diagnostics, repeats: [] }
  }

  left = max(0, min(site.start - 1, input_size - 2))
  right = left + 1
  var said = Tally {}, around = Tally {}
  said.add(diagnostics, 1, at => at == moved)
  around.add(other.diagnostics, 1, at => at == left or at == right)
  repeats = diagnostics
    .filter(each => {
      each.at == moved
        and said.count_of(each) <= around.count_of(Diagnostic { ..each, at: left })
        and said.count_of(each) <= around.count_of(Diagnostic { ..each, at: right })
    })
    .map(each => { Diagnostic { ..each, at: site.start } })

  Anyway { alone: other.diagnostics, repeats }
}

// Says of each of a pair's diagnostics whether it can count for this mistake.
fn Half.answers_among(self, together: [Diagnostic], anyway: Anyway, slack: Size) -> List<Bool> {
  claim result.size == together.size
  claim every at, each in together { result[at] == answers(each, self, anyway, together, slack) }

  // What the other mistake draws anyway says nothing about this one.
  var surplus = Tally {}
  surplus.add(together, 1, at => @is_near(at, slack))
  surplus.add(anyway.alone, -1, at => @is_near(at, slack))
  surplus.add(anyway.repeats, -1, at => @is_near(at, slack))

  // Its own complaint counts, as long as it adds to what the other mistake draws.
  adds_any = together.size > anyway.alone.size + anyway.repeats.size
  is_own = @complaints_in(together)
  List.filled_by(together.size, at => {
    (adds_any and is_own[at])
      or (@is_near(together[at].at, slack) and surplus.count_of(together[at]) > 0)
  })
}

// A parser may only be able to notice a mistake long after it, as with an unclosed bracket. So the
// place where it did so before counts as well as the mistake's own.
fn Half.is_near(self, at: Int, slack: Size) -> Bool {
  @site.distance_to(at) <= slack or (at - @complaint_at).abs() <= slack
}

// Maps a position back to the original, from an input with both mistakes in it. The second was
// planted first, so it's undone last.
pub fn position_without_pair(first: Site, second: Site, at: Int) -> Int {
  second.original_position(first.original_position(at))
}

// Judges the diagnostics for an input with both mistakes in it. Returns none if it was accepted.
pub fn judge(
  first: Half,
  second: Half,
  diagnostics: [Diagnostic],
  input_size: Size,
  slack: Size,
) -> Hidden? {
  spec together = diagnostics.map(each => {
    Diagnostic { ..each, at: position_without_pair(first.site, second.site, each.at) }
  })

  spec shift = first.site.added - (first.site.end - first.site.start)

  claim (result is none) == diagnostics.is_empty()
  claim if result is some(hidden) {
    is_fair(
      hidden,
      first,
      second,
      anyway_at(first.site, first.site.start, second, diagnostics, input_size),
      anyway_at(second.site, second.site.start + shift, first, diagnostics, input_size),
      together,
      slack,
    )
  }

  if diagnostics.is_empty() { return none }

  landed = diagnostics.map(each => {
    Diagnostic { ..each, at: position_without_pair(first.site, second.site, each.at) }
  })

  moved = second.site.start - first.site.end + first.site.start + first.site.added
  without_first = anyway_at(first.site, first.site.start, second, diagnostics, input_size)
  without_second = anyway_at(second.site, moved, first, diagnostics, input_size)
  which_hidden(first, second, without_first, without_second, landed, slack)
}

// The diagnostics have their positions in the original.
fn which_hidden(
  first: Half,
  second: Half,
  without_first: Anyway,
  without_second: Anyway,
  together: [Diagnostic],
  slack: Size,
) -> Hidden {
  claim is_fair(result, first, second, without_first, without_second, together, slack)

  for_first = first.answers_among(together, without_first, slack)
  for_second = second.answers_among(together, without_second, slack)
  match (for_first.find(true), for_second.find(true)) {
    (none, some(_)) => :first
    (some(_), none) => :second
    (some(i), some(j)) => {
      has_another = i != j or for_first[i + 1..].has(true) or for_second[i + 1..].has(true)
      if has_another { :neither } else { farther_from(together[i].at, first, second) }
    }

    // A complaint that's still there is one that both mistakes draw, as two unclosed brackets do.
    // That shows that one of them was seen.
    (none, none) => match (
      first.complaints_in(together).has(true),
      second.complaints_in(together).has(true),
    ) {
      (false, false) => :both
      (false, true) => :first
      (true, false) => :second
      (true, true) => farther_from(first.complaint_at, first, second)
    }
  }
}

// A complaint that would do for either mistake goes to the nearer, which leaves this one hidden.
fn farther_from(at: Int, first: Half, second: Half) -> Hidden {
  if first.site.distance_to(at) <= second.site.distance_to(at) { :second } else { :first }
}
