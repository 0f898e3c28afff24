// Returns none if the pair was accepted.
fn judged(
  first: Half,
  second: Half,
  in_broken: [Diagnostic],
  input_size: Size,
  slack: Size,
) -> Hidden? {
  match judge(PlantedPair { first, second, in_broken, input_size, slack }) {
    :hidden(hidden) => hidden
    :accepted => none
    :unpaired => panic("both halves draw a complaint")
  }
}

// Tokens 5 and 20 of 30 are deleted, so the mistakes are at 5 and 19 in the broken input.
fn verdict(positions: [Int], alone: (Int, Int) = (6, 21), slack: Size = 0) -> Hidden? {
  judged(
    deleted(5, [alone.0]),
    deleted(20, [alone.1]),
    positions.map(at => Diagnostic { at }),
    30,
    slack,
  )
}

// A deletion that draws diagnostics at these positions when it's alone. The first is its complaint.
fn deleted(start: Size, positions: [Int]) -> Half {
  diagnostics = positions.map(at => Diagnostic { at })
  half(Site { start, end: start + 1, added: 0 }, diagnostics)
}

fn half(site: Site, diagnostics: [Diagnostic]) -> Half {
  complaint_at = diagnostics[0].at
  complaints = diagnostics.filter(each => each.at == complaint_at)
  Half { site, complaint_at, complaints, alone_in_original: diagnostics }
}

expect verdict([]) is none
expect verdict([19, 5]) == :neither
expect verdict([5]) == :second
expect verdict([19]) == :first
expect verdict([12]) == :both

test "the first mistake's false errors don't pass for a complaint about the second" {
  expect verdict([5, 6, 7, 15]) == :second
}

test "the slack is counted after both shifts are undone" {
  expect verdict([5, 21], slack: 2) == :neither
  expect verdict([5, 22], slack: 2) == :second
}

test "a mistake that's always noticed late isn't hidden" {
  expect verdict([19, 28], alone: (30, 21)) == :neither
}

test "one complaint doesn't count for both" {
  expect verdict([28], alone: (30, 30)) == :first
  expect verdict([5], alone: (6, 6)) == :second
  expect verdict([28, 28], alone: (30, 30)) == :neither
}

test "a false error only counts for the other mistake if it's repeated, or its message changes" {
  (first, second) = (deleted(5, [6, 21]), deleted(20, [21]))
  (early, late) = (Diagnostic { at: 5 }, Diagnostic { at: 19 })
  expect judged(first, second, [early, late], 30, 0) == :second
  expect judged(first, second, [early, late, late], 30, 0) == :neither
  expect judged(first, second, [early, Diagnostic { ..late, message: "new" }], 30, 0) == :neither
}

test "the second mistake's false errors don't pass for a late complaint about the first" {
  together = [Diagnostic { at: 19 }, Diagnostic { at: 28 }]
  expect judged(deleted(5, [30]), deleted(20, [21, 30]), together, 30, 2) == :first
}

test "a diagnostic that both mistakes draw goes to the one whose complaint it is" {
  expect judged(deleted(5, [22]), deleted(20, [21, 22]), [Diagnostic { at: 20 }], 30, 2) == :second
  expect judged(deleted(5, [6, 7]), deleted(20, [7]), [Diagnostic { at: 6 }], 30, 2) == :first
}

test "a complaint that both mistakes draw still counts for one, if the other gets a new one" {
  expect verdict([19, 25], alone: (27, 27)) == :neither
}

// Token 5 of 30 is deleted, and draws `alone`. Another is inserted, and draws `said` at itself.
fn verdict_on_insertion(start: Size, alone: [Int], said: [Text]) -> Hidden? {
  inserted =
    half(Site { start, end: start, added: 1 }, [Diagnostic { at: start, message: said[0] }])
  diagnostics = alone.map(at => Diagnostic { at: if at < start { at - 1 } else { at } })
    + said.map(message => Diagnostic { at: start - 1, message })

  judged(deleted(5, alone), inserted, diagnostics, 30, 2)
}

test "a diagnostic at an inserted token is a repeat if the other mistake draws it on both sides" {
  expect verdict_on_insertion(20, [6, 19, 20], [""]) == :second
  expect verdict_on_insertion(20, [6, 18, 19], [""]) == :neither
  expect verdict_on_insertion(20, [6, 20, 21], [""]) == :neither
}

test "at the end of the input, the other has to draw it at the last two tokens" {
  expect verdict_on_insertion(30, [6, 28, 29], [""]) == :second
  expect verdict_on_insertion(30, [6, 29, 30], [""]) == :neither
}

test "another message at an inserted token is new, and so is one that's said more often" {
  said: List<Text> = each(["new"], ["", "new"], ["", ""])
  expect verdict_on_insertion(20, [6, 19, 20], said) == :neither
}

test "the end of a one-token input doesn't stand in for a second token" {
  (before, after) = (Diagnostic { at: 0 }, Diagnostic { at: 1 })
  first = half(Site { start: 0, end: 0, added: 1 }, [before])
  second = half(Site { start: 1, end: 1, added: 1 }, [after, before])
  expect judged(first, second, [0, 1, 2].map(at => Diagnostic { at }), 1, 0) == :neither
}

test "any of the diagnostics at its complaint's token will do for a mistake" {
  (one, other) = (Diagnostic { at: 30, message: "one" }, Diagnostic { at: 30, message: "other" })
  first = half(Site { start: 5, end: 6, added: 0 }, each([one, other], [other, one]))
  second = half(Site { start: 20, end: 21, added: 0 }, [Diagnostic { at: 21 }, one])
  expect judged(first, second, [Diagnostic { ..one, at: 28 }], 30, 0) == :second
}
