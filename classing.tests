import ./parses { Diagnostic }
import ./tests/helpers { recovery_of }

test "one measure makes a mistake worse, or better the other way round" {
  before = recovery_of(1, 1, 2, 2)
  after = each(recovery_of(2, 1, 2, 2), recovery_of(1, 2, 2, 2), recovery_of(1, 1, 1, 3))
  expect mistake_class(before, after) == :worse and mistake_class(after, before) == :better
}

test "a fall in one measure isn't made up for by the others" {
  after = each(recovery_of(10, 0, 9, 0), recovery_of(0, 10, 9, 0), recovery_of(0, 0, 4, 5))
  expect mistake_class(recovery_of(9, 9, 5, 4), after) == :mixed
}

test "a share is of the version's own tree" {
  expect mistake_class(recovery_of(0, 0, 1, 1), recovery_of(0, 0, 5, 5)) == :same
  expect mistake_class(recovery_of(0, 0, 1, 1), recovery_of(0, 0, 6, 5)) == :better
  expect mistake_class(recovery_of(0, 0, 9, 2), recovery_of(0, 0, 1, 1)) == :worse
}

test "a share was whole if no node was at stake" {
  expect mistake_class(recovery_of(0, 0, 0, 0), recovery_of(0, 0, 0, 0)) == :same
  expect mistake_class(recovery_of(0, 0, 0, 0), recovery_of(0, 0, 7, 0)) == :same
  expect mistake_class(recovery_of(0, 0, 0, 0), recovery_of(0, 0, 7, 1)) == :worse
}

test "a share has fallen if no node is at stake any more, whatever it was" {
  before = each(recovery_of(1, 0, 0, 1), recovery_of(1, 0, 3, 4), recovery_of(1, 0, 7, 0))
  expect mistake_class(before, recovery_of(1, 0, 0, 0)) == :worse
  expect mistake_class(before, recovery_of(0, 0, 0, 0)) == :mixed
}

test "a share isn't rounded, however many nodes there are" {
  most: Size = 1 << 56
  expect mistake_class(recovery_of(0, 0, most, most), recovery_of(0, 0, most - 1, most)) == :worse
}

test "a complaint's message and side aren't measures" {
  before = recovery_of(1, 0, 1, 0)
  after = Recovery { ..before, complaint: Diagnostic { at: 3, message: "new" } }
  expect mistake_class(before, after) == :same
}

expect mistake_class(recovery_of(9, 9, 0, 9), none) == :newly_accepted
expect mistake_class(none, recovery_of(0, 0, 1, 0)) == :newly_rejected
expect mistake_class(none, none) == :same

test "a pair is classed by which mistakes are newly hidden, and which newly seen" {
  outcomes = Hidden.all.map(hidden => PairOutcome.hidden(hidden)) + [:accepted]
  classes = outcomes.map(before => {
    outcomes.map(after => pair_class(before, after).words).join(", ")
  })

  // The rows and the columns are neither, first, second, both and accepted.
  expect classes == [
    "same, worse, worse, worse, newly accepted",
    "better, same, mixed, worse, newly accepted",
    "better, mixed, same, worse, newly accepted",
    "better, better, better, same, newly accepted",
    "newly rejected, newly rejected, newly rejected, newly rejected, same",
  ]

  expect outcomes.all(before => pair_class(before, :unpaired) == :unpaired)
}

expect Class.all.filter(class => class.passes) == [:same, :better]
