fn broken(mistake: Mistake<Char>) -> List<Char> { mistake.apply("abcd".char_list()) }

expect broken(:delete(1)) == "acd".char_list()
expect broken(:insert(0, 'x')) == "xabcd".char_list()
expect broken(:insert(4, 'x')) == "abcdx".char_list()
expect broken(:swap(2)) == "abdc".char_list()
expect broken(:truncate(1)) == "a".char_list()
expect broken(:truncate(0)).is_empty()

fn site(mistake: Mistake<Char>) -> Site { site_of(mistake, 4) }

test "a mistake has to fit its input" {
  misfits: List<Mistake<Char>> = [:delete(4), :insert(5, 'x'), :swap(3), :truncate(4)]
  expect misfits.all(mistake => not mistake.fits(4) and mistake.fits(5))
}

test "positions are mapped back past the edit" {
  expect [0, 1, 2, 3].map(at => site(:delete(1)).original_position(at)) == [0, 2, 3, 4]
  expect [0, 1, 2, 3].map(at => site(:delete(1)).original_end(at)) == [0, 1, 3, 4]
  expect [0, 1, 2, 3].map(at => site(:insert(1, 'x')).original_position(at)) == [0, 1, 1, 2]
  expect [0, 1, 2, 3].map(at => site(:swap(1)).original_position(at)) == [0, 1, 2, 3]
  expect [0, 1].map(at => site(:truncate(1)).original_position(at)) == [0, 4]
  expect [0, 1].map(at => site(:truncate(1)).original_end(at)) == [0, 1]
}

test "a distance is measured from the nearer side of the site" {
  expect [0, 1, 2, 3, 4].map(at => site(:swap(1)).distance_to(at)) == [1, 0, 0, 0, 1]
  expect [0, 1, 2, 3, 4].map(at => site(:insert(2, 'x')).distance_to(at)) == [2, 1, 0, 1, 2]
}

test "a span beside the edit doesn't overlap it, unless it's empty" {
  deleted = site(:delete(1))
  expect deleted.overlaps(1, 2) and deleted.overlaps(0, 4)
  expect not deleted.overlaps(0, 1) and not deleted.overlaps(2, 4)
  expect deleted.overlaps(1, 1) and deleted.overlaps(2, 2) and not deleted.overlaps(3, 3)

  inserted = site(:insert(2, 'x'))
  expect inserted.overlaps(1, 3) and inserted.overlaps(2, 2)
  expect not inserted.overlaps(0, 2) and not inserted.overlaps(2, 4)
}
