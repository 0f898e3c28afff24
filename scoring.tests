import ./mistakes { Mistake, site_of }
import ./tests/helpers { recovery_of }

fn site(mistake: Mistake<Char>) -> Site { site_of(mistake, 9) }
fn node(label: Str, start: Int, end: Int) -> Node { Node { label, start, end } }

// The nodes of "a=1;b=2;c", in which each character is a token.
fn original() -> List<Node> {
  [node("file", 0, 9), node("let", 0, 4), node("let", 4, 8), node("name", 8, 9)]
}

fn complaining_at(positions: [Int]) -> Parse {
  Parse { diagnostics: positions.map(at => Diagnostic { at }) }
}

test "an accepted edit isn't measured, however good its tree is" {
  expect measure(original(), site(:swap(0)), Parse { nodes: original() }) is none
}

test "the nearest diagnostic is the complaint, and the others are false errors" {
  expect measure(original(), site(:delete(2)), complaining_at([7, 4, 8])) == Recovery {
    complaint: Diagnostic { at: 5 },
    distance: 2,
    false_errors: 2,
    kept_nodes: 0,
    lost_nodes: 2,
  }
}

test "a tie goes to the earlier complaint, in whichever order they're listed" {
  parse = complaining_at(each([2, 7], [7, 2]))
  expect measure([], site(:insert(4, 'x')), parse)?.complaint == Diagnostic { at: 2 }
}

test "of two complaints at one position, the first listed is the complaint" {
  (first, second) = each(("a", "b"), ("b", "a"))
  diagnostics = [Diagnostic { at: 2, message: first }, Diagnostic { at: 2, message: second }]
  expect measure([], site(:swap(2)), Parse { diagnostics })?.complaint == diagnostics[0]
}

test "nodes that only moved, or that overlap the edit, aren't lost" {
  expect lost_nodes(original(), site(:delete(2)), [node("let", 3, 7), node("name", 7, 8)]) == []
  expect lost_nodes(original(), site(:truncate(5)), [node("let", 0, 4)]) == []
}

test "a node is lost if its label or its tokens changed" {
  broken = [node("error", 3, 7), node("name", 6, 8)]
  expect lost_nodes(original(), site(:delete(2)), broken) == original()[2..]
}

test "the nodes on both sides of a deletion can be kept" {
  nodes = [node("a", 0, 2), node("b", 3, 5)]
  expect lost_nodes(nodes, site(:delete(2)), [node("a", 0, 2), node("b", 2, 4)]) == []
}

test "a node beside an inserted token is kept, whether or not it takes that token in" {
  boundary = each(4, 5)
  broken = [node("let", 0, boundary), node("let", boundary, 9), node("name", 9, 10)]
  expect lost_nodes(original(), site(:insert(4, 'x')), broken) == []
  expect lost_nodes(original(), site(:insert(4, 'x')), []) == original()[1..]
}

test "one node can't stand for two equal ones" {
  twins = [node("group", 0, 2), node("group", 0, 2)]
  expect lost_nodes(twins, site(:delete(5)), twins[..1]) == twins[..1]
  expect lost_nodes(twins, site(:delete(5)), twins) == []
}

expect recovery_of(0, 0, 0, 0).score() == 1000
expect recovery_of(0, 0, 0, 5).score() == 666
expect recovery_of(1, 3, 3, 1).score() == 500
expect recovery_of(0, 0, 1_000_000, 1).score() == 999
