// Which nodes overlap a mistake, which are kept and which are lost.
import ../mistakes { Mistake, site_of }
import ../parses { Node }
import ../scoring { lost_nodes }

// A span overlaps a mistake if it holds a token that was touched, or both neighbors of a new one.
pub proof fn overlap_is_by_tokens(mistake: Mistake<Int>, input_size: Size, start: Size, end: Size) {
  require mistake.fits(input_size), start < end <= input_size

  claim site_of(mistake, input_size).overlaps(start, end) == match mistake {
    :delete(at) => start <= at < end
    :insert(at, _) => start <= at - 1 and at < end
    :swap(at) => start <= at < end or start <= at + 1 < end
    :truncate(at) => end - 1 >= at
  }
}

// An empty span has no tokens, so it overlaps a mistake that touches either of its neighbors.
pub proof fn empty_overlap_is_by_neighbors(mistake: Mistake<Int>, input_size: Size, place: Size) {
  require mistake.fits(input_size), place <= input_size

  claim site_of(mistake, input_size).overlaps(place, place) == match mistake {
    :delete(at) => at == place or at == place - 1
    :insert(at, _) => at == place
    :swap(at) => at <= place <= at + 2
    :truncate(at) => at <= place
  }
}

// How far a mistake moves a node that it doesn't overlap.
spec fn shift_of(node: Node, mistake: Mistake<Int>) -> Int {
  match mistake {
    :delete(at) if at < node.start => -1
    :insert(at, _) if at <= node.start => 1
    else => 0
  }
}

spec fn is_moved_copy(other: Node, node: Node, mistake: Mistake<Int>) -> Bool {
  other.label == node.label
    and other.start == node.start + shift_of(node, mistake)
    and other.end == node.end + shift_of(node, mistake)
}

// That shift is the right one, since it takes a node to where its tokens have gone.
pub proof fn nodes_move_with_their_tokens(tokens: [Int], mistake: Mistake<Int>, node: Node) {
  require mistake.fits(tokens.size), 0 <= node.start <= node.end <= tokens.size
  require not site_of(mistake, tokens.size).overlaps(node.start, node.end)

  spec shift = shift_of(node, mistake)

  claim mistake.apply(tokens)[node.start + shift..node.end + shift] == tokens[node.start..node.end]
}

// A node that only moved is kept, whatever else is in either parse. Equal nodes need a copy each.
pub proof fn moved_node_is_kept(
  original: [Node],
  mistake: Mistake<Int>,
  input_size: Size,
  broken: [Node],
  node: Node,
) {
  require mistake.fits(input_size), 0 <= node.start <= node.end <= input_size
  require every each in broken { 0 <= each.start <= each.end <= input_size + 1 }
  require broken.count(each => is_moved_copy(each, node, mistake))
    >= original.count(each => each == node)

  claim not lost_nodes(original, site_of(mistake, input_size), broken).has(node)
}

// Whether a node is the moved copy of one beside an insertion, but for holding the new token too.
spec fn takes_insertion_in(other: Node, node: Node, mistake: Mistake<Int>) -> Bool {
  mistake is :insert(at, _)
    and (node.start == at or node.end == at)
    and other.label == node.label
    and other.start == node.start
    and other.end == node.end + 1
}

// Nothing else keeps a node. It's lost if its label or its tokens changed.
pub proof fn changed_node_is_lost(
  original: [Node],
  mistake: Mistake<Int>,
  input_size: Size,
  broken: [Node],
  node: Node,
) {
  require mistake.fits(input_size), 0 <= node.start <= node.end <= input_size
  require original.has(node), not site_of(mistake, input_size).overlaps(node.start, node.end)
  require every each in broken { 0 <= each.start <= each.end <= input_size + 1 }
  require every each in broken {
    not is_moved_copy(each, node, mistake) and not takes_insertion_in(each, node, mistake)
  }

  claim lost_nodes(original, site_of(mistake, input_size), broken).has(node)
}
