// What a union-find works out, as terms for the claims. None of this is compiled.

// The lowest node that the first `limit` links join to this one, whichever way they point.
pub spec fn component(links: [(Int, Int)], limit: Int, node: Int) -> Int {
  decreases max(limit, 0)

  if limit <= 0 or limit > links.size { return node }
  before = component(links, limit - 1, node)
  first = component(links, limit - 1, links[limit - 1].0)
  second = component(links, limit - 1, links[limit - 1].1)
  if before == first or before == second { min(first, second) } else { before }
}

// Whether the links before this one already join its ends.
pub spec fn closes_cycle(links: [(Int, Int)], at: Int) -> Bool {
  0 <= at < links.size and component(links, at, links[at].0) == component(links, at, links[at].1)
}

// If no link that joined two components changes sides, then each component is all on one side.
pub proof fn stays_on_its_side(links: [(Int, Int)], limit: Int, node: Int, side: fn(Int) -> Bool) {
  require 0 <= limit <= links.size
  require every at in 0..limit {
    closes_cycle(links, at) or side(links[at].0) == side(links[at].1)
  }

  decreases limit
  claim side(component(links, limit, node)) == side(node)

  if limit > 0 {
    stays_on_its_side(links, limit - 1, node, side)
    stays_on_its_side(links, limit - 1, links[limit - 1].0, side)
    stays_on_its_side(links, limit - 1, links[limit - 1].1, side)
  }
}

pub proof fn links_join(links: [(Int, Int)], limit: Int, at: Int) {
  require 0 <= at < limit <= links.size
  decreases limit
  claim component(links, limit, links[at].0) == component(links, limit, links[at].1)

  if at < limit - 1 { links_join(links, limit - 1, at) }
}

pub spec fn touches(link: (Int, Int), node: Int) -> Bool { link.0 == node or link.1 == node }

// How many of the first `limit` links are chosen and touch this node.
pub spec fn degree(links: [(Int, Int)], is_chosen: [Bool], limit: Int, node: Int) -> Int {
  decreases max(limit, 0)
  claim result >= 0

  if limit <= 0 or limit > links.size { return 0 }
  degree(links, is_chosen, limit - 1, node)
    + Int(is_chosen.get(limit - 1) == true and touches(links[limit - 1], node))
}

// If no chosen link closes a cycle, then walking away from a node along them ends at a leaf.
pub spec fn far_leaf(links: [(Int, Int)], is_chosen: [Bool], limit: Int, node: Int) -> Int {
  require 0 <= limit <= links.size, is_chosen.size == links.size
  require every at in 0..limit { not (is_chosen[at] and closes_cycle(links, at)) }
  decreases limit
  claim component(links, limit, result) == component(links, limit, node)
  claim if degree(links, is_chosen, limit, node) == 0 {
    result == node
  } else {
    result != node and degree(links, is_chosen, limit, result) == 1
  }

  if limit == 0 { return node }
  (first, second) = links[limit - 1]
  leaf = far_leaf(links, is_chosen, limit - 1, node)
  if not is_chosen[limit - 1] { return leaf }
  if leaf == first { return far_leaf(links, is_chosen, limit - 1, second) }
  if leaf == second { return far_leaf(links, is_chosen, limit - 1, first) }
  leaf
}
