// Which nodes of a graph are connected, with claims that say what each answer is. A link is a pair
// of a source and a target.

import graph { Graph, UnionFind }
import ../proof/components { component, links_join, stays_on_its_side }
import ../proof/routes { is_closed, leads_back, leads_on, leads_to, link_leads, stays_within }

// A flag for each node, which is set if links lead to it from `start`.
pub fn reached_from(start: Size, node_count: Size, links: [(Int, Int)]) -> List<Bool> {
  claim result.size == node_count
  claim every node, is_reached in result { is_reached == leads_to(links, start, node) }

  network =
    Graph.from_edges(node_count, links) else panic("a graph holds at most 2^30 nodes and links")
  found = network.reachable([start])  // allow(slow-guard): it checks one item.
  var is_reached = List.filled(node_count, false)
  for at, node in found {
    invariant every earlier in 0..at { is_reached[found[earlier]] }
    invariant every other, flag in is_reached {
      if flag {
        leads_to(links, start, other) and any earlier in 0..at { found[earlier] == other }
      }
    }

    prove every earlier in 0..at {
      if network.has_edge(found[earlier], node) { leads_to(links, start, node) }
    } by {
      link_leads(links, found[earlier], node)
      leads_on(links, start, found[earlier], node)
    }

    is_reached[node] = true
  }

  prove is_closed(links, is_reached)
  prove every node, flag in is_reached {
    if leads_to(links, start, node) { flag }
  } by {
    stays_within(links, is_reached, start, node)
  }

  is_reached
}

// A flag for each node, which is set if links lead from it to `goal`.
pub fn leading_to(goal: Size, node_count: Size, links: [(Int, Int)]) -> List<Bool> {
  claim result.size == node_count
  claim every node, is_leading in result { is_leading == leads_to(links, node, goal) }

  backward = links.map(link => (link.1, link.0))
  prove every node in 0..node_count {
    leads_to(backward, goal, node) == leads_to(links, node, goal)
  } by {
    leads_back(links, backward, node, goal)
    leads_back(backward, links, goal, node)  // And the other way round.
  }

  reached_from(goal, node_count, backward)
}

// The groups that links join nodes into, whichever way they point. They're numbered in the order of
// their lowest nodes.
pub data Groups { labels: List<Size>, count: Size }

pub fn Groups.of(node_count: Size, links: [(Int, Int)]) -> Groups {
  proved require every link in links { 0 <= link.0 < node_count and 0 <= link.1 < node_count }
  claim result.labels.size == node_count and every label in result.labels { label < node_count }
  claim every link in links { result.labels[link.0] == result.labels[link.1] }
  claim joins_no_more(links, result.labels)

  var joined = UnionFind.new()
  for at, (source, target) in links {
    invariant every node: Size { joined.smallest_in_set(node) == component(links, at, node) }

    _ = joined.union(source, target)
  }

  var labels = List<Size>(), count: Size = 0
  spec var lowest_nodes: [Int] = []
  for node in 0..node_count {
    invariant labels.size == node and count == lowest_nodes.size and count <= node
    invariant every other: Size {
      joined.smallest_in_set(other) == component(links, links.size, other)
    }

    invariant every other, label in labels {
      label < count and lowest_nodes[label] == component(links, links.size, other)
    }

    invariant every other, label in labels {
      labels.get(component(links, links.size, other)) == label
    }

    lowest = joined.find(node)
    if lowest < node {
      labels.push(labels[lowest])
    } else {
      labels.push(count)
      count += 1
      spec lowest_nodes += [node]
    }
  }

  prove every at, link in links { labels[link.0] == labels[link.1] } by {
    links_join(links, links.size, at)
  }

  proof components_join_no_more(links, labels)
  Groups { labels, count }
}

// The claims above are written in these terms, which are never compiled.

// Whether nodes only share a label if the links force them to. That's so if any split of the nodes
// that no link crosses has each label all on one side.
pub spec fn joins_no_more(links: [(Int, Int)], labels: [Int]) -> Bool {
  opaque

  every side: List<Bool> {
    if every link in links { are_together(side, link.0, link.1) } {
      every first in 0..labels.size {
        every second in 0..labels.size {
          if labels[first] == labels[second] { are_together(side, first, second) }
        }
      }
    }
  }
}

pub spec fn are_together(side: [Bool], first: Int, second: Int) -> Bool {
  (side.get(first) == true) == (side.get(second) == true)
}

proof fn components_join_no_more(links: [(Int, Int)], labels: [Int]) {
  require every first in 0..labels.size {
    every second in 0..labels.size {
      if labels[first] == labels[second] {
        component(links, links.size, first) == component(links, links.size, second)
      }
    }
  }

  claim joins_no_more(links, labels)

  prove every side: List<Bool> {
    every node in 0..labels.size {
      if every link in links { are_together(side, link.0, link.1) } {
        are_together(side, node, component(links, links.size, node))
      }
    }
  } by {
    stays_on_its_side(links, links.size, node, other => side.get(other) == true)
  }
}
