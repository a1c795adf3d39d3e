// The proof that a tree's runs are round trips in its graph. None of this is compiled.

import ../private/flow { Flow }
import ../private/outline { Outline, root }
import ./balance { is_path, is_round_trip, source_of, target_of }
import ./control {
  after, are_links_of, before, edge_count, has_stops, inside, link_is_sound, trip_along, walks,
}
import ./routes { Route, is_route, leads_on, leads_to, link_leads }
import ./run_trips { history_walks, trip_of }
import ./runs { History }

// Whether the blocks and stops that any runs start are a round trip.
pub spec fn has_every_run(flow: Flow, outline: Outline) -> Bool {
  opaque

  every history: History {
    if history.is_of(outline.blocks[root], flow.allows_stops()) {
      is_round_trip(flow, trip_of(outline, history.runs))
    }
  }
}

pub spec fn is_live(links: [(Int, Int)], point: Int) -> Bool {
  leads_to(links, before(root), point) and leads_to(links, point, after(root))
}

// Whether each live block or stop has an edge between the junctions of its points, which
// `labels` gives.
pub spec fn is_flow_of(flow: Flow, outline: Outline, links: [(Int, Int)], labels: [Int]) -> Bool {
  are_links_of(outline, links)
    and flow.block_count == outline.nodes.size
    and flow.edges.size == edge_count(outline, has_stops(outline, links))
    and labels.size == before(flow.edges.size)
    and (every edge, slot in flow.edges {
      if is_live(links, before(edge)) {
        slot is some(ends)
          and ends.source == labels[before(edge)]
          and ends.target == labels[inside(edge)]
      } else {
        slot is none
      }
    })
    and every link in links {
      if link.0 % 3 != 0 and is_live(links, link.0) and is_live(links, link.1) {
        labels.get(link.0) == labels.get(link.1)
      }
    }
}

pub proof fn runs_are_round_trips(
  flow: Flow,
  outline: Outline,
  links: [(Int, Int)],
  labels: [Int],
) {
  require is_flow_of(flow, outline, links, labels)
  claim has_every_run(flow, outline)

  prove every history: History {
    if history.is_of(outline.blocks[root], flow.allows_stops()) {
      is_round_trip(flow, trip_of(outline, history.runs))
    }
  } by {
    history_walks(outline, links, history.runs)
    if history.runs.size > 0 {
      walk_is_round_trip(flow, outline, links, labels, trip_of(outline, history.runs))
    }
  }
}

proof fn walk_is_round_trip(
  flow: Flow,
  outline: Outline,
  links: [(Int, Int)],
  labels: [Int],
  trip: [Int],
) {
  require is_flow_of(flow, outline, links, labels), leads_to(links, before(root), after(root))
  require walks(links, before(root), trip, before(root))
  claim is_round_trip(flow, trip)

  prove every route: Route {
    if is_route(links, route.steps, before(root), before(root)) {
      is_round_trip(flow, trip_along(route.steps))
    }
  } by {
    route_is_path(flow, outline, links, labels, route.steps, before(root))
  }
}

proof fn route_is_path(
  flow: Flow,
  outline: Outline,
  links: [(Int, Int)],
  labels: [Int],
  steps: [(Int, Int)],
  from: Int,
) {
  require is_flow_of(flow, outline, links, labels), leads_to(links, before(root), after(root))
  require leads_to(links, before(root), from), is_route(links, steps, from, before(root))

  spec trip = trip_along(steps)
  claim is_live(links, from)
  claim is_path(flow, trip) and every edge in trip { source_of(flow, edge) >= 0 }
  claim if trip.size == 0 {
    labels.get(from) == labels[before(root)]
  } else {
    labels.get(from) == source_of(flow, trip[0])
      and target_of(flow, trip[trip.size - 1]) == labels[before(root)]
  }

  if steps.first() is some((_, next)) {
    link_is_sound(outline, links, (from, next))
    link_leads(links, from, next)
    leads_on(links, before(root), from, next)
    route_is_path(flow, outline, links, labels, steps[1..], next)
    prove trip == (if from % 3 == 0 { [from / 3] } else { [] }) + trip_along(steps[1..])
  }
}
