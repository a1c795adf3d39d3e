// Routes through a graph, as terms for the claims. None of this is compiled. A link is a pair of a
// source and a target.

// A wrapper whose list can be of any size, for saying that there's some route.
pub spec data Route { steps: List<(Int, Int)> }

// Whether these steps are links that lead from one node to another.
pub spec fn is_route(links: [(Int, Int)], steps: [(Int, Int)], from: Int, to: Int) -> Bool {
  first = steps.first() else return from == to
  first.0 == from and links.has(first) and is_route(links, steps[1..], first.1, to)
}

pub spec fn leads_to(links: [(Int, Int)], from: Int, to: Int) -> Bool {
  opaque

  any route: Route { is_route(links, route.steps, from, to) }
}

pub proof fn route_leads(links: [(Int, Int)], route: Route, from: Int, to: Int) {
  require is_route(links, route.steps, from, to)
  claim leads_to(links, from, to)
}

pub proof fn routes_join(
  links: [(Int, Int)],
  first: [(Int, Int)],
  second: [(Int, Int)],
  from: Int,
  via: Int,
  to: Int,
) {
  require is_route(links, first, from, via), is_route(links, second, via, to)
  claim is_route(links, first + second, from, to)

  if first.size > 0 { routes_join(links, first[1..], second, first[0].1, via, to) }
}

pub proof fn link_leads(links: [(Int, Int)], from: Int, to: Int) {
  require links.has((from, to))
  claim leads_to(links, from, to)

  route_leads(links, Route { steps: [(from, to)] }, from, to)
}

pub proof fn leads_on(links: [(Int, Int)], from: Int, via: Int, to: Int) {
  claim if leads_to(links, from, via) and leads_to(links, via, to) { leads_to(links, from, to) }

  prove every first: Route {
    every second: Route {
      if is_route(links, first.steps, from, via) and is_route(links, second.steps, via, to) {
        leads_to(links, from, to)
      }
    }
  } by {
    routes_join(links, first.steps, second.steps, from, via, to)
  }
}

pub proof fn leads_back(links: [(Int, Int)], backward: [(Int, Int)], from: Int, to: Int) {
  require every link in links { backward.has((link.1, link.0)) }
  claim if leads_to(links, from, to) { leads_to(backward, to, from) }

  prove every route: Route {
    if is_route(links, route.steps, from, to) { leads_to(backward, to, from) }
  } by {
    route_leads_back(links, backward, route.steps, from, to)
  }
}

proof fn route_leads_back(
  links: [(Int, Int)],
  backward: [(Int, Int)],
  steps: [(Int, Int)],
  from: Int,
  to: Int,
) {
  require is_route(links, steps, from, to), every link in links { backward.has((link.1, link.0)) }
  claim leads_to(backward, to, from)

  if steps.first() is some((_, next)) {
    route_leads_back(links, backward, steps[1..], next, to)
    link_leads(backward, next, from)
    leads_on(backward, to, next, from)
  }
}

// No route leaves a set that no link leaves.
pub proof fn stays_within(links: [(Int, Int)], is_in: [Bool], from: Int, to: Int) {
  require is_in.get(from) == true, leads_to(links, from, to), is_closed(links, is_in)
  claim is_in.get(to) == true

  prove every route: Route {
    if is_route(links, route.steps, from, to) { is_in.get(to) == true }
  } by {
    route_stays_within(links, is_in, route.steps, from, to)
  }
}

proof fn route_stays_within(
  links: [(Int, Int)],
  is_in: [Bool],
  steps: [(Int, Int)],
  from: Int,
  to: Int,
) {
  require is_in.get(from) == true, is_route(links, steps, from, to), is_closed(links, is_in)
  claim is_in.get(to) == true

  if steps.size > 0 { route_stays_within(links, is_in, steps[1..], steps[0].1, to) }
}

pub spec fn is_closed(links: [(Int, Int)], is_in: [Bool]) -> Bool {
  every link in links {
    if is_in.get(link.0) == true { is_in.get(link.1) == true }
  }
}
