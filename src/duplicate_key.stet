// Follows the duplicate key along every route, to find one that could charge a customer twice.
part going_round

import graph
import ./catalog { Catalog, Link }
import ./circles
import ./operation { Call, KeyUse, Name }
import ./reach { Route, is_on_circle, joins, leads_to_money, reaches }

// ## The rule

// Whether the call at this position sends a key that's the same on each attempt. Whoever calls the
// route's first operation is taken to send one.
spec fn sends_key(route: [Link], at: Int) -> Bool {
  if not 0 <= at < route.size { return true }
  match route[at].call.key {
    :new => true
    :drop => false
    :forward => sends_key(route, at - 1)
  }
}

// Whether one of the first `count` calls is retried, and its key doesn't survive the rest of them.
spec fn retry_loses_key(route: [Link], count: Int) -> Bool {
  0 <= count <= route.size and any at in 0..count {
    route[at].call.attempts > 1
      and not (sends_key(route, at)
        and every later in at + 1..count { route[later].call.key == :forward })
  }
}

// A route may begin at any operation, and go round a circle any number of times.
pub spec fn could_charge_twice(catalog: Catalog, route: [Link]) -> Bool {
  route.size > 0
    and catalog.is_route(route)
    and catalog.moves_money(route[route.size - 1].call.to)
    and retry_loses_key(route, route.size)
}

spec fn retries_are_safe(catalog: Catalog) -> Bool {
  every route: [Link] { not could_charge_twice(catalog, route) }
}

pub type Cause = retry | circle
pub data CouldChargeTwice { cause: Cause, route: List<Link> }

pub spec fn CouldChargeTwice.is_true_of(self, catalog: Catalog) -> Bool {
  match @cause {
    :retry => could_charge_twice(catalog, @route)
    :circle => retries_are_safe(catalog) and shows_unsafe_circle(catalog, @route)
  }
}

// ## The search
// There may be endlessly many routes, but all that matters about one is what it brings to the
// operation at its end. So the search visits each operation at most four times.

type Arrival =
  | keyed       // a request with a key
  | keyless     // a request without one
  | repeated    // copies of a request, which all have the same key
  | duplicated  // copies that can't be recognized

table next_arrival(arrival: Arrival, key: KeyUse, is_retried: Bool) -> Arrival {
  :duplicated | _        | _     => :duplicated
  :repeated   | :forward | _     => :repeated
  :repeated   | _        | _     => :duplicated
  _           | :drop    | false => :keyless
  _           | :drop    | true  => :duplicated
  :keyless    | :forward | false => :keyless
  :keyless    | :forward | true  => :duplicated
  _           | _        | false => :keyed
  _           | _        | true  => :repeated
}

data Visit { name: Name, arrival: Arrival }

fn Visit.through(self, call: Call) -> Visit {
  Visit { name: call.to, arrival: next_arrival(@arrival, call.key, call.attempts > 1) }
}

// Returns a route that could charge twice, if there is one. For a retry, it's a shortest one.
pub fn unsafe_route(catalog: Catalog) -> CouldChargeTwice? {
  claim if result is none {
    retries_are_safe(catalog) and every name: Name { not is_on_unsafe_circle(catalog, name) }
  }

  claim if result is some(found) { found.is_true_of(catalog) }

  from_outside =
    search(catalog, catalog.operations.keys().map(name => Visit { name, arrival: :keyed }))
  if from_outside.double_charge(catalog) is some(end) {
    (_, route) = from_outside.route_to(catalog, end)
    proof arrival_follows_rule(route, route.size)
    return CouldChargeTwice { cause: :retry, route }
  }

  prove every route: [Link] { not could_charge_twice(catalog, route) } by {
    unsafe_end_is_visited(catalog, from_outside.visited, route)
  }

  CouldChargeTwice { cause: :circle, route: try route_round_unsafe_circle(catalog, from_outside) }
}

// The visits are in order of their distance from a start.
data Search { starts: Set<Visit>, visited: Set<Visit> }

fn search(catalog: Catalog, starts: [Visit]) -> Search {
  claim every visit in result.starts { starts.has(visit) }
  claim every start in starts { result.visited.has(start) }
  claim is_closed(catalog, result.visited)

  visited = graph.reachable(
    starts,
    visit => catalog.links_from(visit.name).map(link => visit.through(link.call)),
  )

  Search { starts: Set.of(starts), visited }
}

fn Search.double_charge(self, catalog: Catalog) -> Visit? {
  claim if result is some(end) {
    end.arrival == :duplicated and catalog.moves_money(end.name)
  } else {
    charges_once(catalog, @visited)
  }

  @visited.keys()
    .first_where(visit => visit.arrival == :duplicated and catalog.moves_money(visit.name))
}

// For each visit that a call leads to, the earliest visit that makes one, and that call.
fn first_ways(catalog: Catalog, visits: [Visit]) -> Map<Visit, (Visit, Link)> {
  claim every visit, way in result { is_way(catalog, way.0, way.1, visit) }

  var ways = Map<Visit, (Visit, Link)>()
  for visit in visits {
    for link in catalog.links_from(visit.name) {
      next = visit.through(link.call)
      if not ways.has(next) { ways[next] = (visit, link) }
    }
  }

  ways
}

// Returns the start that's nearest to a visit, and a shortest route from there.
fn Search.route_to(self, catalog: Catalog, end: Visit) -> (Visit, List<Link>) {
  claim @starts.has(result.0) and leads(catalog, result.0, result.1, end)

  ways = first_ways(catalog, @visited.keys())
  var route = List<Link>(), at = end
  while not @starts.has(at) {
    // The route grows backward, and always takes `at` to the end.
    invariant leads(catalog, at, route, end)

    (before, link) = ways.get(at) else panic("only a start has no way to it")
    proof arrival_with_first(before.arrival, link, route, route.size)
    route = [link] + route
    at = before
  }

  (at, route)
}

// ## Why the search follows the rule

// What the route's first `count` calls bring to the operation that they end at.
spec fn arrival_after(start: Arrival, route: [Link], count: Int) -> Arrival {
  if not 0 < count <= route.size { return start }
  call = route[count - 1].call
  next_arrival(arrival_after(start, route, count - 1), call.key, call.attempts > 1)
}

proof fn arrival_follows_rule(route: [Link], count: Int) {
  require 0 <= count <= route.size

  spec arrival = arrival_after(:keyed, route, count)
  claim (arrival == :duplicated) == retry_loses_key(route, count)
  claim if arrival != :duplicated {
    (arrival == :repeated) == any at in 0..count { route[at].call.attempts > 1 }
  }

  claim if arrival != :duplicated { (arrival == :keyless) == not sends_key(route, count - 1) }

  if count > 0 { arrival_follows_rule(route, count - 1) }
}

spec fn is_closed(catalog: Catalog, visited: Set<Visit>) -> Bool {
  every visit in visited {
    every link in catalog.links {
      if link.from == visit.name { visited.has(visit.through(link.call)) }
    }
  }
}

spec fn is_complete(catalog: Catalog, visited: Set<Visit>) -> Bool {
  (every name, _ in catalog.operations { visited.has(Visit { name, arrival: :keyed }) })
    and is_closed(catalog, visited)
}

spec fn charges_once(catalog: Catalog, visited: Set<Visit>) -> Bool {
  every visit in visited {
    not (visit.arrival == :duplicated and catalog.moves_money(visit.name))
  }
}

proof fn route_is_visited(catalog: Catalog, visited: Set<Visit>, route: [Link], count: Int) {
  require is_complete(catalog, visited), catalog.is_route(route), 0 < count <= route.size
  claim visited.has(Visit {
    name: route[count - 1].call.to,
    arrival: arrival_after(:keyed, route, count),
  })

  if count > 1 { route_is_visited(catalog, visited, route, count - 1) }
}

proof fn unsafe_end_is_visited(catalog: Catalog, visited: Set<Visit>, route: [Link]) {
  require is_complete(catalog, visited)
  claim if could_charge_twice(catalog, route) {
    visited.has(Visit { name: route[route.size - 1].call.to, arrival: :duplicated })
  }

  if could_charge_twice(catalog, route) {
    route_is_visited(catalog, visited, route, route.size)
    arrival_follows_rule(route, route.size)
  }
}

spec fn is_way(catalog: Catalog, from: Visit, link: Link, to: Visit) -> Bool {
  catalog.links.has(link) and link.from == from.name and from.through(link.call) == to
}

spec fn leads(catalog: Catalog, from: Visit, route: [Link], to: Visit) -> Bool {
  catalog.is_route(route)
    and arrival_after(from.arrival, route, route.size) == to.arrival
    and if route.size == 0 {
      from.name == to.name
    } else {
      route[0].from == from.name and route[route.size - 1].call.to == to.name
    }
}

proof fn arrival_with_first(start: Arrival, first: Link, rest: [Link], count: Int) {
  require 0 <= count <= rest.size
  claim arrival_after(start, [first] + rest, count + 1)
    == arrival_after(next_arrival(start, first.call.key, first.call.attempts > 1), rest, count)

  if count > 0 { arrival_with_first(start, first, rest, count - 1) }
}
