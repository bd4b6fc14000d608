// Follows the duplicate key along every route, to find one that could charge a customer twice.
import graph
import ./catalog { Catalog, Link }
import ./operation { Call, KeyUse, Name }

// ## The rule

// Whether the call at this position sends a key that's the same on each attempt. Whoever calls the
// route's first operation is taken to send one.
spec fn sends_key(route: [Link], at: Int) -> Bool {
  if not 0 <= at < route.size { return true }
  match route[at].call.key {
    :new => true
    :drop => false
    :forward => sends_key(route, at - 1)
  }
}

// Whether one of the first `count` calls is retried, and its key doesn't survive the rest of them.
spec fn retry_loses_key(route: [Link], count: Int) -> Bool {
  0 <= count <= route.size and any at in 0..count {
    route[at].call.attempts > 1
      and not (sends_key(route, at)
        and every later in at + 1..count { route[later].call.key == :forward })
  }
}

// A route may begin at any operation, and go round a circle any number of times.
pub spec fn could_charge_twice(catalog: Catalog, route: [Link]) -> Bool {
  route.size > 0
    and catalog.is_route(route)
    and catalog.moves_money(route[route.size - 1].call.to)
    and retry_loses_key(route, route.size)
}

// ## The search
// There may be endlessly many routes, but all that matters about one is what it brings to the
// operation at its end. So the search visits each operation at most four times.

type Arrival =
  | keyed       // a request with a key
  | keyless     // a request without one
  | repeated    // copies of a request, which all have the same key
  | duplicated  // copies that can't be recognized

table next_arrival(arrival: Arrival, key: KeyUse, is_retried: Bool) -> Arrival {
  :duplicated | _        | _     => :duplicated
  :repeated   | :forward | _     => :repeated
  :repeated   | _        | _     => :duplicated
  _           | :drop    | false => :keyless
  _           | :drop    | true  => :duplicated
  :keyless    | :forward | false => :keyless
  :keyless    | :forward | true  => :duplicated
  _           | _        | false => :keyed
  _           | _        | true  => :repeated
}

data Visit { name: Name, arrival: Arrival }

fn Visit.through(self, call: Call) -> Visit {
  Visit { name: call.to, arrival: next_arrival(@arrival, call.key, call.attempts > 1) }
}

// Returns a shortest route that could charge twice, if there is one.
pub fn unsafe_route(catalog: Catalog) -> List<Link>? {
  visits = visit_all(catalog).keys()
  end = try visits.first_where(
    visit => visit.arrival == :duplicated and catalog.moves_money(visit.name)
  )
  route_to(catalog, visits, end)
}

// The visits are in order of their distance from a start.
fn visit_all(catalog: Catalog) -> Set<Visit> {
  starts = catalog.operations.keys().map(name => Visit { name, arrival: :keyed })
  graph.reachable(
    starts,
    visit => catalog.links_from(visit.name).map(link => visit.through(link.call)),
  )
}

// Walks back from `end`, each time to the earliest visit that leads to it.
fn route_to(catalog: Catalog, visits: [Visit], end: Visit) -> List<Link> {
  var first_way_to = Map<Visit, (Visit, Link)>()
  for visit in visits {
    for link in catalog.links_from(visit.name) {
      _ = first_way_to.get_or_insert_by(visit.through(link.call), () => (visit, link))
    }
  }

  var route = List<Link>(), at = end
  while at.arrival != :keyed {
    (before, link) = first_way_to.get(at) else panic("only a start has no way to it")
    route.insert(0, link)
    at = before
  }

  route
}
