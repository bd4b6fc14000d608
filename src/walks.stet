// Follows the calls, forward to callees or back to callers.
import graph
import ./catalog { Catalog, Link }
import ./operation { Name }
import ./reach { is_closed, is_reached, reaches }

// The starts and all that they lead to, nearest first.
pub fn reached_from(catalog: Catalog, starts: [Name]) -> Set<Name> {
  claim is_closed(catalog, result) and every start in starts { result.has(start) }
  claim every name: Name { result.has(name) == is_reached(catalog, starts, name) }

  reached = graph.reachable(starts, name => catalog.links_from(name).map(link => link.call.to))
  prove every link in catalog.links {
    if reached.has(link.from) { reached.has(link.call.to) }
  } by {
    prove catalog.links_from(link.from).has(link)
  }

  prove every name in reached.keys() { is_reached(catalog, starts, name) } by {
    reach.every_link_reaches(catalog)
    reach.all_are_reached(catalog, starts, reached.keys(), reached.size)
  }

  prove every start in starts {
    every name: Name {
      if reaches(catalog, start, name) { reached.has(name) }
    }
  } by {
    reach.crosses_edge(catalog, reached, start, name)
  }

  reached
}

// The target and all that leads to it.
pub fn leading_to(catalog: Catalog, target: Name) -> Set<Name> {
  incoming = Incoming.of(catalog)
  graph.reachable([target], name => incoming.links_to(name).map(link => link.from))
}

// A catalog's calls, by their callee. A Catalog doesn't keep this, since many requests never need
// it.
pub type Incoming { pub readonly catalog: read Catalog, by_callee: Map<Name, List<Link>> }
  claim every callee: Name {
    (@by_callee.get(callee) else []) == @catalog.links.filter(link => link.call.to == callee)
  }

pub fn Incoming.of(catalog: Catalog) -> Incoming {
  claim identical(result.catalog, catalog)

  Incoming { catalog, by_callee: catalog.links.group_by(link => link.call.to) }
}

pub fn Incoming.links_to(self, callee: Name) -> [Link] {
  claim result == @catalog.links.filter(link => link.call.to == callee)

  @by_callee.get(callee) else []
}
