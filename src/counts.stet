// How many times one request can make each operation in its chain run.
import big { Integer }
import graph
import ./catalog { Catalog, Link }
import ./operation { Name }

pub data Counts {
  reached: Set<Name>,        // the entry and all that it leads to, nearest first
  runs: Map<Name, Integer>,  // for each of those that isn't on a circle, or below one
}

// Each operation needs its callers' counts first, and on a circle none can be first.
pub fn count_from(catalog: Catalog, entry: Name) -> Counts {
  reached = graph.reachable([entry], name => catalog.links_from(name).map(link => link.call.to))
  incoming = catalog.links.filter(link => reached.has(link.from)).group_by(link => link.call.to)
  var runs = Map<Name, Integer>()
  for name in reverse catalog.callees_first() {
    links = incoming.get(name) else []
    if reached.has(name) and links.all(link => runs.has(link.from)) {
      runs[name] = calls_through(links, runs).add_int(if name == entry { 1 } else { 0 })
    }
  }

  Counts { reached, runs }
}

fn calls_through(links: [Link], runs: Map<Name, Integer>) -> Integer {
  var total = Integer.from_int(0)
  for link in links {
    total = total.add(runs[link.from].mul_int(link.call.attempts))
  }

  total
}
