// How many times one request can make each operation in its chain run.
import big { Integer }
import graph
import ./call_order
import ./catalog { Catalog, Link }
import ./operation { Name }

pub data Counts {
  reached: Set<Name>,        // the entry and all that it leads to, nearest first
  runs: Map<Name, Integer>,  // for each of those that isn't on a circle, or below one
}

// An operation runs once if it's the entry, and once for each attempt of each run of each caller.
// So attempts multiply along a path, and add across paths.
spec fn adds_up(
  catalog: Catalog,
  entry: Name,
  reached: Set<Name>,
  runs: Map<Name, Integer>,
  name: Name,
) -> Bool {
  links = calls_to(catalog, reached, name)
  (every link in links { runs.has(link.from) })
    and value_of(runs, name)
      == (if name == entry { 1 } else { 0 })
        + links.sum(link => link.call.attempts * value_of(runs, link.from))
}

spec fn calls_to(catalog: Catalog, reached: Set<Name>, name: Name) -> [Link] {
  catalog.links.filter(link => reached.has(link.from)).filter(link => link.call.to == name)
}

spec fn value_of(runs: Map<Name, Integer>, name: Name) -> Int {
  if runs.get(name) is some(count) { count.value() } else { 0 }
}

spec fn is_closed(catalog: Catalog, reached: Set<Name>) -> Bool {
  every link in catalog.links {
    if reached.has(link.from) { reached.has(link.call.to) }
  }
}

spec fn avoids_circles(catalog: Catalog, runs: Map<Name, Integer>) -> Bool {
  every route: [Link] {
    if catalog.is_circle(route) {
      every at in 0..route.size { not runs.has(route[at].call.to) }
    }
  }
}

// Each operation needs its callers' counts first, and on a circle none can be first.
pub fn count_from(catalog: Catalog, entry: Name) -> Counts {
  claim result.reached.has(entry) and is_closed(catalog, result.reached)
  claim every name, _ in result.runs { adds_up(catalog, entry, result.reached, result.runs, name) }
  claim avoids_circles(catalog, result.runs)

  reached = reached_from(catalog, entry)
  incoming = catalog.links.filter(link => reached.has(link.from)).group_by(link => link.call.to)
  var runs = Map<Name, Integer>()
  for name in reverse call_order.callees_first(catalog) {
    invariant every counted, _ in runs { adds_up(catalog, entry, reached, runs, counted) }
    invariant avoids_circles(catalog, runs)

    if runs.has(name) or not reached.has(name) { continue }

    links = incoming.get(name) else []
    if links.all(link => runs.has(link.from)) {
      spec before = runs
      prove links == calls_to(catalog, reached, name)
      runs[name] = calls_through(links, runs).add_int(if name == entry { 1 } else { 0 })
      prove every counted, _ in runs { adds_up(catalog, entry, reached, runs, counted) } by {
        sum_is_kept(calls_to(catalog, reached, counted), before, runs)
      }

      prove every route: [Link] {
        if catalog.is_circle(route) {
          every at in 0..route.size { not runs.has(route[at].call.to) }
        }
      } by {
        circle_stays_uncounted(catalog, reached, before, name, route)
      }
    }
  }

  Counts { reached, runs }
}

fn reached_from(catalog: Catalog, entry: Name) -> Set<Name> {
  claim result.has(entry) and is_closed(catalog, result)

  graph.reachable([entry], name => catalog.links_from(name).map(link => link.call.to))
}

fn calls_through(links: [Link], runs: Map<Name, Integer>) -> Integer {
  claim result.value() == links.sum(link => link.call.attempts * value_of(runs, link.from))

  var total = Integer.from_int(0)
  for link in links {
    total = total.add(runs[link.from].mul_int(link.call.attempts))
  }

  total
}

proof fn sum_is_kept(links: [Link], before: Map<Name, Integer>, after: Map<Name, Integer>) {
  require every name, _ in before { value_of(after, name) == value_of(before, name) }
  claim if every link in links { before.has(link.from) } {
    links.sum(link => link.call.attempts * value_of(after, link.from))
      == links.sum(link => link.call.attempts * value_of(before, link.from))
  }
}

// A member of a circle is called by another member, which is reached too and has no count.
proof fn circle_stays_uncounted(
  catalog: Catalog,
  reached: Set<Name>,
  runs: Map<Name, Integer>,
  name: Name,
  route: [Link],
) {
  require is_closed(catalog, reached), avoids_circles(catalog, runs), reached.has(name)
  require every link in calls_to(catalog, reached, name) { runs.has(link.from) }
  claim if catalog.is_circle(route) {
    every at in 0..route.size { route[at].call.to != name }
  }

  if catalog.is_circle(route) {
    prove every at in 0..route.size { route[at].call.to != name } by {
      last = route.size - 1
      reached_along(catalog, reached, route, at, last)
      reached_along(catalog, reached, route, 0, max(at - 1, 0))
      prove not runs.has(route[if at == 0 { last } else { at - 1 }].call.to)
      prove if route[at].call.to == name { reached.has(route[at].from) }
      prove if route[at].call.to == name { calls_to(catalog, reached, name).has(route[at]) }
    }
  }
}

proof fn reached_along(catalog: Catalog, reached: Set<Name>, route: [Link], first: Int, last: Int) {
  require is_closed(catalog, reached), catalog.is_route(route), 0 <= first <= last < route.size
  claim if reached.has(route[first].from) or reached.has(route[first].call.to) {
    reached.has(route[last].call.to)
  }

  if first < last { reached_along(catalog, reached, route, first, last - 1) }
}
