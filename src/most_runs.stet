// The most times that one request, to any operation, can make a given one run. Counting each chain
// in turn would take a pass for every entry, so this counts back from the target in one.
import big { Integer }
import graph
import ./call_order
import ./catalog { Catalog, Link }
import ./circles
import ./operation { Name }

// A target that's on a circle, or below one, has no entry.
pub fn of_each(catalog: Catalog, targets: [Name]) -> Map<Name, Integer> {
  var most = Map<Name, Integer>()
  if targets.is_empty() { return most }

  order = call_order.callees_first(catalog)
  unbounded = below_circles(catalog)
  for target in targets {
    if not unbounded.has(target) {
      most[target] = largest(runs_by_entry(catalog, order, target))
    }
  }

  most
}

// Of the operations that nothing calls, the first by name whose chain has the target's most runs.
// No circle may lead to the target.
pub fn busiest_entry(catalog: Catalog, target: Name) -> Name {
  runs = runs_by_entry(catalog, call_order.callees_first(catalog), target)
  most = largest(runs)
  called = Set.of(catalog.links.map(link => link.call.to))
  runs.keys().filter(entry => not called.has(entry) and runs[entry] == most).min()
    else panic("a caller's chain has at least the runs that its callee's has")
}

fn below_circles(catalog: Catalog) -> Set<Name> {
  graph.reachable(
    circles.all_members(catalog),
    name => catalog.links_from(name).map(link => link.call.to),
  )
}

// The target's runs in the chain of each operation that leads to it. No circle may lead to it.
fn runs_by_entry(catalog: Catalog, order: [Name], target: Name) -> Map<Name, Integer> {
  var runs = Map<Name, Integer>()
  for entry in order {
    total =
      runs_through(catalog.links_from(entry), runs).add_int(if entry == target { 1 } else { 0 })
    if not total.is_zero() { runs[entry] = total }
  }

  runs
}

fn runs_through(links: [Link], runs: Map<Name, Integer>) -> Integer {
  var total = Integer.from_int(0)
  for link in links {
    if runs.get(link.call.to) is some(each) { total = total.add(each.mul_int(link.call.attempts)) }
  }

  total
}

fn largest(runs: Map<Name, Integer>) -> Integer {
  var most = Integer.from_int(0)
  for _, count in runs {
    if count.compare(most) > 0 { most = count }
  }

  most
}
