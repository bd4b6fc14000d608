// The most times that one request, to any operation, can make a given one run. Counting each chain
// in turn would take a pass for every entry, so this counts back from the target in one.
part most_runs_agree

import big { Integer }
import ./call_order
import ./catalog { Catalog, Link }
import ./circles
import ./counts { Counts, value_of }
import ./operation { Name }
import ./reach { is_on_circle, reaches }
import ./walks

spec fn is_below_circle(catalog: Catalog, name: Name) -> Bool {
  any member: Name {
    is_on_circle(catalog, member) and reaches(catalog, member, name)
  }
}

// Whether this is the largest `runs` that the target has in any chain. None is unbounded.
pub spec fn is_most(catalog: Catalog, target: Name, figure: Integer?) -> Bool {
  opaque
  if figure is some(most) {
    no_chain_has_more(catalog, target, most.value()) and any entry: Name {
      catalog.operations.has(entry) and has_runs(catalog, entry, target, most.value())
    }
  } else {
    any entry: Name {
      catalog.operations.has(entry) and has_unbounded_runs(catalog, entry, target)
    }
  }
}

spec fn no_chain_has_more(catalog: Catalog, target: Name, most: Int) -> Bool {
  every entry, _ in catalog.operations {
    every chain: Counts {
      if counts.are_right(catalog, entry, chain) and chain.reached.has(target) {
        chain.runs.has(target) and value_of(chain.runs, target) <= most
      }
    }
  }
}

spec fn has_runs(catalog: Catalog, entry: Name, target: Name, runs: Int) -> Bool {
  every chain: Counts {
    if counts.are_right(catalog, entry, chain) { value_of(chain.runs, target) == runs }
  }
}

spec fn has_unbounded_runs(catalog: Catalog, entry: Name, target: Name) -> Bool {
  every chain: Counts {
    if counts.are_right(catalog, entry, chain) {
      chain.reached.has(target) and not chain.runs.has(target)
    }
  }
}

// A target that's on a circle, or below one, has no entry.
pub fn of_each(catalog: Catalog, targets: [Name]) -> Map<Name, Integer> {
  claim every target in targets {
    if catalog.operations.has(target) { is_most(catalog, target, result.get(target)) }
  }

  var most = Map<Name, Integer>()
  if targets.is_empty() { return most }

  order = call_order.callees_first(catalog)
  unbounded = below_circles(catalog)
  for target in targets {
    invariant every name, _ in most { not unbounded.has(name) }

    if unbounded.has(target) {
      proof circle_is_unbounded(catalog, target)
      continue
    }

    runs = runs_by_entry(catalog, order, target)
    count = largest(runs)
    proof largest_is_most(catalog, target, runs, count)
    most[target] = count
  }

  most
}

// Of the operations that nothing calls, the first by name whose chain has the target's most runs.
// No circle may lead to the target.
pub fn busiest_entry(catalog: Catalog, target: Name) -> Name {
  runs = runs_by_entry(catalog, call_order.callees_first(catalog), target)
  most = largest(runs)
  called = Set.of(catalog.links.map(link => link.call.to))
  runs.keys().filter(entry => not called.has(entry) and runs[entry] == most).min()
    else panic("a caller's chain has at least the runs that its callee's has")
}

fn below_circles(catalog: Catalog) -> Set<Name> {
  claim every name: Name { result.has(name) == is_below_circle(catalog, name) }

  walks.reached_from(catalog, circles.all_members(catalog))
}

// The target's runs in the chain of each operation that leads to it. No circle may lead to it.
fn runs_by_entry(catalog: Catalog, order: [Name], target: Name) -> Map<Name, Integer> {
  proved require call_order.has_callees_first(catalog, order)
  proved require every name: Name { order.has(name) == catalog.operations.has(name) }
  claim is_below_circle(catalog, target) or counts_back(catalog, target, result)

  var runs = Map<Name, Integer>()
  for at, entry in order {
    invariant is_below_circle(catalog, target) or has_counted(catalog, order[..at], target, runs)

    spec before = runs
    total =
      runs_through(catalog.links_from(entry), runs).add_int(if entry == target { 1 } else { 0 })
    if not total.is_zero() { runs[entry] = total }
    prove if not is_below_circle(catalog, target) {
      has_counted(catalog, order[..at + 1], target, runs)
    } by {
      one_more_is_counted(catalog, order, at, target, before, runs)
    }
  }

  runs
}

fn runs_through(links: [Link], runs: Map<Name, Integer>) -> Integer {
  claim result.value() == links.sum(link => link.call.attempts * value_of(runs, link.call.to))

  var total = Integer.from_int(0)
  for link in links {
    if runs.get(link.call.to) is some(each) { total = total.add(each.mul_int(link.call.attempts)) }
  }

  total
}

fn largest(runs: Map<Name, Integer>) -> Integer {
  claim every name: Name { value_of(runs, name) <= result.value() }
  claim result.value() == 0 or any name, _ in runs { value_of(runs, name) == result.value() }

  var most = Integer.from_int(0)
  for _, count in runs {
    if count.compare(most) > 0 { most = count }
  }

  most
}

// ## Why the counts add up

// A request runs the target once if it's to the target, and again for each attempt of each call.
spec fn adds_up(catalog: Catalog, target: Name, runs: Map<Name, Integer>, name: Name) -> Bool {
  value_of(runs, name) == total_for(catalog, target, runs, name)
}

spec fn total_for(catalog: Catalog, target: Name, runs: Map<Name, Integer>, name: Name) -> Int {
  (if name == target { 1 } else { 0 }) + catalog.links
    .filter(link => link.from == name)
    .sum(link => link.call.attempts * value_of(runs, link.call.to))
}

spec fn has_counted(
  catalog: Catalog,
  done: [Name],
  target: Name,
  runs: Map<Name, Integer>,
) -> Bool {
  (every name in done { adds_up(catalog, target, runs, name) }) and every name: Name {
    if runs.has(name) {
      done.has(name) and reaches(catalog, name, target) and value_of(runs, name) > 0
    }
  }
}

spec fn counts_back(catalog: Catalog, target: Name, runs: Map<Name, Integer>) -> Bool {
  has_counted(catalog, catalog.operations.keys(), target, runs)
}

// A new count disturbs no earlier one, since only a circle puts a caller ahead of its callee.
proof fn one_more_is_counted(
  catalog: Catalog,
  order: [Name],
  at: Int,
  target: Name,
  before: Map<Name, Integer>,
  after: Map<Name, Integer>,
) {
  require 0 <= at < order.size, call_order.has_callees_first(catalog, order)
  require not is_below_circle(catalog, target), has_counted(catalog, order[..at], target, before)
  require every name: Name { name == order[at] or after.get(name) == before.get(name) }
  require if total_for(catalog, target, before, order[at]) == 0 {
    after.get(order[at]) == before.get(order[at])
  } else {
    value_of(after, order[at]) == total_for(catalog, target, before, order[at])
  }

  claim has_counted(catalog, order[..at + 1], target, after)

  spec entry = order[at]
  spec total = total_for(catalog, target, before, entry)
  total_leads_to_target(catalog, order[..at], target, before, entry)
  prove value_of(after, entry) == total
  prove every name: Name {
    name == entry or value_of(after, name) == value_of(before, name)
  }

  prove every done in 0..at + 1 { adds_up(catalog, target, after, order[done]) } by {
    spec links = catalog.links.filter(link => link.from == order[done])
    prove every link in links {
      value_of(after, link.call.to) == value_of(before, link.call.to)
    } by {
      reach.link_reaches(catalog, link)
      reach.reaches_through(catalog, link.from, entry, target)
      prove order[..done].has(link.call.to) or is_on_circle(catalog, link.from)
    }

    sum_same(
      links,
      link => link.call.attempts * value_of(after, link.call.to),
      link => link.call.attempts * value_of(before, link.call.to),
    )
  }
}

proof fn total_leads_to_target(
  catalog: Catalog,
  done: [Name],
  target: Name,
  runs: Map<Name, Integer>,
  name: Name,
) {
  require has_counted(catalog, done, target, runs)
  claim total_for(catalog, target, runs, name) >= 0
  claim total_for(catalog, target, runs, name) == 0 or reaches(catalog, name, target)

  reach.reaches_itself(catalog, name)
  spec links = catalog.links.filter(link => link.from == name)
  if not reaches(catalog, name, target) {
    prove every link in links { link.call.attempts * value_of(runs, link.call.to) == 0 } by {
      reach.link_reaches(catalog, link)
      reach.reaches_through(catalog, name, link.call.to, target)
    }
  }
}
