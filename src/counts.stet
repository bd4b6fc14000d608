// How many times one request can make each operation in its chain run.
import big { Integer }
import ./call_order
import ./catalog { Catalog, Link }
import ./operation { Name }
import ./reach { is_closed, is_past_circle, reaches }
import ./walks

pub data Counts {
  reached: Set<Name>,        // the entry and all that it leads to, nearest first
  runs: Map<Name, Integer>,  // for each of those that isn't on a circle, or below one
}

// An operation runs once if it's the entry, and once for each attempt of each run of each caller.
// So attempts multiply along a path, and add across paths.
spec fn adds_up(
  catalog: Catalog,
  entry: Name,
  reached: Set<Name>,
  runs: Map<Name, Integer>,
  name: Name,
) -> Bool {
  links = calls_to(catalog, reached, name)
  (every link in links { runs.has(link.from) })
    and value_of(runs, name)
      == (if name == entry { 1 } else { 0 })
        + links.sum(link => link.call.attempts * value_of(runs, link.from))
}

spec fn calls_to(catalog: Catalog, reached: Set<Name>, name: Name) -> [Link] {
  catalog.links.filter(link => reached.has(link.from)).filter(link => link.call.to == name)
}

pub spec fn value_of(runs: Map<Name, Integer>, name: Name) -> Int {
  if runs.get(name) is some(count) { count.value() } else { 0 }
}

spec fn is_bounded(catalog: Catalog, entry: Name, name: Name) -> Bool {
  reaches(catalog, entry, name) and not is_past_circle(catalog, entry, name)
}

pub spec fn are_right(catalog: Catalog, entry: Name, found: Counts) -> Bool {
  found.reached.has(entry)
    and is_closed(catalog, found.reached)
    and (every name: Name { found.reached.has(name) == reaches(catalog, entry, name) })
    and (every name, _ in catalog.operations {
      found.runs.has(name) == is_bounded(catalog, entry, name)
    })
    and every name, _ in found.runs { adds_up(catalog, entry, found.reached, found.runs, name) }
}

// Each operation needs its callers' counts first, and on a circle none can be first.
pub fn count_from(catalog: Catalog, entry: Name) -> Counts {
  claim are_right(catalog, entry, result)

  reached = walks.reached_from(catalog, [entry])
  incoming = calls_by_callee(catalog, reached)
  var runs = Map<Name, Integer>()
  order = call_order.callees_first(catalog)
  for position, name in reverse order {
    invariant every counted: Name {
      if runs.has(counted) { is_bounded(catalog, entry, counted) }
    }

    invariant every other, _ in catalog.operations {
      if is_bounded(catalog, entry, other) { order[..position].has(other) or runs.has(other) }
    }

    invariant every counted, _ in runs { adds_up(catalog, entry, reached, runs, counted) }

    if runs.has(name) or not reached.has(name) { continue }

    links = incoming.get(name) else []
    proof is_ready_if_bounded(catalog, entry, reached, runs, order, position)
    if links.all(link => runs.has(link.from)) {
      spec before = runs
      runs[name] = calls_through(links, runs).add_int(if name == entry { 1 } else { 0 })
      prove every counted, _ in runs { adds_up(catalog, entry, reached, runs, counted) } by {
        sum_is_kept(calls_to(catalog, reached, counted), before, runs)
      }
    }
  }

  Counts { reached, runs }
}

fn calls_by_callee(catalog: Catalog, reached: Set<Name>) -> Map<Name, List<Link>> {
  claim every name: Name {
    (result.get(name) else []) == calls_to(catalog, reached, name)
  }

  catalog.links.filter(link => reached.has(link.from)).group_by(link => link.call.to)
}

fn calls_through(links: [Link], runs: Map<Name, Integer>) -> Integer {
  claim result.value() == links.sum(link => link.call.attempts * value_of(runs, link.from))

  var total = Integer.from_int(0)
  for link in links {
    total = total.add(runs[link.from].mul_int(link.call.attempts))
  }

  total
}

// A caller that the entry doesn't reach has no runs, so it can be left in the sum.
pub proof fn adds_up_over_all_calls(catalog: Catalog, entry: Name, found: Counts, name: Name) {
  require are_right(catalog, entry, found), catalog.operations.has(name)
  require not is_past_circle(catalog, entry, name)

  spec arriving = catalog.links.filter(link => link.call.to == name)
  claim value_of(found.runs, name)
    == (if name == entry { 1 } else { 0 })
      + arriving.sum(link => link.call.attempts * value_of(found.runs, link.from))

  prove every link in catalog.links {
    found.reached.has(link.from) or value_of(found.runs, link.from) == 0
  }

  prove arriving.sum(link => link.call.attempts * value_of(found.runs, link.from))
    == calls_to(catalog, found.reached, name)
      .sum(link => link.call.attempts * value_of(found.runs, link.from))
  if not found.reached.has(name) { prove calls_to(catalog, found.reached, name) == [] }
}

// When an operation's turn comes, its callers all have counts, unless it's past a circle.
proof fn is_ready_if_bounded(
  catalog: Catalog,
  entry: Name,
  reached: Set<Name>,
  runs: Map<Name, Integer>,
  order: [Name],
  at: Int,
) {
  require 0 <= at < order.size, call_order.has_callees_first(catalog, order), reached.has(order[at])
  require every name: Name { reached.has(name) == reaches(catalog, entry, name) }
  require every name: Name {
    if runs.has(name) { is_bounded(catalog, entry, name) }
  }

  require every name, _ in catalog.operations {
    if is_bounded(catalog, entry, name) { order[..at + 1].has(name) or runs.has(name) }
  }

  spec name = order[at]
  spec is_ready = every link in calls_to(catalog, reached, name) { runs.has(link.from) }
  claim if is_ready { is_bounded(catalog, entry, name) }
  claim if is_bounded(catalog, entry, name) { is_ready or order[..at].has(name) }

  reach.is_past_circle_by_a_caller(catalog, entry, name)
  prove every link in catalog.links {
    if link.call.to == name and is_past_circle(catalog, entry, link.from) {
      calls_to(catalog, reached, name).has(link) and not runs.has(link.from)
    }
  } by {
    prove every member: Name {
      if reaches(catalog, entry, member) and reaches(catalog, member, link.from) {
        reaches(catalog, entry, link.from)
      }
    } by {
      reach.reaches_through(catalog, entry, member, link.from)
    }
  }

  if is_bounded(catalog, entry, name) and not order[..at].has(name) {
    prove every link in calls_to(catalog, reached, name) { runs.has(link.from) } by {
      prove catalog.links.has(link)
        and link.call.to == name
        and is_bounded(catalog, entry, link.from)
      reach.link_reaches(catalog, link)
      prove not reaches(catalog, name, link.from)
      prove every earlier in 0..at + 1 { order[earlier] != link.from }
    }
  }
}

proof fn sum_is_kept(links: [Link], before: Map<Name, Integer>, after: Map<Name, Integer>) {
  require every name, _ in before { value_of(after, name) == value_of(before, name) }
  claim if every link in links { before.has(link.from) } {
    links.sum(link => link.call.attempts * value_of(after, link.from))
      == links.sum(link => link.call.attempts * value_of(before, link.from))
  }
}
