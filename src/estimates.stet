// How long each operation can take, and how many calls it can set off, through its whole chain.
part estimates_cover_runs

import big { Integer }
import ./call_order
import ./catalog { Catalog, Link }
import ./operation { Call, Name, Operation, Step }
import ./reach { leads_to_circle }

// The figures are for one run of an operation. Some grow exponentially with the depth of its chain.
pub data Estimate {
  total_calls: Integer,    // if every attempt is used, at every level
  no_failure_ms: Integer,  // to answer, if nothing fails and no caller gives up
  worst_wait_ms: Integer,  // to answer, if every attempt runs to its timeout
  worst_busy_ms: Integer,  // until its whole chain is idle, since giving up doesn't stop a callee
}

spec fn is_exact(catalog: Catalog, known: Map<Name, Estimate>, name: Name) -> Bool {
  links = catalog.links.filter(link => link.from == name)
  (every link in links { known.has(link.call.to) })
    and total_of(known, name) >= 0
    and total_of(known, name) == links.sum(link => calls_by(link, known))
}

// Each attempt is a call, and sets off all of the callee's.
spec fn calls_by(link: Link, known: Map<Name, Estimate>) -> Int {
  link.call.attempts * (1 + total_of(known, link.call.to))
}

spec fn total_of(known: Map<Name, Estimate>, name: Name) -> Int {
  if known.get(name) is some(found) { found.total_calls.value() } else { 0 }
}

spec fn has_worst_wait(catalog: Catalog, name: Name, found: Estimate) -> Bool {
  catalog.operations.get(name) is some(declared)
    and found.worst_wait_ms.value()
      == declared.work_ms + declared.steps.sum(step => slowest_of(step))
}

// A call can wait out each attempt's timeout, with a pause between one attempt and the next.
spec fn slowest_of(calls: [Call]) -> Int {
  claim result >= 0

  last = calls.last() else return 0
  wait = last.attempts * last.timeout_ms + (last.attempts - 1) * last.backoff_ms
  max(wait, slowest_of(calls[..calls.size - 1]))
}

// With no failures, a step takes as long as its slowest callee does.
spec fn no_failure_time(declared: Operation, known: Map<Name, Estimate>) -> Int {
  declared.work_ms + declared.steps.sum(step => slowest_answer(step, known))
}

spec fn slowest_answer(calls: [Call], known: Map<Name, Estimate>) -> Int {
  last = calls.last() else return 0
  max(no_failure_of(known, last.to), slowest_answer(calls[..calls.size - 1], known))
}

pub spec fn no_failure_of(known: Map<Name, Estimate>, name: Name) -> Int {
  if known.get(name) is some(found) { found.no_failure_ms.value() } else { 0 }
}

// A chain is busy until its operation has answered, and the last attempt of each call has ended.
spec fn busy_through(declared: Operation, count: Int, known: Map<Name, Estimate>) -> Int {
  if not 0 < count <= declared.steps.size { return wait_through(declared, declared.steps.size) }
  max(
    busy_through(declared, count - 1, known),
    wait_through(declared, count - 1) + latest_end(declared.steps[count - 1], known),
  )
}

spec fn latest_end(calls: [Call], known: Map<Name, Estimate>) -> Int {
  last = calls.last() else return 0
  end = (last.attempts - 1) * (last.timeout_ms + last.backoff_ms) + busy_of(known, last.to)
  max(end, latest_end(calls[..calls.size - 1], known))
}

spec fn busy_of(known: Map<Name, Estimate>, name: Name) -> Int {
  if known.get(name) is some(found) { found.worst_busy_ms.value() } else { 0 }
}

// The latest that an operation's first `count` steps can end.
spec fn wait_through(declared: Operation, count: Int) -> Int {
  declared.work_ms
    + declared.steps[..count.clamp(0, declared.steps.size)].sum(step => slowest_of(step))
}

spec fn has_chain_times(catalog: Catalog, known: Map<Name, Estimate>, name: Name) -> Bool {
  catalog.operations.get(name) is some(declared)
    and no_failure_of(known, name) == no_failure_time(declared, known)
    and busy_of(known, name) == busy_through(declared, declared.steps.size, known)
}

// Each operation has figures unless it leads to a circle, and they follow from its callees'.
pub spec fn are_right(catalog: Catalog, known: Map<Name, Estimate>) -> Bool {
  (every name: Name {
    known.has(name) == (catalog.operations.has(name) and not leads_to_circle(catalog, name))
  })
    and every name, found in known {
      is_exact(catalog, known, name)
        and has_worst_wait(catalog, name, found)
        and has_chain_times(catalog, known, name)
    }
}

// An operation that's on a circle, or leads to one, has no entry. Each needs its callees' first,
// and on a circle none can be first.
pub fn estimate_all(catalog: Catalog) -> Map<Name, Estimate> {
  claim are_right(catalog, result)

  var known = Map<Name, Estimate>()
  order = call_order.callees_first(catalog)
  for at, name in order {
    invariant every other: Name {
      known.has(other) == (order[..at].has(other) and not leads_to_circle(catalog, other))
    }

    invariant every estimated, _ in known { is_exact(catalog, known, estimated) }
    invariant every estimated, _ in known { has_chain_times(catalog, known, estimated) }

    proof reach.leads_to_circle_by_a_callee(catalog, name)
    proof reach.reaches_itself(catalog, name)
    prove leads_to_circle(catalog, name) or every link in catalog.links {
      if link.from == name { order[..at].has(link.call.to) and known.has(link.call.to) }
    }

    prove catalog.links_from(name).all(link => known.has(link.call.to))
      == not leads_to_circle(catalog, name)
    if not known.has(name) and catalog.links_from(name).all(link => known.has(link.call.to)) {
      spec before = known
      known[name] = estimate(catalog, name, known)
      prove every estimated, _ in known { is_exact(catalog, known, estimated) } by {
        sum_is_kept(catalog.links.filter(link => link.from == estimated), before, known)
      }

      prove every estimated, _ in known { has_chain_times(catalog, known, estimated) } by {
        times_are_kept(catalog, estimated, before, known)
      }
    }
  }

  known
}

fn estimate(catalog: Catalog, name: Name, known: Map<Name, Estimate>) -> Estimate {
  claim result.total_calls.value() == catalog.links_from(name).sum(link => calls_by(link, known))
  claim has_worst_wait(catalog, name, result)
  claim catalog.operations.get(name) is some(found)
    and result.no_failure_ms.value() == no_failure_time(found, known)
    and result.worst_busy_ms.value() == busy_through(found, found.steps.size, known)

  declared = catalog.operations[name]
  Estimate {
    total_calls: total_calls(catalog.links_from(name), known),
    no_failure_ms: no_failure_ms(declared, known),
    worst_wait_ms: worst_wait_ms(declared),
    worst_busy_ms: worst_busy_ms(declared, known),
  }
}

fn total_calls(links: [Link], known: Map<Name, Estimate>) -> Integer {
  claim result.value() == links.sum(link => calls_by(link, known))

  var total = Integer.from_int(0)
  for link in links {
    total = total.add(known[link.call.to].total_calls.add_int(1).mul_int(link.call.attempts))
  }

  total
}

fn no_failure_ms(declared: Operation, known: Map<Name, Estimate>) -> Integer {
  claim result.value() == no_failure_time(declared, known)

  var elapsed = Integer.from_int(declared.work_ms)
  for step in declared.steps {
    var slowest = Integer.from_int(0)
    for at, call in step {
      invariant slowest.value() == slowest_answer(step[..at], known)

      raise(edit slowest, known[call.to].no_failure_ms)
    }

    elapsed = elapsed.add(slowest)
  }

  elapsed
}

// A reply can always be lost, so a quick callee doesn't shorten the worst case.
fn worst_wait_ms(declared: Operation) -> Integer {
  claim result.value() == declared.work_ms + declared.steps.sum(step => slowest_of(step))

  var elapsed = Integer.from_int(declared.work_ms)
  for step in declared.steps { elapsed = elapsed.add_int(step_wait_ms(step)) }
  elapsed
}

// The worst case has the operation's own work come before its calls.
fn worst_busy_ms(declared: Operation, known: Map<Name, Estimate>) -> Integer {
  claim result.value() == busy_through(declared, declared.steps.size, known)

  var elapsed = Integer.from_int(declared.work_ms), busy = worst_wait_ms(declared)
  for count, step in declared.steps {
    invariant elapsed.value() == wait_through(declared, count)
    invariant busy.value() == busy_through(declared, count, known)

    proof busy_covers_wait(declared, count, known)
    for at, call in step {
      invariant busy.value() == max(
        busy_through(declared, count, known),
        elapsed.value() + latest_end(step[..at], known),
      )

      raise(edit busy, elapsed.add_int(last_attempt_ms(call)).add(known[call.to].worst_busy_ms))
    }

    elapsed = elapsed.add_int(step_wait_ms(step))
  }

  busy
}

fn step_wait_ms(step: Step) -> Int {
  claim result == slowest_of(step)

  var slowest = 0
  for call in step {
    slowest = max(slowest, last_attempt_ms(call) + call.timeout_ms)
  }

  slowest
}

// The latest that a call's last attempt can begin, counted from its first.
fn last_attempt_ms(call: Call) -> Int { (call.attempts - 1) * (call.timeout_ms + call.backoff_ms) }

fn raise(edit highest: Integer, candidate: Integer) {
  if candidate.compare(highest) > 0 { highest = candidate }
}

proof fn sum_is_kept(links: [Link], before: Map<Name, Estimate>, after: Map<Name, Estimate>) {
  require every name, _ in before { total_of(after, name) == total_of(before, name) >= 0 }
  claim if every link in links { before.has(link.call.to) } {
    links.sum(link => calls_by(link, after)) == links.sum(link => calls_by(link, before)) >= 0
  }
}

proof fn busy_covers_wait(declared: Operation, count: Int, known: Map<Name, Estimate>) {
  claim busy_through(declared, count, known) >= wait_through(declared, declared.steps.size)
}

// An operation's times depend only on its callees', so a new entry doesn't disturb them.
proof fn times_are_kept(
  catalog: Catalog,
  name: Name,
  before: Map<Name, Estimate>,
  after: Map<Name, Estimate>,
) {
  require every link in catalog.links {
    if link.from == name { has_same_times(before, after, link.call.to) }
  }

  claim if catalog.operations.get(name) is some(declared) {
    no_failure_time(declared, after) == no_failure_time(declared, before)
      and busy_through(declared, declared.steps.size, after)
        == busy_through(declared, declared.steps.size, before)
  }

  if catalog.operations.get(name) is some(declared) {
    prove every step in declared.steps {
      slowest_answer(step, after) == slowest_answer(step, before)
        and latest_end(step, after) == latest_end(step, before)
    } by {
      prove every call in step { has_same_times(before, after, call.to) } by {
        catalog.has_link_for(name, step, call)
      }
    }
  }
}

spec fn has_same_times(
  before: Map<Name, Estimate>,
  after: Map<Name, Estimate>,
  name: Name,
) -> Bool {
  no_failure_of(after, name) == no_failure_of(before, name)
    and busy_of(after, name) == busy_of(before, name)
}
