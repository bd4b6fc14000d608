// How long each operation can take, and how many calls it can set off, through its whole chain.
import big { Integer }
import ./catalog { Catalog, Link }
import ./operation { Call, Name, Operation, Step }

// The figures are for one run of an operation. Some grow exponentially with the depth of its chain.
pub data Estimate {
  total_calls: Integer,    // if every attempt is used, at every level
  no_failure_ms: Integer,  // to answer, if nothing fails and no caller gives up
  worst_wait_ms: Integer,  // to answer, if every attempt runs to its timeout
  worst_busy_ms: Integer,  // until its whole chain is idle, since giving up doesn't stop a callee
}

// An operation that's on a circle, or leads to one, has no entry. Each needs its callees' first,
// and on a circle none can be first.
pub fn estimate_all(catalog: Catalog) -> Map<Name, Estimate> {
  var known = Map<Name, Estimate>()
  for name in catalog.callees_first() {
    if catalog.links_from(name).all(link => known.has(link.call.to)) {
      known[name] = estimate(catalog, name, known)
    }
  }

  known
}

fn estimate(catalog: Catalog, name: Name, known: Map<Name, Estimate>) -> Estimate {
  declared = catalog.operations[name]
  Estimate {
    total_calls: total_calls(catalog.links_from(name), known),
    no_failure_ms: no_failure_ms(declared, known),
    worst_wait_ms: worst_wait_ms(declared),
    worst_busy_ms: worst_busy_ms(declared, known),
  }
}

fn total_calls(links: [Link], known: Map<Name, Estimate>) -> Integer {
  var total = Integer.from_int(0)
  for link in links {
    total = total.add(known[link.call.to].total_calls.add_int(1).mul_int(link.call.attempts))
  }

  total
}

fn no_failure_ms(declared: Operation, known: Map<Name, Estimate>) -> Integer {
  var elapsed = Integer.from_int(declared.work_ms)
  for step in declared.steps {
    var slowest = Integer.from_int(0)
    for call in step { raise(edit slowest, known[call.to].no_failure_ms) }
    elapsed = elapsed.add(slowest)
  }

  elapsed
}

// A reply can always be lost, so a quick callee doesn't shorten the worst case.
fn worst_wait_ms(declared: Operation) -> Integer {
  var elapsed = Integer.from_int(declared.work_ms)
  for step in declared.steps { elapsed = elapsed.add_int(step_wait_ms(step)) }
  elapsed
}

// The worst case has the operation's own work come before its calls.
fn worst_busy_ms(declared: Operation, known: Map<Name, Estimate>) -> Integer {
  var elapsed = Integer.from_int(declared.work_ms), busy = worst_wait_ms(declared)
  for step in declared.steps {
    for call in step {
      raise(edit busy, elapsed.add_int(last_attempt_ms(call)).add(known[call.to].worst_busy_ms))
    }

    elapsed = elapsed.add_int(step_wait_ms(step))
  }

  busy
}

fn step_wait_ms(step: Step) -> Int {
  var slowest = 0
  for call in step {
    slowest = max(slowest, last_attempt_ms(call) + call.timeout_ms)
  }

  slowest
}

// The latest that a call's last attempt can begin, counted from its first.
fn last_attempt_ms(call: Call) -> Int { (call.attempts - 1) * (call.timeout_ms + call.backoff_ms) }

fn raise(edit highest: Integer, candidate: Integer) {
  if candidate.compare(highest) > 0 { highest = candidate }
}
