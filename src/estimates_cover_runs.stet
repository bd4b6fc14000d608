// A wait is never understated. This describes what can really happen in one run of an operation,
// without the formulas, and proves that the figures cover it.
part of estimates

// The first attempt of a call has no pause before it.
pub spec data Attempt { pause_ms: Int, wait_ms: Int }

// The attempts that one call has made so far.
pub spec data CallRun { call: Call, attempts: List<Attempt> }

spec fn is_possible(run: CallRun, step: [Call]) -> Bool {
  step.has(run.call)
    and 1 <= run.attempts.size <= run.call.attempts
    and run.attempts[0].pause_ms == 0
    and every attempt in run.attempts {
      0 <= attempt.pause_ms <= run.call.backoff_ms and 0 <= attempt.wait_ms <= run.call.timeout_ms
    }
}

spec fn time_of(attempts: [Attempt]) -> Int {
  attempts.sum(attempt => attempt.pause_ms + attempt.wait_ms)
}

// For each step that has ended, `ended` has the call that ended last.
spec fn are_possible(ended: [CallRun], declared: Operation) -> Bool {
  ended.size <= declared.steps.size
    and every at in 0..ended.size { is_possible(ended[at], declared.steps[at]) }
}

spec fn time_through(ended: [CallRun], declared: Operation) -> Int {
  declared.work_ms + ended.sum(run => time_of(run.attempts))
}

// However its attempts go, an operation answers within its worst wait.
pub proof fn no_run_waits_longer(
  catalog: Catalog,
  known: Map<Name, Estimate>,
  name: Name,
  ended: [CallRun],
) {
  require are_right(catalog, known), known.has(name)
  require catalog.operations.get(name) is some(declared) and are_possible(ended, declared)
  claim time_through(ended, catalog.operations[name]) <= known[name].worst_wait_ms.value()
  claim known[name].worst_wait_ms.value() <= busy_of(known, name)

  spec operation = catalog.operations[name]
  steps_end_in_time(ended, operation)
  busy_covers_wait(operation, operation.steps.size, known)
}

// Whenever an attempt begins, the callee's chain is idle again before the caller's is said to be.
pub proof fn no_callee_runs_later(
  catalog: Catalog,
  known: Map<Name, Estimate>,
  name: Name,
  ended: [CallRun],
  next: CallRun,
) {
  require are_right(catalog, known), known.has(name)
  require catalog.operations.get(name) is some(declared)
    and are_possible(ended, declared)
    and ended.size < declared.steps.size
    and is_possible(next, declared.steps[ended.size])

  spec operation = catalog.operations[name]
  spec last = next.attempts[next.attempts.size - 1]
  spec begins = time_through(ended, operation) + time_of(next.attempts) - last.wait_ms
  claim known.has(next.call.to) and begins + busy_of(known, next.call.to) <= busy_of(known, name)

  prove is_exact(catalog, known, name) and has_chain_times(catalog, known, name)
  catalog.has_link_for(name, operation.steps[ended.size], next.call)
  steps_end_in_time(ended, operation)
  call_ends_in_time(next, operation.steps[ended.size])
  step_covers_call(operation.steps[ended.size], next.call, known)
  busy_covers_step(operation, ended.size, operation.steps.size, known)
}

pub spec fn all_callers_wait(catalog: Catalog, known: Map<Name, Estimate>) -> Bool {
  every link in catalog.links {
    known.get(link.call.to) is some(callee) and callee.worst_wait_ms.value() <= link.call.timeout_ms
  }
}

// A chain only outlasts its operation's worst wait if some caller gives up early.
pub proof fn nothing_is_left_running(catalog: Catalog, known: Map<Name, Estimate>, name: Name) {
  require are_right(catalog, known), all_callers_wait(catalog, known), known.has(name)
  claim busy_of(known, name) == known[name].worst_wait_ms.value()
  decreases total_of(known, name)

  prove every link in catalog.links {
    if link.from == name { busy_of(known, link.call.to) <= link.call.timeout_ms }
  } by {
    callee_makes_fewer_calls(catalog, known, link)
    nothing_is_left_running(catalog, known, link.call.to)
  }

  spec declared = catalog.operations[name]
  prove every step in declared.steps { latest_end(step, known) <= slowest_of(step) } by {
    prove every call in step { busy_of(known, call.to) <= call.timeout_ms } by {
      catalog.has_link_for(name, step, call)
    }

    callees_end_with_step(step, known)
  }

  busy_is_wait(declared, declared.steps.size, known)
}

proof fn callee_makes_fewer_calls(catalog: Catalog, known: Map<Name, Estimate>, link: Link) {
  require every name, _ in known { is_exact(catalog, known, name) }
  require catalog.links.has(link), known.has(link.from)
  claim known.has(link.call.to) and total_of(known, link.call.to) < total_of(known, link.from)

  spec links = catalog.links.filter(other => other.from == link.from)
  prove every other in links { calls_by(other, known) > total_of(known, other.call.to) >= 0 }
  prove calls_by(link, known) <= links.sum(other => calls_by(other, known))
}

proof fn callees_end_with_step(calls: [Call], known: Map<Name, Estimate>) {
  require every call in calls { busy_of(known, call.to) <= call.timeout_ms }
  claim latest_end(calls, known) <= slowest_of(calls)

  if calls.size > 0 { callees_end_with_step(calls[..calls.size - 1], known) }
}

proof fn busy_is_wait(declared: Operation, count: Int, known: Map<Name, Estimate>) {
  require 0 <= count <= declared.steps.size
  require every step in declared.steps { latest_end(step, known) <= slowest_of(step) }
  claim busy_through(declared, count, known) == wait_through(declared, declared.steps.size)

  if count > 0 { busy_is_wait(declared, count - 1, known) }
}

proof fn call_ends_in_time(run: CallRun, step: [Call]) {
  require is_possible(run, step)
  claim time_of(run.attempts) - run.attempts[run.attempts.size - 1].wait_ms
    <= (run.call.attempts - 1) * (run.call.timeout_ms + run.call.backoff_ms)

  attempts_begin_in_time(run, step, run.attempts.size)
}

proof fn attempts_begin_in_time(run: CallRun, step: [Call], count: Int) {
  require is_possible(run, step), 1 <= count <= run.attempts.size
  claim time_of(run.attempts[..count]) - run.attempts[count - 1].wait_ms
    <= (count - 1) * (run.call.timeout_ms + run.call.backoff_ms)

  if count > 1 { attempts_begin_in_time(run, step, count - 1) }
}

proof fn step_covers_call(step: [Call], call: Call, known: Map<Name, Estimate>) {
  require step.has(call)

  spec begins = (call.attempts - 1) * (call.timeout_ms + call.backoff_ms)
  claim begins + call.timeout_ms <= slowest_of(step)
  claim begins + busy_of(known, call.to) <= latest_end(step, known)

  if step[step.size - 1] != call { step_covers_call(step[..step.size - 1], call, known) }
}

proof fn steps_end_in_time(ended: [CallRun], declared: Operation) {
  require are_possible(ended, declared)
  claim time_through(ended, declared) <= wait_through(declared, ended.size)

  if ended.size > 0 {
    spec last = ended.size - 1
    steps_end_in_time(ended[..last], declared)
    call_ends_in_time(ended[last], declared.steps[last])
    step_covers_call(declared.steps[last], ended[last].call, Map())
  }
}

proof fn busy_covers_step(declared: Operation, at: Int, count: Int, known: Map<Name, Estimate>) {
  require 0 <= at < count <= declared.steps.size
  claim wait_through(declared, at) + latest_end(declared.steps[at], known)
    <= busy_through(declared, count, known)

  if at + 1 < count { busy_covers_step(declared, at, count - 1, known) }
}
