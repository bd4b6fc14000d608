// Works out the change that gives an operation a new name, and has every call to it follow.
import ./catalog { Catalog, Change }
import ./operation { Call, Name, Operation, Step }

pub data NameTaken { name: Name }

// Whether the two catalogs differ in just this name, wherever it's written.
pub spec fn is_renamed(
  before: Map<Name, Operation>,
  after: Map<Name, Operation>,
  from: Name,
  to: Name,
) -> Bool {
  not after.has(from)
    and (every name: Name {
      name == from or name == to or after.has(name) == before.has(name)
    })
    and every name, was in before {
      after.get(new_name(name, from, to)) is some(now) and follows(was, now, from, to)
    }
}

spec fn new_name(name: Name, from: Name, to: Name) -> Name {
  if name == from { to } else { name }
}

// Each call keeps its step, its place and its settings.
spec fn follows(was: Operation, now: Operation, from: Name, to: Name) -> Bool {
  now.moves_money == was.moves_money
    and now.work_ms == was.work_ms
    and now.steps.size == was.steps.size
    and every at, step in was.steps { step_follows(step, now.steps[at], from, to) }
}

spec fn step_follows(was: [Call], now: [Call], from: Name, to: Name) -> Bool {
  now.size == was.size
    and every at, call in was { now[at] == Call { ..call, to: new_name(call.to, from, to) } }
}

// The change puts only the operation and its callers.
pub fn change_for(catalog: Catalog, from: Name, to: Name) -> Change {
  proved require catalog.operations.has(from)
  claim if catalog.operations.has(to) {
    fails NameTaken { name: to }
  } else {
    succeeds
      and result.remove == [from]
      and not result.put.has(from)
      and is_renamed(catalog.operations, result.applied_to(catalog.operations), from, to)
  }

  if catalog.operations.has(to) { fail NameTaken { name: to } }

  var put = Map<Name, Operation>()
  for name, declared in catalog.operations {
    invariant every other, now in put {
      other != from and catalog.operations.get(other) is some(was) and follows(was, now, from, to)
    }

    invariant every other, was in catalog.operations {
      _rest.has(other) or other == from or put.has(other) or follows(was, was, from, to)
    }

    if name != from and calls(declared, from) { put[name] = redirected(declared, from, to) }
  }

  put[to] = redirected(catalog.operations[from], from, to)
  Change { put, remove: [from] }
}

fn calls(declared: Operation, callee: Name) -> Bool {
  claim every to: Name { result or follows(declared, declared, callee, to) }

  declared.steps.any(step => step.any(call => call.to == callee))
}

fn redirected(declared: Operation, from: Name, to: Name) -> Operation {
  claim follows(declared, result, from, to)

  var steps = List<Step>()
  for step in declared.steps {
    steps.push(step.map(call => if call.to == from { Call { ..call, to } } else { call }))
  }

  Operation { ..declared, steps }
}
