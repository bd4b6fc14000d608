// Works out the change that gives an operation a new name, and has every call to it follow.
import ./catalog { Catalog, Change }
import ./operation { Call, Name, Operation, Step }

pub type CannotRename = undeclared | name_taken

// The change puts only the operation and its callers.
pub fn change_for(catalog: Catalog, from: Name, to: Name) -> Change {
  renamed = catalog.operations.get(from) else fail CannotRename.undeclared
  if catalog.operations.has(to) { fail CannotRename.name_taken }

  var put = Map<Name, Operation>()
  for name, declared in catalog.operations {
    if name != from and calls(declared, from) { put[name] = redirected(declared, from, to) }
  }

  put[to] = redirected(renamed, from, to)
  Change { put, remove: [from] }
}

fn calls(declared: Operation, callee: Name) -> Bool {
  declared.steps.any(step => step.any(call => call.to == callee))
}

fn redirected(declared: Operation, from: Name, to: Name) -> Operation {
  var steps = List<Step>()
  for step in declared.steps {
    steps.push(step.map(call => if call.to == from { Call { ..call, to } } else { call }))
  }

  Operation { ..declared, steps }
}
