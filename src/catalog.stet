// All of the declared operations, and the calls that link them.
import json { Json }
import ./operation { Call, Name, Operation, Step }

pub const max_operations = 2_000
pub const max_calls = 20_000

// A call, and where it's made. Steps are numbered from 1.
pub data Link is Json { from: Name, step: Int, call: Call }

pub type Catalog {
  pub readonly operations: Map<Name, Operation>,
  pub readonly links: List<Link>,  // every call of every operation
  outgoing: Map<Name, List<Link>>,
}
  claim lists_every_call(@links, @operations)
  claim every link in @links { @operations.has(link.from) and @operations.has(link.call.to) }
  claim every name: Name {
    (@outgoing.get(name) else []) == @links.filter(link => link.from == name)
  }

// Each operation's links are just the calls that it declares, once each and in order.
spec fn lists_every_call(links: [Link], operations: Map<Name, Operation>) -> Bool {
  every name, declared in operations {
    calls_by(name, links) == declared.steps.flat_map(step => step)
  }
}

spec fn calls_by(name: Name, links: [Link]) -> [Call] {
  links.filter(link => link.from == name).map(link => link.call)
}

// Operations to add or replace, and others to remove, all at once.
pub data Change is Json { put: Map<Name, Operation> = Map(), remove: List<Name> = [] }

pub type Invalid =
  | undeclared_callee(Link)
  | nothing_to_remove(Name)
  | put_and_removed(Name)
  | too_large

// The operation that a request is about isn't in the catalog.
pub data Undeclared {}

// The limits are written out, so that a slip in a constant can't change the claims too.
spec fn is_valid(operations: Map<Name, Operation>) -> Bool {
  operations.size <= 2_000
    and operations.values().sum(declared => calls_in(declared).size) <= 20_000
    and every _, declared in operations {
      every call in calls_in(declared) { operations.has(call.to) }
    }
}

spec fn calls_in(declared: Operation) -> [Call] { declared.steps.flat_map(step => step) }

pub fn Catalog.of(take operations: Map<Name, Operation>) -> Catalog {
  claim succeeds == is_valid(old operations)
  claim if succeeds { identical(result.operations, old operations) }

  links = links_of(operations)
  proof callees_are_the_same(links, operations)
  if operations.size > max_operations or links.size > max_calls { fail Invalid.too_large }
  if links.first_where(link => not operations.has(link.call.to)) is some(link) {
    fail Invalid.undeclared_callee(link)
  }

  outgoing = links.group_by(link => link.from)
  Catalog { operations, links, outgoing }
}

fn links_of(operations: Map<Name, Operation>) -> List<Link> {
  claim every link in result { operations.has(link.from) }
  claim lists_every_call(result, operations)
  claim result.size == operations.values().sum(declared => calls_in(declared).size)

  var links = List<Link>()
  for from, operation in operations {
    invariant every link in links { operations.has(link.from) and not _rest.has(link.from) }

    // Each operation that's done has just its own calls, and later ones don't disturb them.
    invariant every name, declared in operations {
      _rest.has(name) or calls_by(name, links) == declared.steps.flat_map(step => step)
    }

    added = links_in(from, operation.steps)
    prove links.filter(link => link.from == from) == []
    prove every name: Name {
      calls_by(name, links + added)
        == if name == from { added.map(link => link.call) } else { calls_by(name, links) }
    } by {
      prove name == from or added.filter(link => link.from == name) == []
    }

    links.append(added)
  }

  links
}

fn links_in(from: Name, steps: [Step]) -> List<Link> {
  claim every link in result { link.from == from }
  claim result.map(link => link.call) == steps.flat_map(step => step)

  var links = List<Link>()
  for index, calls in steps {
    links.append(calls.map(call => Link { from, step: index + 1, call }))
  }

  links
}

proof fn callees_are_the_same(links: [Link], operations: Map<Name, Operation>) {
  require lists_every_call(links, operations), every link in links { operations.has(link.from) }
  claim (every link in links { operations.has(link.call.to) }) == every _, declared in operations {
    every call in calls_in(declared) { operations.has(call.to) }
  }
}

pub fn Catalog.links_from(self, name: Name) -> [Link] {
  claim result == @links.filter(link => link.from == name)

  @outgoing.get(name) else []
}

pub proof fn Catalog.has_link_for(self, name: Name, step: Step, call: Call) {
  require @operations.get(name) is some(declared) and declared.steps.has(step), step.has(call)
  claim any link in @links { link.from == name and link.call == call }

  prove calls_by(name, @links).has(call)
}

pub fn Catalog.moves_money(self, name: Name) -> Bool {
  @operations.get(name) is some(declared) and declared.moves_money
}

// Whether these are declared calls, each made by the callee of the one before it.
pub spec fn Catalog.is_route(self, route: [Link]) -> Bool {
  (every link in route { @links.has(link) })
    and every at in 1..route.size { route[at].from == route[at - 1].call.to }
}

pub spec fn Catalog.allows(self, change: Change) -> Bool {
  @allows_removals(change) and is_valid(change.applied_to(@operations))
}

pub spec fn Catalog.allows_removals(self, change: Change) -> Bool {
  every name in change.remove { @operations.has(name) and not change.put.has(name) }
}

pub fn Catalog.after(self, change: Change) -> Catalog {
  proved require @allows_removals(change)
  claim succeeds == @allows(change)
  claim if succeeds { change.applied_to(@operations) returns _ }
  claim if succeeds { identical(result.operations, change.applied_to(@operations)) }

  Catalog.of(change.applied_to(@operations))
}

pub fn Catalog.check_removals(self, change: Change) {
  claim succeeds == @allows_removals(change)

  for name in change.remove {
    if change.put.has(name) { fail Invalid.put_and_removed(name) }
    if not @operations.has(name) { fail Invalid.nothing_to_remove(name) }
  }
}

pub fn Change.applied_to(self, before: Map<Name, Operation>) -> Map<Name, Operation> {
  claim every name: Name {
    result.get(name)
      == if @put.has(name) {
        @put.get(name)
      } else if @remove.has(name) {
        none
      } else {
        before.get(name)
      }
  }

  var operations = copy before
  for at, name in @remove {
    invariant every other: Name {
      operations.get(other) == if @remove[..at].has(other) { none } else { before.get(other) }
    }

    _ = operations.swap_remove(name)
  }

  spec kept = operations
  for name, operation in @put {
    invariant every other: Name {
      operations.get(other)
        == if @put.has(other) and not _rest.has(other) { @put.get(other) } else { kept.get(other) }
    }

    operations[name] = operation
  }

  operations
}
