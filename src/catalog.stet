// All of the declared operations, and the calls that link them.
import graph
import json { Json }
import ./operation { Call, Name, Operation }

pub const max_operations = 2_000
pub const max_calls = 20_000

// A call, and where it's made. Steps are numbered from 1.
pub data Link is Json { from: Name, step: Int, call: Call }

pub type Catalog {
  pub readonly operations: Map<Name, Operation>,
  pub readonly links: List<Link>,  // every call of every operation
  outgoing: Map<Name, List<Link>>,
}
  claim every link in @links { @operations.has(link.from) and @operations.has(link.call.to) }
  claim every name: Name {
    (@outgoing.get(name) else []) == @links.filter(link => link.from == name)
  }

// Operations to add or replace, and others to remove, all at once.
pub data Change is Json { put: Map<Name, Operation> = Map(), remove: List<Name> = [] }

pub type Invalid =
  | undeclared_callee(Link)
  | nothing_to_remove(Name)
  | put_and_removed(Name)
  | too_large

pub fn Catalog.of(take operations: Map<Name, Operation>) -> Catalog {
  links = links_of(operations)
  if operations.size > max_operations or links.size > max_calls { fail Invalid.too_large }
  if links.first_where(link => not operations.has(link.call.to)) is some(link) {
    fail Invalid.undeclared_callee(link)
  }

  outgoing = links.group_by(link => link.from)
  Catalog { operations, links, outgoing }
}

fn links_of(operations: Map<Name, Operation>) -> List<Link> {
  claim every link in result { operations.has(link.from) }

  // No declared call is left out.
  claim every from, operation in operations {
    every step in operation.steps {
      every call in step { result.any(link => link.from == from and link.call == call) }
    }
  }

  var links = List<Link>()
  for from, operation in operations {
    for index, step in operation.steps {
      for call in step { links.push(Link { from, step: index + 1, call }) }
    }
  }

  links
}

pub fn Catalog.links_from(self, name: Name) -> [Link] {
  claim result == @links.filter(link => link.from == name)

  @outgoing.get(name) else []
}

pub fn Catalog.moves_money(self, name: Name) -> Bool {
  @operations.get(name) is some(declared) and declared.moves_money
}

// Operations that can reach each other are in one group, which comes after the groups that it
// calls.
fn Catalog.groups(self) -> List<List<Name>> {
  graph.strongly_connected_components(
    @operations.keys(),
    @links.map(link => (link.from, link.call.to)),
  )
}

// Each operation comes after its callees, unless they're on a circle together.
pub fn Catalog.callees_first(self) -> List<Name> { @groups().flat_map(group => group) }

// The members of each circular chain, in order of their names. Circles that share a member are one.
pub fn Catalog.circles(self) -> List<List<Name>> {
  @groups()
    .filter(group => @links_from(group[0]).any(link => group.has(link.call.to)))
    .map(group => group.sorted())
    .sorted()
}

// Whether these are declared calls, each made by the callee of the one before it.
pub spec fn Catalog.is_route(self, route: [Link]) -> Bool {
  (every link in route { @links.has(link) })
    and every at in 1..route.size { route[at].from == route[at - 1].call.to }
}

pub spec fn Catalog.is_circle(self, route: [Link]) -> Bool {
  route.size > 0 and @is_route(route) and route[route.size - 1].call.to == route[0].from
}

pub fn Catalog.after(self, change: Change) -> Catalog {
  for name in change.remove {
    if change.put.has(name) { fail Invalid.put_and_removed(name) }
    if not @operations.has(name) { fail Invalid.nothing_to_remove(name) }
  }

  var operations = copy @operations
  for name in change.remove { _ = operations.swap_remove(name) }
  for name, operation in change.put { operations[name] = operation }
  Catalog.of(operations)
}
