// Short ways for tests to declare operations.
import big { Integer }
import ./catalog { Catalog, Link }
import ./counts
import ./operation { Attempts, Call, KeyUse, Milliseconds, Name, Operation, Step, Timeout }

pub fn call(
  to: Name,
  attempts: Attempts = 1,
  key: KeyUse = :forward,
  timeout_ms: Timeout = 1000,
  backoff_ms: Milliseconds = 0,
) -> Call {
  Call { to, timeout_ms, attempts, backoff_ms, key }
}

pub fn service(steps: [Step] = [], work_ms: Milliseconds = 0) -> Operation {
  Operation { moves_money: false, work_ms, steps: copy steps }
}

pub fn bank(work_ms: Milliseconds = 0) -> Operation {
  Operation { moves_money: true, work_ms, steps: [] }
}

pub fn catalog_of(operations: [(Name, Operation)]) -> Catalog {
  Catalog.of(Map.of_pairs(operations))
}

// op0 calls op1, and so on to op{depth}, which moves money after 1 ms of work. `steps` is given a
// caller's number, and its callee.
pub fn layers(depth: Size, steps: fn(Int, Name) -> List<Step>) -> Catalog {
  callers = List.filled_by(depth, at => (Name("op{at}"), service(steps(at, Name("op{at + 1}")))))
  catalog_of(callers + [(Name("op{depth}"), bank(1))])
}

// Many databases would sort these in another order than their bytes have.
pub const names: List<Name> = ["a-z", "a.b", "a0", "a_a", "ab"]

// A small catalog to generate. With five operations, routes often meet and go round in circles.
pub data Sketch { operations: [SketchedOperation; 5], calls: [SketchedCall?; 9], may_circle: Bool }

pub type Small = Int where 0 <= it <= 4

pub data SketchedOperation { moves_money: Bool, work_ms: Small }

pub data SketchedCall {
  from: Small,
  to: Small,
  is_parallel: Bool,
  retries: Int where 0 <= it <= 2,
  timeout_ms: Int where 1 <= it <= 30,
  backoff_ms: Small,
  key: KeyUse,
}

pub fn Sketch.catalog(self) -> Catalog {
  var operations = @operations.map(each => Operation {
    moves_money: each.moves_money,
    work_ms: each.work_ms,
    steps: [],
  })

  for slot in @calls {
    drawn = slot else continue
    if drawn.from == drawn.to and not @may_circle { continue }
    from = if @may_circle { drawn.from } else { min(drawn.from, drawn.to) }
    to = if @may_circle { drawn.to } else { max(drawn.from, drawn.to) }
    made = call(names[to], drawn.retries + 1, drawn.key, drawn.timeout_ms, drawn.backoff_ms)
    edit steps = operations[from].steps
    if drawn.is_parallel and steps.pop() is some(last) {
      steps.push(last + [made])
    } else {
      steps.push([made])
    }
  }

  catalog_of(List.filled_by(5, at => (names[at], operations[at])))
}

// The operations that are one call or more away, found the slow way.
pub fn called_from(catalog: Catalog, name: Name) -> Set<Name> {
  var found = Set<Name>()
  for _ in 0..catalog.operations.size {
    for link in catalog.links {
      if link.from == name or found.has(link.from) { found.add(link.call.to) }
    }
  }

  found
}

// Lists the routes one by one. None that avoids circles is longer than the catalog.
pub fn routes(catalog: Catalog, from: Name, to: Name, so_far: [Link] = []) -> List<List<Link>> {
  if from == to { return [copy so_far] }
  if so_far.size == catalog.operations.size { return [] }
  catalog.links
    .filter(link => link.from == from)
    .flat_map(link => routes(catalog, link.call.to, to, so_far + [link]))
}

pub fn product_of(route: [Link]) -> Int {
  var product = 1
  for link in route { product *= link.call.attempts }
  product
}

pub fn is_on_circle(catalog: Catalog, name: Name) -> Bool { called_from(catalog, name).has(name) }

pub fn leads_to_circle(catalog: Catalog, name: Name) -> Bool {
  called_from(catalog, name).any(callee => is_on_circle(catalog, callee))
}

// Five small operations can't have a figure that an Int doesn't hold.
pub fn small(amount: Integer) -> Int { amount.to_int() else panic("too large") }

// The largest `runs` that an operation has in any chain, or none if one is unbounded.
pub fn most_runs(catalog: Catalog, name: Name) -> Int? {
  var most = 0
  for entry, _ in catalog.operations {
    chain = counts.count_from(catalog, entry)
    if chain.reached.has(name) { most = max(most, small(try chain.runs.get(name))) }
  }

  most
}
