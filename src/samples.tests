// Short ways for tests to declare operations.
import big { Integer }
import ./catalog { Catalog }
import ./counts
import ./operation { Attempts, Call, KeyUse, Milliseconds, Name, Operation, Step, Timeout }

pub fn call(
  to: Name,
  attempts: Attempts = 1,
  key: KeyUse = :forward,
  timeout_ms: Timeout = 1000,
  backoff_ms: Milliseconds = 0,
) -> Call {
  Call { to, timeout_ms, attempts, backoff_ms, key }
}

pub fn service(steps: [Step] = [], work_ms: Milliseconds = 0) -> Operation {
  Operation { moves_money: false, work_ms, steps: copy steps }
}

pub fn bank(work_ms: Milliseconds = 0) -> Operation {
  Operation { moves_money: true, work_ms, steps: [] }
}

pub fn catalog_of(operations: [(Name, Operation)]) -> Catalog {
  Catalog.of(Map.of_pairs(operations))
}

// Many databases would sort these in another order than their bytes have.
pub const names: List<Name> = ["a-z", "a.b", "a0", "a_a", "ab"]

// A small catalog to generate. With five operations, routes often meet and go round in circles.
pub data Sketch { operations: [SketchedOperation; 5], calls: [SketchedCall?; 9], may_circle: Bool }

pub type Small = Int where 0 <= it <= 4

pub data SketchedOperation { moves_money: Bool, work_ms: Small }

pub data SketchedCall {
  from: Small,
  to: Small,
  is_parallel: Bool,
  retries: Int where 0 <= it <= 2,
  timeout_ms: Int where 1 <= it <= 30,
  backoff_ms: Small,
  key: KeyUse,
}

pub fn Sketch.catalog(self) -> Catalog {
  var operations = @operations.map(each => Operation {
    moves_money: each.moves_money,
    work_ms: each.work_ms,
    steps: [],
  })

  for slot in @calls {
    drawn = slot else continue
    if drawn.from == drawn.to and not @may_circle { continue }
    from = if @may_circle { drawn.from } else { min(drawn.from, drawn.to) }
    to = if @may_circle { drawn.to } else { max(drawn.from, drawn.to) }
    made = call(names[to], drawn.retries + 1, drawn.key, drawn.timeout_ms, drawn.backoff_ms)
    edit steps = operations[from].steps
    if drawn.is_parallel and steps.pop() is some(last) {
      steps.push(last + [made])
    } else {
      steps.push([made])
    }
  }

  catalog_of(List.filled_by(5, at => (names[at], operations[at])))
}

// The operations that are one call or more away, found the slow way.
pub fn called_from(catalog: Catalog, name: Name) -> Set<Name> {
  var found = Set<Name>()
  for _ in 0..catalog.operations.size {
    for link in catalog.links {
      if link.from == name or found.has(link.from) { found.add(link.call.to) }
    }
  }

  found
}

pub fn is_on_circle(catalog: Catalog, name: Name) -> Bool { called_from(catalog, name).has(name) }

pub fn leads_to_circle(catalog: Catalog, name: Name) -> Bool {
  called_from(catalog, name).any(callee => is_on_circle(catalog, callee))
}

// Five small operations can't have a figure that an Int doesn't hold.
pub fn small(amount: Integer) -> Int { amount.to_int() else panic("too large") }

// The largest `runs` that an operation has in any chain, or none if one is unbounded.
pub fn most_runs(catalog: Catalog, name: Name) -> Int? {
  var most = 0
  for entry, _ in catalog.operations {
    chain = counts.count_from(catalog, entry)
    if chain.reached.has(name) { most = max(most, small(try chain.runs.get(name))) }
  }

  most
}
