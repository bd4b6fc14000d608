// Keeps the catalog in the database. Every change to it goes through `apply`.
import error
import sql { Row }
import server/db { Tx }
import server/http { SignedIn }
import server/row
import ./access { Engineer }
import ./catalog { Catalog, Change, Invalid, Link }
import ./duplicate_key
import ./operation { Attempts, Call, KeyUse, Milliseconds, Name, Operation, Step, Timeout }

data OperationRow is Row { name: Name, moves_money: Bool, work_ms: Milliseconds }

data CallRow is Row {
  caller: Name,
  step: Int,
  place: Int,  // among the calls of its step
  callee: Name,
  timeout_ms: Timeout,
  attempts: Attempts,
  backoff_ms: Milliseconds,
  key: KeyUse,
}

// Returns the catalog, with its operations in order of their names. This reads two tables, so it
// needs a snapshot or the lock.
pub fn load(edit tx: Tx, reader: SignedIn<Text>) -> Catalog {
  rows = tx.all<OperationRow>("select * from {access.operations(reader)} order by name")
  calls = tx.all<CallRow>("select * from {access.calls(reader)} order by caller, step, place")
  calls_by_caller = calls.group_by(call => call.caller)
  operations = Map.of(rows, found => {
    (found.name, operation_of(found, calls_by_caller.get(found.name) else []))
  })

  Catalog.of(operations) catch _ { fail error.other("the stored catalog isn't valid") }
}

pub fn find(edit tx: Tx, reader: SignedIn<Text>, name: Name) -> Operation? {
  found = try tx.one<OperationRow>("select * from {access.operations(reader)} where name = {name}")
  calls = tx.all<CallRow>(
    "select * from {access.calls(reader)} where caller = {name} order by step, place"
  )
  operation_of(found, calls)
}

fn operation_of(found: OperationRow, calls: [CallRow]) -> Operation {
  var steps = List<Step>()
  for step in calls.chunks_by(call => call.step) { steps.push(step.map(call => call.declared())) }
  Operation { moves_money: found.moves_money, work_ms: found.work_ms, steps }
}

fn CallRow.declared(self) -> Call {
  Call {
    to: @callee,
    timeout_ms: @timeout_ms,
    attempts: @attempts,
    backoff_ms: @backoff_ms,
    key: @key,
  }
}

pub data CouldChargeTwice { route: List<Link> }

// Saves the change, or fails with the reason that it's refused.
pub fn apply(edit tx: Tx, engineer: Engineer, change: Change) {
  claim before load(_, _) { lock returned _ }
  claim before write(_, _, saved) {
    last load returned current
      and last Catalog.after(current, saved) returned checked
      and last duplicate_key.unsafe_route(checked) returned none
  }

  // It's this change that's written, and success isn't reported without that.
  claim before write(_, _, saved) { identical(saved, change) }
  claim succeeds == write returned _

  // A refusal is still committed, so it has to come before anything is written.
  claim if fails Invalid(_) or fails CouldChargeTwice(_) { write never called }

  // A change is only refused for a true reason. Otherwise only the database can stop it.
  claim if fails Invalid(_) { last load returned current and not current.allows(change) }
  claim if fails CouldChargeTwice(found) {
    last Catalog.after returned checked and duplicate_key.could_charge_twice(checked, found.route)
  }

  claim if fails error.Error(_) { lock failed _ or load failed _ or write failed _ }

  lock(edit tx, engineer)
  changed = load(edit tx, engineer.caller).after(change)
  if duplicate_key.unsafe_route(changed) is some(route) { fail CouldChargeTwice { route } }
  write(edit tx, engineer, change)
}

// Two changes that are each fine may not be so together, so they take turns.
fn lock(edit tx: Tx, engineer: Engineer) {
  _ = row.required(tx.one<Int>("select id from {access.catalog_lock(engineer)} for update"))
}

fn write(edit tx: Tx, engineer: Engineer, change: Change) {
  var rows = List<OperationRow>(), calls = List<CallRow>()
  for name, declared in change.put {
    rows.push(OperationRow { name, moves_money: declared.moves_money, work_ms: declared.work_ms })
    for step, parallel in declared.steps {
      for place, call in parallel {
        Call { to: callee, timeout_ms, attempts, backoff_ms, key } = call
        calls.push(CallRow {
          caller: name,
          step,
          place,
          callee,
          timeout_ms,
          attempts,
          backoff_ms,
          key,
        })
      }
    }
  }

  // An operation's own calls go with it. Calls to it are only checked at the commit.
  outdated = change.remove + change.put.keys()
  tx.execute("delete from {access.writable_operations(engineer)} where name = any({outdated})")
  _ = tx.insert_all(access.writable_operations(engineer), rows)
  _ = tx.insert_all(access.writable_calls(engineer), calls)
}
