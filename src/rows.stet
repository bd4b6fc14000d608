// Turns operations into the rows that store them, and back.
import sql { Row }
import ./catalog { Change }
import ./operation { Attempts, Call, KeyUse, Milliseconds, Name, Operation, Step, Timeout }

pub data OperationRow is Row { name: Name, moves_money: Bool, work_ms: Milliseconds }

pub data CallRow is Row {
  caller: Name,
  step: Int,
  place: Int,  // among the calls of its step
  callee: Name,
  timeout_ms: Timeout,
  attempts: Attempts,
  backoff_ms: Milliseconds,
  key: KeyUse,
}

pub data Rows { operations: List<OperationRow>, calls: List<CallRow> }

// Whether these are the rows of just these operations. Different operations' rows may be in any
// order.
pub spec fn Rows.hold(self, operations: Map<Name, Operation>) -> Bool {
  every name: Name {
    if operations.get(name) is some(declared) {
      @named(name)
          == [OperationRow { name, moves_money: declared.moves_money, work_ms: declared.work_ms }]
        and spell(@calls_by(name), declared.steps)
    } else {
      @named(name).size == 0 and @calls_by(name).size == 0
    }
  }
}

spec fn Rows.named(self, name: Name) -> [OperationRow] {
  @operations.filter(found => found.name == name)
}

spec fn Rows.calls_by(self, name: Name) -> [CallRow] { @calls.filter(call => call.caller == name) }

// No two rows tie, so `order by step, place` returns them as they were written.
spec fn spell(calls: [CallRow], steps: [Step]) -> Bool {
  are_in_order(calls) and steps_in(calls) == steps
}

spec fn are_in_order(calls: [CallRow]) -> Bool {
  every at in 1..calls.size {
    calls[at - 1].step < calls[at].step
      or (calls[at - 1].step == calls[at].step and calls[at - 1].place < calls[at].place)
  }
}

spec fn steps_in(calls: [CallRow]) -> [List<Call>] {
  calls.chunks_by(call => call.step).map(step => step.map(call => call.declared()))
}

pub fn Rows.of(operations: Map<Name, Operation>) -> Rows {
  claim result.hold(operations)

  var rows = Rows { operations: [], calls: [] }
  for name, declared in operations {
    invariant every other: Name {
      if operations.get(other) is some(done) and not _rest.has(other) {
        rows.named(other)
            == [OperationRow { name: other, moves_money: done.moves_money, work_ms: done.work_ms }]
          and spell(rows.calls_by(other), done.steps)
      } else {
        rows.named(other).size == 0 and rows.calls_by(other).size == 0
      }
    }

    added = call_rows(name, declared.steps)
    prove every other: Name {
      added.filter(call => call.caller == other) == if other == name { added } else { [] }
    }

    rows.operations.push(OperationRow {
      name,
      moves_money: declared.moves_money,
      work_ms: declared.work_ms,
    })

    rows.calls.append(added)
  }

  rows
}

fn call_rows(caller: Name, steps: [Step]) -> List<CallRow> {
  claim spell(result, steps) and every call in result { call.caller == caller }

  var calls = List<CallRow>()
  for step, parallel in steps {
    // Each step's rows have a higher number than any before, so they're read back as a new step.
    invariant steps_in(calls) == steps[..step] and every call in calls { call.step < step }

    added = step_rows(caller, step, parallel)
    proof step_is_added(calls, added, step)
    calls.append(added)
  }

  calls
}

fn step_rows(caller: Name, step: Int, calls: [Call]) -> List<CallRow> {
  claim result.map(call => call.declared()) == calls
  claim every at, call in result {
    call.caller == caller and call.step == step and call.place == at
  }

  List.filled_by(calls.size, place => {
    Call { to: callee, timeout_ms, attempts, backoff_ms, key } = calls[place]
    CallRow { caller, step, place, callee, timeout_ms, attempts, backoff_ms, key }
  })
}

// The operations are in the order of their rows.
pub fn Rows.read(self) -> Map<Name, Operation> {
  claim every stored: Map<Name, Operation> {
    if @hold(stored) { result == stored }
  } by {
    prove if @hold(stored) { result == stored } by { is_what_was_stored(self, result, stored) }
  }

  calls_by_caller = @calls.group_by(call => call.caller)
  var operations = Map<Name, Operation>()
  for at, found in @operations {
    // Each row so far has become an operation, with just its own calls.
    invariant is_read_from(@operations[..at], self, operations)

    operations[found.name] = operation_of(found, calls_by_caller.get(found.name) else [])
  }

  operations
}

pub fn operation_of(found: OperationRow, calls: [CallRow]) -> Operation {
  claim result.moves_money == found.moves_money and result.work_ms == found.work_ms
  claim result.steps == steps_in(calls)

  var steps = List<Step>()
  for step in calls.chunks_by(call => call.step) { steps.push(step.map(call => call.declared())) }
  Operation { moves_money: found.moves_money, work_ms: found.work_ms, steps }
}

fn CallRow.declared(self) -> Call {
  Call {
    to: @callee,
    timeout_ms: @timeout_ms,
    attempts: @attempts,
    backoff_ms: @backoff_ms,
    key: @key,
  }
}

// ## Why they read back

// What's read after a change is the catalog that was checked, if the statements delete the rows of
// the operations that it names, and add its own.
pub proof fn change_reads_back(
  before: Map<Name, Operation>,
  change: Change,
  was: Rows,
  added: Rows,
  now: Rows,
) {
  require was.hold(before), added.hold(change.put)
  require every name: Name {
    if change.remove.has(name) or change.put.has(name) {
      now.named(name) == added.named(name) and now.calls_by(name) == added.calls_by(name)
    } else {
      now.named(name) == was.named(name) and now.calls_by(name) == was.calls_by(name)
    }
  }

  claim now.hold(change.applied_to(before))
  claim now.read() == change.applied_to(before)
}

spec fn is_read_from(done: [OperationRow], rows: Rows, operations: Map<Name, Operation>) -> Bool {
  (every found in done { operations.has(found.name) }) and every name, declared in operations {
    declared.steps == steps_in(rows.calls_by(name)) and any found in done {
      found.name == name
        and found.moves_money == declared.moves_money
        and found.work_ms == declared.work_ms
    }
  }
}

proof fn is_what_was_stored(rows: Rows, found: Map<Name, Operation>, stored: Map<Name, Operation>) {
  require rows.hold(stored), is_read_from(rows.operations, rows, found)
  claim found == stored
}

proof fn step_is_added(calls: [CallRow], added: [CallRow], step: Int) {
  require added.size > 0,
    every call in added { call.step == step },
    every call in calls { call.step < step }
  claim (calls + added).chunks_by(call => call.step) == calls.chunks_by(call => call.step) + [added]
  decreases calls.size

  if calls.size > 0 {
    spec first = calls.chunks_by(call => call.step)[0].size
    prove (calls + added).chunks_by(call => call.step)[0].size == first
    prove (calls + added)[first..] == calls[first..] + added
    step_is_added(calls[first..], added, step)
  }
}
