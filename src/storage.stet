// Keeps the catalog and its limits in the database. Every change to the catalog goes through
// `apply` or `rename`.
import error
import server/db { Tx }
import server/row
import ./access { Admin, Engineer, MaybeAdmin, Reader }
import ./catalog { Catalog, Change, Invalid }
import ./conditions { Condition, ConditionFailed }
import ./duplicate_key { CouldChargeTwice }
import ./limits { HasLimits, Limit, OverLimit }
import ./operation { Name, Operation }
import ./renames { CannotRename }
import ./rows { CallRow, OperationRow, Rows }

// Returns the catalog, with its operations in order of their names. This reads two tables, so it
// needs a snapshot or the lock.
pub fn load(edit tx: Tx, reader: Reader) -> Catalog {
  stored = Rows {
    operations: tx.all<OperationRow>("select * from {access.operations(reader)} order by name"),
    calls: tx.all<CallRow>("select * from {access.calls(reader)} order by caller, step, place"),
  }

  Catalog.of(stored.read()) catch _ { fail error.other("the stored catalog isn't valid") }
}

pub fn find(edit tx: Tx, reader: Reader, name: Name) -> Operation? {
  found = try tx.one<OperationRow>("select * from {access.operations(reader)} where name = {name}")
  calls = tx.all<CallRow>(
    "select * from {access.calls(reader)} where caller = {name} order by step, place"
  )
  rows.operation_of(found, calls)
}

pub fn load_limits(edit tx: Tx, reader: Reader) -> List<Limit> {
  tx.all<Limit>("select * from {access.limits(reader)}")
}

// Saves the change, or fails with the reason that it's refused.
pub fn apply(edit tx: Tx, engineer: Engineer, change: Change, condition: Condition?) {
  claim before load(_, _) { lock returned _ }
  claim before load_limits(_, _) { lock returned _ }
  claim before write(_, _, saved) {
    last load returned current
      and last Catalog.after(current, saved) returned checked
      and last duplicate_key.unsafe_route(checked) returned none
  }

  claim before write(_, _, saved) {
    last load returned current
      and last Catalog.after(current, saved) returned checked
      and last load_limits returned held
      and not limits.are_removed_by(held, saved)
      and every limit in held { limits.is_kept(limit, current, checked) }
  }

  claim before write(_, _, _) {
    last load returned current and if condition is some(sent) { sent.holds(current) }
  }

  // It's this change that's written, and success isn't reported without that.
  claim before write(_, _, saved) { identical(saved, change) }
  claim succeeds == write returned _

  // A refusal comes before anything is written.
  claim if fails Invalid(_) or fails CouldChargeTwice(_) { write never called }
  claim if fails HasLimits(_) or fails OverLimit(_) or fails ConditionFailed(_) {
    write never called
  }

  // A change is only refused for a true reason. Otherwise only the database can stop it.
  claim if fails Invalid(_) { last load returned current and not current.allows(change) }
  claim if fails ConditionFailed(_) {
    last load returned current and condition is some(sent) and not sent.holds(current)
  }

  claim if fails CouldChargeTwice(found) {
    last Catalog.after returned checked and found.is_true_of(checked)
  }

  claim if fails HasLimits(_) {
    last duplicate_key.unsafe_route returned none
      and last load_limits returned held
      and limits.are_removed_by(held, change)
  }

  claim if fails OverLimit(refusal) {
    last load returned current
      and last Catalog.after(current, change) returned checked
      and last duplicate_key.unsafe_route(checked) returned none
      and last load_limits returned held
      and not limits.are_removed_by(held, change)
      and refusal.broken.size > 0
      and (every limit in held {
        limits.is_kept(limit, current, checked)
          or refusal.broken.any(found => found.now.limit == limit)
      })
      and every found in refusal.broken {
        held.has(found.now.limit) and found.is_true_of(current, checked)
      }
  }

  claim if fails error.Error(_) {
    lock failed _
      or load failed _
      or load_limits failed _
      or allow_time_to_judge failed _
      or write failed _
  }

  lock(edit tx, engineer)
  stored = load(edit tx, engineer.reader)
  if condition is some(sent) and not sent.holds(stored) {
    stored.check_removals(change)  // Of the other refusals, only these come first.
    fail ConditionFailed {}
  }

  changed = stored.after(change)
  if duplicate_key.unsafe_route(changed) is some(found) { fail found }

  declared = load_limits(edit tx, engineer.reader)
  limits.check_removals(declared, change)
  if not declared.is_empty() { allow_time_to_judge(edit tx) }
  broken = limits.broken_by(stored, changed, declared)
  if not broken.is_empty() { fail OverLimit { after: changed, broken } }
  write(edit tx, engineer, change)
}

// Judging a change against the most limits takes about 2 s. This leaves room for a slow machine.
pub const judging_time = 20s

// Postgres would end a transaction that's idle for 3 s, as this one is while it's judged.
fn allow_time_to_judge(edit tx: Tx) {
  idle_ms = "{judging_time.ms()}"
  _ = tx.one<Text>("select set_config('idle_in_transaction_session_timeout', {idle_ms}, true)")
}

// Saves the rename, or fails with the reason that it's refused. It alters no figure, so it isn't
// judged against the limits.
pub fn rename(edit tx: Tx, caller: MaybeAdmin, from: Name, to: Name, condition: Condition) {
  claim before load(_, _) { lock returned _ }
  claim before write(_, _, saved) {
    last load returned current
      and last Catalog.after(current, saved) returned checked
      and last duplicate_key.unsafe_route(checked) returned none
      and renames.is_renamed(current.operations, checked.operations, from, to)
  }

  claim before write(_, _, _) { last load returned current and condition.holds(current) }

  // A rename never replaces an operation or merges two.
  claim before write(_, _, _) {
    last load returned current and current.operations.has(from) and not current.operations.has(to)
  }

  // Only an admin takes a limit off a name.
  claim before load_limits(_, _) { lock returned _ }
  claim before write(_, _, _) {
    last load_limits returned held
      and (caller.admin is not none or every limit in held { limit.operation != from })
  }

  // Success isn't reported until any limits have followed too.
  claim before move_limits(_, _, was, now) { write returned _ and was == from and now == to }
  claim succeeds == (write returned _ and (caller.admin is none or move_limits returned _))

  // A refusal comes before anything is written, and is for a true reason.
  claim if fails and not fails error.Error(_) { write never called }
  claim if fails ConditionFailed(_) { last load returned current and not condition.holds(current) }
  claim if fails CannotRename(reason) {
    last load returned current and match reason {
      :undeclared => not current.operations.has(from)
      :name_taken => current.operations.has(from) and current.operations.has(to)
    }
  }

  claim if fails CouldChargeTwice(found) {
    last Catalog.after returned checked and found.is_true_of(checked)
  }

  claim if fails HasLimits(_) {
    caller.admin is none
      and last duplicate_key.unsafe_route returned none
      and last load_limits returned held
      and any limit in held { limit.operation == from }
  }

  claim if fails error.Error(_) {
    lock failed _ or load failed _ or load_limits failed _ or write failed _
  }

  engineer = caller.engineer
  lock(edit tx, engineer)
  stored = load(edit tx, engineer.reader)
  if stored.operations.has(from) and not condition.holds(stored) { fail ConditionFailed {} }
  change = renames.change_for(stored, from, to)

  // No change is saved that leaves the catalog unsafe, even if it was so already.
  if duplicate_key.unsafe_route(stored.after(change)) is some(found) { fail found }

  declared = load_limits(edit tx, engineer.reader)
  if caller.admin is none { limits.check_removals(declared, change) }

  write(edit tx, engineer, change)
  if caller.admin is some(admin) { move_limits(edit tx, admin, from, to) }
}

fn move_limits(edit tx: Tx, admin: Admin, from: Name, to: Name) {
  tx.execute("update {access.writable_limits(admin)} set operation = {to} where operation = {from}")
}

// Two changes that are each fine may not be so together, so they take turns. So do changes to
// limits, or one could be answered while a change that hadn't seen it was still to be saved.
fn lock(edit tx: Tx, engineer: Engineer) {
  _ = row.required(tx.one<Int>("select id from {access.catalog_lock(engineer)} for update"))
}

fn write(edit tx: Tx, engineer: Engineer, change: Change) {
  added = Rows.of(change.put)

  // An operation's own calls go with it. Calls to it are only checked at the commit.
  outdated = change.remove + change.put.keys()
  tx.execute("delete from {access.writable_operations(engineer)} where name = any({outdated})")
  _ = tx.insert_all(access.writable_operations(engineer), added.operations)
  _ = tx.insert_all(access.writable_calls(engineer), added.calls)
}

pub fn replace_limits(edit tx: Tx, admin: Admin, name: Name, declared: limits.Declared) {
  claim before load_limits(_, _) { lock returned _ }
  claim before access.writable_limits(_) { lock returned _ }

  reader = admin.engineer.reader
  lock(edit tx, admin.engineer)
  _ = error.found(tx.one<Name>("select name from {access.operations(reader)} where name = {name}"))
  if not limits.has_room_for(load_limits(edit tx, reader), name) {
    fail error.conflict(
      "at most {limits.max_limited_operations} operations can have limits",
      code: "too_large",
    )
  }

  tx.execute("delete from {access.writable_limits(admin)} where operation = {name}")
  _ = tx.insert_all(access.writable_limits(admin), declared.on(name))
}

pub fn remove_limits(edit tx: Tx, admin: Admin, name: Name) {
  claim before access.writable_limits(_) { lock returned _ }

  lock(edit tx, admin.engineer)
  tx.must_change("delete from {access.writable_limits(admin)} where operation = {name}")
}
