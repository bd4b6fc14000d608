// Keeps the catalog and its limits in the database. Every change to the catalog goes through
// `apply`.
import error
import server/db { Tx }
import server/row
import ./access { Admin, Engineer, Reader }
import ./catalog { Catalog, Change, Invalid, Undeclared }
import ./conditions { Condition, ConditionFailed }
import ./duplicate_key { CouldChargeTwice }
import ./edits { Edit, Rename }
import ./limits { HasLimits, Limit, OverLimit, TooManyLimited }
import ./operation { Name, Operation }
import ./renames { NameTaken }
import ./rows { CallRow, OperationRow, Rows }

// Returns the catalog, with its operations in order of their names. This reads two tables, so it
// needs a snapshot or the lock.
pub fn load(edit tx: Tx, reader: Reader) -> Catalog {
  stored = Rows {
    operations: tx.all<OperationRow>("select * from {access.operations(reader)} order by name"),
    calls: tx.all<CallRow>("select * from {access.calls(reader)} order by caller, step, place"),
  }

  Catalog.of(stored.read()) catch _ { fail error.other("the stored catalog isn't valid") }
}

pub fn find(edit tx: Tx, reader: Reader, name: Name) -> Operation? {
  found = try tx.one<OperationRow>("select * from {access.operations(reader)} where name = {name}")
  calls = tx.all<CallRow>(
    "select * from {access.calls(reader)} where caller = {name} order by step, place"
  )
  rows.operation_of(found, calls)
}

pub fn load_limits(edit tx: Tx, reader: Reader) -> List<Limit> {
  tx.all<Limit>("select * from {access.limits(reader)}")
}

// Saves the edit, or fails with the reason that it's refused. The refusals come in the order of the
// lines that make them.
pub fn apply(edit tx: Tx, engineer: Engineer, take wanted: Edit, condition: Condition) {
  spec asked = old wanted

  // What's written has been judged by the catalog and the limits that were read under the lock.
  claim before load(_, _) { lock returned _ }
  claim before load_limits(_, _) { lock returned _ }
  claim before write(_, _, saved) {
    last load returned current
      and last Catalog.after(current, saved) returned checked
      and last duplicate_key.unsafe_route(checked) returned none
      and last load_limits returned held
      and condition.holds(current)
      and not sheds_limits(asked, held)
      and match asked {
        :change(change) => identical(saved, change)
          and every limit in held { limits.is_kept(limit, current, checked) }

        // A rename never replaces an operation or merges two.
        :rename(rename) => current.operations.has(rename.from)
          and not current.operations.has(rename.to)
          and renames.is_renamed(current.operations, checked.operations, rename.from, rename.to)
      }
  }

  // Success isn't reported until it's written, and any limits have followed a rename.
  claim before move_limits(_, _, was, now) {
    write returned _ and asked is :rename(rename) and was == rename.from and now == rename.to
  }

  claim succeeds == (write returned _ and (not is_admins_rename(asked) or move_limits returned _))

  // A refusal comes before anything is written, and is for a true reason. Otherwise only the
  // database can stop an edit.
  claim if fails and not fails error.Error(_) { write never called }
  claim if fails Invalid(_) and asked is :change(change) {
    last load returned current and not current.allows(change)
  }

  claim if fails Undeclared(_) {
    last load returned current
      and asked is :rename(rename)
      and not current.operations.has(rename.from)
  }

  claim if fails NameTaken(taken) {
    last load returned current
      and asked is :rename(rename)
      and taken.name == rename.to
      and current.operations.has(rename.from)
      and current.operations.has(rename.to)
  }

  claim if fails ConditionFailed(_) { last load returned current and not condition.holds(current) }
  claim if fails CouldChargeTwice(found) {
    last Catalog.after returned checked and found.is_true_of(checked)
  }

  claim if fails HasLimits(_) {
    last duplicate_key.unsafe_route returned none
      and last load_limits returned held
      and sheds_limits(asked, held)
  }

  claim if fails OverLimit(refusal) {
    asked is :change(change)
      and last load returned current
      and last Catalog.after(current, change) returned checked
      and last duplicate_key.unsafe_route(checked) returned none
      and last load_limits returned held
      and not sheds_limits(asked, held)
      and refusal.broken.size > 0
      and (every limit in held {
        limits.is_kept(limit, current, checked)
          or refusal.broken.any(found => found.now.limit == limit)
      })
      and every found in refusal.broken {
        held.has(found.now.limit) and found.is_true_of(current, checked)
      }
  }

  claim if fails error.Error(_) {
    lock failed _
      or load failed _
      or load_limits failed _
      or allow_time_to_judge failed _
      or write failed _
  }

  renaming: Rename? = if wanted is :rename(rename) { rename } else { none }
  lock(edit tx, engineer)
  stored = load(edit tx, engineer.reader)

  // A 400 or a 404 comes first, and then a 412.
  wanted.check_names(stored)
  if not condition.holds(stored) { fail ConditionFailed {} }

  // The rest are conflicts, with 409.
  change = wanted.into_change(stored)  // A new name may be taken.
  changed = stored.after(change)       // It may be too large, or leave a callee undeclared.
  if duplicate_key.unsafe_route(changed) is some(found) { fail found }

  // Only an admin's rename takes limits along, and no rename alters a figure.
  declared = load_limits(edit tx, engineer.reader)
  if renaming?.admin is none { limits.check_none_are_shed(declared, change) }
  if renaming is none and not declared.is_empty() {
    allow_time_to_judge(edit tx)
    broken = limits.broken_by(stored, changed, declared)
    if not broken.is_empty() { fail OverLimit { after: changed, broken } }
  }

  write(edit tx, engineer, change)
  if renaming is some(Rename { from, to, admin: some(admin) }) {
    move_limits(edit tx, admin, from, to)
  }
}

spec fn is_admins_rename(asked: Edit) -> Bool {
  asked is :rename(rename) and rename.admin is not none
}

// Whether the edit would take a limit off a name, which only an admin may do.
spec fn sheds_limits(asked: Edit, held: [Limit]) -> Bool {
  match asked {
    :change(change) => limits.are_removed_by(held, change)
    :rename(rename) => rename.admin is none and any limit in held { limit.operation == rename.from }
  }
}

// Postgres would end a transaction that's idle for 3 s, as this one is while it's judged.
fn allow_time_to_judge(edit tx: Tx) {
  idle_ms = "{limits.measuring_time.ms()}"
  _ = tx.one<Text>("select set_config('idle_in_transaction_session_timeout', {idle_ms}, true)")
}

fn move_limits(edit tx: Tx, admin: Admin, from: Name, to: Name) {
  tx.execute("update {access.writable_limits(admin)} set operation = {to} where operation = {from}")
}

// Two changes that are each fine may not be so together, so they take turns. So do changes to
// limits, or one could be answered while a change that hadn't seen it was still to be saved.
fn lock(edit tx: Tx, engineer: Engineer) {
  _ = row.required(tx.one<Int>("select id from {access.catalog_lock(engineer)} for update"))
}

fn write(edit tx: Tx, engineer: Engineer, change: Change) {
  added = Rows.of(change.put)

  // An operation's own calls go with it. Calls to it are only checked at the commit.
  outdated = change.remove + change.put.keys()
  tx.execute("delete from {access.writable_operations(engineer)} where name = any({outdated})")
  _ = tx.insert_all(access.writable_operations(engineer), added.operations)
  _ = tx.insert_all(access.writable_calls(engineer), added.calls)
}

// Saves the limits, or fails with the reason that they're refused.
pub fn replace_limits(edit tx: Tx, admin: Admin, name: Name, declared: limits.Declared) {
  claim before load_limits(_, _) { lock returned _ }
  claim before access.writable_limits(_) { lock returned _ }

  reader = admin.engineer.reader
  lock(edit tx, admin.engineer)
  found = tx.one<Name>("select name from {access.operations(reader)} where name = {name}")
  if found is none { fail Undeclared {} }
  if not limits.has_room_for(load_limits(edit tx, reader), name) { fail TooManyLimited {} }

  tx.execute("delete from {access.writable_limits(admin)} where operation = {name}")
  _ = tx.insert_all(access.writable_limits(admin), declared.on(name))
}

pub fn remove_limits(edit tx: Tx, admin: Admin, name: Name) {
  claim before access.writable_limits(_) { lock returned _ }

  lock(edit tx, admin.engineer)
  tx.must_change("delete from {access.writable_limits(admin)} where operation = {name}")
}
