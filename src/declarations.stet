// The routes that declare operations and their limits, and read operations back.
import error
import json { Json }
import sql { Row }
import server/db { Page, Tx }
import server/http { Request }
import server/owned
import server/verbs { Verbs }
import ./access { Admin, Bearer, Engineer, MaybeAdmin, Reader }
import ./catalog { Change, Invalid, Undeclared }
import ./conditions { Condition, ConditionFailed }
import ./duplicate_key { CouldChargeTwice }
import ./edits { Edit, Rename }
import ./limits { HasLimits, OverLimit, TooManyLimited }
import ./operation { Name, Operation }
import ./refusals
import ./renames { NameTaken }
import ./storage

pub fn add_routes(edit router: http.Router<Bearer>) {
  router.query("GET /operations", list_operations)
  router.query("GET /operations/:name", show_operation)
  router.change("PUT /limits/:name", put_limits)
  router.change("DELETE /limits/:name", remove_limits)

  // A body can hold the largest catalog. The fullest takes about 0.1 s to read.
  router.with(http.Options { max_body: 8 << 20, cpu: limits.measuring_time }, group => {
    group.change("PUT /operations/:name", put_operation)
    group.change("DELETE /operations/:name", remove_operation)
    group.change("POST /operations/:name/rename", rename_operation)
    group.change("POST /changes", post_change)
  })
}

data Listed is Json, Row { name: Text, moves_money: Bool }

fn list_operations(reader: Reader, edit tx: Tx, paging: owned.Wanted<100>) -> Page<Listed> {
  tx.page<Listed>(access.operations(reader), "name", paging.page())
}

fn show_operation(reader: Reader, edit tx: Tx, name: Name) -> http.Response {
  declared = error.found(storage.find(edit tx, reader, name))
  http.json(200, json.encode(declared)).header("etag", conditions.etag(declared))
}

// If this took a Name, a bad one would get 404, which doesn't say what's wrong with it.
fn put_operation(
  engineer: Engineer,
  edit tx: Tx,
  request: Request,
  name: Str,
  declared: Operation,
) -> http.Response {
  checked = error.check_field("name", Name.of(name), operation.name_rule)
  change = Change { put: Map.of_pairs([(checked, declared)]) }
  save(engineer, edit tx, :change(change), Condition.of(request, checked))
}

fn remove_operation(
  engineer: Engineer,
  edit tx: Tx,
  request: Request,
  name: Name,
) -> http.Response {
  save(engineer, edit tx, :change(Change { remove: [name] }), Condition.of(request, name))
}

fn post_change(engineer: Engineer, edit tx: Tx, take change: Change) -> http.Response {
  save(engineer, edit tx, :change(change), Condition.empty())
}

data NewName is Json { to: Name }

// If this took a Name, a bad one's 404 would come before a bad body's 400.
fn rename_operation(
  caller: MaybeAdmin,
  edit tx: Tx,
  request: Request,
  name: Str,
  new: NewName,
) -> http.Response {
  claim before storage.apply(_, _, wanted, _) {
    wanted is :rename(rename)
      and rename.from == name
      and rename.to == new.to
      and (rename.admin is none) == (caller.admin is none)
  }

  claim if storage.apply returned _ {
    succeeds and result.status == 204
  } else {
    fails or result.status >= 400
  }

  from = error.found(Name.of(name))
  rename = Rename { from, to: new.to, admin: caller.admin }
  save(caller.engineer, edit tx, :rename(rename), Condition.of(request, from))
}

fn put_limits(admin: Admin, edit tx: Tx, name: Name, declared: limits.Declared) {
  if declared.on(name).is_empty() {
    fail error.bad_request("give at least one of max_runs, max_wait_ms and max_busy_ms")
  }

  storage.replace_limits(edit tx, admin, name, declared) catch e {
    match e {
      Undeclared(_) => fail error.not_found()
      TooManyLimited(_) => fail refusals.too_many_limited()
      error.Error(other) => fail other
    }
  }
}

fn remove_limits(admin: Admin, edit tx: Tx, name: Name) {
  storage.remove_limits(edit tx, admin, name)
}

fn save(engineer: Engineer, edit tx: Tx, take wanted: Edit, condition: Condition) -> http.Response {
  claim before storage.apply(_, _, applied, sent) {
    identical(applied, old wanted) and sent == condition
  }

  claim storage.apply called
  claim if storage.apply returned _ {
    succeeds and result.status == 204
  } else {
    fails or result.status >= 400
  }

  is_rename = wanted is :rename(_)
  storage.apply(edit tx, engineer, wanted, condition) catch e {
    return match e {
      Undeclared(_) => fail error.not_found()
      ConditionFailed(_) => refusals.failed_condition()
      NameTaken(found) => refusals.name_taken(found)
      Invalid(reason) => refusals.invalid(reason)
      CouldChargeTwice(found) => refusals.could_charge_twice(found)
      HasLimits(found) => refusals.has_limits(found, is_rename)
      OverLimit(found) => refusals.over_limit(found)
      error.Error(other) => fail other
    }
  }

  http.empty(204)
}
