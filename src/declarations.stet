// The routes that declare operations and their limits, and read operations back.
import error
import json { Json }
import sql { Row }
import server/db { Page, Tx }
import server/http { Request }
import server/owned
import server/verbs { Verbs }
import ./access { Admin, Bearer, Engineer, MaybeAdmin, Reader }
import ./catalog { Change, Invalid, Link, Undeclared }
import ./conditions { Condition, ConditionFailed }
import ./duplicate_key { CouldChargeTwice }
import ./edits { Edit, Rename }
import ./limits { HasLimits, OverLimit }
import ./operation { Name, Operation }
import ./renames { NameTaken }
import ./reports
import ./storage

pub fn add_routes(edit router: http.Router<Bearer>) {
  router.query("GET /operations", list_operations)
  router.query("GET /operations/:name", show_operation)
  router.change("PUT /limits/:name", put_limits)
  router.change("DELETE /limits/:name", remove_limits)

  // A body can hold the largest catalog. The fullest takes about 0.1 s to read.
  router.with(http.Options { max_body: 8 << 20, cpu: storage.judging_time }, group => {
    group.change("PUT /operations/:name", put_operation)
    group.change("DELETE /operations/:name", remove_operation)
    group.change("POST /operations/:name/rename", rename_operation)
    group.change("POST /changes", post_change)
  })
}

data Listed is Json, Row { name: Text, moves_money: Bool }

fn list_operations(reader: Reader, edit tx: Tx, paging: owned.Wanted<100>) -> Page<Listed> {
  tx.page<Listed>(access.operations(reader), "name", paging.page())
}

fn show_operation(reader: Reader, edit tx: Tx, name: Name) -> http.Response {
  declared = error.found(storage.find(edit tx, reader, name))
  http.json(200, json.encode(declared)).header("etag", conditions.etag(declared))
}

// If this took a Name, a bad one would get 404, which doesn't say what's wrong with it.
fn put_operation(
  engineer: Engineer,
  edit tx: Tx,
  request: Request,
  name: Str,
  declared: Operation,
) -> http.Response {
  checked = error.check_field("name", Name.of(name), operation.name_rule)
  change = Change { put: Map.of_pairs([(checked, declared)]) }
  save(engineer, edit tx, :change(change), Condition.of(request, checked))
}

fn remove_operation(
  engineer: Engineer,
  edit tx: Tx,
  request: Request,
  name: Name,
) -> http.Response {
  save(engineer, edit tx, :change(Change { remove: [name] }), Condition.of(request, name))
}

fn post_change(engineer: Engineer, edit tx: Tx, take change: Change) -> http.Response {
  save(engineer, edit tx, :change(change), Condition.empty())
}

data NewName is Json { to: Name }

// If this took a Name, a bad one's 404 would come before a bad body's 400.
fn rename_operation(
  caller: MaybeAdmin,
  edit tx: Tx,
  request: Request,
  name: Str,
  new: NewName,
) -> http.Response {
  claim before storage.apply(_, _, wanted, _) {
    wanted is :rename(rename)
      and rename.from == name
      and rename.to == new.to
      and (rename.admin is none) == (caller.admin is none)
  }

  claim if storage.apply returned _ {
    succeeds and result.status == 204
  } else {
    fails or result.status >= 400
  }

  from = error.found(Name.of(name))
  rename = Rename { from, to: new.to, admin: caller.admin }
  save(caller.engineer, edit tx, :rename(rename), Condition.of(request, from))
}

fn put_limits(admin: Admin, edit tx: Tx, name: Name, declared: limits.Declared) {
  if declared.on(name).is_empty() {
    fail error.bad_request("give at least one of max_runs, max_wait_ms and max_busy_ms")
  }

  storage.replace_limits(edit tx, admin, name, declared)
}

fn remove_limits(admin: Admin, edit tx: Tx, name: Name) {
  storage.remove_limits(edit tx, admin, name)
}

fn save(engineer: Engineer, edit tx: Tx, take wanted: Edit, condition: Condition) -> http.Response {
  claim before storage.apply(_, _, applied, sent) {
    identical(applied, old wanted) and sent == condition
  }

  claim storage.apply called
  claim if storage.apply returned _ {
    succeeds and result.status == 204
  } else {
    fails or result.status >= 400
  }

  is_rename = wanted is :rename(_)
  storage.apply(edit tx, engineer, wanted, condition) catch e {
    return match e {
      Undeclared(_) => fail error.not_found()
      NameTaken(taken) => refuse(409, "name_taken", "{taken.name} is already declared")
      ConditionFailed(_) => refuse_condition()
      Invalid(reason) => refuse_invalid(reason)
      CouldChargeTwice(found) => refuse_unsafe(found)
      HasLimits(found) => refuse_has_limits(found, is_rename)
      OverLimit(found) => refuse_over_limit(found)
      error.Error(other) => fail other
    }
  }

  http.empty(204)
}

// The library's errors have the same two fields.
data Refused is Json { error: Text, code: Text }

fn refuse(status: u16, code: Str, message: Str) -> http.Response {
  http.json(status, json.encode(Refused { error: message, code }))
}

fn refuse_condition() -> http.Response {
  refuse(412, "precondition_failed", "the operation doesn't meet If-Match or If-None-Match")
}

fn refuse_invalid(reason: Invalid) -> http.Response {
  match reason {
    :undeclared_callee(link) => refuse(
      409,
      "undeclared_callee",
      "{link.from} calls {link.call.to}, which would not be declared",
    )
    :nothing_to_remove(name) => refuse(404, "nothing_to_remove", "{name} isn't declared")
    :put_and_removed(name) => refuse(400, "put_and_removed", "{name} can't be both put and removed")
    :too_large => refuse(
      409,
      "too_large",
      "the catalog can hold {catalog.max_operations} operations and {catalog.max_calls} calls",
    )
  }
}

data RefusedAsUnsafe is Json { error: Text, code: Text, route: List<Link> }

fn refuse_unsafe(found: CouldChargeTwice) -> http.Response {
  cause = match found.cause {
    :retry => "a retry"
    :circle => "going round a circle"
  }

  end = found.route[found.route.size - 1].call.to
  http.json(409, json.encode(RefusedAsUnsafe {
    error: "{cause} could reach {end}, which moves money, without its duplicate key",
    code: "could_charge_twice",
    route: found.route,
  }))
}

fn refuse_has_limits(found: HasLimits, is_rename: Bool) -> http.Response {
  remedy = if is_rename {
    "so only an admin can rename it"
  } else {
    "which an admin has to remove first"
  }

  refuse(409, "has_limits", "{found.operation} has limits, {remedy}")
}

data RefusedAsOver is Json { error: Text, code: Text, total: Int, broken: List<reports.BrokenView> }

fn refuse_over_limit(found: OverLimit) -> http.Response {
  first = found.broken[0].now.limit
  http.json(409, json.encode(RefusedAsOver {
    error: "{first.operation} would be over its {first.kind.name} of {first.allowed}, and worse than it is now",
    code: "over_limit",
    total: found.broken.size,
    broken: found.broken.first_items(10).map(item => reports.broken_view(found.after, item)),
  }))
}
