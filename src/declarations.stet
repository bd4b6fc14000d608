// The handlers that declare, rename and remove operations, and read them back.
import error
import json { Json }
import sql { Row }
import server/db { Page, Tx }
import server/http { Request }
import server/owned
import ./access { Engineer, MaybeAdmin, Reader }
import ./catalog { Change, Invalid, Undeclared }
import ./conditions { Condition, ConditionFailed }
import ./duplicate_key { CouldChargeTwice }
import ./edits { Edit, Rename }
import ./limits { HasLimits, OverLimit }
import ./operation { Name, Operation }
import ./refusals
import ./renames { NameTaken }
import ./storage

pub data Listed is Json, Row { name: Text, moves_money: Bool }

pub fn list_operations(reader: Reader, edit tx: Tx, paging: owned.Wanted<100>) -> Page<Listed> {
  tx.page<Listed>(access.operations(reader), "name", paging.page())
}

pub fn show_operation(reader: Reader, edit tx: Tx, name: Name) -> http.Response {
  declared = error.found(storage.find(edit tx, reader, name))
  http.json(200, json.encode(declared)).header("etag", conditions.etag(declared))
}

// If this took a Name, a bad one would get 404, which doesn't say what's wrong with it.
pub fn put_operation(
  engineer: Engineer,
  edit tx: Tx,
  request: Request,
  name: Str,
  declared: Operation,
) -> http.Response {
  checked = error.check_field("name", Name.of(name), operation.name_rule)
  change = Change { put: Map.of_pairs([(checked, declared)]) }
  save(engineer, edit tx, :change(change), Condition.of(request, checked))
}

pub fn remove_operation(
  engineer: Engineer,
  edit tx: Tx,
  request: Request,
  name: Name,
) -> http.Response {
  save(engineer, edit tx, :change(Change { remove: [name] }), Condition.of(request, name))
}

pub fn post_change(engineer: Engineer, edit tx: Tx, take change: Change) -> http.Response {
  save(engineer, edit tx, :change(change), Condition.empty())
}

pub data NewName is Json { to: Name }

// If this took a Name, a bad one's 404 would come before a bad body's 400.
pub fn rename_operation(
  caller: MaybeAdmin,
  edit tx: Tx,
  request: Request,
  name: Str,
  new: NewName,
) -> http.Response {
  claim before storage.apply(_, _, wanted, _) {
    wanted is :rename(rename)
      and rename.from == name
      and rename.to == new.to
      and (rename.admin is none) == (caller.admin is none)
  }

  claim if storage.apply returned _ {
    succeeds and result.status == 204
  } else {
    fails or result.status >= 400
  }

  from = error.found(Name.of(name))
  rename = Rename { from, to: new.to, admin: caller.admin }
  save(caller.engineer, edit tx, :rename(rename), Condition.of(request, from))
}

fn save(engineer: Engineer, edit tx: Tx, take wanted: Edit, condition: Condition) -> http.Response {
  claim before storage.apply(_, _, applied, sent) {
    identical(applied, old wanted) and sent == condition
  }

  claim storage.apply called
  claim if storage.apply returned _ {
    succeeds and result.status == 204
  } else {
    fails or result.status >= 400
  }

  is_rename = wanted is :rename(_)
  storage.apply(edit tx, engineer, wanted, condition) catch e {
    return match e {
      Undeclared(_) => fail error.not_found()
      ConditionFailed(_) => refusals.failed_condition()
      NameTaken(found) => refusals.name_taken(found)
      Invalid(reason) => refusals.invalid(reason)
      CouldChargeTwice(found) => refusals.could_charge_twice(found)
      HasLimits(found) => refusals.has_limits(found, is_rename)
      OverLimit(found) => refusals.over_limit(found)
      error.Error(other) => fail other
    }
  }

  http.empty(204)
}
