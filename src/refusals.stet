// The status, code and wording for each reason that storage.stet gives for a refusal.
import error
import json { Json }
import server/http
import ./catalog { Invalid, Link }
import ./duplicate_key { CouldChargeTwice }
import ./limits { HasLimits, OverLimit }
import ./renames { NameTaken }
import ./views

// The library's errors have the same two fields.
data Refused is Json { error: Text, code: Text }

fn refuse(status: u16, code: Str, message: Str) -> http.Response {
  http.json(status, json.encode(Refused { error: message, code }))
}

pub fn failed_condition() -> http.Response {
  refuse(412, "precondition_failed", "the operation doesn't meet If-Match or If-None-Match")
}

pub fn name_taken(found: NameTaken) -> http.Response {
  refuse(409, "name_taken", "{found.name} is already declared")
}

pub fn invalid(reason: Invalid) -> http.Response {
  match reason {
    :undeclared_callee(link) => refuse(
      409,
      "undeclared_callee",
      "{link.from} calls {link.call.to}, which would not be declared",
    )
    :nothing_to_remove(name) => refuse(404, "nothing_to_remove", "{name} isn't declared")
    :put_and_removed(name) => refuse(400, "put_and_removed", "{name} can't be both put and removed")
    :too_large => refuse(
      409,
      "too_large",
      "the catalog can hold {catalog.max_operations} operations and {catalog.max_calls} calls",
    )
  }
}

data RefusedAsUnsafe is Json { error: Text, code: Text, route: List<Link> }

pub fn could_charge_twice(found: CouldChargeTwice) -> http.Response {
  cause = match found.cause {
    :retry => "a retry"
    :circle => "going round a circle"
  }

  end = found.route[found.route.size - 1].call.to
  http.json(409, json.encode(RefusedAsUnsafe {
    error: "{cause} could reach {end}, which moves money, without its duplicate key",
    code: "could_charge_twice",
    route: found.route,
  }))
}

pub fn has_limits(found: HasLimits, is_rename: Bool) -> http.Response {
  remedy = if is_rename {
    "so only an admin can rename it"
  } else {
    "which an admin has to remove first"
  }

  refuse(409, "has_limits", "{found.operation} has limits, {remedy}")
}

data RefusedAsOver is Json { error: Text, code: Text, total: Int, broken: List<views.BrokenView> }

pub fn over_limit(found: OverLimit) -> http.Response {
  first = found.broken[0].now.limit
  http.json(409, json.encode(RefusedAsOver {
    error: "{first.operation} would be over its {first.kind.name} of {first.allowed}, and worse than it is now",
    code: "over_limit",
    total: found.broken.size,
    broken: found.broken.first_items(10).map(item => views.broken_view(found.after, item)),
  }))
}

pub fn too_many_limited() -> error.Error {
  error.conflict(
    "at most {limits.max_limited_operations} operations can have limits",
    code: "too_large",
  )
}
