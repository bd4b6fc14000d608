// The handlers that declare and remove limits, and report on them.
import error
import json { Json }
import server/db { Tx }
import server/http { Request }
import ./access { Admin, Reader }
import ./catalog { Undeclared }
import ./limits { TooManyLimited }
import ./operation { Name }
import ./refusals
import ./storage
import ./turns
import ./views { ExplainedView, LimitView, Listing, Paging, explained_view, limit_view }

pub fn put_limits(admin: Admin, edit tx: Tx, name: Name, declared: limits.Declared) {
  if declared.on(name).is_empty() {
    fail error.bad_request("give at least one of max_runs, max_wait_ms and max_busy_ms")
  }

  storage.replace_limits(edit tx, admin, name, declared) catch e {
    match e {
      Undeclared(_) => fail error.not_found()
      TooManyLimited(_) => fail refusals.too_many_limited()
      error.Error(other) => fail other
    }
  }
}

pub fn remove_limits(admin: Admin, edit tx: Tx, name: Name) {
  storage.remove_limits(edit tx, admin, name)
}

pub fn list_limits(reader: Reader, request: Request, paging: Paging) -> Listing<LimitView> {
  turns.with_limits(reader, request, (catalog, declared) => {
    paging.of(limits.measure(catalog, declared), limit_view)
  })
}

pub data LimitsView is Json { items: List<ExplainedView> }

pub fn show_limits(reader: Reader, request: Request, name: Name) -> LimitsView {
  turns.with_limits(reader, request, (catalog, declared) => {
    own = declared.filter(limit => limit.operation == name)
    if own.is_empty() { fail error.not_found() }
    LimitsView { items: limits.measure(catalog, own).map(item => explained_view(catalog, item)) }
  })
}
