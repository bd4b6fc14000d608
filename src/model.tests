// A plain model of the service, which keeps its operations in a Map, and changes to draw for it.
// It takes its answers from the proved functions, so it checks what's around those: the routes, the
// SQL and the JSON. Its rules for limits and conditions are its own.
import big { Integer }
import json { Json }
import ./catalog { Catalog, Change, Link }
import ./circles
import ./counts
import ./duplicate_key
import ./estimates { Estimate }
import ./explanations
import ./limits { Kind, Limit, Measured }
import ./lost_keys
import ./operation { Attempts, Call, KeyUse, Milliseconds, Name, Operation, Step, Timeout }
import ./samples { Small, names }
import ./timeouts

pub data DrawnCall {
  to: Small,
  retried: Attempts?,
  key: KeyUse,
  timeout_ms: Timeout,
  backoff_ms: Milliseconds,
}

pub data DrawnStep { first: DrawnCall, others: [DrawnCall?; 2] }
pub data Drawn { name: Small, moves_money: Bool, work_ms: Milliseconds, steps: [DrawnStep?; 2] }

fn DrawnCall.call(self) -> Call {
  samples.call(names[@to], @retried else 1, @key, @timeout_ms, @backoff_ms)
}

pub fn Drawn.entry(self) -> (Name, Operation) {
  var steps = List<Step>()
  for slot in @steps {
    step = slot else continue
    steps.push([step.first.call()] + step.others.filter_map(other => other?.call()))
  }

  (names[@name], Operation { moves_money: @moves_money, work_ms: @work_ms, steps })
}

// These are low enough for a sketch's figures to be on either side of them.
pub data DrawnLimit { name: Small, kind: Kind, allowed: Int where 1 <= it <= 40 }

pub fn DrawnLimit.limit(self) -> Limit {
  Limit { operation: names[@name], kind: @kind, allowed: @allowed }
}

pub data Model {
  operations: Map<Name, Operation>,
  limits: List<Limit> = [],
  fetched: List<Fetched> = [],  // each declaration that's been shown, with the latest first
}

// Makes the change if it should be saved, and returns the answer's status and code.
pub fn Model.change(edit self, change: Change, meets_condition: Bool) -> Text {
  var next = copy @operations
  for name in change.remove {
    if change.put.has(name) { return "400 put_and_removed" }
    if not @operations.has(name) { return "404 nothing_to_remove" }
    _ = next.swap_remove(name)
  }

  if not meets_condition { return "412 precondition_failed" }
  for name, declared in change.put { next[name] = declared }
  if next.any(
    (_, declared) => declared.steps.any(step => step.any(made => not next.has(made.to)))
  ) {
    return "409 undeclared_callee"
  }

  if duplicate_key.unsafe_route(Catalog.of(next)) is not none { return "409 could_charge_twice" }
  if @limits.any(limit => not next.has(limit.operation)) { return "409 has_limits" }
  if not broken_by(Catalog.of(@operations), Catalog.of(next), @limits).is_empty() {
    return "409 over_limit"
  }

  @operations = next
  "204"
}

// Renames an operation wherever its name is written, unless that's refused, and answers as `change`
// does.
pub fn Model.rename(
  edit self,
  from: Name,
  to: Name,
  meets_condition: Bool,
  by_admin: Bool,
) -> Text {
  if not @operations.has(from) { return "404" }
  if not meets_condition { return "412 precondition_failed" }
  if @operations.has(to) { return "409 name_taken" }
  if not by_admin and @limits.any(limit => limit.operation == from) { return "409 has_limits" }
  @operations = respelled(@operations, from, to)
  @limits = respelled(@limits, from, to)
  "204"
}

// No name in `names` is also a word of the JSON.
fn respelled<T: Json + Owned>(value: T, from: Name, to: Name) -> T {
  json.decode<T>(json.encode(value).replace(json.quote(from), json.quote(to)))
}

// Replaces an operation's limits, or with none removes them, and returns the status.
pub fn Model.set_limits(edit self, name: Name, own: [Limit]) -> Int {
  others = @limits.filter(limit => limit.operation != name)
  if not @operations.has(name) or (own.is_empty() and others == @limits) { return 404 }
  @limits = others + own
  204
}

// The body that each path should have. An operation that isn't declared has no path here.
pub fn Model.bodies(self) -> Map<Text, Text> {
  catalog = Catalog.of(Map.of(@operations.keys().sorted(), name => (name, @operations[name])))
  known = estimates.estimate_all(catalog)
  lost = lost_keys.find(catalog)

  var bodies = Map<Text, Text>()
  for name, declared in catalog.operations {
    bodies["/operations/{name}"] = json.encode(declared)
    bodies["/estimates/{name}"] = "\{{estimate(name, known)},\"chain\":[{chain(catalog, name)}]}"
  }

  // Five small operations can't make more calls than an Int holds.
  by_calls = catalog.operations.keys().sorted_by(name => {
    if known.get(name) is some(found) {
      (1, -(found.total_calls.to_int() else panic("too many")))
    } else {
      (0, 0)
    }
  })

  bodies["/estimates"] = listing(by_calls.map(name => estimate(name, known)))
  bodies["/findings/circles"] =
    listing(circles.find(catalog).map(members => field("members", json.encode(members))))
  bodies["/findings/timeouts"] = listing(
    timeouts.find(catalog, known).map(
      found => [
        field("problem", json.quote(found.problem.name)),
        fields_of(found.link),
        field("callee", "\{{estimate(found.link.call.to, known)}}"),
      ].join(",")
    )
  )

  bodies["/findings/lost-keys"] = listing(lost.links.map(link => {
    path = lost.path_to_money(link).map(found => json.encode(found)) else "null"
    "{fields_of(link)},{field("path_to_money", path)}"
  }))

  listed = in_order(catalog, @limits)
  bodies["/limits"] = listing(listed.map(limit => limit_fields(catalog, limit)))
  for name, own in listed.group_by(limit => limit.operation) {
    bodies["/limits/{name}"] =
      "\{\"items\":[{objects(own.map(limit => explained(catalog, limit)))}]}"
  }

  bodies
}

fn field(name: Str, value: Str) -> Text { "\"{name}\":{value}" }

fn figure(name: Str, amount: Integer?) -> Text {
  field(name, json.quote(amount.map(exact => "{exact}") else "unbounded"))
}

fn fields_of(link: Link) -> Text {
  [
    field("from", json.quote(link.from)),
    field("step", "{link.step}"),
    field("call", json.encode(link.call)),
  ].join(",")
}

fn estimate(name: Name, known: Map<Name, Estimate>) -> Text {
  found = known.get(name)
  [
    field("operation", json.quote(name)),
    figure("total_calls", found?.total_calls),
    figure("no_failure_ms", found?.no_failure_ms),
    figure("worst_wait_ms", found?.worst_wait_ms),
    figure("worst_busy_ms", found?.worst_busy_ms),
  ].join(",")
}

fn chain(catalog: Catalog, entry: Name) -> Text {
  found = counts.count_from(catalog, entry)
  objects(
    found.reached.map(
      name => [
        field("operation", json.quote(name)),
        field("moves_money", "{catalog.operations[name].moves_money}"),
        figure("runs", found.runs.get(name)),
      ].join(",")
    )
  )
}

fn objects(items: [Text]) -> Text { items.map(fields => "\{{fields}}").join(",") }

fn listing(items: [Text]) -> Text { "\{\"total\":{items.size},\"items\":[{objects(items)}]}" }

// ## Limits

pub fn figure_of(catalog: Catalog, limit: Limit) -> Int? {
  if limit.kind == :max_runs { return samples.most_runs(catalog, limit.operation) }
  known = estimates.estimate_all(catalog)
  found = try known.get(limit.operation)
  samples.small(if limit.kind == :max_wait_ms { found.worst_wait_ms } else { found.worst_busy_ms })
}

fn size_of(catalog: Catalog, limit: Limit) -> Int { figure_of(catalog, limit) else Int.max_value() }

pub fn is_over(catalog: Catalog, limit: Limit) -> Bool { size_of(catalog, limit) > limit.allowed }

pub fn in_order(catalog: Catalog, declared: [Limit]) -> List<Limit> {
  var listed = List<Limit>()
  for over in [true, false] {
    for name in names.sorted() {
      for kind in [Kind.max_runs, Kind.max_wait_ms, Kind.max_busy_ms] {
        limit =
          declared.first_where(each => each.operation == name and each.kind == kind) else continue
        if is_over(catalog, limit) == over { listed.push(limit) }
      }
    }
  }

  listed
}

pub fn broken_by(before: Catalog, after: Catalog, declared: [Limit]) -> List<Limit> {
  in_order(after, declared)
    .filter(limit => is_over(after, limit) and size_of(after, limit) > size_of(before, limit))
}

fn limit_fields(catalog: Catalog, limit: Limit) -> Text {
  [
    field("operation", json.quote(limit.operation)),
    field("kind", json.quote(limit.kind.name)),
    field("allowed", "{limit.allowed}"),
    figure("figure", figure_of(catalog, limit).map(n => Integer.from_int(n))),
    field("over", "{is_over(catalog, limit)}"),
  ].join(",")
}

fn explained(catalog: Catalog, limit: Limit) -> Text {
  item = Measured { limit, figure: figure_of(catalog, limit).map(n => Integer.from_int(n)) }
  why = explanations.explain(catalog, item)
  [
    limit_fields(catalog, limit),
    field("route", why.route.map(links => json.encode(links)) else "null"),
    field("circle", why.circle.map(members => json.encode(members)) else "null"),
  ].join(",")
}

// ## Conditions

pub data Fetched { declared: Operation, tag: Text }

pub fn Model.remember_tag(edit self, name: Name, tag: Str) {
  now = Fetched { declared: @operations[name], tag }
  expect @fetched.all(other => (other.tag == tag) == (other.declared == now.declared))
  if not @fetched.has(now) { @fetched.insert(0, now) }
}

// With no place in `fetched`, it's the operation's own tag, if it has one.
pub data DrawnTag { place: Small?, is_weak: Bool }
pub type DrawnTags = star | listed([DrawnTag?; 2])
pub data DrawnCondition { if_match: DrawnTags?, if_none_match: DrawnTags? }

fn Model.source_of(self, drawn: DrawnTag, name: Name) -> Fetched {
  own = @fetched.find_where(each => @operations.get(name) == each.declared)
  @fetched[(drawn.place else own else 0) % @fetched.size]
}

pub fn Model.header_for(self, tags: DrawnTags, name: Name) -> Text {
  :listed(slots) = tags else return "*"
  slots
    .filter_map(slot => {
      drawn = try slot
      Text("{if drawn.is_weak { "W/" } else { "" }}{@source_of(drawn, name).tag}")
    })
    .join(", ")
}

// This compares declarations, and never their tags.
pub fn Model.meets(self, condition: DrawnCondition, name: Name) -> Bool {
  (condition.if_match.map(tags => @is_named_by(tags, name, counts_weak: false)) else true)
    and not (condition.if_none_match.map(tags => @is_named_by(tags, name, counts_weak: true))
      else false)
}

fn Model.is_named_by(self, tags: DrawnTags, name: Name, counts_weak: Bool) -> Bool {
  current = @operations.get(name) else return false
  :listed(slots) = tags else return true
  slots.any(slot => {
    slot is some(drawn)
      and (counts_weak or not drawn.is_weak)
      and @source_of(drawn, name).declared == current
  })
}
