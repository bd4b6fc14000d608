import ./lost_keys
import ./operation { Attempts }
import ./samples { Sketch, bank, call, catalog_of, layers, service }

fn chain(calls: [(Attempts, KeyUse)]) -> Catalog {
  layers(calls.size, (at, next) => [[call(next, calls[at].0, calls[at].1)]])
}

fn is_safe(calls: [(Attempts, KeyUse)]) -> Bool { unsafe_route(chain(calls)) is none }

test "retries are safe while the key survives" {
  expect is_safe([(4, :new), (4, :forward), (4, :forward)])
  expect is_safe([(4, :forward), (4, :forward)])
}

test "a key that's dropped or replaced below a retry is unsafe" {
  expect not is_safe([(2, :new), (1, :forward), (1, each(KeyUse.drop, KeyUse.new)), (1, :forward)])
  expect not is_safe([(2, :drop)])
}

test "a retry can't forward a key that was dropped above it, but can make its own" {
  expect not is_safe([(1, :drop), (1, :forward), (2, :forward)])
  expect is_safe([(1, :drop), (1, :forward), (2, :new)])
}

test "a lost key is harmless with no retry, or with no money" {
  expect is_safe([(1, :drop), (1, :new), (1, :drop)])
  pay = service([[call("bank", 3, :new), call("sms", 3, :drop)]])
  expect unsafe_route(catalog_of([("pay", pay), ("bank", bank()), ("sms", service())])) is none
}

test "a retry that comes round a circle counts" {
  pay = service([[call("bank", 1, :new)], [call("notify")]])
  notify = service([[call("pay", 2)]])
  found = unsafe_route(catalog_of([("pay", pay), ("notify", notify), ("bank", bank())]))
  expect found?.cause == :retry
  expect found.map(unsafe => unsafe.route.map(link => link.call.to)) == some(["pay", "bank"])
}

// A model that sends the requests, and makes up real keys. It returns whether the end of the route
// gets two requests that it can't tell are the same.
fn is_charged_twice(route: [Link]) -> Bool {
  var keys: List<Int?> = [0], last_key = 0
  for link in route {
    var sent = List<Int?>()
    for given in keys {
      last_key += 1
      key: Int? = match link.call.key {
        :forward => given
        :new => last_key
        :drop => none
      }

      sent.grow_by(link.call.attempts, key)
    }

    // One of each key, and two requests with none, are enough to tell.
    keys = Set.of(sent).keys().first_items(2).map(key => key)
    if keys.size == 1 and sent.size > 1 { keys.push(keys[0]) }
  }

  keys.size > 1 and (keys[0] is none or keys[0] != keys[1])
}

fn any_route_charges_twice(catalog: Catalog, route: [Link], more: Int) -> Bool {
  end = route[route.size - 1].call.to
  if catalog.operations[end].moves_money and is_charged_twice(route) { return true }
  more > 0 and catalog.links.any(link => {
    link.from == end and any_route_charges_twice(catalog, route + [link], more - 1)
  })
}

test "every short chain agrees with sending the requests" {
  calls = List.filled_by(each(1..=4), _ => (Attempts(each(1, 2)), each(KeyUse.all)))
  expect is_safe(calls) == not is_charged_twice(chain(calls).links)
}

test "a retry is refused just if some route charges twice, with a shortest one" (sketch: Sketch) {
  catalog = sketch.catalog()
  if unsafe_route(catalog) is some(CouldChargeTwice { cause: :retry, route }) {
    expect route.all(link => catalog.links.has(link))
    for at in 1..route.size { expect route[at].from == route[at - 1].call.to }
    expect any_route_charges_twice(catalog, route, 0)
    expect route.size == 1
      or not catalog.links.any(link => any_route_charges_twice(catalog, [link], route.size - 2))
  } else {
    expect not catalog.links.any(link => any_route_charges_twice(catalog, [link], 4))
  }
}

// ## Circles

// The key that one request has at the end of the route. Each run of a caller makes a different one.
fn key_at_end(given: Int?, route: [Link], edit last_key: Int) -> Int? {
  var key = given
  for link in route {
    last_key += 1
    key = match link.call.key {
      :forward => key
      :new => last_key
      :drop => none
    }
  }

  key
}

test "every use of keys before, on and after a circle agrees with sending the requests" {
  keys = List.filled_by(6, _ => each(KeyUse.all))
  catalog = catalog_of([
    ("ussd", service([[call("app", 1, keys[0])]])),
    ("app", service([[call("transfer", 1, keys[1])]])),
    ("transfer", service([[call("switch", 1, keys[2])], [call("requery", 1, keys[3])]])),
    ("requery", service([[call("transfer", 1, keys[4])]])),
    ("switch", service([[call("pay", 1, keys[5])]])),
    ("pay", bank()),
  ])

  links = catalog.links
  (round, onward) = ([links[3], links[4]], [links[2], links[5]])
  var last_key = 0
  given = key_at_end(0, links[..2], edit last_key)
  first = key_at_end(given, onward, edit last_key)
  given_again = key_at_end(given, round, edit last_key)
  second = key_at_end(given_again, onward, edit last_key)
  expect (unsafe_route(catalog) is none) == (first is not none and first == second)
}

// The rule for circles, worked out the slow way.
fn breaks_circle_rule(catalog: Catalog, name: Name) -> Bool {
  below = samples.called_from(catalog, name)
  members = below.keys().filter(other => samples.called_from(catalog, other).has(name))
  forwards_all = catalog.links.all(link => {
    is_between_members = members.has(link.from) and members.has(link.call.to)
    is_toward_money = below.has(link.from) and gets_to_money(catalog, link.call.to)
    link.call.key == :forward or not (is_between_members or is_toward_money)
  })

  members.any(member => gets_to_money(catalog, member))
    and not (forwards_all and members.all(member => not called_without_key(catalog).has(member)))
}

fn gets_to_money(catalog: Catalog, name: Name) -> Bool {
  catalog.operations[name].moves_money
    or samples.called_from(catalog, name).any(callee => catalog.operations[callee].moves_money)
}

fn called_without_key(catalog: Catalog) -> Set<Name> {
  var found = Set<Name>()
  for _ in 0..catalog.operations.size {
    for link in catalog.links {
      if link.call.key == :drop or (link.call.key == :forward and found.has(link.from)) {
        found.add(link.call.to)
      }
    }
  }

  found
}

// With retries on most calls, few catalogs would get as far as the rule for circles.
fn with_few_retries(take sketch: Sketch, retried: Int) -> Catalog {
  sketch.may_circle = true
  for edit slot in sketch.calls[retried..] {
    if edit slot is some(drawn) { drawn.retries = 0 }
  }

  sketch.catalog()
}

test "a circle is refused just if it breaks the rule, with a route that shows how" (
  sketch: Sketch,
) {
  for retried in [0, 1, sketch.calls.size] {
    catalog = with_few_retries(sketch, retried)
    found = unsafe_route(catalog)
    if found is none {
      expect not catalog.operations.any((name, _) => breaks_circle_rule(catalog, name))
    }

    some(CouldChargeTwice { cause: :circle, route }) = found else continue
    expect route.all(link => catalog.links.has(link))
    for at in 1..route.size { expect route[at].from == route[at - 1].call.to }

    passed = [route[0].from] + route.map(link => link.call.to)
    expect passed.any(name => {
      passed.count(other => other == name) > 1 and breaks_circle_rule(catalog, name)
    })

    expect route.any(link => lost_keys.find(catalog).links.has(link))
    expect catalog.operations[passed[route.size]].moves_money
  }
}
