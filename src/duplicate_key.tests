import ./operation { Attempts }
import ./samples { Sketch, bank, call, catalog_of, service }

// op0 calls op1, and so on, and the last one moves money.
fn chain(calls: [(Attempts, KeyUse)]) -> Catalog {
  callers = List.filled_by(calls.size, at => {
    (Name("op{at}"), service([[call(Name("op{at + 1}"), calls[at].0, calls[at].1)]]))
  })

  catalog_of(callers + [(Name("op{calls.size}"), bank())])
}

fn is_safe(calls: [(Attempts, KeyUse)]) -> Bool { unsafe_route(chain(calls)) is none }

test "retries are safe while the key survives" {
  expect is_safe([(4, :new), (4, :forward), (4, :forward)])
  expect is_safe([(4, :forward), (4, :forward)])
}

test "a key that's dropped or replaced below a retry is unsafe" {
  expect not is_safe([(2, :new), (1, :forward), (1, each(KeyUse.drop, KeyUse.new)), (1, :forward)])
  expect not is_safe([(2, :drop)])
}

test "a retry can't forward a key that was dropped above it, but can make its own" {
  expect not is_safe([(1, :drop), (1, :forward), (2, :forward)])
  expect is_safe([(1, :drop), (1, :forward), (2, :new)])
}

test "a lost key is harmless with no retry, or with no money" {
  expect is_safe([(1, :drop), (1, :new), (1, :drop)])
  pay = service([[call("bank", 3, :new), call("sms", 3, :drop)]])
  expect unsafe_route(catalog_of([("pay", pay), ("bank", bank()), ("sms", service())])) is none
}

test "a retry that comes round a circle counts" {
  pay = service([[call("bank", 1, :new)], [call("notify")]])
  notify = service([[call("pay", 2)]])
  found = unsafe_route(catalog_of([("pay", pay), ("notify", notify), ("bank", bank())]))
  expect found?.cause == :retry
  expect found.map(unsafe => unsafe.route.map(link => link.call.to)) == some(["pay", "bank"])
}

// A model that sends the requests, and makes up real keys. It returns whether the end of the route
// gets two requests that it can't tell are the same.
fn is_charged_twice(route: [Link]) -> Bool {
  var keys: List<Int?> = [0], last_key = 0
  for link in route {
    var sent = List<Int?>()
    for given in keys {
      last_key += 1
      key: Int? = match link.call.key {
        :forward => given
        :new => last_key
        :drop => none
      }

      sent.grow_by(link.call.attempts, key)
    }

    // One of each key, and two requests with none, are enough to tell.
    keys = Set.of(sent).keys().first_items(2).map(key => key)
    if keys.size == 1 and sent.size > 1 { keys.push(keys[0]) }
  }

  keys.size > 1 and (keys[0] is none or keys[0] != keys[1])
}

fn any_route_charges_twice(catalog: Catalog, route: [Link], more: Int) -> Bool {
  end = route[route.size - 1].call.to
  if catalog.operations[end].moves_money and is_charged_twice(route) { return true }
  more > 0 and catalog.links.any(link => {
    link.from == end and any_route_charges_twice(catalog, route + [link], more - 1)
  })
}

test "every short chain agrees with sending the requests" {
  calls = List.filled_by(each(1..=4), _ => (Attempts(each(1, 2)), each(KeyUse.all)))
  expect is_safe(calls) == not is_charged_twice(chain(calls).links)
}

test "a retry is refused just if some route charges twice, with a shortest one" (sketch: Sketch) {
  catalog = sketch.catalog()
  if unsafe_route(catalog) is some(CouldChargeTwice { cause: :retry, route }) {
    expect route.all(link => catalog.links.has(link))
    for at in 1..route.size { expect route[at].from == route[at - 1].call.to }
    expect any_route_charges_twice(catalog, route, 0)
    expect route.size == 1
      or not catalog.links.any(link => any_route_charges_twice(catalog, [link], route.size - 2))
  } else {
    expect not catalog.links.any(link => any_route_charges_twice(catalog, [link], 4))
  }
}
