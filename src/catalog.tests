import ./samples { bank, call, catalog_of, service }

fn shop() -> Catalog {
  catalog_of([("pay", service([[call("bank")]])), ("bank", bank())])
}

test "links say who makes each call, and in which step" {
  steps = service([[call("a"), call("b")], [call("a", 2)]])
  links = catalog_of([("pay", steps), ("a", bank()), ("b", bank())]).links
  expect links == [
    Link { from: "pay", step: 1, call: call("a") },
    Link { from: "pay", step: 1, call: call("b") },
    Link { from: "pay", step: 2, call: call("a", 2) },
  ]
}

test "a callee has to be declared, and can't be removed while it's called" {
  expect catalog_of([("pay", service([[call("bank")]]))]) fails :undeclared_callee(_)
  expect shop().after(Change { remove: ["bank"] }) fails :undeclared_callee(_)
}

test "one change can swap a callee for another" {
  put = catalog_of([("pay", service([[call("switch")]])), ("switch", bank())]).operations
  expect shop().after(Change { put, remove: ["bank"] }).operations == put
}

test "a removal has to make sense" {
  both = Change { put: shop().operations, remove: ["pay"] }
  expect shop().check_removals(Change { remove: ["nobody"] }) fails :nothing_to_remove("nobody")
  expect shop().check_removals(both) fails :put_and_removed("pay")
}

test "a catalog can be filled to its limits, and no further" {
  full = Map.of(List.filled_by(2000, i => i), i => (Name("op{i}"), bank()))
  one_more = Change { put: Map.of_pairs([(Name("extra"), bank())]) }
  expect Catalog.of(full).after(one_more) fails :too_large

  expect catalog_of([("a", service([List.filled(20_000, call("a"))]))]).links.size == 20_000
  expect catalog_of([("a", service([List.filled(20_001, call("a"))]))]) fails :too_large
}
