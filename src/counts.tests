import ./samples { Sketch, bank, call, catalog_of, layers, product_of, routes, service }

test "attempts multiply along a path and add across paths" {
  catalog = catalog_of([
    ("pay", service([[call("card", 2), call("wallet", 3)], [call("bank", 4)]])),
    ("card", service([[call("bank", 5)]])),
    ("wallet", service([[call("bank", 7)], [call("bank")]])),
    ("bank", bank()),
  ])

  expect count_from(catalog, "pay").runs["bank"].to_int() == 2 * 5 + 3 * 7 + 3 + 4
  expect count_from(catalog, "card").reached.keys() == ["card", "bank"]
}

test "a count stays exact beyond 64 bits" {
  counts = count_from(layers(50, (_, next) => [[call(next, 3)]]), "op0")
  expect "{counts.runs["op50"]}" == "717897987691852588770249"  // 3^50
}

test "a circle only takes away the counts on it and below it, and only if it's reached" {
  catalog = catalog_of([
    ("app", service([[call("poll"), call("sms", 2)]])),
    ("poll", service([[call("poll"), call("bank")]])),
    ("refund", service([[call("bank", 3)]])),
    ("sms", service()),
    ("bank", bank()),
  ])

  expect count_from(catalog, "app").runs.keys().sorted() == ["app", "sms"]
  expect count_from(catalog, "refund").runs["bank"].to_int() == 3
}

test "counts agree with listing the paths" (sketch: Sketch) {
  catalog = sketch.catalog()
  for entry, _ in catalog.operations {
    counts = count_from(catalog, entry)
    called = samples.called_from(catalog, entry)
    circling = called.keys().filter(name => samples.is_on_circle(catalog, name))
    expect counts.reached == called.union(Set.of([entry]))
    for name in counts.reached {
      is_endless = circling.any(member => samples.called_from(catalog, member).has(name))
      expected: Int? = if is_endless { none } else { routes(catalog, entry, name).sum(product_of) }
      expect counts.runs.get(name) == expected.map(n => Integer.from_int(n))
    }
  }
}
