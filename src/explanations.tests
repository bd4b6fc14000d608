import ./limits { Kind }
import ./samples { Sketch, bank, call, catalog_of, product_of, routes, service }

fn explained(catalog: Catalog, operation: Name, kind: Kind) -> Explanation {
  explain(catalog, limits.measure(catalog, [Limit { operation, kind, allowed: 1 }])[0])
}

test "a route begins at the first uncalled operation with the most runs, and takes the most attempts" {
  catalog = catalog_of([
    ("web", service([[call("card")]])),
    ("ussd", service([[call("card")]])),
    ("app", service([[call("bank", 10)]])),  // the heaviest route, but not the most runs
    ("card", service([[call("bank", 5)], [call("switch", 1), call("switch", 2)]])),
    ("switch", service([[call("bank", 3)]])),
    ("bank", bank()),
  ])

  expect explained(catalog, "bank", :max_runs).route == [
    Link { from: "ussd", step: 1, call: call("card") },
    Link { from: "card", step: 2, call: call("switch", 2) },
    Link { from: "switch", step: 1, call: call("bank", 3) },
  ]
  expect explained(catalog, "app", :max_runs) == Explanation { route: [] }
  expect explained(catalog, "bank", :max_wait_ms) == Explanation {}
}

test "runs are blamed on the first circle above, and times on the first below" {
  catalog = catalog_of([
    ("a", service([[call("a")]])),
    ("e", service([[call("e"), call("pay")]])),
    ("c", service([[call("c"), call("e")]])),
    ("pay", service([[call("d")]])),
    ("d", service([[call("d"), call("b")]])),
    ("b", service([[call("b")]])),
  ])

  expect explained(catalog, "pay", :max_runs) == Explanation { circle: ["c"] }
  expect explained(catalog, "pay", each(:max_wait_ms, :max_busy_ms))
    == Explanation { circle: ["b"] }
}

test "a route agrees with listing them all" (sketch: Sketch) {
  catalog = sketch.catalog()
  uncalled = samples.names.sorted().filter(name => catalog.links.all(link => link.call.to != name))
  for name in samples.names {
    found = explained(catalog, name, :max_runs).route
    figure = samples.most_runs(catalog, name)
    expect (found is none) == (figure is none)
    route = found else continue

    choices = uncalled
      .map(entry => routes(catalog, entry, name))
      .filter(from_entry => from_entry.sum(product_of) == figure)[0]
    expect choices.has(route) and choices.all(other => product_of(other) <= product_of(route))
  }
}

test "a circle is the first reported one that causes the figure" (sketch: Sketch, kind: Kind) {
  catalog = sketch.catalog()
  for name in samples.names {
    causes = circles.find(catalog).filter(members => members.any(member => {
      (from, to) = if kind == :max_runs { (member, name) } else { (name, member) }
      samples.called_from(catalog, from).has(to)
    }))

    expect explained(catalog, name, kind).circle == causes.first()
  }
}
