import ./samples { Sketch, bank, call, catalog_of, service }

test "a key is lost where it's dropped or replaced, but not where it begins" {
  lost = find(catalog_of([
    ("app", service([[call("sms", 1, :drop), call("gateway", 1, :new)]])),
    ("gateway", service([[call("ledger", 1, :new)]])),
    ("ledger", service([[call("switch")], [call("bank")]])),
    ("switch", service([[call("bank")]])),
    ("sms", service()),
    ("bank", bank()),
  ]))

  expect lost.links.map(link => link.call.to) == ["ledger", "sms"]
  expect lost.path_to_money(lost.links[0]) == some(["gateway", "ledger", "bank"])
  expect lost.path_to_money(lost.links[1]) is none
}

test "every dropped key is listed, with a real path to money if there is one" (sketch: Sketch) {
  catalog = sketch.catalog()
  lost = find(catalog)
  expect catalog.links.all(link => link.call.key != :drop or lost.links.has(link))
  for link in lost.links {
    below = samples.called_from(catalog, link.call.to).keys() + [link.call.to]
    found = lost.path_to_money(link)
    expect (found is not none) == below.any(name => catalog.operations[name].moves_money)

    path = found else continue
    expect catalog.operations[path[path.size - 1]].moves_money
    for at in 1..path.size {
      expect catalog.links.any(made => made.from == path[at - 1] and made.call.to == path[at])
    }
  }
}

// A model that tries every route of up to this many calls.
fn has_money_within(catalog: Catalog, name: Name, calls: Int) -> Bool {
  if calls < 0 { return false }
  catalog.operations[name].moves_money
    or catalog.links.any(
      link => link.from == name and has_money_within(catalog, link.call.to, calls - 1)
    )
}

test "just the lost keys are listed, and no path to money is shorter" (sketch: Sketch) {
  catalog = sketch.catalog()
  lost = find(catalog)
  for link in catalog.links {
    is_called = catalog.links.any(above => above.call.to == link.from)
    is_lost = link.call.key == :drop or (link.call.key == :new and is_called)
    declared = catalog.links.count(other => other == link)
    expect lost.links.count(other => other == link) == if is_lost { declared } else { 0 }

    path = lost.path_to_money(link) else continue
    expect path[..2] == [link.from, link.call.to]
    expect not has_money_within(catalog, link.call.to, path.size - 3)
  }
}
