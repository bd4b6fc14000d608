import ./samples { Sketch, bank, call, catalog_of, service }

test "circles that share a member are one, and what only joins two circles is on neither" {
  found = find(catalog_of([
    ("poll", service([[call("poll"), call("bank")]])),
    ("relay", service([[call("poll")]])),
    ("pay", service([[call("notify")], [call("fraud")], [call("relay")]])),
    ("notify", service([[call("pay")]])),
    ("fraud", service([[call("pay")]])),
    ("bank", bank()),
  ]))

  expect found == [["fraud", "notify", "pay"], ["poll"]]
}

test "a circle's members are those that reach each other" (sketch: Sketch) {
  catalog = sketch.catalog()
  circles = find(catalog)
  for name, _ in catalog.operations {
    members = samples.called_from(catalog, name)
      .keys()
      .filter(other => samples.called_from(catalog, other).has(name))

    expected: List<List<Name>> = if members.is_empty() { [] } else { [members.sorted()] }
    expect circles.filter(circle => circle.has(name)) == expected
  }
}
