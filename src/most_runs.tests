import ./samples { Sketch, bank, call, catalog_of, layers, service }

test "paths in one chain add up, and separate chains don't" {
  catalog = catalog_of([
    ("app", service([[call("card", 2), call("bank", 4)]])),
    ("ussd", service([[call("card", 2)]])),
    ("card", service([[call("bank", 5)]])),
    ("bank", bank()),
  ])

  most = of_each(catalog, ["app", "card", "bank"])
  expect most.map((_, count) => "{count}") == ["1", "2", "14"]
}

test "a circle above a target takes its count away, and one beside or below it doesn't" {
  catalog = catalog_of([
    ("app", service([[call("poll"), call("bank", 2)]])),
    ("bank", service([[call("poll")]])),
    ("poll", service([[call("poll"), call("sms")]])),
    ("sms", service()),
  ])

  most = of_each(catalog, ["bank", "poll", "sms"])
  expect most.keys() == ["bank"] and most["bank"].to_int() == 2
}

test "the most runs stay exact beyond 64 bits" {
  most = of_each(layers(50, (_, next) => [[call(next, 3)]]), ["op50"])
  expect "{most["op50"]}" == "717897987691852588770249"  // 3^50
}

test "the most runs agree with counting every chain" (sketch: Sketch) {
  catalog = sketch.catalog()
  most = of_each(catalog, samples.names)
  for name in samples.names {
    expect most.get(name) == samples.most_runs(catalog, name).map(n => Integer.from_int(n))
  }
}
