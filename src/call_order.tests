import ./samples { bank, call, catalog_of, layers, service }

test "each operation is listed once, after its callees, and a circle doesn't hold the search up" {
  order = callees_first(catalog_of([
    ("app", service([[call("pay"), call("bank")]])),
    ("pay", service([[call("notify")], [call("bank")]])),
    ("notify", service([[call("pay")]])),
    ("bank", bank()),
  ]))

  expect order == ["notify", "bank", "pay", "app"]
}

test "the deepest chain is followed to its end" {
  order = callees_first(layers(1999, (_, next) => [[call(next)]]))
  expect order == List.filled_by(2000, at => Name("op{1999 - at}"))
}
