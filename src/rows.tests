import ./samples { Sketch, bank, call, service }

test "a call's row says which step it's in, and where" {
  pay = service([[call("a"), call("b")], [call("a")]])
  stored = Rows.of(Map.of_pairs([(Name("pay"), pay), (Name("a"), bank())]))
  expect stored.calls.map(made => (made.step, made.place)) == [(0, 0), (0, 1), (1, 0)]
}

test "operations are read in the order of their rows" (sketch: Sketch) {
  operations = sketch.catalog().operations
  expect Rows.of(operations).read().entry_list() == operations.entry_list()
}
