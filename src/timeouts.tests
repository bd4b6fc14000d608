import ./samples { bank, call, catalog_of, service }

fn problems(catalog: Catalog) -> List<(Name, Problem)> {
  find(catalog, estimates.estimate_all(catalog)).map(found => (found.link.from, found.problem))
}

// The gateway needs 50 ms if nothing fails, and 230 ms at worst.
fn with_app_timeout(timeout_ms: Timeout) -> List<(Name, Problem)> {
  problems(catalog_of([
    ("app", service([[call("gateway", timeout_ms: timeout_ms)]])),
    ("gateway", service([[call("bank", 2, timeout_ms: 100, backoff_ms: 20)]], work_ms: 10)),
    ("bank", bank(work_ms: 40)),
  ]))
}

test "a timeout is judged to the millisecond" {
  expect with_app_timeout(49) == [("app", :impossible)]
  expect with_app_timeout(50) == [("app", :gives_up_early)]
  expect with_app_timeout(229) == [("app", :gives_up_early)]
  expect with_app_timeout(230) == []
}

test "no timeout is long enough for a circle, and impossible ones are listed first" {
  found = problems(catalog_of([
    ("app", service([[call("gateway")]])),
    ("gateway", service([[call("bank", 2)]])),
    ("bank", bank()),
    ("poll", service([[call("poll", timeout_ms: 86_400_000)]])),
  ]))

  expect found == [("poll", :impossible), ("app", :gives_up_early)]
}
