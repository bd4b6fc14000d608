import ./samples { Sketch, bank, call, catalog_of, layers, service }

fn figures(found: Estimate) -> List<Text> {
  [found.total_calls, found.no_failure_ms, found.worst_wait_ms, found.worst_busy_ms].map(n => "{n}")
}

test "steps add up, and parallel calls take as long as the slowest" {
  checks = [call("fraud", 3, timeout_ms: 100, backoff_ms: 10), call("fx", 1, timeout_ms: 250)]
  known = estimate_all(catalog_of([
    ("pay", service([checks, [call("bank", 2, timeout_ms: 500)]], work_ms: 5)),
    ("fraud", service(work_ms: 40)),
    ("fx", service(work_ms: 60)),
    ("bank", bank(work_ms: 900)),
  ]))

  // The checks take up to 320 ms, and the bank's second attempt begins at 825 ms.
  expect figures(known["pay"]) == ["6", "965", "1325", "1725"]
  expect figures(known["bank"]) == ["0", "900", "900", "900"]
}

test "figures stay exact beyond 64 bits" {
  top = estimate_all(layers(100, (_, next) => [[call(next)], [call(next)]]))["op0"]
  expect "{top.no_failure_ms}" == "1267650600228229401496703205376"  // 2^100
  expect "{top.total_calls}" == "2535301200456458802993406410750"
}

test "a circle and its callers have no estimate, and its other callees do" {
  known = estimate_all(catalog_of([
    ("app", service([[call("pay")]])),
    ("pay", service([[call("bank")], [call("notify")]])),
    ("notify", service([[call("pay")]])),
    ("poll", service([[call("poll")]])),
    ("bank", bank()),
  ]))

  expect known.keys() == ["bank"]
}

// A model that plays out one run on a clock, attempt by attempt.
data Played { answered_at: Int, idle_at: Int, calls: Int }

fn play(catalog: Catalog, name: Name, start: Int, times_out: Bool) -> Played {
  declared = catalog.operations[name]
  var now = start + declared.work_ms, idle_at = 0, calls = 0
  for step in declared.steps {
    step_start = now
    for made in step {
      var clock = step_start
      for attempt in 0..(if times_out { made.attempts } else { 1 }) {
        if attempt > 0 { clock += made.backoff_ms }
        callee = play(catalog, made.to, clock, times_out)
        calls += 1 + callee.calls
        idle_at = max(idle_at, callee.idle_at)
        clock = if times_out { clock + made.timeout_ms } else { callee.answered_at }
      }

      now = max(now, clock)
    }
  }

  Played { answered_at: now, idle_at: max(idle_at, now), calls }
}

test "estimates agree with playing the calls out" (sketch: Sketch) {
  catalog = sketch.catalog()
  known = estimate_all(catalog)
  for name, _ in catalog.operations {
    is_endless = samples.leads_to_circle(catalog, name)
    expect known.has(name) == not is_endless
    if is_endless { continue }

    (worst, best) = (play(catalog, name, 0, true), play(catalog, name, 0, false))
    expected = [worst.calls, best.answered_at, worst.answered_at, worst.idle_at]
    expect figures(known[name]) == expected.map(n => "{n}")
  }
}
