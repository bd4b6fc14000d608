// Declaring limits, and holding changes to them.
import keys
import sql { Sql }
import tasks
import server/scenarios { Reply }
import server/test_db
import ../operation { KeyUse, Name, Operation }
import ../samples { bank, call, service }
import ./helpers {
  admin, answer, at_once, change_of, declare, hire, in_either_order, is_stored, just_one_saved,
  lines_of, listed_limits, over_limit, put, restart, set_limits, with_stored,
}
import ./transfers { api, app, nip_limits, switch, ussd_limits, with_transfers }

with scenarios
with Keys, keys.KeyChecks = helpers.test_keys()

// ## Declaring and reading them

test "limits are listed with those that are over first, then by operation and kind" {
  with_transfers(() => {
    expect admin().get("/limits").body == `{"total":0,"items":[]}`
    set_limits("ussd", `{"max_busy_ms":20000,"max_wait_ms":15000,"max_runs":1000000000000}`)
    set_limits("switch", `{"max_runs":8}`)
    set_limits("nip", nip_limits)
    expect listed_limits() == [
      "switch max_runs 8 9 true",
      "nip max_runs 27 27 false",
      "ussd max_runs 1000000000000 1 false",
      "ussd max_wait_ms 15000 15000 false",
      "ussd max_busy_ms 20000 15000 false",
    ]
    expect admin().get("/limits?offset=1&limit=1").body
      == `{"total":5,"items":[{"operation":"nip","kind":"max_runs","allowed":27,"figure":"27","over":false}]}`
  })
}

fn route_at(reply: Reply, item: Str) -> List<Text> {
  lines_of(reply, "{item}.route", ["from", "call.to"])
}

const route_to_nip: List<Text> = ["app api", "api switch", "switch nip"]

test "one operation's limits are shown with the route to cut" {
  with_transfers(() => {
    set_limits("nip", nip_limits)
    set_limits("ussd", `{"max_runs":1,"max_busy_ms":14999}`)
    nip = admin().get("/limits/nip")
    expect lines_of(nip, "items", ["allowed", "figure", "over", "circle"]) == ["27 27 false null"]
    expect route_at(nip, "items.0") == route_to_nip
    expect admin().get("/limits/ussd").body
      == `{"items":[`
        + `{"operation":"ussd","kind":"max_busy_ms","allowed":14999,"figure":"15000","over":true,"route":null,"circle":null},`
        + `{"operation":"ussd","kind":"max_runs","allowed":1,"figure":"1","over":false,"route":[],"circle":null}]}`

    restart()
    expect admin().get("/limits/nip").body == nip.body
    expect put(hire("ada", :engineer), "nip", bank(800)).status() == 204
    expect admin().get("/limits/nip").body == nip.body
  })
}

test "limits outlast their operation's replacement and a restart, until an admin changes them" {
  with_transfers(() => {
    set_limits("ussd", ussd_limits)
    expect put(hire("ada", :engineer), "ussd", service(work_ms: 5)).status() == 204
    restart()
    expect listed_limits() == ["ussd max_wait_ms 15000 5 false", "ussd max_busy_ms 20000 5 false"]

    set_limits("ussd", `{"max_runs":2}`)
    expect listed_limits() == ["ussd max_runs 2 1 false"]
    expect admin().delete("/limits/ussd").status() == 204
    expect listed_limits().is_empty()
  })
}

test "bad limits get 400, and a missing operation or missing limits get 404" {
  with_transfers(() => {
    for body in [
      `{}`,
      `{"max_runs":0}`,
      `{"max_calls":5}`,
      `{"max_runs":5,"max_calls":5}`,
      `{"max_runs":5,"max_wait_ms":null}`,
      `{"max_runs":5,"max_runs":6}`,
      `{"max_runs":"5"}`,
      `{"max_wait_ms":1.5}`,
      `{"max_busy_ms":1000000000001}`,
    ] {
      expect admin().put("/limits/nip", body).status() == 400
      expect admin().put("/limits/nobody", body).status() == 400
    }

    expect admin().put("/limits/nobody", nip_limits).status() == 404
    expect admin().put("/limits/NIP", nip_limits).status() == 404
    expect admin().get("/limits/api").status() == 404
    expect admin().delete("/limits/api").status() == 404
    expect listed_limits().is_empty()
  })
}

test "a change to limits that's sent again under its key doesn't undo a later one" {
  with_transfers(() => {
    (putting, deleting) =
      (admin().with_header("idempotency-key", "p"), admin().with_header("idempotency-key", "d"))
    expect putting.put("/limits/nip", `{"max_runs":5}`).status() == 204
    expect deleting.delete("/limits/nip").status() == 204

    set_limits("nip", nip_limits)
    expect putting.put("/limits/nip", `{"max_runs":5}`).status() == 204
    expect deleting.delete("/limits/nip").status() == 204
    expect listed_limits() == ["nip max_runs 27 27 false"]
  })
}

test "at most 100 operations have limits, even if two ask for the last place at once" {
  stored: List<Sql> = [
    "insert into operation select 'op' || n, false, 0 from generate_series(0, 100) n",
    """
      insert into operation_limit select 'op' || n, kind, 1
      from generate_series(2, 100) n, unnest(array['max_runs', 'max_wait_ms']) kind
      """,
  ]

  with_stored(stored, () => {
    replies = at_once(i => admin().put("/limits/op{i}", nip_limits))
    late = 1 - just_one_saved(replies, other_gets: "409 too_large")
    expect replies[late].text_at("error") == "at most 100 operations can have limits"

    set_limits("op2", ussd_limits)
    expect admin().delete("/limits/op2").status() == 204
    set_limits("op{late}", nip_limits)
  })
}

// ## Changes that they refuse

test "an operation that has limits can't be removed, and the other refusals come first" {
  with_transfers(() => {
    set_limits("nip", nip_limits)
    set_limits("ussd", ussd_limits)
    expect answer(put(admin(), "switch", switch(4, :drop))) == "409 could_charge_twice"
    expect answer(admin().delete("/operations/nip")) == "409 undeclared_callee"
    for (key, code) in [(KeyUse.drop, "could_charge_twice"), (KeyUse.forward, "has_limits")] {
      change = change_of([("switch", switch(4, key))], ["ussd"])
      expect answer(admin().post("/changes", change)) == "409 {code}"
    }

    expect answer(admin().delete("/operations/ussd")) == "409 has_limits"
    expect admin().delete("/limits/ussd").status() == 204
    expect admin().delete("/operations/ussd").status() == 204
  })
}

fn also_calling(declared: Operation, callee: Name) -> Operation {
  var longer = copy declared
  longer.steps.push([call(callee)])
  longer
}

test "a change that takes runs over their limit is refused, and nothing is saved" {
  with_transfers(() => {
    set_limits("nip", nip_limits)
    refused = put(hire("ada", :engineer), "switch", switch(4))
    expect over_limit(refused, total: 1) == ["nip max_runs 36 27 null"]
    expect refused.text_at("error")
      == "nip would be over its max_runs of 27, and worse than it is now"
    expect lines_of(refused, "broken", ["allowed", "over", "route.2.call.attempts"])
      == ["27 true 4"]
    expect is_stored([("switch", switch())])
  })
}

test "a second route adds to the runs, unless the same change makes room for it" {
  with_transfers(() => {
    set_limits("nip", nip_limits)
    refused = put(admin(), "app", also_calling(app(), "nip"))
    expect over_limit(refused, total: 1) == ["nip max_runs 28 27 null"]
    expect route_at(refused, "broken.0") == route_to_nip

    expect put(admin(), "app", also_calling(app(2), "nip")).status() == 204
    expect listed_limits() == ["nip max_runs 27 19 false"]
  })
}

test "a figure that's already over its limit can stay or fall, but not rise" {
  with_transfers(() => {
    set_limits("nip", `{"max_runs":5}`)
    expect listed_limits() == ["nip max_runs 5 27 true"]
    expect put(admin(), "switch", switch(2)).status() == 204
    expect listed_limits() == ["nip max_runs 5 18 true"]
    expect put(admin(), "sms", service()).status() == 204
    expect over_limit(put(admin(), "switch", switch(3)), total: 1) == ["nip max_runs 27 18 null"]
  })
}

test "a longer timeout further down can keep a chain busy past its limit" {
  with_transfers(() => {
    set_limits("ussd", ussd_limits)
    expect listed_limits()
      == ["ussd max_wait_ms 15000 15000 false", "ussd max_busy_ms 20000 15000 false"]
    refused = put(admin(), "switch", switch(timeout_ms: 4000))
    expect over_limit(refused, total: 1) == ["ussd max_busy_ms 22000 15000 null"]
    expect refused.json_at("broken.0.route") == "null"

    expect put(admin(), "switch", switch(timeout_ms: 3000)).status() == 204
    expect listed_limits()[1] == "ussd max_busy_ms 20000 19000 false"
  })
}

test "a new circle breaks the limits on runs below it, and on times above it" {
  with_transfers(() => {
    set_limits("nip", nip_limits)
    set_limits("ussd", ussd_limits)
    refused = put(admin(), "switch", also_calling(switch(), "api"))
    expect over_limit(refused, total: 3) == [
      "nip max_runs unbounded 27 [api,switch]",
      "ussd max_wait_ms unbounded 15000 [api,switch]",
      "ussd max_busy_ms unbounded 15000 [api,switch]",
    ]
    expect lines_of(refused, "broken", ["route"]) == ["null", "null", "null"]

    polling =
      change_of([("nip", also_calling(bank(800), "poll")), ("poll", service([[call("poll")]]))])
    expect over_limit(admin().post("/changes", polling), total: 2)
      == ["ussd max_wait_ms unbounded 15000 [poll]", "ussd max_busy_ms unbounded 15000 [poll]"]
  })
}

test "a figure that's already unbounded refuses no change" {
  with_transfers(() => {
    declare([("switch", also_calling(switch(), "api"))])
    set_limits("nip", nip_limits)
    expect listed_limits() == ["nip max_runs 27 unbounded true"]
    expect put(admin(), "app", app(9)).status() == 204
    expect put(admin(), "switch", switch()).status() == 204
    expect listed_limits() == ["nip max_runs 27 81 true"]
  })
}

test "a refusal counts every broken limit, and shows the first ten" {
  with_transfers(() => {
    for name in ["ussd", "switch", "nip", "app", "api"] {
      set_limits(name, `{"max_runs":1,"max_wait_ms":1,"max_busy_ms":1}`)
    }

    refused = put(admin(), "nip", also_calling(bank(800), "api"))
    expect over_limit(refused, total: 13).size == 10
    expect lines_of(refused, "broken", ["operation"]).join(" ")
      == "api api api app app nip nip nip switch switch"
  })
}

// ## Races

test "of two changes at once that are only over a limit together, just one is saved" {
  with_transfers(() => {
    set_limits("nip", `{"max_runs":40}`)
    changes: List<(Name, Operation)> = [("switch", switch(4)), ("api", api(4))]
    replies = at_once(i => put(admin(), changes[i].0, changes[i].1))
    saved = just_one_saved(replies, other_gets: "409 over_limit")
    expect over_limit(replies[1 - saved], total: 1) == ["nip max_runs 48 36 null"]
    expect is_stored([changes[saved]]) and not is_stored([changes[1 - saved]])
  })
}

test "once a limit has been answered, no change that breaks it is saved" {
  set_time_limit(5m)
  with_transfers(() => {
    (reply, at_answer) = simulate(
      only: [:slow],
      () => tasks.all(
        () => put(admin(), "switch", switch(4)),
        () => (admin().put("/limits/nip", nip_limits).status(), attempts_at_nip()),
      ),
    )

    // A transaction that's held up for long is rolled back, and gets 503.
    expect at_answer.0 == 503 or at_answer == (204, attempts_at_nip())
    expect (reply.status() == 204) == (attempts_at_nip() == "4")
  })
}

fn attempts_at_nip() -> Text? {
  test_db.rows("select attempts from operation_call where callee = 'nip'")[0][0]
}

test "of a limit and its operation's removal at once, just one is saved" {
  with_transfers(() => {
    (limited, removed) = in_either_order(
      () => admin().put("/limits/ussd", ussd_limits),
      () => admin().delete("/operations/ussd"),
    )

    if limited.status() == 204 {
      expect answer(removed) == "409 has_limits" and listed_limits().size == 2
    } else {
      expect limited.status() == 404 and removed.status() == 204
      expect listed_limits().is_empty()
    }
  })
}

test "a report of limits is of one moment, while they and the catalog are changing" {
  set_time_limit(5m)
  path = each("/limits", "/limits/nip")
  with_transfers(() => {
    set_limits("nip", nip_limits)
    (report, _) = simulate(
      only: [:slow],
      () => tasks.all(
        () => admin().get(path),
        () => {
          if put(admin(), "switch", switch(2)).status() == 204 {
            _ = admin().put("/limits/nip", `{"max_runs":18}`)
          }
        },
      ),
    )

    if report.status() == 503 { return }  // A snapshot that's held up for long is rolled back.
    expect lines_of(report, "items", ["allowed", "figure"])[0] is "27 27" | "27 18" | "18 18"
  })
}
