// These tests run the real server beside an empty database, on a simulated network and clock.
import sql { Sql }
import tasks
import server/scenarios { Reply, anonymous, fill_in_path, served_routes, wait }
import server/test_db
import ./operation { KeyUse, Name, Operation, Step }
import ./samples { bank, call, service }
import ./scenes/helpers {
  Spelling, admin, answer, at_once, change_of, condition_failed, declare, hire, if_match,
  if_none_match, in_either_order, is_stored, just_one_saved, lines_of, listed_limits, listed_names,
  name_rule, over_limit, put, refused_field, rename, restart, set_limits, stored_rows, with_server,
  with_stored,
}
import ./scenes/transfers {
  api, app, changes_nothing, good_body, nip_limits, switch, ussd, ussd_limits, with_transfers,
}

with scenarios
with Keys, KeyChecks = helpers.test_keys()

test "limits are listed with those that are over first, then by operation and kind" {
  with_transfers(() => {
    expect admin().get("/limits").body == `{"total":0,"items":[]}`
    set_limits("ussd", `{"max_busy_ms":20000,"max_wait_ms":15000,"max_runs":1000000000000}`)
    set_limits("switch", `{"max_runs":8}`)
    set_limits("nip", nip_limits)
    expect listed_limits() == [
      "switch max_runs 8 9 true",
      "nip max_runs 27 27 false",
      "ussd max_runs 1000000000000 1 false",
      "ussd max_wait_ms 15000 15000 false",
      "ussd max_busy_ms 20000 15000 false",
    ]
    expect admin().get("/limits?offset=1&limit=1").body
      == `{"total":5,"items":[{"operation":"nip","kind":"max_runs","allowed":27,"figure":"27","over":false}]}`
  })
}

fn route_at(reply: Reply, item: Str) -> List<Text> {
  lines_of(reply, "{item}.route", ["from", "call.to"])
}

const route_to_nip: List<Text> = ["app api", "api switch", "switch nip"]

test "one operation's limits are shown with the route to cut" {
  with_transfers(() => {
    set_limits("nip", nip_limits)
    set_limits("ussd", `{"max_runs":1,"max_busy_ms":14999}`)
    nip = admin().get("/limits/nip")
    expect lines_of(nip, "items", ["allowed", "figure", "over", "circle"]) == ["27 27 false null"]
    expect route_at(nip, "items.0") == route_to_nip
    expect admin().get("/limits/ussd").body
      == `{"items":[`
        + `{"operation":"ussd","kind":"max_busy_ms","allowed":14999,"figure":"15000","over":true,"route":null,"circle":null},`
        + `{"operation":"ussd","kind":"max_runs","allowed":1,"figure":"1","over":false,"route":[],"circle":null}]}`

    restart()
    expect admin().get("/limits/nip").body == nip.body
    expect put(hire("ada", :engineer), "nip", bank(800)).status() == 204
    expect admin().get("/limits/nip").body == nip.body
  })
}

test "limits outlast their operation's replacement and a restart, until an admin changes them" {
  with_transfers(() => {
    set_limits("ussd", ussd_limits)
    expect put(hire("ada", :engineer), "ussd", service(work_ms: 5)).status() == 204
    restart()
    expect listed_limits() == ["ussd max_wait_ms 15000 5 false", "ussd max_busy_ms 20000 5 false"]

    set_limits("ussd", `{"max_runs":2}`)
    expect listed_limits() == ["ussd max_runs 2 1 false"]
    expect admin().delete("/limits/ussd").status() == 204
    expect listed_limits().is_empty()
  })
}

test "an operation that has limits can't be removed, and the other refusals come first" {
  with_transfers(() => {
    set_limits("nip", nip_limits)
    set_limits("ussd", ussd_limits)
    expect answer(put(admin(), "switch", switch(4, :drop))) == "409 could_charge_twice"
    expect answer(admin().delete("/operations/nip")) == "409 undeclared_callee"
    for (key, code) in [(KeyUse.drop, "could_charge_twice"), (KeyUse.forward, "has_limits")] {
      change = change_of([("switch", switch(4, key))], ["ussd"])
      expect answer(admin().post("/changes", change)) == "409 {code}"
    }

    expect answer(admin().delete("/operations/ussd")) == "409 has_limits"
    expect admin().delete("/limits/ussd").status() == 204
    expect admin().delete("/operations/ussd").status() == 204
  })
}

test "bad limits get 400, and a missing operation or missing limits get 404" {
  with_transfers(() => {
    for body in [
      `{}`,
      `{"max_runs":0}`,
      `{"max_calls":5}`,
      `{"max_runs":5,"max_calls":5}`,
      `{"max_runs":5,"max_wait_ms":null}`,
      `{"max_runs":5,"max_runs":6}`,
      `{"max_runs":"5"}`,
      `{"max_wait_ms":1.5}`,
      `{"max_busy_ms":1000000000001}`,
    ] {
      expect admin().put("/limits/nip", body).status() == 400
      expect admin().put("/limits/nobody", body).status() == 400
    }

    expect admin().put("/limits/nobody", nip_limits).status() == 404
    expect admin().put("/limits/NIP", nip_limits).status() == 404
    expect admin().get("/limits/api").status() == 404
    expect admin().delete("/limits/api").status() == 404
    expect listed_limits().is_empty()
  })
}

test "a change to limits that's sent again under its key doesn't undo a later one" {
  with_transfers(() => {
    (putting, deleting) =
      (admin().with_header("idempotency-key", "p"), admin().with_header("idempotency-key", "d"))
    expect putting.put("/limits/nip", `{"max_runs":5}`).status() == 204
    expect deleting.delete("/limits/nip").status() == 204

    set_limits("nip", nip_limits)
    expect putting.put("/limits/nip", `{"max_runs":5}`).status() == 204
    expect deleting.delete("/limits/nip").status() == 204
    expect listed_limits() == ["nip max_runs 27 27 false"]
  })
}

test "at most 100 operations have limits, even if two ask for the last place at once" {
  stored: List<Sql> = [
    "insert into operation select 'op' || n, false, 0 from generate_series(0, 100) n",
    """
      insert into operation_limit select 'op' || n, kind, 1
      from generate_series(2, 100) n, unnest(array['max_runs', 'max_wait_ms']) kind
      """,
  ]

  with_stored(stored, () => {
    replies = at_once(i => admin().put("/limits/op{i}", nip_limits))
    late = 1 - just_one_saved(replies, other_gets: "409 too_large")
    expect replies[late].text_at("error") == "at most 100 operations can have limits"

    set_limits("op2", ussd_limits)
    expect admin().delete("/limits/op2").status() == 204
    set_limits("op{late}", nip_limits)
  })
}

fn also_calling(declared: Operation, callee: Name) -> Operation {
  var longer = copy declared
  longer.steps.push([call(callee)])
  longer
}

test "a change that takes runs over their limit is refused, and nothing is saved" {
  with_transfers(() => {
    set_limits("nip", nip_limits)
    refused = put(hire("ada", :engineer), "switch", switch(4))
    expect over_limit(refused, total: 1) == ["nip max_runs 36 27 null"]
    expect refused.text_at("error")
      == "nip would be over its max_runs of 27, and worse than it is now"
    expect lines_of(refused, "broken", ["allowed", "over", "route.2.call.attempts"])
      == ["27 true 4"]
    expect is_stored([("switch", switch())])
  })
}

test "a second route adds to the runs, unless the same change makes room for it" {
  with_transfers(() => {
    set_limits("nip", nip_limits)
    refused = put(admin(), "app", also_calling(app(), "nip"))
    expect over_limit(refused, total: 1) == ["nip max_runs 28 27 null"]
    expect route_at(refused, "broken.0") == route_to_nip

    expect put(admin(), "app", also_calling(app(2), "nip")).status() == 204
    expect listed_limits() == ["nip max_runs 27 19 false"]
  })
}

test "a figure that's already over its limit can stay or fall, but not rise" {
  with_transfers(() => {
    set_limits("nip", `{"max_runs":5}`)
    expect listed_limits() == ["nip max_runs 5 27 true"]
    expect put(admin(), "switch", switch(2)).status() == 204
    expect listed_limits() == ["nip max_runs 5 18 true"]
    expect put(admin(), "sms", service()).status() == 204
    expect over_limit(put(admin(), "switch", switch(3)), total: 1) == ["nip max_runs 27 18 null"]
  })
}

test "a longer timeout further down can keep a chain busy past its limit" {
  with_transfers(() => {
    set_limits("ussd", ussd_limits)
    expect listed_limits()
      == ["ussd max_wait_ms 15000 15000 false", "ussd max_busy_ms 20000 15000 false"]
    refused = put(admin(), "switch", switch(timeout_ms: 4000))
    expect over_limit(refused, total: 1) == ["ussd max_busy_ms 22000 15000 null"]
    expect refused.json_at("broken.0.route") == "null"

    expect put(admin(), "switch", switch(timeout_ms: 3000)).status() == 204
    expect listed_limits()[1] == "ussd max_busy_ms 20000 19000 false"
  })
}

test "a new circle breaks the limits on runs below it, and on times above it" {
  with_transfers(() => {
    set_limits("nip", nip_limits)
    set_limits("ussd", ussd_limits)
    refused = put(admin(), "switch", also_calling(switch(), "api"))
    expect over_limit(refused, total: 3) == [
      "nip max_runs unbounded 27 [api,switch]",
      "ussd max_wait_ms unbounded 15000 [api,switch]",
      "ussd max_busy_ms unbounded 15000 [api,switch]",
    ]
    expect lines_of(refused, "broken", ["route"]) == ["null", "null", "null"]

    polling =
      change_of([("nip", also_calling(bank(800), "poll")), ("poll", service([[call("poll")]]))])
    expect over_limit(admin().post("/changes", polling), total: 2)
      == ["ussd max_wait_ms unbounded 15000 [poll]", "ussd max_busy_ms unbounded 15000 [poll]"]
  })
}

test "a figure that's already unbounded refuses no change" {
  with_transfers(() => {
    declare([("switch", also_calling(switch(), "api"))])
    set_limits("nip", nip_limits)
    expect listed_limits() == ["nip max_runs 27 unbounded true"]
    expect put(admin(), "app", app(9)).status() == 204
    expect put(admin(), "switch", switch()).status() == 204
    expect listed_limits() == ["nip max_runs 27 81 true"]
  })
}

test "a refusal counts every broken limit, and shows the first ten" {
  with_transfers(() => {
    for name in ["ussd", "switch", "nip", "app", "api"] {
      set_limits(name, `{"max_runs":1,"max_wait_ms":1,"max_busy_ms":1}`)
    }

    refused = put(admin(), "nip", also_calling(bank(800), "api"))
    expect over_limit(refused, total: 13).size == 10
    expect lines_of(refused, "broken", ["operation"]).join(" ")
      == "api api api app app nip nip nip switch switch"
  })
}

test "of two changes at once that are only over a limit together, just one is saved" {
  with_transfers(() => {
    set_limits("nip", `{"max_runs":40}`)
    changes: List<(Name, Operation)> = [("switch", switch(4)), ("api", api(4))]
    replies = at_once(i => put(admin(), changes[i].0, changes[i].1))
    saved = just_one_saved(replies, other_gets: "409 over_limit")
    expect over_limit(replies[1 - saved], total: 1) == ["nip max_runs 48 36 null"]
    expect is_stored([changes[saved]]) and not is_stored([changes[1 - saved]])
  })
}

test "once a limit has been answered, no change that breaks it is saved" {
  set_time_limit(5m)
  with_transfers(() => {
    (reply, at_answer) = simulate(
      only: [:slow],
      () => tasks.all(
        () => put(admin(), "switch", switch(4)),
        () => (admin().put("/limits/nip", nip_limits).status(), attempts_at_nip()),
      ),
    )

    // A transaction that's held up for long is rolled back, and gets 503.
    expect at_answer.0 == 503 or at_answer == (204, attempts_at_nip())
    expect (reply.status() == 204) == (attempts_at_nip() == "4")
  })
}

fn attempts_at_nip() -> Text? {
  test_db.rows("select attempts from operation_call where callee = 'nip'")[0][0]
}

test "of a limit and its operation's removal at once, just one is saved" {
  with_transfers(() => {
    (limited, removed) = in_either_order(
      () => admin().put("/limits/ussd", ussd_limits),
      () => admin().delete("/operations/ussd"),
    )

    if limited.status() == 204 {
      expect answer(removed) == "409 has_limits" and listed_limits().size == 2
    } else {
      expect limited.status() == 404 and removed.status() == 204
      expect listed_limits().is_empty()
    }
  })
}

test "a report of limits is of one moment, while they and the catalog are changing" {
  set_time_limit(5m)
  path = each("/limits", "/limits/nip")
  with_transfers(() => {
    set_limits("nip", nip_limits)
    (report, _) = simulate(
      only: [:slow],
      () => tasks.all(
        () => admin().get(path),
        () => {
          if put(admin(), "switch", switch(2)).status() == 204 {
            _ = admin().put("/limits/nip", `{"max_runs":18}`)
          }
        },
      ),
    )

    if report.status() == 503 { return }  // A snapshot that's held up for long is rolled back.
    expect lines_of(report, "items", ["allowed", "figure"])[0] is "27 27" | "27 18" | "18 18"
  })
}

fn chain_of(name: Str) -> List<Text> {
  lines_of(admin().get("/estimates/{name}"), "chain", ["operation", "runs"])
}

test "a renamed operation keeps its declaration, its calls and its figures, after a restart too" {
  with_transfers(() => {
    expect rename(hire("ada", :engineer), "nip", "nibss.transfer").status() == 204
    if each(false, true) { restart() }

    expect is_stored([
      ("nibss.transfer", bank(800)),
      ("switch", service([[call("nibss.transfer", 3, :forward, 1000)]])),
    ])
    expect admin().get("/estimates/app").text_at("total_calls") == "39"
    expect chain_of("app") == ["app 1", "api 3", "switch 9", "nibss.transfer 27"]
    expect admin().get("/operations/nip").status() == 404
    expect admin().get("/estimates/nip").status() == 404
  })
}

test "the old name isn't an alias, and may be declared again" {
  with_transfers(() => {
    expect rename(admin(), "nip", "nibss.transfer").status() == 204
    expect answer(put(admin(), "switch", switch())) == "409 undeclared_callee"
    dropping = put(admin(), "switch", service([[call("nibss.transfer", 3, :drop)]]))
    expect answer(dropping) == "409 could_charge_twice"

    expect put(admin(), "nip", bank()).status() == 204
    expect chain_of("app") == ["app 1", "api 3", "switch 9", "nibss.transfer 27"]
  })
}

test "every caller follows a rename, and so do the lists and findings" {
  with_transfers(() => {
    declare([("ussd", ussd(timeout_ms: 10_000))])  // That's too short, so there's a finding.
    expect rename(admin(), "api", "web").status() == 204
    expect is_stored([
      ("app", service([[call("web", 3, :new, 30_000)]])),
      ("ussd", ussd("web", 10_000)),
    ])
    expect listed_names() == ["app", "nip", "switch", "ussd", "web"]
    expect lines_of(admin().get("/findings/timeouts"), "items", [
      "problem", "from", "call.to", "callee.operation", "callee.worst_wait_ms",
    ]) == ["gives_up_early ussd web web 15000"]
  })
}

fn polling_as(poll: Name) -> List<(Name, Operation)> {
  steps: List<Step> = [
    [call("watch"), call(poll, timeout_ms: 2000)],
    [call(poll, timeout_ms: 3000)],
  ]
  [("watch", service([[call(poll)]])), (poll, service(steps))]
}

test "an operation's calls to itself follow its rename, and keep their places" {
  with_transfers(() => {
    declare(polling_as("poll"))
    expect rename(admin(), "poll", "x.poll").status() == 204
    expect is_stored(polling_as("x.poll"))
    expect admin().get("/findings/circles").json_at("items") == `[{"members":["watch","x.poll"]}]`
  })
}

test "a rename is refused for its body, then its operation, then its new name, and saves nothing" {
  with_transfers(() => {
    set_limits("nip", nip_limits)
    before = stored_rows()
    for name in ["nip", "nobody", "NIP"] {
      for body in [`{}`, `{"to":"NIP"}`, `{"to":"bank","force":true}`, `{"to":null}`, `{"to":""}`] {
        expect admin().post("/operations/{name}/rename", body).status() == 400
      }
    }

    for name in ["nobody", "NIP"] { expect rename(admin(), name, "api").status() == 404 }
    for to in ["api", "nip"] {
      expect answer(rename(admin(), "nip", to)) == "409 name_taken"
    }

    expect rename(admin(), "nip", "NIP").text_at("error").ends_with(name_rule)
    expect rename(hire("remi", :reviewer), "nip", "bank").status() == 403
    expect rename(anonymous(), "nip", "bank").status() == 401
    expect stored_rows() == before
  })
}

test "a rename that's sent again under its key is done once" {
  with_transfers(() => {
    keyed = admin().with_header("idempotency-key", "k")
    for _ in 0..2 { expect rename(keyed, "nip", "bank").status() == 204 }
    expect rename(admin(), "nip", "bank").status() == 404

    declare([("nip", service())])
    expect rename(keyed, "nip", "bank").status() == 204
    expect is_stored([("nip", service()), ("bank", bank(800))])
  })
}

test "only an admin renames an operation that has limits" {
  with_transfers(() => {
    ada = hire("ada", :engineer)
    set_limits("nip", nip_limits)
    expect answer(rename(ada, "nip", "nip.old")) == "409 has_limits"
    expect answer(rename(ada, "nip", "api")) == "409 name_taken"
    expect answer(rename(ada.with_header("if-match", `"stale"`), "nip", "nip.old"))
      == condition_failed
    expect rename(ada, "switch", "hub").status() == 204

    expect rename(each(admin(), hire("bola", :admin)), "nip", "nip.old").status() == 204
    expect listed_limits() == ["nip.old max_runs 27 27 false"]
  })
}

test "limits follow a rename, even if they're over, and a caller's stay where they are" {
  with_transfers(() => {
    ada = hire("ada", :engineer)
    set_limits("nip", `{"max_runs":5,"max_wait_ms":800}`)
    set_limits("switch", `{"max_runs":9}`)
    expect rename(admin(), "nip", "bank").status() == 204
    expect put(ada, "nip", bank(900)).status() == 204
    expect listed_limits()
      == ["bank max_runs 5 27 true", "bank max_wait_ms 800 800 false", "switch max_runs 9 9 false"]
    expect admin().get("/limits/nip").status() == 404
    expect over_limit(put(ada, "bank", bank(900)), total: 1) == ["bank max_wait_ms 900 800 null"]
  })
}

test "of two renames to one name at once, just one is saved" {
  with_transfers(() => {
    callers: List<(Name, Operation)> = [("app", app()), ("ussd", ussd())]
    replies = at_once(i => rename(admin(), callers[i].0, "web"))
    saved = just_one_saved(replies, other_gets: "409 name_taken")
    expect is_stored([("web", callers[saved].1), callers[1 - saved]]) and listed_names().size == 5
  })
}

// ADMIN_TOKEN has no account to hold, so only the catalog's lock keeps these requests apart.
test "a rename doesn't undo a change to a caller that's saved at the same moment" {
  with_transfers(() => {
    (renamed, other) =
      in_either_order(() => rename(admin(), "nip", "bank"), () => put(admin(), "switch", switch(2)))

    expect renamed.status() == 204
    if other.status() == 204 {
      expect is_stored([("switch", service([[call("bank", 2)]]))])
    } else {
      expect answer(other) == "409 undeclared_callee"
      expect is_stored([("switch", service([[call("bank", 3)]]))])
    }
  })
}

test "a caller and its callee can be renamed at the same moment" {
  with_transfers(() => {
    replies = at_once(i => rename(admin(), ["switch", "nip"][i], ["hub", "bank"][i]))
    expect replies.all(reply => reply.status() == 204)
    expect listed_names() == ["api", "app", "bank", "hub", "ussd"]
    expect chain_of("app") == ["app 1", "api 3", "hub 9", "bank 27"]
  })
}

test "a limit that's saved during a rename follows it" {
  with_transfers(() => {
    (renamed, limited) = in_either_order(
      () => rename(admin(), "nip", "bank"),
      () => admin().put("/limits/nip", nip_limits),
    )

    expect renamed.status() == 204
    if limited.status() == 204 {
      expect listed_limits() == ["bank max_runs 27 27 false"]
    } else {
      expect limited.status() == 404 and listed_limits().is_empty()
    }
  })
}

test "of a limit and an engineer's rename of its operation at once, just one is saved" {
  with_transfers(() => {
    (ada, bola) = (hire("ada", :engineer), hire("bola", :admin))
    (renamed, limited) =
      in_either_order(() => rename(ada, "nip", "bank"), () => bola.put("/limits/nip", nip_limits))

    if limited.status() == 204 {
      expect answer(renamed) == "409 has_limits"
      expect listed_limits() == ["nip max_runs 27 27 false"]
    } else {
      expect limited.status() == 404 and renamed.status() == 204
      expect listed_limits().is_empty()
    }
  })
}

test "a rename is saved whole or not at all, whatever fails" {
  set_time_limit(5m)
  with_transfers(() => {
    set_limits("api", `{"max_runs":3}`)
    before = stored_rows()
    reply = simulate(() => rename(admin(), "api", "api.v2"))  // That keeps the rows in order.
    wait(2m)  // A rename goes on if its client is cut off.
    after = before.map(row => row.map(cell => if cell == "api" { Text("api.v2") } else { cell }))
    expect stored_rows() == after or (stored_rows() == before and reply.end is not :status(204))
  })
}

test "an edit whose condition fails doesn't unmark money" {
  with_server(() => {
    declare([("fee", bank(5))])
    for client in [if_match(`"stale"`), if_none_match("*")] {
      expect answer(put(client, "fee", service(work_ms: 9))) == condition_failed
    }

    expect is_stored([("fee", bank(5))])
  })
}

fn tag_of(name: Str) -> Text { admin().get("/operations/{name}").header("etag") }

test "an old tag is refused, and the current one lasts until its operation changes" {
  with_transfers(() => {
    declare([("fee", service(work_ms: 5))])
    stale = if_match(tag_of("fee"))
    declare([("fee", bank(5))])
    expect answer(put(stale, "fee", service(work_ms: 9))) == condition_failed
    expect answer(stale.delete("/operations/fee")) == condition_failed
    expect answer(rename(stale, "fee", "levy")) == condition_failed
    expect is_stored([("fee", bank(5))])

    fresh = if_match(tag_of("fee"))
    declare([("ussd", Operation { ..ussd(), work_ms: 1 })])
    restart()
    for _ in 0..2 {
      expect put(fresh.with_header("idempotency-key", "k"), "fee", bank(9)).status() == 204
    }

    expect answer(put(fresh, "fee", bank(9))) == condition_failed
  })
}

test "a rename changes its callers' tags, and a condition can tell whether a name is declared" {
  with_transfers(() => {
    stale = if_match(tag_of("switch"))
    expect rename(if_match(tag_of("nip")), "nip", "bank").status() == 204
    expect answer(put(stale, "switch", switch())) == condition_failed
    expect answer(put(admin(), "switch", switch())) == "409 undeclared_callee"

    expect answer(put(if_match("*"), "nip", bank())) == condition_failed
    expect if_match("*").delete("/operations/nip").status() == 404
    expect answer(put(if_none_match("*"), "bank", bank())) == condition_failed
    expect put(if_none_match("*"), "nip", bank()).status() == 204
    expect if_match("*").delete("/operations/nip").status() == 204
  })
}

test "a failed condition comes after each 400 and 404, and before each 409" {
  with_transfers(() => {
    set_limits("nip", nip_limits)
    set_limits("ussd", ussd_limits)
    (stale, before) = (if_match(`"stale"`), stored_rows())
    expect stale.put("/operations/nip", `{}`).status() == 400
    expect put(stale, "NIP", bank()).status() == 400 and rename(stale, "nip", "NIP").status() == 400
    for name in ["nobody", "NIP"] {
      expect stale.delete("/operations/{name}").status() == 404
      expect rename(stale, name, "api").status() == 404
    }

    expect answer(put(stale, "switch", switch(3, :drop))) == condition_failed
    expect answer(put(stale, "switch", switch(4))) == condition_failed
    expect answer(stale.delete("/operations/nip")) == condition_failed
    expect answer(stale.delete("/operations/ussd")) == condition_failed
    expect answer(rename(stale, "nip", "api")) == condition_failed
    expect answer(rename(if_match("*"), "nip", "api")) == "409 name_taken"
    expect stored_rows() == before
  })
}

test "conditions are read as HTTP defines them, and one that can't be read fails" {
  with_server(() => {
    declare([("fee", bank())])
    tag = tag_of("fee")
    for client in [
      if_match("{`"other", `.repeat(3000)}{tag}"),
      if_match(tag).with_header("if-none-match", `"a,*,b"`),
      if_match(tag).with_header("if-unmodified-since", "never"),
      if_none_match(" "),
    ] {
      expect put(client, "fee", bank()).status() == 204
    }

    for client in [
      if_match("W/{tag}"),
      if_match(tag.trim_chars("\"")),
      if_match(tag).with_header("if-none-match", "*"),
      if_none_match("\"other\", W/{tag}"),
      if_none_match("other"),
    ] {
      expect answer(put(client, "fee", bank())) == condition_failed
      expect client.get("/operations/fee").status() == 200
    }
  })
}

test "of two edits at once with the same tag, just one is saved" {
  with_transfers(() => {
    client = if_match(tag_of("switch"))
    edits = [1, 2].map(work_ms => Operation { ..switch(), work_ms })
    replies = at_once(i => put(client, "switch", edits[i]))
    saved = just_one_saved(replies, other_gets: condition_failed)
    expect is_stored([("switch", edits[saved])])
  })
}

// This finds the routes for itself, so it covers any that's added later.
test "no route that changes something ignores a condition" {
  client = each(if_match(`"stale"`), if_match(" "), if_none_match("*"))
  changes_nothing(() => {
    for (method, pattern) in served_routes().filter(((method, _)) => method != "GET") {
      reply = client.call(method, fill_in_path(pattern, ["1"])[0], good_body(method, pattern))
      if pattern.starts_with("/operations/") {
        expect answer(reply) == condition_failed
      } else {
        expect refused_field(reply) == client.headers.last()?.0
      }
    }
  })
}

test "a query parameter that its route doesn't take gets 400, after a 401 or a 403" {
  with_transfers(() => {
    set_limits("nip", `{"max_runs":27,"max_wait_ms":1000}`)
    before = stored_rows()
    expect refused_field(admin().delete("/limits/nip?kind=max_runs")) == "kind"
    expect hire("ada", :engineer).delete("/limits/nip?kind=max_runs").status() == 403
    expect anonymous().delete("/limits/nip?kind=max_runs").status() == 401

    removal = change_of([], ["ussd"])
    expect refused_field(admin().post("/changes?dry_run=true", removal)) == "dry_run"
    expect hire("remi", :reviewer).post("/changes?dry_run=true", removal).status() == 403
    expect stored_rows() == before

    expect refused_field(admin().get("/findings/timeouts?operation=app")) == "operation"
    expect refused_field(admin().get("/operations?offset=2")) == "offset"
    expect refused_field(admin().get("/estimates/app?limit=1")) == "limit"
    for path in ["/estimates?limit=2&offset=1", "/operations?limit=2", "/healthz?x=1"] {
      expect admin().get(path).status() == 200
    }
  })
}

test "a parameter counts by its decoded name, wherever it is and even with no value" {
  with_transfers(() => {
    for query in ["x", "x=", "limit=2&x=1", "x=1&y=2", "%78=1"] {
      expect refused_field(admin().get("/operations?{query}")) == "x"
    }

    expect admin().get("/operations?=1").status() == 400
    expect admin().get("/operations?%6cimit=2").int_at("items.size") == 2
    expect admin().get("/operations/nip?").status() == 200
  })
}

// This finds the routes for itself, and tells from a list's reply how it's paged.
test "each route refuses every query parameter but those that page it" (drawn: Spelling) {
  set_time_limit(5m)
  changes_nothing(() => {
    for (method, pattern) in served_routes().filter(((_, pattern)) => pattern != "/healthz") {
      (path, body) = (fill_in_path(pattern, ["1"])[0], good_body(method, pattern))
      is_list = method == "GET" and path == pattern
      taken = if is_list { paging_of(admin().get(path)) } else { List<Text>() }
      for name in [Text(drawn), "after", "limit", "offset"] {
        // No parameter has this as a good value, so one that's taken is seen to be read.
        refused = admin().call(method, "{path}?{name.percent_encode()}=!", body)
        expect refused.status() == 400
        expect refused.text_at("error").ends_with("isn't taken by this route") != taken.has(name)
        expect taken.has(name) or refused.text_at("field") == name
      }
    }
  })
}

fn paging_of(list: Reply) -> List<Text> {
  if list.body.starts_with(`{"total":`) { ["offset", "limit"] } else { ["after", "limit"] }
}
