// Renaming an operation.
import keys
import server/scenarios { anonymous, wait }
import ../operation { Name, Operation, Step }
import ../samples { bank, call, service }
import ./helpers {
  admin, answer, at_once, chain_of, condition_failed, declare, hire, in_either_order, is_stored,
  just_one_saved, lines_of, listed_limits, listed_names, name_rule, over_limit, put, rename,
  restart, set_limits, stored_rows,
}
import ./transfers { app, nip_limits, switch, ussd, with_transfers }

with scenarios
with Keys, keys.KeyChecks = helpers.test_keys()

test "a renamed operation keeps its declaration, its calls and its figures, after a restart too" {
  with_transfers(() => {
    expect rename(hire("ada", :engineer), "nip", "nibss.transfer").status() == 204
    if each(false, true) { restart() }

    expect is_stored([
      ("nibss.transfer", bank(800)),
      ("switch", service([[call("nibss.transfer", 3, :forward, 1000)]])),
    ])
    expect admin().get("/estimates/app").text_at("total_calls") == "39"
    expect chain_of("app") == ["app 1", "api 3", "switch 9", "nibss.transfer 27"]
    expect admin().get("/operations/nip").status() == 404
    expect admin().get("/estimates/nip").status() == 404
  })
}

test "the old name isn't an alias, and may be declared again" {
  with_transfers(() => {
    expect rename(admin(), "nip", "nibss.transfer").status() == 204
    expect answer(put(admin(), "switch", switch())) == "409 undeclared_callee"
    dropping = put(admin(), "switch", service([[call("nibss.transfer", 3, :drop)]]))
    expect answer(dropping) == "409 could_charge_twice"

    expect put(admin(), "nip", bank()).status() == 204
    expect chain_of("app") == ["app 1", "api 3", "switch 9", "nibss.transfer 27"]
  })
}

test "every caller follows a rename, and so do the lists and findings" {
  with_transfers(() => {
    declare([("ussd", ussd(timeout_ms: 10_000))])  // That's too short, so there's a finding.
    expect rename(admin(), "api", "web").status() == 204
    expect is_stored([
      ("app", service([[call("web", 3, :new, 30_000)]])),
      ("ussd", ussd("web", 10_000)),
    ])
    expect listed_names() == ["app", "nip", "switch", "ussd", "web"]
    expect lines_of(admin().get("/findings/timeouts"), "items", [
      "problem", "from", "call.to", "callee.operation", "callee.worst_wait_ms",
    ]) == ["gives_up_early ussd web web 15000"]
  })
}

fn polling_as(poll: Name) -> List<(Name, Operation)> {
  steps: List<Step> = [
    [call("watch"), call(poll, timeout_ms: 2000)],
    [call(poll, timeout_ms: 3000)],
  ]
  [("watch", service([[call(poll)]])), (poll, service(steps))]
}

test "an operation's calls to itself follow its rename, and keep their places" {
  with_transfers(() => {
    declare(polling_as("poll"))
    expect rename(admin(), "poll", "x.poll").status() == 204
    expect is_stored(polling_as("x.poll"))
    expect admin().get("/findings/circles").json_at("items") == `[{"members":["watch","x.poll"]}]`
  })
}

test "a rename is refused for its body, then its operation, then its new name, and saves nothing" {
  with_transfers(() => {
    set_limits("nip", nip_limits)
    before = stored_rows()
    for name in ["nip", "nobody", "NIP"] {
      for body in [`{}`, `{"to":"NIP"}`, `{"to":"bank","force":true}`, `{"to":null}`, `{"to":""}`] {
        expect admin().post("/operations/{name}/rename", body).status() == 400
      }
    }

    for name in ["nobody", "NIP"] { expect rename(admin(), name, "api").status() == 404 }
    for to in ["api", "nip"] {
      expect answer(rename(admin(), "nip", to)) == "409 name_taken"
    }

    expect rename(admin(), "nip", "NIP").text_at("error").ends_with(name_rule)
    expect rename(hire("remi", :reviewer), "nip", "bank").status() == 403
    expect rename(anonymous(), "nip", "bank").status() == 401
    expect stored_rows() == before
  })
}

test "a rename that's sent again under its key is done once" {
  with_transfers(() => {
    keyed = admin().with_header("idempotency-key", "k")
    for _ in 0..2 { expect rename(keyed, "nip", "bank").status() == 204 }
    expect rename(admin(), "nip", "bank").status() == 404

    declare([("nip", service())])
    expect rename(keyed, "nip", "bank").status() == 204
    expect is_stored([("nip", service()), ("bank", bank(800))])
  })
}

test "only an admin renames an operation that has limits" {
  with_transfers(() => {
    ada = hire("ada", :engineer)
    set_limits("nip", nip_limits)
    expect answer(rename(ada, "nip", "nip.old")) == "409 has_limits"
    expect answer(rename(ada, "nip", "api")) == "409 name_taken"
    expect answer(rename(ada.with_header("if-match", `"stale"`), "nip", "nip.old"))
      == condition_failed
    expect rename(ada, "switch", "hub").status() == 204

    expect rename(each(admin(), hire("bola", :admin)), "nip", "nip.old").status() == 204
    expect listed_limits() == ["nip.old max_runs 27 27 false"]
  })
}

test "a removal and a rename are each refused in their own words" {
  with_transfers(() => {
    set_limits("ussd", `{"max_runs":1}`)
    ada = hire("ada", :engineer)
    replies = [
      ada.delete("/operations/ussd"),
      rename(ada, "ussd", "web"),
      rename(ada, "ussd", "app"),
      ada.delete("/operations/nobody"),
      rename(ada, "nobody", "web"),
    ]

    expect replies.map(reply => Text("{answer(reply)}: {reply.text_at("error")}")) == [
      "409 has_limits: ussd has limits, which an admin has to remove first",
      "409 has_limits: ussd has limits, so only an admin can rename it",
      "409 name_taken: app is already declared",
      "404 nothing_to_remove: nobody isn't declared",
      "404: it wasn't found",
    ]
  })
}

test "limits follow a rename, even if they're over, and a caller's stay where they are" {
  with_transfers(() => {
    ada = hire("ada", :engineer)
    set_limits("nip", `{"max_runs":5,"max_wait_ms":800}`)
    set_limits("switch", `{"max_runs":9}`)
    expect rename(admin(), "nip", "bank").status() == 204
    expect put(ada, "nip", bank(900)).status() == 204
    expect listed_limits()
      == ["bank max_runs 5 27 true", "bank max_wait_ms 800 800 false", "switch max_runs 9 9 false"]
    expect admin().get("/limits/nip").status() == 404
    expect over_limit(put(ada, "bank", bank(900)), total: 1) == ["bank max_wait_ms 900 800 null"]
  })
}

// ## Races and faults

test "of two renames to one name at once, just one is saved" {
  with_transfers(() => {
    callers: List<(Name, Operation)> = [("app", app()), ("ussd", ussd())]
    replies = at_once(i => rename(admin(), callers[i].0, "web"))
    saved = just_one_saved(replies, other_gets: "409 name_taken")
    expect is_stored([("web", callers[saved].1), callers[1 - saved]]) and listed_names().size == 5
  })
}

// ADMIN_TOKEN has no account to hold, so only the catalog's lock keeps these requests apart.
test "a rename doesn't undo a change to a caller that's saved at the same moment" {
  with_transfers(() => {
    (renamed, other) =
      in_either_order(() => rename(admin(), "nip", "bank"), () => put(admin(), "switch", switch(2)))

    expect renamed.status() == 204
    if other.status() == 204 {
      expect is_stored([("switch", service([[call("bank", 2)]]))])
    } else {
      expect answer(other) == "409 undeclared_callee"
      expect is_stored([("switch", service([[call("bank", 3)]]))])
    }
  })
}

test "a caller and its callee can be renamed at the same moment" {
  with_transfers(() => {
    replies = at_once(i => rename(admin(), ["switch", "nip"][i], ["hub", "bank"][i]))
    expect replies.all(reply => reply.status() == 204)
    expect listed_names() == ["api", "app", "bank", "hub", "ussd"]
    expect chain_of("app") == ["app 1", "api 3", "hub 9", "bank 27"]
  })
}

test "a limit that's saved during a rename follows it" {
  with_transfers(() => {
    (renamed, limited) = in_either_order(
      () => rename(admin(), "nip", "bank"),
      () => admin().put("/limits/nip", nip_limits),
    )

    expect renamed.status() == 204
    if limited.status() == 204 {
      expect listed_limits() == ["bank max_runs 27 27 false"]
    } else {
      expect limited.status() == 404 and listed_limits().is_empty()
    }
  })
}

test "of a limit and an engineer's rename of its operation at once, just one is saved" {
  with_transfers(() => {
    (ada, bola) = (hire("ada", :engineer), hire("bola", :admin))
    (renamed, limited) =
      in_either_order(() => rename(ada, "nip", "bank"), () => bola.put("/limits/nip", nip_limits))

    if limited.status() == 204 {
      expect answer(renamed) == "409 has_limits"
      expect listed_limits() == ["nip max_runs 27 27 false"]
    } else {
      expect limited.status() == 404 and renamed.status() == 204
      expect listed_limits().is_empty()
    }
  })
}

test "a rename is saved whole or not at all, whatever fails" {
  set_time_limit(5m)
  with_transfers(() => {
    set_limits("api", `{"max_runs":3}`)
    before = stored_rows()
    reply = simulate(() => rename(admin(), "api", "api.v2"))  // That keeps the rows in order.
    wait(2m)  // A rename goes on if its client is cut off.
    after = before.map(row => row.map(cell => if cell == "api" { Text("api.v2") } else { cell }))
    expect stored_rows() == after or (stored_rows() == before and reply.end is not :status(204))
  })
}
