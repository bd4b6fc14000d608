// These tests run the real server beside an empty database, on a simulated network and clock.
import server/scenarios { Reply, anonymous, fill_in_path, served_routes, wait }
import ./operation { Name, Operation, Step }
import ./samples { bank, call, service }
import ./scenes/helpers {
  Spelling, admin, answer, at_once, change_of, condition_failed, declare, hire, if_match,
  if_none_match, in_either_order, is_stored, just_one_saved, lines_of, listed_limits, listed_names,
  name_rule, over_limit, put, refused_field, rename, restart, set_limits, stored_rows, with_server,
}
import ./scenes/transfers {
  app, changes_nothing, good_body, nip_limits, switch, ussd, ussd_limits, with_transfers,
}

with scenarios
with Keys, KeyChecks = helpers.test_keys()

fn chain_of(name: Str) -> List<Text> {
  lines_of(admin().get("/estimates/{name}"), "chain", ["operation", "runs"])
}

test "a renamed operation keeps its declaration, its calls and its figures, after a restart too" {
  with_transfers(() => {
    expect rename(hire("ada", :engineer), "nip", "nibss.transfer").status() == 204
    if each(false, true) { restart() }

    expect is_stored([
      ("nibss.transfer", bank(800)),
      ("switch", service([[call("nibss.transfer", 3, :forward, 1000)]])),
    ])
    expect admin().get("/estimates/app").text_at("total_calls") == "39"
    expect chain_of("app") == ["app 1", "api 3", "switch 9", "nibss.transfer 27"]
    expect admin().get("/operations/nip").status() == 404
    expect admin().get("/estimates/nip").status() == 404
  })
}

test "the old name isn't an alias, and may be declared again" {
  with_transfers(() => {
    expect rename(admin(), "nip", "nibss.transfer").status() == 204
    expect answer(put(admin(), "switch", switch())) == "409 undeclared_callee"
    dropping = put(admin(), "switch", service([[call("nibss.transfer", 3, :drop)]]))
    expect answer(dropping) == "409 could_charge_twice"

    expect put(admin(), "nip", bank()).status() == 204
    expect chain_of("app") == ["app 1", "api 3", "switch 9", "nibss.transfer 27"]
  })
}

test "every caller follows a rename, and so do the lists and findings" {
  with_transfers(() => {
    declare([("ussd", ussd(timeout_ms: 10_000))])  // That's too short, so there's a finding.
    expect rename(admin(), "api", "web").status() == 204
    expect is_stored([
      ("app", service([[call("web", 3, :new, 30_000)]])),
      ("ussd", ussd("web", 10_000)),
    ])
    expect listed_names() == ["app", "nip", "switch", "ussd", "web"]
    expect lines_of(admin().get("/findings/timeouts"), "items", [
      "problem", "from", "call.to", "callee.operation", "callee.worst_wait_ms",
    ]) == ["gives_up_early ussd web web 15000"]
  })
}

fn polling_as(poll: Name) -> List<(Name, Operation)> {
  steps: List<Step> = [
    [call("watch"), call(poll, timeout_ms: 2000)],
    [call(poll, timeout_ms: 3000)],
  ]
  [("watch", service([[call(poll)]])), (poll, service(steps))]
}

test "an operation's calls to itself follow its rename, and keep their places" {
  with_transfers(() => {
    declare(polling_as("poll"))
    expect rename(admin(), "poll", "x.poll").status() == 204
    expect is_stored(polling_as("x.poll"))
    expect admin().get("/findings/circles").json_at("items") == `[{"members":["watch","x.poll"]}]`
  })
}

test "a rename is refused for its body, then its operation, then its new name, and saves nothing" {
  with_transfers(() => {
    set_limits("nip", nip_limits)
    before = stored_rows()
    for name in ["nip", "nobody", "NIP"] {
      for body in [`{}`, `{"to":"NIP"}`, `{"to":"bank","force":true}`, `{"to":null}`, `{"to":""}`] {
        expect admin().post("/operations/{name}/rename", body).status() == 400
      }
    }

    for name in ["nobody", "NIP"] { expect rename(admin(), name, "api").status() == 404 }
    for to in ["api", "nip"] {
      expect answer(rename(admin(), "nip", to)) == "409 name_taken"
    }

    expect rename(admin(), "nip", "NIP").text_at("error").ends_with(name_rule)
    expect rename(hire("remi", :reviewer), "nip", "bank").status() == 403
    expect rename(anonymous(), "nip", "bank").status() == 401
    expect stored_rows() == before
  })
}

test "a rename that's sent again under its key is done once" {
  with_transfers(() => {
    keyed = admin().with_header("idempotency-key", "k")
    for _ in 0..2 { expect rename(keyed, "nip", "bank").status() == 204 }
    expect rename(admin(), "nip", "bank").status() == 404

    declare([("nip", service())])
    expect rename(keyed, "nip", "bank").status() == 204
    expect is_stored([("nip", service()), ("bank", bank(800))])
  })
}

test "only an admin renames an operation that has limits" {
  with_transfers(() => {
    ada = hire("ada", :engineer)
    set_limits("nip", nip_limits)
    expect answer(rename(ada, "nip", "nip.old")) == "409 has_limits"
    expect answer(rename(ada, "nip", "api")) == "409 name_taken"
    expect answer(rename(ada.with_header("if-match", `"stale"`), "nip", "nip.old"))
      == condition_failed
    expect rename(ada, "switch", "hub").status() == 204

    expect rename(each(admin(), hire("bola", :admin)), "nip", "nip.old").status() == 204
    expect listed_limits() == ["nip.old max_runs 27 27 false"]
  })
}

test "limits follow a rename, even if they're over, and a caller's stay where they are" {
  with_transfers(() => {
    ada = hire("ada", :engineer)
    set_limits("nip", `{"max_runs":5,"max_wait_ms":800}`)
    set_limits("switch", `{"max_runs":9}`)
    expect rename(admin(), "nip", "bank").status() == 204
    expect put(ada, "nip", bank(900)).status() == 204
    expect listed_limits()
      == ["bank max_runs 5 27 true", "bank max_wait_ms 800 800 false", "switch max_runs 9 9 false"]
    expect admin().get("/limits/nip").status() == 404
    expect over_limit(put(ada, "bank", bank(900)), total: 1) == ["bank max_wait_ms 900 800 null"]
  })
}

test "of two renames to one name at once, just one is saved" {
  with_transfers(() => {
    callers: List<(Name, Operation)> = [("app", app()), ("ussd", ussd())]
    replies = at_once(i => rename(admin(), callers[i].0, "web"))
    saved = just_one_saved(replies, other_gets: "409 name_taken")
    expect is_stored([("web", callers[saved].1), callers[1 - saved]]) and listed_names().size == 5
  })
}

// ADMIN_TOKEN has no account to hold, so only the catalog's lock keeps these requests apart.
test "a rename doesn't undo a change to a caller that's saved at the same moment" {
  with_transfers(() => {
    (renamed, other) =
      in_either_order(() => rename(admin(), "nip", "bank"), () => put(admin(), "switch", switch(2)))

    expect renamed.status() == 204
    if other.status() == 204 {
      expect is_stored([("switch", service([[call("bank", 2)]]))])
    } else {
      expect answer(other) == "409 undeclared_callee"
      expect is_stored([("switch", service([[call("bank", 3)]]))])
    }
  })
}

test "a caller and its callee can be renamed at the same moment" {
  with_transfers(() => {
    replies = at_once(i => rename(admin(), ["switch", "nip"][i], ["hub", "bank"][i]))
    expect replies.all(reply => reply.status() == 204)
    expect listed_names() == ["api", "app", "bank", "hub", "ussd"]
    expect chain_of("app") == ["app 1", "api 3", "hub 9", "bank 27"]
  })
}

test "a limit that's saved during a rename follows it" {
  with_transfers(() => {
    (renamed, limited) = in_either_order(
      () => rename(admin(), "nip", "bank"),
      () => admin().put("/limits/nip", nip_limits),
    )

    expect renamed.status() == 204
    if limited.status() == 204 {
      expect listed_limits() == ["bank max_runs 27 27 false"]
    } else {
      expect limited.status() == 404 and listed_limits().is_empty()
    }
  })
}

test "of a limit and an engineer's rename of its operation at once, just one is saved" {
  with_transfers(() => {
    (ada, bola) = (hire("ada", :engineer), hire("bola", :admin))
    (renamed, limited) =
      in_either_order(() => rename(ada, "nip", "bank"), () => bola.put("/limits/nip", nip_limits))

    if limited.status() == 204 {
      expect answer(renamed) == "409 has_limits"
      expect listed_limits() == ["nip max_runs 27 27 false"]
    } else {
      expect limited.status() == 404 and renamed.status() == 204
      expect listed_limits().is_empty()
    }
  })
}

test "a rename is saved whole or not at all, whatever fails" {
  set_time_limit(5m)
  with_transfers(() => {
    set_limits("api", `{"max_runs":3}`)
    before = stored_rows()
    reply = simulate(() => rename(admin(), "api", "api.v2"))  // That keeps the rows in order.
    wait(2m)  // A rename goes on if its client is cut off.
    after = before.map(row => row.map(cell => if cell == "api" { Text("api.v2") } else { cell }))
    expect stored_rows() == after or (stored_rows() == before and reply.end is not :status(204))
  })
}

test "an edit whose condition fails doesn't unmark money" {
  with_server(() => {
    declare([("fee", bank(5))])
    for client in [if_match(`"stale"`), if_none_match("*")] {
      expect answer(put(client, "fee", service(work_ms: 9))) == condition_failed
    }

    expect is_stored([("fee", bank(5))])
  })
}

fn tag_of(name: Str) -> Text { admin().get("/operations/{name}").header("etag") }

test "an old tag is refused, and the current one lasts until its operation changes" {
  with_transfers(() => {
    declare([("fee", service(work_ms: 5))])
    stale = if_match(tag_of("fee"))
    declare([("fee", bank(5))])
    expect answer(put(stale, "fee", service(work_ms: 9))) == condition_failed
    expect answer(stale.delete("/operations/fee")) == condition_failed
    expect answer(rename(stale, "fee", "levy")) == condition_failed
    expect is_stored([("fee", bank(5))])

    fresh = if_match(tag_of("fee"))
    declare([("ussd", Operation { ..ussd(), work_ms: 1 })])
    restart()
    for _ in 0..2 {
      expect put(fresh.with_header("idempotency-key", "k"), "fee", bank(9)).status() == 204
    }

    expect answer(put(fresh, "fee", bank(9))) == condition_failed
  })
}

test "a rename changes its callers' tags, and a condition can tell whether a name is declared" {
  with_transfers(() => {
    stale = if_match(tag_of("switch"))
    expect rename(if_match(tag_of("nip")), "nip", "bank").status() == 204
    expect answer(put(stale, "switch", switch())) == condition_failed
    expect answer(put(admin(), "switch", switch())) == "409 undeclared_callee"

    expect answer(put(if_match("*"), "nip", bank())) == condition_failed
    expect if_match("*").delete("/operations/nip").status() == 404
    expect answer(put(if_none_match("*"), "bank", bank())) == condition_failed
    expect put(if_none_match("*"), "nip", bank()).status() == 204
    expect if_match("*").delete("/operations/nip").status() == 204
  })
}

test "a failed condition comes after each 400 and 404, and before each 409" {
  with_transfers(() => {
    set_limits("nip", nip_limits)
    set_limits("ussd", ussd_limits)
    (stale, before) = (if_match(`"stale"`), stored_rows())
    expect stale.put("/operations/nip", `{}`).status() == 400
    expect put(stale, "NIP", bank()).status() == 400 and rename(stale, "nip", "NIP").status() == 400
    for name in ["nobody", "NIP"] {
      expect stale.delete("/operations/{name}").status() == 404
      expect rename(stale, name, "api").status() == 404
    }

    expect answer(put(stale, "switch", switch(3, :drop))) == condition_failed
    expect answer(put(stale, "switch", switch(4))) == condition_failed
    expect answer(stale.delete("/operations/nip")) == condition_failed
    expect answer(stale.delete("/operations/ussd")) == condition_failed
    expect answer(rename(stale, "nip", "api")) == condition_failed
    expect answer(rename(if_match("*"), "nip", "api")) == "409 name_taken"
    expect stored_rows() == before
  })
}

test "conditions are read as HTTP defines them, and one that can't be read fails" {
  with_server(() => {
    declare([("fee", bank())])
    tag = tag_of("fee")
    for client in [
      if_match("{`"other", `.repeat(3000)}{tag}"),
      if_match(tag).with_header("if-none-match", `"a,*,b"`),
      if_match(tag).with_header("if-unmodified-since", "never"),
      if_none_match(" "),
    ] {
      expect put(client, "fee", bank()).status() == 204
    }

    for client in [
      if_match("W/{tag}"),
      if_match(tag.trim_chars("\"")),
      if_match(tag).with_header("if-none-match", "*"),
      if_none_match("\"other\", W/{tag}"),
      if_none_match("other"),
    ] {
      expect answer(put(client, "fee", bank())) == condition_failed
      expect client.get("/operations/fee").status() == 200
    }
  })
}

test "of two edits at once with the same tag, just one is saved" {
  with_transfers(() => {
    client = if_match(tag_of("switch"))
    edits = [1, 2].map(work_ms => Operation { ..switch(), work_ms })
    replies = at_once(i => put(client, "switch", edits[i]))
    saved = just_one_saved(replies, other_gets: condition_failed)
    expect is_stored([("switch", edits[saved])])
  })
}

// This finds the routes for itself, so it covers any that's added later.
test "no route that changes something ignores a condition" {
  client = each(if_match(`"stale"`), if_match(" "), if_none_match("*"))
  changes_nothing(() => {
    for (method, pattern) in served_routes().filter(((method, _)) => method != "GET") {
      reply = client.call(method, fill_in_path(pattern, ["1"])[0], good_body(method, pattern))
      if pattern.starts_with("/operations/") {
        expect answer(reply) == condition_failed
      } else {
        expect refused_field(reply) == client.headers.last()?.0
      }
    }
  })
}

test "a query parameter that its route doesn't take gets 400, after a 401 or a 403" {
  with_transfers(() => {
    set_limits("nip", `{"max_runs":27,"max_wait_ms":1000}`)
    before = stored_rows()
    expect refused_field(admin().delete("/limits/nip?kind=max_runs")) == "kind"
    expect hire("ada", :engineer).delete("/limits/nip?kind=max_runs").status() == 403
    expect anonymous().delete("/limits/nip?kind=max_runs").status() == 401

    removal = change_of([], ["ussd"])
    expect refused_field(admin().post("/changes?dry_run=true", removal)) == "dry_run"
    expect hire("remi", :reviewer).post("/changes?dry_run=true", removal).status() == 403
    expect stored_rows() == before

    expect refused_field(admin().get("/findings/timeouts?operation=app")) == "operation"
    expect refused_field(admin().get("/operations?offset=2")) == "offset"
    expect refused_field(admin().get("/estimates/app?limit=1")) == "limit"
    for path in ["/estimates?limit=2&offset=1", "/operations?limit=2", "/healthz?x=1"] {
      expect admin().get(path).status() == 200
    }
  })
}

test "a parameter counts by its decoded name, wherever it is and even with no value" {
  with_transfers(() => {
    for query in ["x", "x=", "limit=2&x=1", "x=1&y=2", "%78=1"] {
      expect refused_field(admin().get("/operations?{query}")) == "x"
    }

    expect admin().get("/operations?=1").status() == 400
    expect admin().get("/operations?%6cimit=2").int_at("items.size") == 2
    expect admin().get("/operations/nip?").status() == 200
  })
}

// This finds the routes for itself, and tells from a list's reply how it's paged.
test "each route refuses every query parameter but those that page it" (drawn: Spelling) {
  set_time_limit(5m)
  changes_nothing(() => {
    for (method, pattern) in served_routes().filter(((_, pattern)) => pattern != "/healthz") {
      (path, body) = (fill_in_path(pattern, ["1"])[0], good_body(method, pattern))
      is_list = method == "GET" and path == pattern
      taken = if is_list { paging_of(admin().get(path)) } else { List<Text>() }
      for name in [Text(drawn), "after", "limit", "offset"] {
        // No parameter has this as a good value, so one that's taken is seen to be read.
        refused = admin().call(method, "{path}?{name.percent_encode()}=!", body)
        expect refused.status() == 400
        expect refused.text_at("error").ends_with("isn't taken by this route") != taken.has(name)
        expect taken.has(name) or refused.text_at("field") == name
      }
    }
  })
}

fn paging_of(list: Reply) -> List<Text> {
  if list.body.starts_with(`{"total":`) { ["offset", "limit"] } else { ["after", "limit"] }
}
