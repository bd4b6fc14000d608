// These tests run the real server beside an empty database, on a simulated network and clock.
import server/scenarios { Reply, anonymous, fill_in_path, served_routes }
import ./operation { Operation }
import ./samples { bank, service }
import ./scenes/helpers {
  Spelling, admin, answer, at_once, change_of, condition_failed, declare, hire, if_match,
  if_none_match, is_stored, just_one_saved, put, refused_field, rename, restart, set_limits,
  stored_rows, with_server,
}
import ./scenes/transfers {
  changes_nothing, good_body, nip_limits, switch, ussd, ussd_limits, with_transfers,
}

with scenarios
with Keys, KeyChecks = helpers.test_keys()

test "an edit whose condition fails doesn't unmark money" {
  with_server(() => {
    declare([("fee", bank(5))])
    for client in [if_match(`"stale"`), if_none_match("*")] {
      expect answer(put(client, "fee", service(work_ms: 9))) == condition_failed
    }

    expect is_stored([("fee", bank(5))])
  })
}

fn tag_of(name: Str) -> Text { admin().get("/operations/{name}").header("etag") }

test "an old tag is refused, and the current one lasts until its operation changes" {
  with_transfers(() => {
    declare([("fee", service(work_ms: 5))])
    stale = if_match(tag_of("fee"))
    declare([("fee", bank(5))])
    expect answer(put(stale, "fee", service(work_ms: 9))) == condition_failed
    expect answer(stale.delete("/operations/fee")) == condition_failed
    expect answer(rename(stale, "fee", "levy")) == condition_failed
    expect is_stored([("fee", bank(5))])

    fresh = if_match(tag_of("fee"))
    declare([("ussd", Operation { ..ussd(), work_ms: 1 })])
    restart()
    for _ in 0..2 {
      expect put(fresh.with_header("idempotency-key", "k"), "fee", bank(9)).status() == 204
    }

    expect answer(put(fresh, "fee", bank(9))) == condition_failed
  })
}

test "a rename changes its callers' tags, and a condition can tell whether a name is declared" {
  with_transfers(() => {
    stale = if_match(tag_of("switch"))
    expect rename(if_match(tag_of("nip")), "nip", "bank").status() == 204
    expect answer(put(stale, "switch", switch())) == condition_failed
    expect answer(put(admin(), "switch", switch())) == "409 undeclared_callee"

    expect answer(put(if_match("*"), "nip", bank())) == condition_failed
    expect if_match("*").delete("/operations/nip").status() == 404
    expect answer(put(if_none_match("*"), "bank", bank())) == condition_failed
    expect put(if_none_match("*"), "nip", bank()).status() == 204
    expect if_match("*").delete("/operations/nip").status() == 204
  })
}

test "a failed condition comes after each 400 and 404, and before each 409" {
  with_transfers(() => {
    set_limits("nip", nip_limits)
    set_limits("ussd", ussd_limits)
    (stale, before) = (if_match(`"stale"`), stored_rows())
    expect stale.put("/operations/nip", `{}`).status() == 400
    expect put(stale, "NIP", bank()).status() == 400 and rename(stale, "nip", "NIP").status() == 400
    for name in ["nobody", "NIP"] {
      expect stale.delete("/operations/{name}").status() == 404
      expect rename(stale, name, "api").status() == 404
    }

    expect answer(put(stale, "switch", switch(3, :drop))) == condition_failed
    expect answer(put(stale, "switch", switch(4))) == condition_failed
    expect answer(stale.delete("/operations/nip")) == condition_failed
    expect answer(stale.delete("/operations/ussd")) == condition_failed
    expect answer(rename(stale, "nip", "api")) == condition_failed
    expect answer(rename(if_match("*"), "nip", "api")) == "409 name_taken"
    expect stored_rows() == before
  })
}

test "conditions are read as HTTP defines them, and one that can't be read fails" {
  with_server(() => {
    declare([("fee", bank())])
    tag = tag_of("fee")
    for client in [
      if_match("{`"other", `.repeat(3000)}{tag}"),
      if_match(tag).with_header("if-none-match", `"a,*,b"`),
      if_match(tag).with_header("if-unmodified-since", "never"),
      if_none_match(" "),
    ] {
      expect put(client, "fee", bank()).status() == 204
    }

    for client in [
      if_match("W/{tag}"),
      if_match(tag.trim_chars("\"")),
      if_match(tag).with_header("if-none-match", "*"),
      if_none_match("\"other\", W/{tag}"),
      if_none_match("other"),
    ] {
      expect answer(put(client, "fee", bank())) == condition_failed
      expect client.get("/operations/fee").status() == 200
    }
  })
}

test "of two edits at once with the same tag, just one is saved" {
  with_transfers(() => {
    client = if_match(tag_of("switch"))
    edits = [1, 2].map(work_ms => Operation { ..switch(), work_ms })
    replies = at_once(i => put(client, "switch", edits[i]))
    saved = just_one_saved(replies, other_gets: condition_failed)
    expect is_stored([("switch", edits[saved])])
  })
}

// This finds the routes for itself, so it covers any that's added later.
test "no route that changes something ignores a condition" {
  client = each(if_match(`"stale"`), if_match(" "), if_none_match("*"))
  changes_nothing(() => {
    for (method, pattern) in served_routes().filter(((method, _)) => method != "GET") {
      reply = client.call(method, fill_in_path(pattern, ["1"])[0], good_body(method, pattern))
      if pattern.starts_with("/operations/") {
        expect answer(reply) == condition_failed
      } else {
        expect refused_field(reply) == client.headers.last()?.0
      }
    }
  })
}

test "a query parameter that its route doesn't take gets 400, after a 401 or a 403" {
  with_transfers(() => {
    set_limits("nip", `{"max_runs":27,"max_wait_ms":1000}`)
    before = stored_rows()
    expect refused_field(admin().delete("/limits/nip?kind=max_runs")) == "kind"
    expect hire("ada", :engineer).delete("/limits/nip?kind=max_runs").status() == 403
    expect anonymous().delete("/limits/nip?kind=max_runs").status() == 401

    removal = change_of([], ["ussd"])
    expect refused_field(admin().post("/changes?dry_run=true", removal)) == "dry_run"
    expect hire("remi", :reviewer).post("/changes?dry_run=true", removal).status() == 403
    expect stored_rows() == before

    expect refused_field(admin().get("/findings/timeouts?operation=app")) == "operation"
    expect refused_field(admin().get("/operations?offset=2")) == "offset"
    expect refused_field(admin().get("/estimates/app?limit=1")) == "limit"
    for path in ["/estimates?limit=2&offset=1", "/operations?limit=2", "/healthz?x=1"] {
      expect admin().get(path).status() == 200
    }
  })
}

test "a parameter counts by its decoded name, wherever it is and even with no value" {
  with_transfers(() => {
    for query in ["x", "x=", "limit=2&x=1", "x=1&y=2", "%78=1"] {
      expect refused_field(admin().get("/operations?{query}")) == "x"
    }

    expect admin().get("/operations?=1").status() == 400
    expect admin().get("/operations?%6cimit=2").int_at("items.size") == 2
    expect admin().get("/operations/nip?").status() == 200
  })
}

// This finds the routes for itself, and tells from a list's reply how it's paged.
test "each route refuses every query parameter but those that page it" (drawn: Spelling) {
  set_time_limit(5m)
  changes_nothing(() => {
    for (method, pattern) in served_routes().filter(((_, pattern)) => pattern != "/healthz") {
      (path, body) = (fill_in_path(pattern, ["1"])[0], good_body(method, pattern))
      is_list = method == "GET" and path == pattern
      taken = if is_list { paging_of(admin().get(path)) } else { List<Text>() }
      for name in [Text(drawn), "after", "limit", "offset"] {
        // No parameter has this as a good value, so one that's taken is seen to be read.
        refused = admin().call(method, "{path}?{name.percent_encode()}=!", body)
        expect refused.status() == 400
        expect refused.text_at("error").ends_with("isn't taken by this route") != taken.has(name)
        expect taken.has(name) or refused.text_at("field") == name
      }
    }
  })
}

fn paging_of(list: Reply) -> List<Text> {
  if list.body.starts_with(`{"total":`) { ["offset", "limit"] } else { ["after", "limit"] }
}
