// A route refuses the query parameters and conditions that it doesn't take.
import keys
import server/scenarios { Reply, anonymous, fill_in_path, served_routes }
import ./helpers {
  Spelling, admin, answer, change_of, condition_failed, hire, if_match, if_none_match, listed_names,
  refused_field, set_limits, stored_rows,
}
import ./transfers { changes_nothing, good_body, with_transfers }

with scenarios
with Keys, keys.KeyChecks = helpers.test_keys()

test "a query parameter that its route doesn't take gets 400, after a 401 or a 403" {
  with_transfers(() => {
    set_limits("nip", `{"max_runs":27,"max_wait_ms":1000}`)
    before = stored_rows()
    expect refused_field(admin().delete("/limits/nip?kind=max_runs")) == "kind"
    expect hire("ada", :engineer).delete("/limits/nip?kind=max_runs").status() == 403
    expect anonymous().delete("/limits/nip?kind=max_runs").status() == 401

    removal = change_of([], ["ussd"])
    expect refused_field(admin().post("/changes?dry_run=true", removal)) == "dry_run"
    expect hire("remi", :reviewer).post("/changes?dry_run=true", removal).status() == 403
    expect stored_rows() == before

    expect refused_field(admin().get("/findings/timeouts?operation=app")) == "operation"
    expect refused_field(admin().get("/operations?offset=2")) == "offset"
    expect refused_field(admin().get("/estimates/app?limit=1")) == "limit"
    for path in ["/estimates?limit=2&offset=1", "/operations?limit=2", "/healthz?x=1"] {
      expect admin().get(path).status() == 200
    }
  })
}

test "a parameter counts by its decoded name, wherever it is and even with no value" {
  with_transfers(() => {
    for query in ["x", "x=", "limit=2&x=1", "x=1&y=2", "%78=1"] {
      expect refused_field(admin().get("/operations?{query}")) == "x"
    }

    expect admin().get("/operations?=1").status() == 400
    expect admin().get("/operations?%6cimit=2").int_at("items.size") == 2
    expect admin().get("/operations/nip?").status() == 200
  })
}

// This finds the routes for itself, and tells from a list's reply how it's paged.
test "each route refuses every query parameter but those that page it" (drawn: Spelling) {
  set_time_limit(5m)
  changes_nothing(() => {
    for (method, pattern) in served_routes().filter(((_, pattern)) => pattern != "/healthz") {
      (path, body) = (fill_in_path(pattern, ["1"])[0], good_body(method, pattern))
      is_list = method == "GET" and path == pattern
      taken = if is_list { paging_of(admin().get(path)) } else { List<Text>() }
      for name in [Text(drawn), "after", "limit", "offset"] {
        // No parameter has this as a good value, so one that's taken is seen to be read.
        refused = admin().call(method, "{path}?{name.percent_encode()}=!", body)
        expect refused.status() == 400
        expect refused.text_at("error").ends_with("isn't taken by this route") != taken.has(name)
        expect taken.has(name) or refused.text_at("field") == name
      }
    }
  })
}

fn paging_of(list: Reply) -> List<Text> {
  if list.body.starts_with(`{"total":`) { ["offset", "limit"] } else { ["after", "limit"] }
}

// This finds the routes for itself, so it covers any that's added later.
test "no route that changes something ignores a condition" {
  client = each(if_match(`"stale"`), if_match(" "), if_none_match("*"))
  changes_nothing(() => {
    for (method, pattern) in served_routes().filter(((method, _)) => method != "GET") {
      reply = client.call(method, fill_in_path(pattern, ["1"])[0], good_body(method, pattern))
      if pattern.starts_with("/operations/") {
        expect answer(reply) == condition_failed
      } else {
        expect refused_field(reply) == client.headers.last()?.0
      }
    }
  })
}

test "a query is refused before a condition, and that before a bad body" {
  with_transfers(() => {
    (stale, body) = (if_match(`"stale"`), `{"puts":{}}`)
    expect refused_field(stale.post("/changes?x=1", body)) == "x"
    expect refused_field(stale.post("/changes", body)) == "if-match"
    expect refused_field(admin().post("/changes", body)) == "puts"
  })
}

test "a change that's sent again under its key is still refused for what's added to it" {
  with_transfers(() => {
    (keyed, removal) = (admin().with_header("idempotency-key", "k"), `{"remove":["ussd"]}`)
    expect keyed.post("/changes", removal).status() == 204
    expect refused_field(keyed.post("/changes?x=1", removal)) == "x"
    expect refused_field(keyed.with_header("if-match", `"stale"`).post("/changes", removal))
      == "if-match"
    expect keyed.post("/changes", removal).status() == 204

    expect answer(keyed.post("/changes", `{"remove":["app"]}`)) == "409 key_reused"
    expect listed_names() == ["api", "app", "nip", "switch"]
  })
}

test "a HEAD takes what its GET does" {
  with_transfers(() => {
    expect admin().call("HEAD", "/estimates?offset=1", "").status() == 200
    expect admin().call("HEAD", "/estimates?after=app", "").status() == 400
  })
}
