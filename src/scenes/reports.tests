// Estimates and findings.
import keys
import tasks
import server/scenarios { anonymous }
import ../model { Model }
import ../operation { Name, Operation }
import ../samples { bank, call, service }
import ./helpers { admin, chain_of, change_of, declare, hire, lines_of, with_server }
import ./transfers { app }
import ./transfers { with_transfers }

with scenarios
with Keys, keys.KeyChecks = helpers.test_keys()

// Three retries at each of four layers.
fn declare_four_layers() {
  declare([
    ("app", service([[call("gateway", 4, :new, 30_000)]], 10)),
    ("gateway", service([[call("ledger", 4, :forward, 10_000)]], 20)),
    ("ledger", service([[call("switch", 4, :forward, 2000)]], 30)),
    ("switch", service([[call("bank", 4, :forward, 500, 100)]], 40)),
    ("bank", bank(600)),
  ])
}

test "estimates are listed with the largest flood first, a page at a time" {
  with_server(() => {
    declare_four_layers()
    declare([("poll", service([[call("poll")]]))])
    remi = hire("remi", :reviewer)

    listed = remi.get("/estimates")
    expect listed.json_at("items.0")
      == `{"operation":"poll","total_calls":"unbounded","no_failure_ms":"unbounded","worst_wait_ms":"unbounded","worst_busy_ms":"unbounded"}`
    expect listed.json_at("items.1")
      == `{"operation":"app","total_calls":"340","no_failure_ms":"700","worst_wait_ms":"120010","worst_busy_ms":"130030"}`

    page = remi.get("/estimates?offset=2&limit=2")
    expect page.int_at("total") == 6 and page.int_at("items.size") == 2
    expect page.text_at("items.0.operation") == "gateway"
    expect remi.get("/estimates?offset=7").body == `{"total":6,"items":[]}`
    expect remi.get("/estimates?offset=-1").status() == 400
    expect anonymous().get("/estimates").status() == 401
  })
}

test "three retries at each of four layers reach the bank 256 times" {
  with_server(() => {
    declare_four_layers()
    remi = hire("remi", :reviewer)
    app = remi.get("/estimates/app")
    expect app.text_at("total_calls") == "340"
    expect lines_of(app, "chain", ["runs"]) == ["1", "4", "16", "64", "256"]
    expect app.json_at("chain.4") == `{"operation":"bank","moves_money":true,"runs":"256"}`
    expect remi.get("/estimates/nobody").status() == 404
    expect anonymous().get("/estimates/app").status() == 401

    declare([("switch", service([[call("bank"), call("ledger")]]))])
    circling = remi.get("/estimates/app")
    expect circling.text_at("worst_wait_ms") == "unbounded"
    expect lines_of(circling, "chain", ["runs"])
      == ["1", "4", "unbounded", "unbounded", "unbounded"]
  })
}

test "a chain lists the nearest operations first, in the order that they're called" {
  with_transfers(() => {
    declare([("app", service([[call("switch"), call("api")], [call("nip")]]))])
    expect chain_of("app") == ["app 1", "switch 4", "api 1", "nip 13"]
    expect admin().get("/estimates/app").text_at("total_calls") == "18"
  })
}

test "a reviewer sees impossible timeouts, and callers that give up too early" {
  with_server(() => {
    declare_four_layers()
    found = hire("remi", :reviewer).get("/findings/timeouts")
    fields: [Str] = ["problem", "from", "call.timeout_ms", "callee.worst_wait_ms"]
    expect found.int_at("total") == 3
    expect lines_of(found, "items", fields) == [
      "impossible switch 500 600",
      "gives_up_early app 30000 40020",
      "gives_up_early ledger 2000 2340",
    ]
    expect found.json_at("items.0.call.timeout_ms") == "500"
    expect found.json_at("items.0.callee.worst_wait_ms") == `"600"`
    expect anonymous().get("/findings/timeouts").status() == 401
  })
}

test "a circle is reported with its members until it's broken" {
  with_server(() => {
    declare_four_layers()
    remi = hire("remi", :reviewer)
    declare([("switch", service([[call("bank")], [call("gateway")]]))])
    expect remi.get("/findings/circles").body
      == `{"total":1,"items":[{"members":["gateway","ledger","switch"]}]}`

    declare_four_layers()
    expect remi.get("/findings/circles").int_at("total") == 0
    expect anonymous().get("/findings/circles").status() == 401
  })
}

test "a reviewer sees where the key is lost, before anyone adds a retry" {
  with_server(() => {
    declare([
      ("app", service([[call("sms", 3, :drop)], [call("ussd", 1, :drop)]])),
      ("ussd", service([[call("bank")]])),
      ("sms", service()),
      ("bank", bank()),
    ])

    found = hire("remi", :reviewer).get("/findings/lost-keys")
    expect found.int_at("total") == 2 and found.int_at("items.0.step") == 2
    expect found.json_at("items.0.path_to_money") == `["app","ussd","bank"]`
    expect found.text_at("items.1.call.to") == "sms"
      and found.json_at("items.1.path_to_money") == "null"
    expect anonymous().get("/findings/lost-keys").status() == 401
  })
}

// ## During a change

// Every report differs between these two, and from any mix of one's operations with the other's
// calls.
fn first_catalog() -> List<(Name, Operation)> {
  [
    ("pay", service([[call("bank", 1, :drop, 5)], [call("poll")]], 1)),
    ("poll", service([[call("poll")]])),
    ("bank", bank(10)),
  ]
}

fn second_catalog() -> List<(Name, Operation)> {
  [
    ("pay", service([[call("card", 1, :drop, 7)], [call("wait")]], 2)),
    ("wait", service([[call("wait")]])),
    ("card", bank(20)),
  ]
}

test "a report that's read during a change is all of one catalog or the other" {
  set_time_limit(5m)
  paths = Model { operations: Map.of_pairs(first_catalog()) }.bodies()
  path = each(
    "/operations/pay",
    "/estimates",
    "/estimates/pay",
    "/findings/circles",
    "/findings/timeouts",
    "/findings/lost-keys",
  )
  with_server(() => {
    declare(first_catalog())
    replies = simulate(only: [], () => tasks.map_index(2, i => {
      if i == 0 {
        admin().post("/changes", change_of(second_catalog(), ["poll", "bank"]))
      } else {
        admin().get(path)
      }
    }))

    (before, after) =
      (paths[path], Model { operations: Map.of_pairs(second_catalog()) }.bodies()[path])
    expect replies[0].status() == 204
    expect replies[1].body == before or replies[1].body == after
    expect before != after and admin().get(path).body == after
  })
}
