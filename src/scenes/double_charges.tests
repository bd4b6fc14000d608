// A change that could charge a customer twice is refused.
import keys
import sql { Sql }
import server/scenarios { Reply }
import ../model { Model }
import ../operation { KeyUse, Name, Operation }
import ../samples { bank, call, service }
import ./helpers {
  admin, answer, at_once, change_of, declare, hire, is_stored, just_one_saved, lines_of,
  listed_names, put, rename, set_limits, with_server, with_stored,
}
import ./transfers { nip_limits }

with scenarios
with Keys, keys.KeyChecks = helpers.test_keys()

// ## Retries

test "a change that could charge twice is refused with its route, whichever end it's at" {
  with_server(() => {
    app = service([[call("gateway", 3, :new)]])
    declare([("app", app), ("gateway", service([[call("bank")]])), ("bank", bank())])

    refused = put(admin(), "gateway", service([[call("bank", 1, :new)]]))
    expect answer(refused) == "409 could_charge_twice"
    expect refused.int_at("route.size") == 2 and refused.text_at("route.0.from") == "app"
    expect refused.json_at("route.1")
      == `{"from":"gateway","step":1,"call":{"to":"bank","timeout_ms":1000,"attempts":1,"backoff_ms":0,"key":"new"}}`
    expect admin().get("/operations/gateway").text_at("steps.0.0.key") == "forward"

    declare([("gateway", service([[call("bank", 1, :drop)]])), ("bank", service())])
    expect answer(put(admin(), "bank", bank())) == "409 could_charge_twice"

    declare([("app", service([[call("gateway")]])), ("bank", bank())])
    expect answer(put(admin(), "app", app)) == "409 could_charge_twice"
  })
}

test "of two changes at once that are only unsafe together, just one is saved" {
  with_server(() => {
    engineers = [hire("ada", :engineer), hire("bola", :engineer)]
    changes: List<(Name, Operation)> = [
      ("app", service([[call("gateway", 3)]])),
      ("gateway", service([[call("bank", 1, :drop)]])),
    ]
    declare([
      ("app", service([[call("gateway")]])),
      ("gateway", service([[call("bank")]])),
      ("bank", bank()),
    ])

    replies = at_once(i => put(engineers[i], changes[i].0, changes[i].1))
    saved = just_one_saved(replies, other_gets: "409 could_charge_twice")
    expect is_stored([changes[saved]]) and not is_stored([changes[1 - saved]])
  })
}

// ## Circles

// Returns the operations that the refusal's route passes.
fn circle_refusal(reply: Reply) -> List<Text> {
  expect answer(reply) == "409 could_charge_twice"
  expect reply.text_at("error").starts_with("going round a circle could reach")
  [reply.text_at("route.0.from")] + lines_of(reply, "route", ["call.to"])
}

// Each time round, this pays under a fresh key.
fn requerying() -> List<(Name, Operation)> {
  [
    ("transfer", service([[call("pay", 1, :new)], [call("requery")]])),
    ("requery", service([[call("transfer")]])),
    ("pay", bank()),
  ]
}

test "a circle that pays under a fresh key is refused, and nothing is saved" {
  with_server(() => {
    refused = admin().post("/changes", change_of(requerying()))
    expect circle_refusal(refused) == ["transfer", "requery", "transfer", "pay"]
    expect refused.text_at("error")
      == "going round a circle could reach pay, which moves money, without its duplicate key"
    expect refused.json_at("route.2")
      == `{"from":"transfer","step":1,"call":{"to":"pay","timeout_ms":1000,"attempts":1,"backoff_ms":0,"key":"new"}}`
    expect listed_names().is_empty()
  })
}

fn declare_circle_that_keeps_its_key() {
  declare([
    ("app", service([[call("transfer", 1, :new)]])),
    ("transfer", service([[call("pay")], [call("requery")], [call("sms", 1, :drop)]])),
    ("requery", service([[call("transfer")]])),
    ("sms", service()),
    ("pay", bank()),
  ])
}

test "a circle that keeps its key is saved, reported and unbounded" {
  with_server(() => {
    declare_circle_that_keeps_its_key()
    expect admin().get("/findings/circles").json_at("items")
      == `[{"members":["requery","transfer"]}]`
    for figure in ["total_calls", "no_failure_ms", "worst_wait_ms", "worst_busy_ms"] {
      expect admin().get("/estimates/app").text_at(figure) == "unbounded"
    }
  })
}

test "a circle can't lose its key between its members, or on the way to money" {
  with_server(() => {
    declare_circle_that_keeps_its_key()
    expect circle_refusal(put(admin(), "requery", service([[call("transfer", 1, :drop)]])))
      == ["requery", "transfer", "requery", "transfer", "pay"]
    expect circle_refusal(put(admin(), "sms", bank())) == ["transfer", "requery", "transfer", "sms"]
  })
}

test "a route can't arrive at a circle without a key, but can make a new one first" {
  with_server(() => {
    declare_circle_that_keeps_its_key()
    expect circle_refusal(put(admin(), "ussd", service([[call("transfer", 1, :drop)]])))
      == ["ussd", "transfer", "requery", "transfer", "pay"]
    expect put(admin(), "ussd", service([[call("app", 1, :drop)]])).status() == 204
  })
}

fn notifying(key: KeyUse) -> Text {
  pay = Operation { ..service([[call("notify", 1, key)]]), moves_money: true }
  change_of([("pay", pay), ("notify", service([[call("pay")]]))])
}

test "a circle whose own member moves money has to keep its key" {
  with_server(() => {
    expect circle_refusal(admin().post("/changes", notifying(:new)))
      == ["pay", "notify", "pay", "notify", "pay"]
    expect admin().post("/changes", notifying(:forward)).status() == 204
  })
}

test "a circle that can't reach money needs no key" {
  with_server(() => declare([
    ("transfer", service([[call("pay", 1, :new)]])),
    ("pay", Operation { ..service([[call("poll", 1, :drop)]]), moves_money: true }),
    ("poll", service([[call("poll", 1, :drop)]])),
  ]))
}

test "where a retry and a circle could both charge twice, the answer is about the retry" {
  with_server(() => {
    declare_circle_that_keeps_its_key()
    refused = put(admin(), "requery", service([[call("transfer", 2, :drop)]]))
    expect answer(refused) == "409 could_charge_twice" and refused.int_at("route.size") == 2
    expect refused.text_at("error")
      == "a retry could reach pay, which moves money, without its duplicate key"
  })
}

test "an unsafe circle that's already stored is reported, and only a change that mends it is saved" {
  stored: List<Sql> = [
    "insert into operation values ('transfer', false, 0), ('requery', false, 0), ('pay', true, 0)",
    """
      insert into operation_call values
        ('transfer', 0, 0, 'pay', 1000, 1, 0, 'new'),
        ('transfer', 1, 0, 'requery', 1000, 1, 0, 'forward'),
        ('requery', 0, 0, 'transfer', 1000, 1, 0, 'forward')
      """,
  ]

  with_stored(stored, () => {
    expect circle_refusal(put(admin(), "fx", service()))
      == ["transfer", "requery", "transfer", "pay"]

    expect circle_refusal(rename(admin(), "pay", "bank"))
      == ["transfer", "requery", "transfer", "bank"]
    expect answer(rename(admin(), "pay", "requery")) == "409 name_taken"

    bodies = Model { operations: Map.of_pairs(requerying()) }.bodies()
    for path, body in bodies { expect admin().get(path).body == body }
    expect admin().get("/findings/circles").json_at("items.0.members") == `["requery","transfer"]`
    expect admin().get("/findings/lost-keys").json_at("items.0.path_to_money")
      == `["transfer","pay"]`

    set_limits("pay", nip_limits)
    expect answer(rename(hire("ada", :engineer), "pay", "bank")) == "409 could_charge_twice"

    expect put(admin(), "transfer", service([[call("pay")], [call("requery")]])).status() == 204
    expect put(admin(), "fx", service()).status() == 204
  })
}
