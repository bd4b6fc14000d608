// Declaring, reading and removing operations.
import json
import keys
import server/scenarios { becomes_true, wait }
import ../operation { Name, Operation }
import ../samples { bank, call, service }
import ./helpers {
  Spelling, admin, answer, change_of, declare, hire, is_stored, listed_names, name_rule, put,
  refused_field, restart, with_server,
}
import ./transfers { changes_nothing, switch, with_transfers }

with scenarios
with Keys, keys.KeyChecks = helpers.test_keys()

test "an operation reads back as it was last declared, even after a restart" {
  with_server(() => {
    ada = hire("ada", :engineer)
    declare([("bank", bank(30)), ("fx", service()), ("pay", service([[call("fx", 9)]]))])
    pay = service([[call("fx", 2, :drop, 70, 5), call("bank", 3, :new)], [call("fx")]], 12)
    expect put(ada, "pay", pay).status() == 204

    restart()
    expect ada.get("/operations/pay").body == json.encode(pay)
    expect ada.get("/operations/bank").body == `{"moves_money":true,"work_ms":30,"steps":[]}`
    expect ada.get("/operations/nobody").status() == 404

    first = ada.get("/operations?limit=2")
    expect first.json_at("items")
      == `[{"name":"bank","moves_money":true},{"name":"fx","moves_money":false}]`
    expect ada.get("/operations?after={first.text_at("next")}").text_at("items.0.name") == "pay"
  })
}

test "a callee can be replaced while it's called, but not removed" {
  with_server(() => {
    declare([("bank", bank()), ("pay", service([[call("bank")]]))])
    expect put(admin(), "bank", bank(5)).status() == 204
    expect admin().get("/operations/pay").text_at("steps.0.0.to") == "bank"

    expect answer(admin().delete("/operations/bank")) == "409 undeclared_callee"
    expect admin().post("/changes", change_of([], ["bank", "pay"])).status() == 204
    expect admin().delete("/operations/bank").status() == 404
    expect listed_names().is_empty()
  })
}

test "a change with one bad part saves nothing" {
  with_server(() => {
    typo = change_of([("bank", bank()), ("pay", service([[call("bnak")]]))])
    expect admin().post("/changes", typo).text_at("error")
      == "pay calls bnak, which would not be declared"
    expect admin().post("/changes", change_of([("bank", bank())], ["bank"])).status() == 400

    declared = json.encode(bank())
    for body in [
      `{"put":{"Bank":` + declared + "}}",
      `{"put":{"bank":` + declared + `,"bank":` + declared + "}}",
      `{"put":{"bank":{"moves_money":true,"work_ms":1,"steps":[],"step":[]}}}`,
    ] {
      expect admin().post("/changes", body).status() == 400
    }

    expect listed_names().is_empty()
  })
}

test "a change that's sent again under its key doesn't undo a later one" {
  with_server(() => {
    ada = hire("ada", :engineer).with_header("idempotency-key", "k")
    _ = simulate(only: [:lost_reply], () => put(ada, "bank", bank(1)))
    expect put(ada, "bank", bank(1)).status() == 204
    declare([("bank", bank(2))])
    expect put(ada, "bank", bank(1)).status() == 204
    expect ada.get("/operations/bank").int_at("work_ms") == 2
  })
}

// Half of this change would have the app's retries reach a gateway that drops the key.
test "a change is saved whole or not at all, whatever fails" {
  set_time_limit(5m)
  with_server(() => {
    before: List<(Name, Operation)> = [
      ("app", service([[call("gateway", 3)]])),
      ("gateway", service([[call("bank")]])),
    ]
    after: List<(Name, Operation)> = [
      ("gateway", service([[call("bank", 1, :drop)]])),
      ("app", service([[call("gateway")]])),
    ]
    declare(before + [(Name("bank"), bank())])

    reply = simulate(() => admin().post("/changes", change_of(after)))
    wait(2m)  // A change goes on if its client is cut off, and could commit between two reads.
    expect becomes_true(5m, () => admin().get("/operations").end is :status(200))
    expect is_stored(after) or (is_stored(before) and reply.end is not :status(204))
  })
}

// ## Names

test "declaring a bad name gets the rule for names, and reading or removing it gets 404" {
  with_server(() => {
    for name in [Text("initiateTransfer"), "a".repeat(81)] {
      refused = put(admin(), name, bank())
      expect refused_field(refused) == "name"
      expect refused.text_at("error") == "name: {name_rule}"
      expect admin().get("/operations/{name}").status() == 404
      expect admin().get("/estimates/{name}").status() == 404
      expect admin().delete("/operations/{name}").status() == 404
      expect put(hire("remi", :reviewer), name, bank()).status() == 403
    }

    expect listed_names().is_empty()
  })
}

test "a name is judged alike, whether it's declared by its path or in a body" (name: Spelling) {
  set_time_limit(5m)
  with_server(() => {
    by_path = put(admin(), name.percent_encode(), bank())
    in_body = admin().post("/changes", "\{\"put\":\{{json.quote(name)}:{json.encode(bank())}}}")
    if in_body.status() == 204 {
      expect by_path.status() == 204
      return
    }

    expect in_body.status() == 400 and in_body.text_at("error").ends_with(name_rule)

    // The library refuses a long or an ambiguous path before any route, and says why.
    if "/operations/{name.percent_encode()}".size > 4096 {
      expect by_path.status() == 414
    } else if name is "." | ".." or name.bytes.any(byte => byte is '/' | 0..=31 | 127) {
      expect answer(by_path) == "400 odd_path"
    } else {
      expect by_path.status() == 400 and by_path.text_at("error") == "name: {name_rule}"
    }
  })
}

// ## Missing fields

test "a declaration without steps gets 400, and an empty list removes every call" {
  with_transfers(() => {
    partial = `{"moves_money":false,"work_ms":5}`
    for name in [Text("switch"), "fee", "a".repeat(80)] {
      expect refused_field(admin().put("/operations/{name}", partial)) == "steps"
      in_change = admin().post("/changes", "\{\"put\":\{\"{name}\":{partial}}}")
      expect refused_field(in_change).ends_with(".steps")
    }

    expect admin().get("/estimates/app").text_at("total_calls") == "39"
    whole = `{"moves_money":false,"work_ms":5,"steps":[]}`
    expect admin().put("/operations/switch", whole).status() == 204
    expect admin().get("/estimates/app").text_at("total_calls") == "12"
  })
}

// This finds the fields for itself, so it covers any that's added later.
test "nothing but a backoff can be lost by leaving it out, or as a null" {
  declared = json.decode<json.Tree>(json.encode(switch()))
  changes_nothing(() => {
    for (field, body) in with_a_gap(declared).filter(((field, _)) => field != "backoff_ms") {
      expect refused_field(admin().put("/operations/switch", body.json())).ends_with(field)
      in_change = admin().post("/changes", `{"put":{"switch":` + body.json() + "}}")
      expect refused_field(in_change).ends_with(field)
    }
  })
}

// Each way to leave out one field or make it null, with that field's name.
fn with_a_gap(whole: json.Tree) -> List<(Text, json.Tree)> {
  var found = List<(Text, json.Tree)>()
  match whole {
    :list(items) => for at, item in items {
      for (field, gapped) in with_a_gap(item) {
        found.push((field, :list(items[..at] + [gapped] + items[at + 1..])))
      }
    }
    :object(_) => for json.Member { name, value } in whole.root().entries() {
      var changed = copy whole
      _ = changed.remove(name)
      found.push((name, changed))
      for (field, gapped) in [(Text(name), json.Tree.null)] + with_a_gap(value.tree()) {
        _ = changed.put(name, gapped)
        found.push((field, changed))
      }
    }
    else => {}
  }

  found
}
