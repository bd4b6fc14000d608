// Accounts, and what each role may do.
import keys
import server/access_test { Customer }
import server/scenarios { anonymous }
import server/test_db
import ../operation { Name }
import ../samples { bank, call, service }
import ./helpers {
  add_account, admin, change_of, declare, hire, put, refused_field, set_limits, with_server,
  with_token,
}
import ./transfers { nip_limits, with_transfers }

with scenarios
with Keys, keys.KeyChecks = helpers.test_keys()

test "only admins manage accounts" {
  with_server(() => {
    ada = hire("ada", :engineer)
    expect anonymous().get("/accounts").status() == 401
    expect ada.get("/accounts").status() == 403
    expect ada.post("/accounts", `{"name":"eve","role":"admin"}`).status() == 403
    expect ada.post("/accounts/1/token", "").status() == 403
    expect ada.delete("/accounts/1").status() == 403
    expect admin().get("/accounts").json_at("items") == `[{"id":1,"name":"ada","role":"engineer"}]`
  })
}

test "an account needs a role and a name of 1 to 100 characters, which another may share" {
  with_server(() => {
    for name in [Text(""), "é".repeat(101)] {
      expect refused_field(add_account(name, "reviewer")) == "name"
    }

    expect refused_field(add_account("ada", "owner")) == "role"
    for _ in 0..2 {
      expect add_account("é".repeat(100), "reviewer").status() == 201
    }
  })
}

test "an account that doesn't exist has no token to replace, and can't be removed" {
  with_server(() => {
    expect admin().post("/accounts/1/token", "").status() == 404
    expect admin().delete("/accounts/1").status() == 404
  })
}

test "a request for a token that's sent again under its key gets a new one, and ends the first" {
  with_server(() => {
    id = add_account("remi", "reviewer").int_at("id")
    keyed = admin().with_header("idempotency-key", "k")
    replies = List.filled_by(2, _ => keyed.post("/accounts/{id}/token", ""))
    expect replies.map(reply => reply.status()) == [201, 201]

    clients = replies.map(reply => with_token("remi", reply.text_at("token")))
    expect clients.map(client => client.get("/operations").status()) == [401, 200]
  })
}

test "an account that the database couldn't hold is a bad request" {
  with_server(() => {
    expect admin().post("/accounts", `{"name":"a\u0000","role":"reviewer"}`).status() == 400
  })
}

// ## Roles

test "a reviewer can read the catalog but not change it, and a stranger can do neither" {
  with_server(() => {
    declare([("bank", bank())])
    remi = hire("remi", :reviewer)
    for (client, status) in [(remi, 403), (anonymous(), 401)] {
      expect put(client, "bank", service()).status() == status
      expect client.delete("/operations/bank").status() == status
      expect client.post("/changes", change_of([], ["bank"])).status() == status
    }

    for path in ["/operations", "/operations/bank"] {
      expect remi.get(path).status() == 200 and anonymous().get(path).status() == 401
    }
  })
}

test "only admins change limits, and anyone with a token reads them" {
  with_transfers(() => {
    set_limits("nip", nip_limits)
    ada = hire("ada", :engineer)
    expect ada.put("/limits/nip", nip_limits).status() == 403
    expect ada.delete("/limits/nip").status() == 403
    remi = hire("remi", :reviewer)
    for path in ["/limits", "/limits/nip"] {
      expect remi.get(path).status() == 200 and anonymous().get(path).status() == 401
    }
  })
}

// This finds the routes for itself, so it covers any that's added later.
test "no route lets a role do more than it may" {
  set_time_limit(5m)
  access_test.run(with_server, set_up_team, [:shared("/*")], read_rows: test_db.rows)
}

fn set_up_team(name: Str) -> Customer {
  (engineer, reviewer) = (hire("{name} engineer", :engineer), hire("{name} reviewer", :reviewer))
  (pay, card, poll) = (Name("{name}.pay"), Name("{name}.card"), Name("{name}.poll"))
  spares = [Name("{name}.sms"), Name("{name}.fx")]

  // The test copies these requests. With them, each list of findings has something to show.
  calls = service([[call(card, 1, :new, 5, 2)], [call(poll)]])
  for change in [
    change_of(spares.map(spare => (spare, service()))),
    change_of([], spares),
    change_of([(pay, calls), (card, bank(10)), (poll, service([[call(poll, 1, :drop)]]))]),
  ] {
    expect engineer.post("/changes", change).status() == 204
  }

  expect put(engineer, pay, calls).status() == 204
  set_limits(card, `{"max_runs":1000}`)
  Customer {
    people: [engineer, reviewer],
    staff: [admin()],
    staff_only: ["/accounts/*"],
    never_changes: [
      ([reviewer], "select * from operation"),
      ([reviewer], "select * from operation_call"),
      ([engineer, reviewer], "select * from operation_limit"),
      ([engineer, reviewer], "select id, name, role, token_hash::text from account"),
    ],
    refused: [(reviewer, "POST PUT PATCH DELETE /*")],
  }
}
