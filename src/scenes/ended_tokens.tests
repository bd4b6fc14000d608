// A token that's replaced, or whose account is removed, does nothing more.
import json
import keys
import tasks
import server/scenarios { Reply, TestClient, fill_in_path, served_routes, set_peer, wait }
import server/test_db
import ../samples { bank, call, service }
import ./helpers { admin, change_of, declare, hire, rename, set_limits, with_server }
import ./transfers { nip_limits, with_transfers }

with scenarios
with Keys, keys.KeyChecks = helpers.test_keys()

type Ending = removed | replaced

fn end_first_token(how: Ending) {
  match how {
    :removed => expect admin().delete("/accounts/1").status() == 204
    :replaced => expect admin().post("/accounts/1/token", "").status() == 201
  }
}

test "a token ends when it's replaced, or its account is removed" {
  with_server(() => {
    (ada, bola) = (hire("ada", :admin), hire("bola", :admin))
    expect ada.get("/accounts").status() == 200 and bola.get("/accounts").status() == 200
    expect admin().post("/accounts/1/token", "").status() == 201
    expect admin().delete("/accounts/2").status() == 204
    expect ada.get("/accounts").status() == 401 and bola.get("/accounts").status() == 401
  })
}

// ## While a request is arriving

// The library only signs a caller in again if their body takes longer than this one does.
test "an admin who's removed during their request doesn't get another admin's token" {
  with_server(() => {
    (eve, ada) = (hire("eve", :admin), hire("ada", :admin))
    (held, _) = tasks.all(
      () => eve.with_slow_body(2s).post("/accounts/2/token", `{}`),
      () => {
        wait(1s)
        expect admin().delete("/accounts/1").status() == 204
      },
    )

    expect held.status() == 401
    expect ada.get("/accounts").status() == 200
  })
}

// This finds the routes for itself, so it covers any that's added later.
test "no route serves a token that ended while its request was arriving" {
  how = each(Ending.all)
  with_server(() => {
    eve = hire("eve", :admin).with_slow_body(2s)
    routes = served_routes().filter(((_, pattern)) => pattern != "/healthz")
    (statuses, _) = tasks.all(
      () => tasks.map_index(routes.size, at => {
        (method, pattern) = routes[at]
        eve.call(method, fill_in_path(pattern, ["1"])[0], `{}`).status()
      }),
      () => {
        wait(1s)
        end_first_token(how)
      },
    )

    expect not routes.is_empty() and statuses == List.filled(routes.size, 401)
  })
}

// ## During a change

test "once a token's end has been answered, nothing more is saved under it" {
  set_time_limit(5m)
  how = each(Ending.all)
  (path, body) = each(
    ("/changes", change_of([("bank", bank())])),
    ("/accounts", json.object().text("name", "mallory").text("role", "admin").finish()),
  )
  with_server(() => {
    eve = hire("eve", :admin)
    (reply, at_end) = simulate(
      only: [:slow],
      () => tasks.all(
        () => eve.post(path, body),
        () => {
          end_first_token(how)
          saved_names()
        },
      ),
    )

    expect saved_names() == at_end
    if at_end.has("bank") or at_end.has("mallory") {
      expect reply.status() is 201 | 204
    } else {
      expect reply.status() is 401 | 503  // A transaction that's held up for long is rolled back.
    }
  })
}

fn saved_names() -> List<Text> {
  test_db.rows("select name from operation union select name from account order by 1")
    .filter_map(found => found[0])
}

test "of two admins who remove each other at once, one stays" {
  with_server(() => {
    admins = [hire("ada", :admin), hire("bola", :admin)]
    statuses = simulate(only: [], () => {
      tasks.map_index(2, i => admins[i].delete("/accounts/{2 - i}").status())
    })

    expect statuses.sorted() == [204, 401]
    expect saved_names() == [if statuses[0] == 204 { "ada" } else { "bola" }]
  })
}

// ## During a read

// An account's reports take their turns in order, so on a slow database this one waits for seconds.
fn behind_other_reports(client: TestClient, path: Str) -> Reply {
  (_, reply) = tasks.all(
    () => tasks.map_index(30, _ => client.get("/limits")),
    () => {
      wait(2s)
      client.get(path)
    },
  )

  reply
}

test "a report whose token ends while it waits its turn gets 401" {
  set_time_limit(5m)
  how = each(Ending.all)
  path = each("/estimates/app", "/findings/lost-keys", "/limits")
  with_transfers(() => {
    (eve, remi) = (hire("eve", :reviewer), hire("remi", :reviewer))
    declare([("ussd", service([[call("nip", 1, :drop)]]))])
    set_limits("nip", nip_limits)
    set_peer("sql", :slow(100ms))
    (ended, current, _) = tasks.all(
      () => behind_other_reports(eve, path),
      () => behind_other_reports(remi, path),
      () => {
        wait(3s)
        end_first_token(how)
        expect rename(admin(), "nip", "secret.bank").status() == 204
      },
    )

    expect current.status() == 200 and current.contains("secret.bank")
    expect not ended.contains("secret.bank")
    expect ended.status() == 401
  })
}

test "a report whose turn never comes gets 401 if its token has ended, and otherwise 503" {
  set_time_limit(5m)
  with_server(() => {
    clients = [hire("eve", :reviewer), hire("remi", :reviewer)]
    set_peer("sql", :slow(50ms))
    (statuses, _) = tasks.all(
      () => tasks.map(clients, client => tasks.map_index(40, _ => client.get("/limits").status())),
      () => {
        wait(2s)  // By now they've all been admitted.
        set_peer("sql", :slow(300ms))
        wait(20s)
        end_first_token(:removed)
      },
    )

    expect Set.of(statuses[0]) == Set.of([200, 401]) and Set.of(statuses[1]) == Set.of([200, 503])
  })
}

// This finds the routes for itself, so it covers any that's added later.
test "no read shows a token what was saved after its end, at whichever statement it's held up" {
  set_time_limit(5m)
  how = each(Ending.all)
  statement = each(0..12)
  with_server(() => {
    eve = hire("eve", :admin)
    declare([("pay", service())])
    paths = served_routes()
      .filter(((method, _)) => method == "GET")
      .map(((_, pattern)) => fill_in_path(pattern, ["pay"])[0])

    set_peer("sql", :slow(100ms))
    (replies, _) = tasks.all(
      () => tasks.map(paths, path => eve.get(path)),
      () => {
        wait(100ms * statement + 50ms)
        set_peer("sql", :slow(2s), optional: true)
        wait(100ms)
        set_peer("sql", :ok)
        end_first_token(how)
        save_secret_for_every_read()
      },
    )

    for at, reply in replies {
      expect reply.status() is 200 | 401 | 404 and not reply.contains("secret")
      expect paths[at] == "/healthz" or admin().get(paths[at]).contains("secret")
    }
  })
}

fn save_secret_for_every_read() {
  declare([("pay", service([[call("secret", 1, :drop)]])), ("secret", service([[call("pay")]]))])
  for name in ["pay", "secret"] { set_limits(name, nip_limits) }
  _ = hire("secret", :reviewer)
}
