// Drawn series of changes go to both the server and the plain model in src/model.tests.
import json
import keys
import server/scenarios { TestClient }
import ../catalog { Change }
import ../limits { Limit }
import ../model { Drawn, DrawnCondition, DrawnLimit, Model }
import ../operation { Name, Operation }
import ../samples { Sketch, Small, bank, names, service }
import ./helpers { admin, answer, declare, hire, put, rename, restart, stored_limits, with_server }

with scenarios
with Keys, keys.KeyChecks = helpers.test_keys()

type Action =
  | put(Drawn, DrawnCondition?)
  | delete(Small, DrawnCondition?)
  | change(puts: [Drawn?; 3], removes: [Small?; 2])
  | replace_all(Sketch)
  // With no `to`, it's to a name that's free, if any is.
  | rename(Small, to: Small?, DrawnCondition?, by_admin: Bool)
  | restart
  | limit(DrawnLimit, with_other_kinds: Bool)
  | remove_limits(Small)

type Actions = List<Action> where it.size <= 12

test "the server agrees with a plain model through any series of changes" (actions: Actions) {
  set_time_limit(5m)
  follow_model(actions)
}

type FewActions = List<Action> where it.size <= 5

// Drawn limits alone are seldom on the operation that's then renamed or removed.
test "no series of changes lets an engineer take a limit off a name" (actions: FewActions) {
  set_time_limit(5m)
  capping = List.filled_by(
    5,
    name => Action.limit(
      DrawnLimit { name, kind: :max_runs, allowed: 40 },
      with_other_kinds: false,
    ),
  )
  follow_model(capping + actions)
}

fn follow_model(actions: [Action]) {
  with_server(() => {
    (ada, remi) = (hire("ada", :engineer), hire("remi", :reviewer))

    // Most names are declared from the start, so that most drawn calls have a callee.
    first: List<(Name, Operation)> =
      names[1..].map(name => (name, if name == "ab" { bank(7) } else { service() }))
    declare(first)
    var model = Model { operations: Map.of_pairs(first) }

    compare(remi, edit model)
    for action in actions {
      before = stored_limits()
      perform(ada, action, edit model)
      is_admins = action is :limit(_, _) | :remove_limits(_) | :rename(_, _, _, true)
      expect is_admins or stored_limits() == before
      compare(remi, edit model)
    }
  })
}

fn compare(reviewer: TestClient, edit model: Model) {
  for path, body in model.bodies() {
    reply = reviewer.get(path)
    expect reply.body == body
    if path.strip_prefix("/operations/") is some(name) {
      model.remember_tag(Name(name), reply.header("etag"))
    }
  }

  expect reviewer.get("/operations").int_at("items.size") == model.operations.size
}

fn perform(engineer: TestClient, action: Action, edit model: Model) {
  match action {
    :put(drawn, condition) => {
      (name, declared) = drawn.entry()
      (client, is_met) = with_condition(engineer, condition, name, model)
      change = Change { put: Map.of_pairs([(name, declared)]) }
      expect answer(put(client, name, declared)) == model.change(change, is_met)
    }
    :delete(at, condition) => {
      (client, is_met) = with_condition(engineer, condition, names[at], model)
      change = Change { remove: [names[at]] }
      expect answer(client.delete("/operations/{names[at]}")) == model.change(change, is_met)
    }
    :change(puts, removes) => post(engineer, edit model, Change {
      put: Map.of_pairs(puts.filter_map(drawn => drawn?.entry())),
      remove: removes.filter_map(at => names[try at]),
    })
    :replace_all(sketch) => post(engineer, edit model, Change { put: sketch.catalog().operations })
    :rename(at, drawn, condition, by_admin) => {
      to = names[drawn else (names.find_where(name => not model.operations.has(name)) else at)]
      sender = if by_admin { admin() } else { engineer }
      (client, is_met) = with_condition(sender, condition, names[at], model)
      expect answer(rename(client, names[at], to)) == model.rename(names[at], to, is_met, by_admin)
    }
    :restart => restart()
    :limit(drawn, with_other_kinds) => {
      own = limits.Kind.all
        .filter(kind => with_other_kinds or kind == drawn.kind)
        .map(kind => Limit { ..drawn.limit(), kind })
      body = json.encode(Map.of(own, limit => (Text(limit.kind.name), limit.allowed)))
      name = names[drawn.name]
      expect admin().put("/limits/{name}", body).status() == model.set_limits(name, own)
    }
    :remove_limits(at) => {
      expect admin().delete("/limits/{names[at]}").status() == model.set_limits(names[at], [])
    }
  }
}

fn post(engineer: TestClient, edit model: Model, change: Change) {
  expect answer(engineer.post("/changes", json.encode(change)))
    == model.change(change, meets_condition: true)
}

// Returns a client that sends the condition, and whether the operation meets it.
fn with_condition(
  client: TestClient,
  drawn: DrawnCondition?,
  name: Name,
  model: Model,
) -> (TestClient, Bool) {
  condition = drawn else return (client, true)
  var sender = copy client
  for (header, sent) in [
    ("if-match", condition.if_match),
    ("if-none-match", condition.if_none_match),
  ] {
    if sent is some(tags) {
      // Without the space, the test client would leave out a header whose list is empty.
      sender = sender.with_header(header, " {model.header_for(tags, name)}")
    }
  }

  (sender, model.meets(condition, name))
}
