// What the scenes share. A scene runs the real server beside an empty database, on a simulated
// network and clock. Each other file in this folder has one subject's scenes.
import json
import keys { FakeKeys }
import sql { Sql }
import tasks
import server/db { Schema }
import server/scenarios { Reply, TestClient, as_user, kill, set_peer, start }
import server/test_db
import ../access { Role }
import ../catalog { Change }
import ../database
import ../main
import ../operation { Name, Operation }

// ## The server

const admin_token: Str = "the admin's token for tests"

// The test database accepts any client, so its password is empty.
pub fn test_keys() -> FakeKeys {
  FakeKeys.with_keys([("DATABASE_URL", "".bytes), ("ADMIN_TOKEN", admin_token.bytes)])
}

pub fn with_server(scene: fn()) { with_stored([], scene) }

// The database begins with these rows, which needn't be ones that the server would save.
pub fn with_stored(inserts: [Sql], scene: fn()) {
  test_db.run(main.main, database.Migrations.steps, inserts: inserts, scene)
}

pub fn restart() {
  kill()
  start([])
}

// ## Clients

pub fn with_token(name: Str, token: Str) -> TestClient {
  as_user(name).with_header("authorization", "Bearer {token}")
}

pub fn admin() -> TestClient { with_token("admin", admin_token) }

pub fn hire(name: Str, role: Role) -> TestClient {
  id = add_account(name, role.name).int_at("id")
  with_token(name, admin().post("/accounts/{id}/token", "").text_at("token"))
}

pub fn if_match(tags: Str) -> TestClient { admin().with_header("if-match", tags) }

pub fn if_none_match(tags: Str) -> TestClient { admin().with_header("if-none-match", tags) }

// ## Requests

pub fn add_account(name: Str, role: Str) -> Reply {
  admin().post("/accounts", json.object().text("name", name).text("role", role).finish())
}

pub fn put(client: TestClient, name: Str, declared: Operation) -> Reply {
  client.put("/operations/{name}", json.encode(declared))
}

pub fn change_of(operations: [(Name, Operation)], remove: [Name] = []) -> Text {
  json.encode(Change { put: Map.of_pairs(operations), remove: copy remove })
}

pub fn declare(operations: [(Name, Operation)]) {
  expect admin().post("/changes", change_of(operations)).status() == 204
}

pub fn rename(client: TestClient, name: Str, to: Str) -> Reply {
  client.post("/operations/{name}/rename", json.object().text("to", to).finish())
}

pub fn set_limits(name: Str, body: Str) {
  expect admin().put("/limits/{name}", body).status() == 204
}

// ## Replies

// A reply's status, and then its `code` if it has one, as in "409 has_limits".
pub fn answer(reply: Reply) -> Text {
  code = if reply.body.is_empty() { none } else { json.parse(reply.body).at("code").opt_text() }
  if code is some(given) { "{reply.status()} {given}" } else { "{reply.status()}" }
}

pub fn refused_field(reply: Reply) -> Text {
  expect reply.status() == 400
  reply.text_at("field")
}

// Returns each broken limit's operation, kind, figure, figure before and circle.
pub fn over_limit(reply: Reply, total: Int) -> List<Text> {
  expect answer(reply) == "409 over_limit"
  expect reply.int_at("total") == total
  lines_of(reply, "broken", ["operation", "kind", "figure", "was", "circle"])
}

// Some fields of each item in a reply's list, as one line for each.
pub fn lines_of(reply: Reply, list: Str, fields: [Str]) -> List<Text> {
  List.filled_by(reply.int_at("{list}.size"), at => {
    fields.map(field => reply.json_at("{list}.{at}.{field}").replace("\"", "")).join(" ")
  })
}

pub const name_rule: Str =
  "must be 1 to 80 of a-z, 0-9, dot, hyphen and underscore, and not begin with a dot"

pub const condition_failed: Str = "412 precondition_failed"

// With no name at all, the path would be another one.
pub type Spelling = Text where not it.is_empty()

// ## What's stored

pub fn is_stored(operations: [(Name, Operation)]) -> Bool {
  operations.all(
    ((name, declared)) => admin().get("/operations/{name}").body == json.encode(declared)
  )
}

pub fn listed_names() -> List<Text> { lines_of(admin().get("/operations"), "items", ["name"]) }

pub fn listed_limits(query: Str = "") -> List<Text> {
  lines_of(admin().get("/limits{query}"), "items", [
    "operation", "kind", "allowed", "figure", "over",
  ])
}

pub fn chain_of(name: Str) -> List<Text> {
  lines_of(admin().get("/estimates/{name}"), "chain", ["operation", "runs"])
}

pub fn stored_rows() -> List<List<Text?>> {
  test_db.rows("select * from operation order by 1")
    + test_db.rows("select * from operation_call order by 1, 2, 3")
    + stored_limits()
}

pub fn stored_limits() -> List<List<Text?>> {
  test_db.rows("select * from operation_limit order by 1, 2")
}

pub fn everything_stored() -> List<List<Text?>> {
  stored_rows() + test_db.rows("select id, name, role, token_hash::text from account order by 1")
}

// ## Races

// A slow database keeps two requests in step, so that with no lock both would read the same rows.
pub fn at_once(send: fn(Int) -> Reply) -> List<Reply> {
  if each(true, false) {
    set_peer("sql", :slow(100ms))
    _ = tasks.map_index(2, _ => admin().get("/operations"))  // so that each has a connection
  }

  simulate(only: [], () => tasks.map_index(2, i => send(i)))
}

// Sends two different requests at once, with each of them starting first in its turn.
pub fn in_either_order(first: fn() -> Reply, second: fn() -> Reply) -> (Reply, Reply) {
  place = each(0, 1)
  replies = at_once(i => if i == place { first() } else { second() })
  (replies[place], replies[1 - place])
}

// Returns which of the two it was.
pub fn just_one_saved(replies: [Reply], other_gets: Str) -> Int {
  saved = if replies[0].status() == 204 { 0 } else { 1 }
  expect answer(replies[saved]) == "204" and answer(replies[1 - saved]) == other_gets
  saved
}
