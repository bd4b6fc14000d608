// Every route, and what it accepts. A handler's first parameter says who may call it, and the
// others say what it reads. Each route also needs a row in `extras_of`, below.
import error
import url
import server/http { Request }
import server/verbs { Verbs }
import ./access { Bearer }
import ./accounts
import ./declarations
import ./limit_handlers
import ./limits
import ./reports

pub fn add_all(edit router: http.Router<Bearer>) {
  // Only the health check can be called without a token.
  claim before http.Router.adds(_, route, _) {
    route.entry is :credential | :maybe_staff | :staff or route.text == "GET /healthz"
  }

  // No route is added without saying which extras it takes.
  claim before http.Router.adds(_, route, _) {
    extras_of(route.text) is not none or route.text == "GET /healthz"
  }

  router.query("GET /accounts", accounts.list_accounts)
  router.change("POST /accounts", accounts.add_account)
  router.change("DELETE /accounts/:id", accounts.remove_account)

  // A token is never stored, so a retry can't be sent the same one. It gets a new one.
  router.change("POST /accounts/:id/token", accounts.replace_token, key: :ignored)

  router.query("GET /operations", declarations.list_operations)
  router.query("GET /operations/:name", declarations.show_operation)

  // A body can hold the largest catalog. The fullest takes about 0.1 s to read.
  router.with(http.Options { max_body: 8 << 20, cpu: limits.measuring_time }, group => {
    group.change("PUT /operations/:name", declarations.put_operation)
    group.change("DELETE /operations/:name", declarations.remove_operation)
    group.change("POST /operations/:name/rename", declarations.rename_operation)
    group.change("POST /changes", declarations.post_change)
  })

  router.read("GET /estimates", reports.list_estimates)
  router.read("GET /estimates/:name", reports.show_chain)
  router.read("GET /findings/circles", reports.list_circles)
  router.read("GET /findings/timeouts", reports.list_timeouts)
  router.read("GET /findings/lost-keys", reports.list_lost_keys)

  router.change("PUT /limits/:name", limit_handlers.put_limits)
  router.change("DELETE /limits/:name", limit_handlers.remove_limits)

  // These can take a second, and a busy server wouldn't let them go past the usual limit.
  router.with(http.Options { cpu: limits.measuring_time }, group => {
    group.read("GET /limits", limit_handlers.list_limits)
    group.read("GET /limits/:name", limit_handlers.show_limits)
  })

  router.health("/healthz", () => true)
}

// ## What else a request may have

// The query parameters or conditions that a route takes. Any others get 400.
table Extras       | parameters: [Str] {
  nothing          | []
  paging_by_key    | ["after", "limit"]
  paging_by_offset | ["offset", "limit"]
  conditions       | []
}

// This repeats part of what the handlers' types say, and has to. The library ignores a parameter or
// a header that no input reads. Nor could an input refuse them, since a change that's repeated
// under its Idempotency-Key is answered before any input is read. scenes/extras.tests checks each
// row against what its route does.
table extras_of(route: Str) -> Extras? {
  "GET /accounts"                 => :paging_by_key
  "POST /accounts"                => :nothing
  "DELETE /accounts/:id"          => :nothing
  "POST /accounts/:id/token"      => :nothing
  "GET /operations"               => :paging_by_key
  "GET /operations/:name"         => :nothing
  "PUT /operations/:name"         => :conditions
  "DELETE /operations/:name"      => :conditions
  "POST /operations/:name/rename" => :conditions
  "POST /changes"                 => :nothing
  "GET /estimates"                => :paging_by_offset
  "GET /estimates/:name"          => :nothing
  "GET /findings/circles"         => :paging_by_offset
  "GET /findings/timeouts"        => :paging_by_offset
  "GET /findings/lost-keys"       => :paging_by_offset
  "PUT /limits/:name"             => :nothing
  "DELETE /limits/:name"          => :nothing
  "GET /limits"                   => :paging_by_offset
  "GET /limits/:name"             => :nothing
  else                            => none
}

// admission.stet calls this ahead of every handler. A read ignores conditions.
pub fn refuse_other_extras(request: Request) {
  method: Str = if request.method == "HEAD" { "GET" } else { request.method }
  taken = extras_of("{method} {request.route()}") else panic("every route has a row in extras_of")

  (_, query) = request.target().cut('?')
  for sent in url.parse_query(query else "") {
    if not taken.parameters.has(sent.name) { fail not_taken(sent.name) }
  }

  if request.may_write() and taken != :conditions {
    for name in ["if-match", "if-none-match"] {
      if request.header_bytes(http.HeaderToRead.of(name)) is not none { fail not_taken(name) }
    }
  }
}

fn not_taken(name: Str) -> error.Error {
  error.with_field(error.bad_request("isn't taken by this route"), name)
}
