// Refuses the parts of a request that its route would otherwise ignore. Every caller in access.stet
// asks, so a new route takes none of them until it's listed here.
import error
import url
import server/http { Request }

pub fn refuse(request: Request) {
  (_, query) = request.target().cut('?')
  for sent in url.parse_query(query else "") {
    if request.may_write() or not is_paged_by(request.route(), sent.name) {
      fail not_taken(sent.name)
    }
  }

  if request.may_write() and not takes_conditions(request.route()) {
    for name in ["if-match", "if-none-match"] {
      if request.header_bytes(http.HeaderToRead.of(name)) is not none { fail not_taken(name) }
    }
  }
}

table is_paged_by(route: Str, parameter: Str) -> Bool {
  "/accounts"           | "after" or "limit"  => true
  "/operations"         | "after" or "limit"  => true
  "/estimates"          | "offset" or "limit" => true
  "/findings/circles"   | "offset" or "limit" => true
  "/findings/lost-keys" | "offset" or "limit" => true
  "/findings/timeouts"  | "offset" or "limit" => true
  "/limits"             | "offset" or "limit" => true
  _                     | _                   => false
}

fn takes_conditions(route: Str) -> Bool {
  route is "/operations/:name" | "/operations/:name/rename"
}

fn not_taken(name: Str) -> error.Error {
  error.with_field(error.bad_request("isn't taken by this route"), name)
}
