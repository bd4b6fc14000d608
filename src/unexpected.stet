// Refuses the parts of a request that its route would otherwise ignore. Every caller in access.stet
// asks, so a new route takes none of them until it's listed here.
import error
import server/http { Request }

pub fn refuse(request: Request) {
  if request.may_write() and not takes_conditions(request.route()) {
    for name in ["if-match", "if-none-match"] {
      if request.header_bytes(http.HeaderToRead.of(name)) is not none { fail not_taken(name) }
    }
  }
}

fn takes_conditions(route: Str) -> Bool {
  route is "/operations/:name" | "/operations/:name/rename"
}

fn not_taken(name: Str) -> error.Error {
  error.with_field(error.bad_request("isn't taken by this route"), name)
}
