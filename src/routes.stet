// Every route. A handler's first parameter says who may call it, and the others say what it reads.
import server/http
import server/verbs { Verbs }
import ./access { Bearer }
import ./accounts
import ./declarations
import ./limit_handlers
import ./limits
import ./reports

pub fn add_all(edit router: http.Router<Bearer>) {
  // Only the health check can be called without a token.
  claim before http.Router.adds(_, route, _) {
    route.entry is :credential | :maybe_staff | :staff or route.text == "GET /healthz"
  }

  router.query("GET /accounts", accounts.list_accounts)
  router.change("POST /accounts", accounts.add_account)
  router.change("DELETE /accounts/:id", accounts.remove_account)

  // A token is never stored, so a retry can't be sent the same one. It gets a new one.
  router.change("POST /accounts/:id/token", accounts.replace_token, key: :ignored)

  router.query("GET /operations", declarations.list_operations)
  router.query("GET /operations/:name", declarations.show_operation)

  // A body can hold the largest catalog. The fullest takes about 0.1 s to read.
  router.with(http.Options { max_body: 8 << 20, cpu: limits.measuring_time }, group => {
    group.change("PUT /operations/:name", declarations.put_operation)
    group.change("DELETE /operations/:name", declarations.remove_operation)
    group.change("POST /operations/:name/rename", declarations.rename_operation)
    group.change("POST /changes", declarations.post_change)
  })

  router.read("GET /estimates", reports.list_estimates)
  router.read("GET /estimates/:name", reports.show_chain)
  router.read("GET /findings/circles", reports.list_circles)
  router.read("GET /findings/timeouts", reports.list_timeouts)
  router.read("GET /findings/lost-keys", reports.list_lost_keys)

  router.change("PUT /limits/:name", limit_handlers.put_limits)
  router.change("DELETE /limits/:name", limit_handlers.remove_limits)

  // These can take a second, and a busy server wouldn't let them go past the usual limit.
  router.with(http.Options { cpu: limits.measuring_time }, group => {
    group.read("GET /limits", limit_handlers.list_limits)
    group.read("GET /limits/:name", limit_handlers.show_limits)
  })

  router.health("/healthz", () => true)
}
