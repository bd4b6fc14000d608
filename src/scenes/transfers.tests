// The catalog that most scenes begin with, in which `app` and `ussd` reach `nip` through two
// layers.
import ../operation { Attempts, KeyUse, Name, Operation, Timeout }
import ../samples { bank, call, service }
import ./helpers { declare, everything_stored, hire, set_limits, with_server }

pub fn with_transfers(scene: fn()) {
  with_server(() => {
    declare([
      ("app", app()),
      ("ussd", ussd()),
      ("api", api()),
      ("switch", switch()),
      ("nip", bank(800)),
    ])

    scene()
  })
}

pub fn app(attempts: Attempts = 3) -> Operation { service([[call("api", attempts, :new, 30_000)]]) }

pub fn ussd(callee: Name = "api", timeout_ms: Timeout = 15_000) -> Operation {
  service([[call(callee, 1, :new, timeout_ms)]])
}

pub fn api(attempts: Attempts = 3) -> Operation {
  service([[call("switch", attempts, :forward, 5000)]])
}

pub fn switch(
  attempts: Attempts = 3,
  key: KeyUse = :forward,
  timeout_ms: Timeout = 1000,
) -> Operation {
  service([[call("nip", attempts, key, timeout_ms)]])
}

pub const nip_limits: Str = `{"max_runs":27}`

pub const ussd_limits: Str = `{"max_wait_ms":15000,"max_busy_ms":20000}`

// With "1" in its path and its `good_body`, any route would succeed in this scene.
pub fn changes_nothing(scene: fn()) {
  with_transfers(() => {
    _ = hire("ada", :engineer)
    declare([("1", service())])
    set_limits("1", nip_limits)
    before = everything_stored()
    scene()
    expect everything_stored() == before
  })
}

pub table good_body(method: Str, pattern: Str) -> Str {
  "PUT"  | "/operations/:name"        => `{"moves_money":false,"work_ms":7,"steps":[]}`
  "PUT"  | "/limits/:name"            => `{"max_runs":7}`
  "POST" | "/operations/:name/rename" => `{"to":"other"}`
  "POST" | "/changes"                 => `{"remove":["ussd"]}`
  "POST" | "/accounts"                => `{"name":"bola","role":"admin"}`
  _      | _                          => ""
}
