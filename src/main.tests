// Starting the server. What it does once it's up is tested in src/scenes.
import keys { FakeKeys }
import server/scenarios { run_command }

with scenarios

fn expect_no_start(reason: Str) {
  scenarios.run(main, autostart: false, () => {
    ended = run_command("")
    expect ended.exit_code == 2 and ended.stderr.contains(reason)
  })
}

test "the server doesn't start with no ADMIN_TOKEN" with Keys, KeyChecks = FakeKeys.new() {
  expect_no_start("ADMIN_TOKEN: it isn't set")
}

test "the server doesn't start with an ADMIN_TOKEN of 15 bytes"
    with Keys, KeyChecks = FakeKeys.with_keys([("ADMIN_TOKEN", "fifteen bytes..".bytes)]) {
  expect_no_start("ADMIN_TOKEN: it's under 16 bytes, so it could be guessed")
}
