// ETags, If-Match and If-None-Match.
import keys
import server/scenarios
import ../operation { Operation }
import ../samples { bank, service }
import ./helpers {
  admin, answer, at_once, condition_failed, declare, if_match, if_none_match, is_stored,
  just_one_saved, put, rename, restart, set_limits, stored_rows, with_server,
}
import ./transfers { nip_limits, switch, ussd, ussd_limits, with_transfers }

with scenarios
with Keys, keys.KeyChecks = helpers.test_keys()

fn tag_of(name: Str) -> Text { admin().get("/operations/{name}").header("etag") }

test "an edit whose condition fails doesn't unmark money" {
  with_server(() => {
    declare([("fee", bank(5))])
    for client in [if_match(`"stale"`), if_none_match("*")] {
      expect answer(put(client, "fee", service(work_ms: 9))) == condition_failed
    }

    expect is_stored([("fee", bank(5))])
  })
}

// Clients may hold these across a new release.
test "a tag depends on the declaration alone, and not on the build or how it was written" {
  with_transfers(() => {
    switch_tag = `"12fbd21ede6791d2d31ae43658b6552292e6cea568363c7c2cfc363df438bb3c"`
    expect tag_of("nip") == `"b39c34e466f844d27f4fb6577e9eb9c34ca3232261de5622414d61aeb983c5b8"`
    expect tag_of("switch") == switch_tag

    reversed = `{"steps":[[{"key":"forward","attempts":3,"timeout_ms":1000,"to":"nip"}]],"work_ms":0,"moves_money":false}`
    expect if_match(switch_tag).put("/operations/switch", reversed).status() == 204
    expect tag_of("switch") == switch_tag
  })
}

test "an old tag is refused, and the current one lasts until its operation changes" {
  with_transfers(() => {
    declare([("fee", service(work_ms: 5))])
    stale = if_match(tag_of("fee"))
    declare([("fee", bank(5))])
    expect answer(put(stale, "fee", service(work_ms: 9))) == condition_failed
    expect answer(stale.delete("/operations/fee")) == condition_failed
    expect answer(rename(stale, "fee", "levy")) == condition_failed
    expect is_stored([("fee", bank(5))])

    fresh = if_match(tag_of("fee"))
    declare([("ussd", Operation { ..ussd(), work_ms: 1 })])
    restart()
    for _ in 0..2 {
      expect put(fresh.with_header("idempotency-key", "k"), "fee", bank(9)).status() == 204
    }

    expect answer(put(fresh, "fee", bank(9))) == condition_failed
  })
}

test "a rename changes its callers' tags, and a condition can tell whether a name is declared" {
  with_transfers(() => {
    stale = if_match(tag_of("switch"))
    expect rename(if_match(tag_of("nip")), "nip", "bank").status() == 204
    expect answer(put(stale, "switch", switch())) == condition_failed
    expect answer(put(admin(), "switch", switch())) == "409 undeclared_callee"

    expect answer(put(if_match("*"), "nip", bank())) == condition_failed
    expect if_match("*").delete("/operations/nip").status() == 404
    expect answer(put(if_none_match("*"), "bank", bank())) == condition_failed
    expect put(if_none_match("*"), "nip", bank()).status() == 204
    expect if_match("*").delete("/operations/nip").status() == 204
  })
}

test "a failed condition comes after each 400 and 404, and before each 409" {
  with_transfers(() => {
    set_limits("nip", nip_limits)
    set_limits("ussd", ussd_limits)
    (stale, before) = (if_match(`"stale"`), stored_rows())
    expect stale.put("/operations/nip", `{}`).status() == 400
    expect put(stale, "NIP", bank()).status() == 400 and rename(stale, "nip", "NIP").status() == 400
    for name in ["nobody", "NIP"] {
      expect stale.delete("/operations/{name}").status() == 404
      expect rename(stale, name, "api").status() == 404
    }

    expect answer(put(stale, "switch", switch(3, :drop))) == condition_failed
    expect answer(put(stale, "switch", switch(4))) == condition_failed
    expect answer(stale.delete("/operations/nip")) == condition_failed
    expect answer(stale.delete("/operations/ussd")) == condition_failed
    expect answer(rename(stale, "nip", "api")) == condition_failed
    expect answer(rename(if_match("*"), "nip", "api")) == "409 name_taken"
    expect stored_rows() == before
  })
}

test "conditions are read as HTTP defines them, and one that can't be read fails" {
  with_server(() => {
    declare([("fee", bank())])
    tag = tag_of("fee")
    for client in [
      if_match("{`"other", `.repeat(3000)}{tag}"),
      if_match(tag).with_header("if-none-match", `"a,*,b"`),
      if_match(tag).with_header("if-unmodified-since", "never"),
      if_none_match(" "),
    ] {
      expect put(client, "fee", bank()).status() == 204
    }

    for client in [
      if_match("W/{tag}"),
      if_match(tag.trim_chars("\"")),
      if_match(tag).with_header("if-none-match", "*"),
      if_none_match("\"other\", W/{tag}"),
      if_none_match("other"),
    ] {
      expect answer(put(client, "fee", bank())) == condition_failed
      expect client.get("/operations/fee").status() == 200
    }
  })
}

test "of two edits at once with the same tag, just one is saved" {
  with_transfers(() => {
    client = if_match(tag_of("switch"))
    edits = [1, 2].map(work_ms => Operation { ..switch(), work_ms })
    replies = at_once(i => put(client, "switch", edits[i]))
    saved = just_one_saved(replies, other_gets: condition_failed)
    expect is_stored([("switch", edits[saved])])
  })
}
