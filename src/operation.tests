fn with_call(fields: Str) -> Text {
  `{"moves_money":false,"work_ms":5,"steps":[[{` + fields + "}]]}"
}

test "a call's backoff may be left out" {
  read = json.decode<Operation>(with_call(`"to":"bank","timeout_ms":9,"attempts":2,"key":"new"`))
  expect read.steps == [[Call { to: "bank", timeout_ms: 9, attempts: 2, key: :new }]]
}

test "a declaration that's incomplete or out of range isn't read" {
  text = each(
    `{"work_ms":5,"steps":[]}`,
    `{"moves_money":true,"steps":[]}`,
    `{"moves_money":true,"work_ms":5}`,
    `{"moves_money":true,"work_ms":-1,"steps":[]}`,
    `{"moves_money":true,"work_ms":5,"steps":[[]]}`,
    with_call(`"to":"bank","timeout_ms":9,"attempts":2`),
    with_call(`"to":"bank","timeout_ms":9,"key":"new"`),
    with_call(`"to":"bank","timeout_ms":0,"attempts":2,"key":"new"`),
    with_call(`"to":"bank","timeout_ms":9,"attempts":0,"key":"new"`),
    with_call(`"to":"bank","timeout_ms":9,"attempts":1001,"key":"new"`),
    with_call(`"to":"Bank","timeout_ms":9,"attempts":2,"key":"new"`),
  )

  expect json.try_decode<Operation>(text) is none
}

expect is_name("nip.transfer_v2-live") and is_name("a".repeat(80))
expect not ["", "..", "a/b", "a b", "a".repeat(81)].any(text => is_name(text))
