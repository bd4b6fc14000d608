data DrawnTag { text: Text, is_weak: Bool, gap: Int where 0 <= it <= 3 }

test "a list of tags reads back, however it's spaced" (drawn: List<DrawnTag>) {
  var header = "", tags = List<Tag>()
  for each in drawn {
    text = each.text.replace("\"", ",")  // No tag has a quote in it.
    if each.is_weak { header.add("W/") }
    header.add("\"{text}\"{[",", ", ", " ,\t", ",,"][each.gap]}")
    tags.push(Tag { text, is_weak: each.is_weak })
  }

  expect read_tags(header) == :listed(tags)
}

expect read_tags("*") == :star
expect read_tags(`"*"`) == :listed([Tag { text: "*", is_weak: false }])

test "anything else is unreadable" {
  expect read_tags(each("a", `"a`, `w/"a"`, `W/W/"a"`, `"a", b`, `"a", *`, "*, *", "W/*"))
    == :unreadable
}
