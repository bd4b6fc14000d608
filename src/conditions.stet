// An operation's ETag, and the If-Match and If-None-Match of a change to it (RFC 9110, 13.1).
// The library's `check_preconditions` isn't used, since it also refuses some changes that HTTP
// allows, such as one with a long list of tags or an If-Unmodified-Since.
import codec
import json
import sha256
import server/http
import ./catalog { Catalog }
import ./operation { Name, Operation }

// A tag depends on the declaration alone, so nothing is stored for it and every copy agrees.
fn tag_of(declared: Operation) -> Text { codec.hex(sha256.sha256(json.encode(declared))) }

pub fn etag(declared: Operation) -> Text { "\"{tag_of(declared)}\"" }

data Tag { text: Text, is_weak: Bool }
type Tags = star | listed(List<Tag>) | unreadable

const separators = ascii_set(", \t")

// A tag may have a comma in it, so the list can't just be split.
fn read_tags(header: Str) -> Tags {
  if header == "*" { return :star }

  var tags = List<Tag>(), rest = header.trim_chars(separators)
  while not rest.is_empty() {
    opened = rest.trim_prefix("W/").strip_prefix("\"") else return :unreadable
    (text, some(after)) = opened.cut('"') else return :unreadable
    tags.push(Tag { text, is_weak: rest.starts_with("W/") })
    rest = after.trim_chars(separators)
  }

  :listed(tags)
}

pub type Condition { operation: Name?, if_match: Tags?, if_none_match: Tags? }
pub data ConditionFailed {}

// This one is about no operation, and always holds.
pub fn Condition.empty() -> Condition {
  Condition { operation: none, if_match: none, if_none_match: none }
}

pub fn Condition.of(request: http.Request, operation: Name) -> Condition {
  Condition {
    operation,
    if_match: request.header_bytes("if-match").map(sent => read_tags(sent.utf8_lossy())),
    if_none_match: request.header_bytes("if-none-match").map(sent => read_tags(sent.utf8_lossy())),
  }
}

pub fn Condition.holds(self, catalog: Catalog) -> Bool {
  name = @operation else return true
  current = catalog.operations.get(name).map(declared => tag_of(declared))
  matches = match @if_match {
    none => true
    some(:star) => current is not none
    some(:listed(tags)) => tags.any(tag => tag.text == current and not tag.is_weak)
    some(:unreadable) => false
  }

  matches and match @if_none_match {
    none => true
    some(:star) => current is none
    some(:listed(tags)) => not tags.any(tag => tag.text == current)
    some(:unreadable) => false
  }
}
