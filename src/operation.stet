// What an engineer declares about one operation.
import json { Json }
import sql { Row }

const name_characters = ascii_set("abcdefghijklmnopqrstuvwxyz0123456789._-")

// With no capitals, two spellings can't stand for one operation.
fn is_name(text: Str) -> Bool {
  1 <= text.size <= 80 and text[0] != '.' and text.bytes.all(byte => name_characters.has(byte))
}

pub type Name = Text
  where is_name(it),
    "must be 1 to 80 of a-z, 0-9, dot, hyphen and underscore, and not begin with a dot"

// A `where` can't take its message from a constant, so a test checks that these two agree.
pub const name_rule: Literal =
  "must be 1 to 80 of a-z, 0-9, dot, hyphen and underscore, and not begin with a dot"

const thirty_days_ms = 30 * 24 * 60 * 60 * 1000

pub type Milliseconds = Int where 0 <= it <= thirty_days_ms
pub type Timeout = Int where 1 <= it <= thirty_days_ms

// This counts the first try, so three retries are four attempts.
pub type Attempts = Int where 1 <= it <= 1000

// Which duplicate key a call sends.
pub type KeyUse =
  | forward  // The one that the caller was given, if it was given one.
  | new  // One that the caller makes each time it runs, and keeps for all of the call's attempts.
  | drop  // None, or a different one on each attempt.

pub KeyUse is Json
pub KeyUse is Row

// Only the backoff has a default, since a guess at any other field could hide a double charge.
pub data Call is Json {
  to: Name,
  timeout_ms: Timeout,  // for each attempt
  attempts: Attempts,
  backoff_ms: Milliseconds = 0,  // the longest pause between two attempts
  key: KeyUse,
}

// Calls that are made in parallel.
pub type Step = List<Call> where not it.is_empty(), "must have at least one call"

// No field has a default, since a declaration replaces the last one whole.
pub data Operation is Json {
  moves_money: Bool,
  work_ms: Milliseconds,  // its own time, apart from its calls
  steps: List<Step>,      // Each begins when the one before it has ended.
}
