// The library ignores a body that the handler doesn't read, so a write could do more than it was
// asked to. Each write that has no body of its own takes a NoBody.
import json
import server/http

pub type NoBody = http.Body where says_nothing(it.bytes)

data NoFields is json.Json {}

fn says_nothing(body: [u8]) -> Bool {
  if body.is_empty() { return true }
  _ = json.decode_strict<NoFields>(body) catch _ { return false }
  true
}
