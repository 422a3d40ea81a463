// The three forms of a reply. The first line always says how many more there are.
import ./rejection { Rejection }

pub fn ok(text: Str = "") -> Text {
  if text.is_empty() { "OK\n" } else { "OK {text}\n" }
}

// Whether the reply has the count and the heading, and then each row on a line of its own.
pub spec fn is_list(reply: [u8], rows: [Text], heading: [u8]) -> Bool {
  after_count = if heading.is_empty() { heading } else { " ".bytes + heading }
  reply
    == "LIST {rows.size}".bytes + after_count + "\n".bytes + rows.flat_map(row => "{row}\n".bytes)
}

pub fn list(rows: [Text], heading: Str = "") -> Text {
  claim is_list(result, rows, heading)

  var reply = if heading.is_empty() { "LIST {rows.size}\n" } else { "LIST {rows.size} {heading}\n" }
  for row in rows { reply.add("{row}\n") }
  reply
}

pub fn refusal(rejection: Rejection) -> Text { "ERR {rejection.code.name} {rejection.message}\n" }
