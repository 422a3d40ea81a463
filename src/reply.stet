// The three forms of a reply. The first line always says how many more there are.
import ./rejection { Rejection }

pub fn ok(text: Str = "") -> Text {
  if text.is_empty() { "OK\n" } else { "OK {text}\n" }
}

pub fn list(rows: [Text], heading: Str = "") -> Text {
  var reply = if heading.is_empty() { "LIST {rows.size}\n" } else { "LIST {rows.size} {heading}\n" }
  for row in rows { reply.add("{row}\n") }
  reply
}

pub fn refusal(rejection: Rejection) -> Text { "ERR {rejection.code.name} {rejection.message}\n" }
