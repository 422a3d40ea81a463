// Plays random days on the server and on the model, and compares their replies.
import server/scenarios
import ../model { Studio }
import ../protocol
import ../workday { Event }

with scenarios

const workdays = 20

// The model gives only a refusal's code.
fn without_message(reply: Str) -> Text {
  if reply.starts_with("ERR ") { reply.words().list()[..2].join(" ") } else { reply }
}

// Returns each of a day's requests, with the model's reply.
fn play_in_model(day: [Event]) -> List<(Text, Text)> {
  var studio = Studio(), exchanges = List<(Text, Text)>()
  for event in day {
    match event {
      :request(connection, line) => exchanges.push((line, studio.answer(connection, line)))
      :power_loss => studio.restart()
    }
  }

  exchanges
}

test "the server agrees with a plain model" {
  set_time_limit(120s)
  day = workday.events(each(0..workdays), has_sharing: each(false, true))
  replies = workday.play(day)
  for i, (request, expected) in play_in_model(day) {
    expect (i, request, without_message(replies[i])) == (i, request, expected)
  }
}

test "that comparison has every command accepted, and meets each refusal and kind of outdated shot" {
  set_time_limit(120s)
  var accepted = Set<Text>.of(["HELP", "QUIT"]), replies = ""
  for seed in 0..workdays {
    for (request, reply) in play_in_model(workday.events(seed, has_sharing: false)) {
      if not reply.starts_with("ERR") { accepted.add(request.cut(' ').0) }
      replies.add("{reply}\n")
    }
  }

  expect protocol.Verb.all.filter(verb => not accepted.has(verb.name.upper_ascii())) == []
  for ending in [
    "resumed", "new", "earlier", "open", "finished", "removed", "outdated aoi", "outdated ren aoi",
    "differs",
  ] {
    expect (ending, replies.count(" {ending}\n") >= 3) == (ending, true)
  }

  for code in "unknown usage denied missing select stage mode stale conflict".words() {
    expect (code, replies.count("ERR {code}\n") >= 3) == (code, true)
  }
}

test "its days with sharing meet each kind of reply that sharing adds" {
  set_time_limit(120s)
  var replies = ""
  for seed in 0..workdays {
    for (_, reply) in play_in_model(workday.events(seed, has_sharing: true)) {
      replies.add("{reply}\n")
    }
  }

  for sign in [
    "ERR shared\n",
    "OK exception\n",
    " except ",
    " needs ",
    " new yukata\n",
    " earlier uniform\n",
    " new *\n",
    "approved (old)/",
    "trial */",
    "\n* dusk #",
    "\nuniform dusk #",
    " loses ",
    "OK exception differs\n",
  ] {
    expect (sign, replies.count(sign) >= 3) == (sign, true)
  }
}
