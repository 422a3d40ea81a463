// Painters learn nothing of a draft from any reply.
import server/scenarios
import ../workday { Event }

with scenarios

fn is_painters(event: Event) -> Bool { event is not :request("designer" | "designer2", _) }

// That's all of a designer's requests but those that painters are meant to see the effects of.
fn is_drafting(event: Event) -> Bool {
  :request(_, line) = event else return false
  not "APPROVE RESERVE UNRESERVE PLAN UNPLAN REOPEN RETAKE OPEN FINISH".words().has(line.cut(' ').0)
}

fn painters_replies(day: [Event]) -> List<(Text, Text)> {
  replies = workday.play(day)
  var seen = List<(Text, Text)>()
  for i, event in day.filter(event => event is :request(_, _)) {
    if event is :request("painter", line) { seen.push((line, replies[i])) }
  }

  seen
}

// Unlike the model, this compares the refusals' messages too.
test "no reply tells a painter whether the designers are drafting" {
  set_time_limit(120s)
  (seed, has_sharing) = (each(0..5), each(false, true))
  (first_day, second_day) =
    (workday.events(seed, has_sharing), workday.events(seed + 100, has_sharing))
  alone = painters_replies(first_day + second_day.filter(is_painters))
  beside_drafts = painters_replies(
    first_day + second_day.filter(event => is_painters(event) or is_drafting(event))
  )
  for i, exchange in alone { expect beside_drafts[i] == exchange }
}
