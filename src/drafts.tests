import ./light

fn extra(number: Int) -> Look { Look { character: "extra{number}", costume: "coat" } }

test "with 10,000 drafts another is refused, until one of them ends" {
  set_time_limit(120s)
  var state = State {}
  for i in 0..10_000 { _ = enter(edit state, extra(i)) }
  expect enter(edit state, extra(10_000)) fails Rejection { code: :full, .. }

  resumed = enter(edit state, extra(0))
  discard(edit state, apply(edit state, resumed, :derive("dusk", light.neutral)))
  expect enter(edit state, extra(10_000)) succeeds
}
