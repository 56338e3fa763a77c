// Job 1 was sent to worker 5 at 100s.
fn after_sending() -> FollowUps {
  var follow_ups = FollowUps(Timing { first_inquiry: 10s, answer_time: 1s })
  expect follow_ups.start(100s, 1, 5) == 110s
  follow_ups
}

test "a job's age runs from when it was sent" {
  var follow_ups = after_sending()
  expect follow_ups.check(110s, 1) == Check { step: :ask(5), next: 111s }
  expect follow_ups.check(111s, 1) == Check { step: :doubt(5), next: 122s }
}

test "news from before an inquiry is no answer to it" {
  var follow_ups = after_sending()
  follow_ups.hear(1)
  expect follow_ups.check(110s, 1)?.step == :ask(5)
  expect follow_ups.check(111s, 1)?.step == :doubt(5)
}

test "after a restart, an inquiry that was under way is made again, answered or not" {
  var follow_ups = after_sending()
  _ = follow_ups.check(110s, 1)
  if each(false, true) { follow_ups.hear(1) }
  expect follow_ups.hasten_all(115s) == [1]
  expect follow_ups.check(115s, 1) == Check { step: :ask(5), next: 116s }
}
