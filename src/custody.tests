test "a hold stops moves until its dispatcher releases it" {
  now = Clock.monotonic()
  var custody = Custody(now)
  custody.hold("Ann")
  custody.hold("Ann")
  expect custody.hold("Bob") fails HeldByOther { holder: "Ann" }
  expect custody.release("Bob") fails HeldByOther { holder: "Ann" }
  expect not custody.permit_move(now)

  custody.release("Ann")
  expect custody.permit_move(now)
}

test "an answered move doesn't delay a handover" {
  start = Clock.monotonic()
  var custody = Custody(start)
  expect custody.permit_move(start + 60s)
  expect custody.quiet_at() == start + 71s

  custody.note_move_answered()
  expect custody.quiet_at() == start + 11s
}

test "a lost move delays it, even after a later one is answered" {
  start = Clock.monotonic()
  var custody = Custody(start)
  expect custody.permit_move(start + 60s)
  expect custody.permit_move(start + 62s)
  custody.note_move_answered()
  expect custody.quiet_at() == start + 71s
}
