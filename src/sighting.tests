import ./samples { good_evidence }

fn confirm_after(change: fn(edit Evidence)) -> Sighting {
  var evidence = good_evidence(4, Clock.monotonic())
  change(edit evidence)
  confirm(evidence, Tuning {})
}

test "a fresh, clear picture from a confirmed position counts" {
  expect confirm_after(_ => {}).preset == 4
}

test "a camera that's elsewhere, is turning, or has been away isn't confirmed" {
  expect confirm_after(evidence => evidence.preset = 5) fails :unconfirmed
  expect confirm_after(evidence => evidence.before.resting = none) fails :unconfirmed
  expect confirm_after(evidence => evidence.after.resting = none) fails :unconfirmed

  back_again = Rest { preset: 4, since_ms: 2900 }
  expect confirm_after(evidence => evidence.after.resting = back_again) fails :unconfirmed
}

test "a picture from before the visit, before it settled or the future is stale" {
  expect confirm_after(evidence => evidence.before.clock_ms = 3000) fails :stale
  expect confirm_after(evidence => evidence.photo.taken_ms = 2999) fails :stale
  expect confirm_after(evidence => evidence.photo.taken_ms = 3001) fails :stale
}

test "a picture with too little detail or light is unclear" {
  expect confirm_after(evidence => evidence.photo.clarity = 24) fails :unclear
  expect confirm_after(evidence => evidence.photo.brightness = 14) fails :unclear
}
