import ./samples { camera_with }

fn online_station() -> Station {
  var station = Station(camera_with("north", [[0], [1], [2]]), Clock.monotonic())
  station.link = :online
  station
}

fn Station.fog(edit self, view: Size) {
  @note_failure(view, Trouble { fault: :unclear, at: Clock.monotonic() }, 5s)
}

test "a camera is available only while it answers and nobody holds it" {
  var station = online_station()
  expect station.is_available()
  station.custody.hold("Ann")
  expect not station.is_available()

  station.custody.release("Ann")
  station.link = each(:unknown, :lost("down"), :held_at_controls)
  expect not station.is_available()
}

test "one view that keeps failing doesn't condemn the camera" {
  var station = online_station()
  for _ in 0..5 { station.fog(0) }
  expect station.is_available()
}

test "two views that fail in a row do, until any view works" {
  var station = online_station()
  station.fog(0)
  station.fog(1)
  expect station.breakdown == :unclear and not station.is_available()

  station.note_success(1)
  expect station.is_available()
  expect station.views.map(view => view.trouble is none) == [false, true, true]
}
