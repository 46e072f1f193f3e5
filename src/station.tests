import ./samples { camera_with }

fn online_station() -> Station {
  var station = Station(camera_with("north", [[0], [1], [2]]), Clock.monotonic())
  station.link = :online
  station
}

fn Station.fog(edit self, view: Size) {
  @note_failure(view, Trouble { fault: :unclear, at: Clock.monotonic() }, 5s)
}

test "a camera is available only while it answers and nobody holds it" {
  var station = online_station()
  expect station.is_available()
  station.custody.hold("Ann")
  expect not station.is_available()

  station.custody.release("Ann")
  station.link = each(:unknown, :lost("down"), :held_at_controls)
  expect not station.is_available()
}

test "one view that keeps failing doesn't condemn the camera" {
  var station = online_station()
  for _ in 0..5 { station.fog(0) }
  expect station.is_available()
}

test "two views that fail in a row condemn the camera, until any view works" {
  var station = online_station()
  station.fog(0)
  station.fog(1)
  expect station.breakdown == :unclear and not station.is_available()

  station.note_success(1)
  expect station.is_available()
  expect station.views.map(view => view.trouble is none) == [false, true, true]
}

fn Station.stick(edit self, view: Size) {
  @mobility.note_move(@views[view].preset)
  @note_failure(view, Trouble { fault: :stuck, at: Clock.monotonic() }, 1m)
}

test "two stuck views jam a camera, whatever pictures it sends, until it completes a turn" {
  var station = online_station()
  station.mobility.note_position(1)
  for view in [1, 2] {
    expect station.is_available()
    station.stick(view)
    station.note_success(0)
  }

  // It strains and falls back to where it was.
  station.mobility.note_position(none)
  station.mobility.note_position(1)
  expect not station.is_available()

  station.mobility.note_position(3)
  expect station.is_available()
}

test "a turn between two stuck views shows that the camera isn't jammed" {
  var station = online_station()
  station.stick(1)
  station.mobility.note_move(1)
  station.mobility.note_position(1)
  station.stick(2)
  expect not station.mobility.is_jammed
}

test "one view can't jam a camera, even if it works in between" {
  var station = online_station()
  station.mobility.note_position(1)
  for _ in 0..3 {
    station.stick(0)
    station.note_success(0)
  }

  expect station.is_available()
}

fn Station.turn_to(edit self, preset: Int) {
  @mobility.note_move(preset)
  @mobility.note_position(preset)
}

test "views that were stuck before a turn jam a camera once all that it must turn to stick again" {
  var station = online_station()
  for view in 0..3 { station.stick(view) }
  station.turn_to(1)
  station.stick(1)
  station.turn_to(2)  // So that one no longer counts.
  station.turn_to(1)

  rests_at_a_preset = each(true, false)
  if not rests_at_a_preset { station.mobility.note_position(none) }
  for view in if rests_at_a_preset { [2, 2, 1] } else { [2, 1, 0] } {
    expect not station.mobility.is_jammed
    station.stick(view)
  }

  expect station.mobility.is_jammed
}

test "one stuck preset of two doesn't jam a camera" {
  var station = Station(camera_with("north", [[0], [1]]), Clock.monotonic())
  station.turn_to(1)
  for _ in 0..3 { station.stick(1) }
  expect not station.mobility.is_jammed
}
