import ./samples { camera_with }
import ./station { Trouble }

// A camera that has caught up.
fn online_station(views: [List<Size>]) -> Station {
  var station = Station(camera_with("north", views), Clock.monotonic())
  station.link = :online
  for view in 0..views.size { station.note_visit(view, is_pressing: false) }
  station
}

fn choose(station: Station, now: MonotonicTime, urgencies: [i128]) -> Size? {
  choose_view(station, now, 30s, cell => urgencies[cell], _ => 5m)
}

test "the most urgent cell wins, and the view that does the most besides" {
  now = Clock.monotonic()
  expect choose(online_station([[0, 1, 2], [3]]), now, [8, 8, 8, 9]) == 1
  expect choose(online_station([[0], [0, 1], [0, 2]]), now, [9, 2, 1]) == 1
}

test "a camera that's held gets no view" {
  var station = online_station([[0]])
  station.custody.hold("Ann")
  expect choose(station, Clock.monotonic(), [9]) is none
}

test "a view that failed is left alone for a while, and then rechecked" {
  now = Clock.monotonic()
  var station = online_station([[0], [1]])
  station.note_failure(0, Trouble { fault: :unclear, at: now }, 5s)
  expect choose(station, now + 29s, [9, 1]) == 1
  expect choose(station, now + 30s, [1, 9]) == 0
}

test "slow rechecks give way to working views, if there are any" {
  now = Clock.monotonic()
  var station = online_station([[0], [1]])
  for _ in 0..2 {
    station.note_failure(0, Trouble { fault: :stuck, at: now }, 20s)
  }

  expect choose(station, now + 59s, [9, 1]) == 1
  expect choose(station, now + 60s, [9, 1]) == 0

  station.note_failure(1, Trouble { fault: :stuck, at: now + 1s }, 20s)
  expect choose(station, now + 29s, [1, 9]) is none
  expect choose(station, now + 31s, [1, 9]) == 0
}

test "while a camera catches up, a view that has just failed goes ahead only of those in less danger" {
  now = Clock.monotonic()
  var station = online_station([[0], [1]])
  station.note_absence()
  station.note_visit(0, is_pressing: false)
  station.note_failure(0, Trouble { fault: :unclear, at: now }, 5s)
  (failed_interval, expected) = each<(Interval, Size)>((1m, 0), (5m, 1), (30m, 1))
  intervals: [Interval; 2] = [failed_interval, 5m]
  expect choose_view(station, now + 29s, 30s, _ => due, cell => intervals[cell]) == 1
  expect choose_view(station, now + 30s, 30s, _ => due, cell => intervals[cell]) == expected
}

test "the turns that a recheck has waited count toward the first owed visit after an absence" {
  (waited, expected) = each((1, 0), (2, 1))
  var station = online_station([[0], [1]])
  for _ in 0..waited { station.note_visit(0, is_pressing: true) }

  // View 0 is pressing, and view 1 has been owed a visit for longer.
  station.note_discard(Set.of([1]), Clock.monotonic())
  station.note_absence()
  intervals: [Interval; 2] = [1m, 30m]
  expect choose_view(station, Clock.monotonic(), 30s, _ => due, cell => intervals[cell]) == expected
}

// A camera with four views that has jammed on its way to the second and the third.
fn jammed_station(resting_at: Int?, now: MonotonicTime) -> Station {
  var station = online_station([[0], [1], [2], [3]])
  station.mobility.note_position(resting_at)
  for view in [1, 2] {
    station.note_failure(view, Trouble { fault: :stuck, at: now }, 1m)
  }

  station
}

test "a jammed camera photographs the view that it faces before each try at another" {
  now = Clock.monotonic()
  var station = jammed_station(1, now)
  station.last_choice = each(none, 2)
  expect choose(station, now + 1m, [1, 9, 9, 9]) == 0

  station.last_choice = 0
  expect choose(station, now + 1m, [9, 1, 1, 1]) == 3

  station.note_failure(3, Trouble { fault: :stuck, at: now + 1s }, 20s)
  expect choose(station, now + 29s, [9, 1, 1, 1]) == 0
  expect choose(station, now + 30s, [9, 1, 1, 1]) == 1
}

test "a jammed camera's rechecks give way to the view that it faces, if it faces one" {
  now = Clock.monotonic()
  for (resting_at, expected) in [(some(1), 0), (none, 3)] {
    var station = jammed_station(resting_at, now)
    station.note_failure(0, Trouble { fault: :unclear, at: now - 1m }, 5s)
    station.note_failure(3, Trouble { fault: :stuck, at: now - 2m }, 20s)
    station.note_failure(1, Trouble { fault: :stuck, at: now }, 20s)
    station.last_choice = 0
    expect choose(station, now + 59s, [1, 1, 1, 1]) == expected
    expect choose(station, now + 60s, [1, 1, 1, 1]) == 3
  }
}

test "fog at the view that a jammed camera faces is rechecked as usual, ahead of the others" {
  now = Clock.monotonic()
  var station = jammed_station(1, now)
  station.note_failure(0, Trouble { fault: :unclear, at: now + 1s }, 5s)
  expect choose(station, now + 30s, [9, 1, 1, 1]) == 3
  expect choose(station, now + 31s, [1, 9, 9, 9]) == 0
}
