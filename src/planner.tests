import ./samples { camera_with }
import ./station { Trouble }

fn online_station(views: [List<Size>]) -> Station {
  var station = Station(camera_with("north", views), Clock.monotonic())
  station.link = :online
  station
}

fn choose(station: Station, now: MonotonicTime, urgencies: [i128]) -> Size? {
  choose_view(station, now, 30s, cell => urgencies[cell])
}

test "the most urgent cell wins, and the view that does the most besides" {
  now = Clock.monotonic()
  expect choose(online_station([[0, 1, 2], [3]]), now, [8, 8, 8, 9]) == 1
  expect choose(online_station([[0], [0, 1], [0, 2]]), now, [9, 2, 1]) == 1
}

test "a camera that's held gets no view" {
  var station = online_station([[0]])
  station.custody.hold("Ann")
  expect choose(station, Clock.monotonic(), [9]) is none
}

test "a view that failed is left alone for a while, and then rechecked" {
  now = Clock.monotonic()
  var station = online_station([[0], [1]])
  station.note_failure(0, Trouble { fault: :unclear, at: now }, 5s)
  expect choose(station, now + 29s, [9, 1]) == 1
  expect choose(station, now + 30s, [1, 9]) == 0
}

test "slow rechecks give way to working views, if there are any" {
  now = Clock.monotonic()
  var station = online_station([[0], [1]])
  for _ in 0..2 {
    station.note_failure(0, Trouble { fault: :stuck, at: now }, 20s)
  }

  expect choose(station, now + 59s, [9, 1]) == 1
  expect choose(station, now + 60s, [9, 1]) == 0

  station.note_failure(1, Trouble { fault: :stuck, at: now + 1s }, 20s)
  expect choose(station, now + 29s, [1, 9]) is none
  expect choose(station, now + 31s, [1, 9]) == 0
}
