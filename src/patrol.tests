import random
import ./danger { Danger }
import ./samples { camera_with, date_of, end_with_picture, patrol_of }

const visit_time = 5s

// Runs all the cameras side by side, and returns the visits that they made.
fn Patrol.sweep(edit self, edit now: MonotonicTime, rounds: Int) -> List<Visit> {
  var made = List<Visit>()
  for _ in 0..rounds {
    var visits = List<Visit>()
    for camera in 0..@stations.size {
      @excuse_brief_absence(camera, now)
      if @begin_visit(camera, now) is some(visit) { visits.push(visit) }
    }

    now += visit_time
    for visit in visits { end_with_picture(edit self, visit, now) }
    made.append(visits)
  }

  made
}

test "cells are revisited more often as the danger rises" {
  var now = Clock.monotonic()
  var patrol = patrol_of(Danger.all, [camera_with("north", [[0], [1], [2], [3], [4]])], now)
  visits = patrol.sweep(edit now, 500)
  counts = List.filled_by(5, view => visits.count(visit => visit.view == view))
  expect 1 < counts[0] < counts[1] < counts[2] < counts[3] < counts[4]
}

test "a cell is due until it's first seen, and counts for half while a camera turns to it" {
  now = Clock.monotonic()
  var patrol = patrol_of([:extreme], [camera_with("north", [[0]])], now)
  expect patrol.urgency(0, now + 30s) == 1_500_000

  visit = patrol.begin_visit(0, now + 30s) else panic("the camera is free")
  expect patrol.urgency(0, now + 30s) == 750_000

  end_with_picture(edit patrol, visit, now)
  expect patrol.urgency(0, now + 30s) == 500_000

  patrol.set_danger(:high, ["c0"])
  expect patrol.urgency(0, now + 30s) == 100_000
}

test "a cell that's half due counts in full once the camera that's turning to it is late" {
  var now = Clock.monotonic()
  var patrol = patrol_of([:extreme], [camera_with("north", [[0]])], now)
  _ = patrol.sweep(edit now, 1)
  _ = patrol.begin_visit(0, now + 40s)
  expect patrol.urgency(0, now + 45s) == 375_000 and patrol.urgency(0, now + 48s) == 800_000
}

type FewDangers = List<Danger> where 1 <= it.size <= 8

test "a camera that has the time lets no cell fall overdue" (dangers: FewDangers) {
  var now = Clock.monotonic()
  views = List<List<Size>>.filled_by(dangers.size, cell => [cell])
  var patrol = patrol_of(dangers, [camera_with("north", views)], now)
  for round in 0..400 + dangers.size {
    for cell, level in dangers {
      if patrol.last_seen.times[cell] is some(seen) {
        expect now + visit_time - seen <= patrol.tuning.revisit.at(level)
      } else {
        expect round < 4 * dangers.size
      }
    }

    _ = patrol.sweep(edit now, 1)
  }
}

test "two cameras don't turn to the same cell" {
  var now = Clock.monotonic()
  cameras = [camera_with("north", [[0], [1]]), camera_with("south", [[0], [1]])]
  var patrol = patrol_of([:high, :high], cameras, now)
  expect patrol.sweep(edit now, 1).map(visit => visit.view).sorted() == [0, 1]
}

test "a busy camera takes over a shared cell only while the other is lost" {
  var now = Clock.monotonic()
  cameras = [camera_with("north", [[0]]), camera_with("south", [[0], [1], [2]])]
  var patrol = patrol_of([:high, :high, :high], cameras, now)

  // After a start, it visits each of its views once.
  for (link, expected) in [(Link.online, 1), (:online, 0), (:lost("down"), 10), (:online, 0)] {
    patrol.set_link(0, link)
    visits = patrol.sweep(edit now, 30)
    expect visits.count(visit => visit.camera == 1 and visit.view == 0) == expected
  }
}

test "a short hold or outage doesn't put an extreme cell behind the rest of a backlog" {
  var now = Clock.monotonic()
  dangers = [Danger.extreme] + List.filled(40, Danger.low)
  views = List<List<Size>>.filled_by(dangers.size, cell => [cell])
  var patrol = patrol_of(dangers, [camera_with("north", views)], now)
  now += 2h
  _ = patrol.sweep(edit now, 3)
  if each(true, false) {
    patrol.hold("north", "Ann")
    patrol.release("north", "Ann")
  } else {
    patrol.set_link(0, :lost("down"))
    patrol.set_link(0, :online)
  }

  for _ in 0..100 {
    expect patrol.last_seen.times[0] is some(seen) and now + visit_time - seen <= 1m
    _ = patrol.sweep(edit now, 1)
  }
}

test "outages that keep interrupting a catch-up leave no view out, even one that they cut short" {
  (extremes, most_between) = (each(1, 8), each(3, 8, 20))
  var now = Clock.monotonic()
  dangers = List.filled(extremes, Danger.extreme) + List.filled(29, Danger.low)
  views = List<List<Size>>.filled_by(dangers.size, cell => [cell])
  var patrol = patrol_of(dangers, [camera_with("north", views)], now)
  var rng = random.new(1)
  start = now
  while now < start + 3h {
    _ = patrol.sweep(edit now, 1 + rng.below(most_between))
    visit = patrol.begin_visit(0, now) else panic("the camera is free")
    patrol.set_link(0, :lost("down"))
    patrol.end_visit(visit, :failed(:no_answer), now)
    now += visit_time
    patrol.set_link(0, :online)
  }

  expect patrol.last_seen.times.all(time => time is some(seen) and seen > start + 1h)
}

test "a camera is let off catching up only if it was keeping up, and is back within five seconds" {
  (rounds, extremes, away, is_excused) = each(
    (200, 1, 5s, true),
    (200, 1, 5001ms, false),
    (3, 1, 0s, false),     // It hasn't caught up since the start.
    (200, 14, 0s, false),  // It hasn't the time for so many.
  )
  var now = Clock.monotonic()
  dangers = List.filled(extremes, Danger.extreme) + List.filled(20, Danger.low)
  views = List<List<Size>>.filled_by(dangers.size, cell => [cell])
  var patrol = patrol_of(dangers, [camera_with("north", views)], now)
  _ = patrol.sweep(edit now, rounds)
  patrol.hold("north", "Ann")
  patrol.excuse_brief_absence(0, now)
  patrol.release("north", "Ann")
  patrol.excuse_brief_absence(0, now + away)
  expect patrol.stations[0].views.all(view => (view.setbacks == 0) == is_excused)
}

test "a visit that fails or is interrupted sees nothing" {
  now = Clock.monotonic()
  var patrol = patrol_of([:high], [camera_with("north", [[0]])], now)
  visit = patrol.begin_visit(0, now) else panic("the camera is free")
  patrol.end_visit(visit, each(:failed(:unclear), :interrupted), now)
  expect patrol.last_seen.times == [none] and patrol.approaches.counts == [0]
}

test "a picture that arrives late doesn't hide a newer one" {
  now = Clock.monotonic()
  var patrol = patrol_of([:high], [camera_with("north", [[0]]), camera_with("south", [[0]])], now)
  slow = patrol.begin_visit(0, now) else panic("the camera is free")
  quick = patrol.begin_visit(1, now) else panic("the camera is free")
  end_with_picture(edit patrol, quick, now + 9s)
  end_with_picture(edit patrol, slow, now + 3s)
  expect patrol.last_seen.times[0] == now + 9s
}

test "a jam doesn't end because a dispatcher steers the camera to where it was last sent" {
  now = Clock.monotonic()
  var patrol = patrol_of([:low, :low], [camera_with("north", [[0], [1]])], now)
  for _ in 0..2 {
    visit = patrol.begin_visit(0, now) else panic("the camera is free")
    patrol.end_visit(visit, :failed(:stuck), now)
  }

  patrol.note_move(0, 1)
  if each(true, false) {
    patrol.hold("north", "Ann")
  } else {
    patrol.set_link(0, :held_at_controls)
  }

  patrol.note_position(0, 1)

  patrol.release("north", "Ann")
  patrol.set_link(0, :online)
  patrol.note_position(0, 1)
  expect patrol.stations[0].mobility.is_jammed
}

test "saved danger is restored, apart from cells that have left the site" {
  var patrol = patrol_of([:low, :low], [], Clock.monotonic())
  saved = Orders { holds: Map(), danger: Map.of_pairs([("gone", :high), ("c1", :extreme)]) }
  expect not patrol.restore(saved)
  expect patrol.terrain.cells.map(cell => cell.danger) == [:low, :extreme]
  expect patrol.orders().danger.keys() == ["c1"]
}

test "a camera whose pictures can't be kept takes its views in rotation, and then catches up" (
  dangers: FewDangers,
) {
  var now = Clock.monotonic()
  views = List<List<Size>>.filled_by(dangers.size, cell => [cell])
  var patrol = patrol_of(dangers, [camera_with("north", views)], now)
  _ = patrol.sweep(edit now, 100)
  seen = copy patrol.last_seen.times
  var visited = List<Size>()
  for _ in 0..400 {
    patrol.excuse_brief_absence(0, now)
    visit = patrol.begin_visit(0, now) else panic("the camera is free")
    now += visit_time
    patrol.end_visit(visit, :unkept("full"), now)
    visited.push(visit.view)
    expect patrol.last_seen.times == seen and patrol.stations[0].is_available()
  }

  for sweep in visited[4..].chunks(dangers.size) { expect Set.of(sweep).size == sweep.size }
  _ = patrol.sweep(edit now, 4 * dangers.size)
  expect patrol.report(now).cells.all(row => not row.is_overdue)
}

fn Patrol.shown_number(self, cell: Size) -> Int {
  @last_seen.pictures[cell]?.number else panic("it hasn't been seen")
}

test "a cell whose picture is forgotten gets the true age of the one before, though the clock is set" {
  var now = Clock.monotonic()
  var patrol =
    patrol_of([:extreme, :extreme], [camera_with("north", [[0]]), camera_with("south", [[1]])], now)
  _ = patrol.sweep(edit now, 1)
  first = now
  now += 10m
  _ = patrol.sweep(edit now, 1)
  date = date_of(now) + each(0s, -10m, 1h)
  patrol.forget_pictures(Set.of([patrol.shown_number(0)]), now, date)
  expect patrol.last_seen.times == [first, now]
  expect patrol.report(now).cells.map(row => row.is_overdue) == [true, false]

  patrol.forget_pictures(Set.of([patrol.shown_number(0)]), now, date)
  expect patrol.last_seen.times == [none, now]
}

test "a cell gets no younger by going back to a picture that was in the future at the start" {
  start = Clock.monotonic()
  var patrol = patrol_of([:extreme], [camera_with("north", [[0]])], start)
  for at, time in [start - 9m, start + 5m, start - 2m] {
    label = Label { time: date_of(time), camera: "north", preset: 1, cells: ["c0"], size: 1 }
    patrol.recall_picture(at + 1, label)
  }

  patrol.recall_sightings(Map(), start, date_of(start))
  patrol.forget_pictures(Set.of([3]), start + 5m, date_of(start + 5m))
  expect patrol.shown_number(0) == 2 and patrol.last_seen.times == [start - 2m]

  patrol.forget_pictures(Set.of([2]), start + 5m, date_of(start + 5m))
  expect patrol.shown_number(0) == 1 and patrol.last_seen.times == [start - 9m]
}

test "a camera with time to spare keeps up with an extreme cell while it makes up for a discard" {
  var now = Clock.monotonic()
  dangers = List<Danger>.filled_by(40, cell => if cell == 0 { :extreme } else { :low })
  views = List<List<Size>>.filled_by(dangers.size, cell => [cell])
  var patrol = patrol_of(dangers, [camera_with("north", views)], now)
  _ = patrol.sweep(edit now, 720)

  // The cells are left nearly due, overdue or unseen, while a visit is under way.
  visit = patrol.begin_visit(0, now) else panic("the camera is free")
  since = date_of(now) - 10s * each(0..400)
  recent = patrol.inventory.entries.filter(entry => entry.kept.time > since)
  patrol.forget_pictures(Set.of(recent.map(entry => entry.kept.number)), now, date_of(now))
  now += visit_time
  end_with_picture(edit patrol, visit, now)

  var is_seen_again = false
  for _ in 0..4 * views.size {
    if patrol.sweep(edit now, 1)[0].view == 0 { is_seen_again = true }
    expect not (is_seen_again and patrol.report(now).cells[0].is_overdue)
  }

  expect patrol.report(now).cells.all(row => not row.is_overdue)
}
