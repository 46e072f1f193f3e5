import ./patrol { Visit }
import ./samples { camera_with, end_with_picture, patrol_of }

expect [59s, 61s, 3599s, 26h + 5m].map(short_age) == ["59s", "1m01s", "59m59s", "26h05m"]

test "a cell is overdue until it's seen, and again just after its interval" {
  now = Clock.monotonic()
  var patrol = patrol_of([:extreme], [camera_with("north", [[0]])], now)
  expect of(patrol, now).cells[0].is_overdue

  visit = patrol.begin_visit(0, now) else panic("the camera is free")
  end_with_picture(edit patrol, visit, now)
  expect not of(patrol, now + 1m).cells[0].is_overdue
  expect of(patrol, now + 1m + 1ms).cells[0].is_overdue
}

test "the tables put the worst first" {
  now = Clock.monotonic()
  cameras = [camera_with("north", [[0, 1], [3]]), camera_with("south", [[2]])]
  var patrol = patrol_of([:low, :extreme, :high, :moderate], cameras, now)
  for camera in 0..2 {
    visit = patrol.begin_visit(camera, now) else panic("the camera is free")
    end_with_picture(edit patrol, visit, now)
  }

  foggy = patrol.begin_visit(0, now) else panic("the camera is free")
  patrol.end_visit(foggy, :failed(:unclear), now)
  patrol.set_link(1, :lost("timed out"))

  expect of(patrol, now + 90s).worst_first().tables() == """
    Cells: 4, overdue: 2, uncovered: 2. Cameras available: 1 of 2.

    CELL  DANGER    LAST SEEN (UTC)        AGE  STATE
    c3    moderate  not yet                  -  UNCOVERED OVERDUE
    c2    high      1970-01-01 01:00:00  1m30s  UNCOVERED
    c1    extreme   1970-01-01 01:00:00  1m30s  OVERDUE
    c0    low       1970-01-01 01:00:00  1m30s  ok

    CAMERA  CONDITION
    south   lost: timed out
    north   patrolling; no clear picture at preset 2

    """
}

type ViewCount = Int where 1 <= it <= 3

test "a camera with no working view reads as failed, with its latest fault, until a visit succeeds" (
  view_count: ViewCount,
  visits: List<(u8, Fault?)>,
) {
  now = Clock.monotonic()
  var patrol = patrol_of([:high], [camera_with("north", List.filled(view_count, [0]))], now)
  var works = List.filled(view_count, true)
  for (number, outcome) in visits {
    view = number % view_count
    visit = Visit { camera: 0, view, preset: view + 1, is_recheck: true, began: now }
    patrol.note_move(0, visit.preset)
    patrol.note_position(0, visit.preset)  // So it's never jammed.
    works[view] = outcome is none
    if outcome is some(fault) {
      patrol.end_visit(visit, :failed(fault), now)
      row = of(patrol, now).cameras[0]
      expect works.has(true)
        or (not row.is_available and row.condition == "failed: {fault.description}")
    } else {
      end_with_picture(edit patrol, visit, now)
      row = of(patrol, now).cameras[0]
      expect row.is_available and row.condition.starts_with("patrolling")
    }
  }
}
