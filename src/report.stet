// What people are shown: when each cell was last seen, and how each camera is doing.
import time
import unicode
import ./coverage
import ./danger { Danger }
import ./patrol { Patrol }
import ./station { Fault, Station }
import ./storage_health { StorageHealth }

pub data Report { cells: List<CellRow>, cameras: List<CameraRow>, storage: StorageHealth }

pub data CellRow {
  name: Text,
  danger: Danger,
  age: Duration?,  // none if it hasn't been seen yet
  time: Moment?,   // of the picture behind that
  is_overdue: Bool,
  is_uncovered: Bool,
}

pub data CameraRow { name: Text, is_available: Bool, condition: Text }

pub const cell_headings: List<Text> = ["CELL", "DANGER", "LAST SEEN (UTC)", "AGE", "STATE"]
pub const camera_headings: List<Text> = ["CAMERA", "CONDITION"]

pub fn of(patrol: Patrol, now: MonotonicTime) -> Report {
  claim result.cells == cell_rows(patrol, now)

  // A camera that's jammed, or has no working view, never counts as available.
  claim result.cameras.size == patrol.stations.size and every at, station in patrol.stations {
    result.cameras[at].is_available
      == (station.is_free()
        and station.failures_in_a_row < 2
        and not station.mobility.is_jammed
        and any view in station.views { view.trouble is none })
  }

  Report {
    cells: cell_rows(patrol, now),
    cameras: patrol.stations.map(camera_row),
    storage: patrol.storage,
  }
}

fn cell_rows(patrol: Patrol, now: MonotonicTime) -> List<CellRow> {
  claim result.size == patrol.terrain.cells.size
  claim every cell, row in result {
    row.name == patrol.terrain.cells[cell].name
      and row.danger == patrol.terrain.cells[cell].danger
      and row.age == patrol.last_seen.times[cell].map(seen => now - seen)
      and row.time == patrol.last_seen.pictures[cell]?.time
  }

  claim every cell, row in result {
    row.is_uncovered == not any station in patrol.stations { coverage.can_see(station, cell) }
  }

  claim every cell, row in result {
    row.is_overdue
      != (patrol.last_seen.times[cell] is some(seen)
        and now - seen <= patrol.tuning.revisit.at(patrol.terrain.cells[cell].danger))
  }

  uncovered = coverage.find_uncovered(patrol.stations, patrol.terrain.cells.size)
  List.filled_by(patrol.terrain.cells.size, at => {
    cell = patrol.terrain.cells[at]
    age = patrol.last_seen.times[at].map(seen => now - seen)
    is_overdue = if age is some(waited) { waited > patrol.revisit_time(at) } else { true }
    CellRow {
      name: cell.name,
      danger: cell.danger,
      age,
      time: patrol.last_seen.pictures[at]?.time,
      is_overdue,
      is_uncovered: uncovered[at],
    }
  })
}

fn camera_row(station: Station) -> CameraRow {
  CameraRow {
    name: station.name,
    is_available: station.is_available(),
    condition: condition(station),
  }
}

fn condition(station: Station) -> Text {
  if station.custody.holder is some(holder) { return "held by {holder}" }
  match station.link {
    :unknown => return "connecting"
    :lost(reason) => return "lost: {reason}"
    :held_at_controls => return "held at its own controls"
    :online => {}
  }

  failure: Fault? = if station.mobility.is_jammed { :stuck } else { station.breakdown }
  if failure is some(fault) { return "failed: {fault.description}" }

  var text = "patrolling"
  for fault in Fault.all {
    presets =
      station.views.filter(view => view.trouble?.fault == fault).map(view => "{view.preset}")
    if not presets.is_empty() {
      text.add("; {fault.description} at preset {presets.join(", ")}")
    }
  }

  text
}

// Puts what needs attention first, and otherwise keeps the site file's order.
pub fn Report.worst_first(self) -> Report {
  claim is_permutation(result.cells, @cells) and is_permutation(result.cameras, @cameras)

  Report {
    cells: @cells.sorted_by(row => (not row.is_uncovered, not row.is_overdue)),
    cameras: @cameras.sorted_by(row => row.is_available),
    storage: @storage,
  }
}

pub fn Report.summary(self) -> Text {
  overdue = @cells.count(row => row.is_overdue)
  uncovered = @cells.count(row => row.is_uncovered)
  available = @cameras.count(row => row.is_available)
  "Cells: {@cells.size}, overdue: {overdue}, uncovered: {uncovered}. "
    + "Cameras available: {available} of {@cameras.size}."
}

pub fn Report.tables(self) -> Text {
  cells = unicode.format_table([cell_headings] + @cells.map(row => row.columns()), [
    :left,
    :left,
    :left,
    :right,
  ])
  cameras = unicode.format_table([camera_headings] + @cameras.map(row => row.columns()), [])
  warning = if @storage.warning() is some(line) { "{line}\n" } else { "" }
  "{@summary()}\n{warning}\n{cells}\n{cameras}"
}

pub fn CameraRow.columns(self) -> List<Text> { [@name, @condition] }

pub fn CellRow.columns(self) -> List<Text> {
  (some(age), some(seen)) =
    (@age, @time) else return [@name, @danger.name, "not yet", "-", @state()]
  [@name, @danger.name, date_and_time(seen), short_age(age), @state()]
}

pub fn CellRow.state(self) -> Text {
  match (@is_overdue, @is_uncovered) {
    (false, false) => "ok"
    (true, false) => "OVERDUE"
    (false, true) => "UNCOVERED"
    (true, true) => "UNCOVERED OVERDUE"
  }
}

pub fn date_and_time(moment: Moment) -> Text {
  clock = time.time_of_day(moment)
  "{time.date(moment)} {clock.hour.zero_pad(2)}:{clock.minute.zero_pad(2)}:{clock.second.zero_pad(2)}"
}

fn short_age(age: Duration) -> Text {
  seconds = age.seconds()
  if age < 1m { return "{seconds}s" }
  if age < 1h { return "{seconds / 60}m{(seconds % 60).zero_pad(2)}s" }
  "{seconds / 3600}h{(seconds / 60 % 60).zero_pad(2)}m"
}
