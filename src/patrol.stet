// The state of the whole patrol. It's given the time, and doesn't wait or call anything outside.
import ./custody { Custody, HeldByOther }
import ./danger { Danger }
import ./last_seen { LastSeen }
import ./orders { Orders }
import ./planner
import ./report
import ./sighting { Sighting }
import ./site { Cell, Site, Tuning }
import ./station { Fault, Link, Station, Trouble }

// Cameras and cells are known by their positions in the Site.
pub type Patrol {
  pub readonly tuning: Tuning,
  pub readonly cells: List<Cell>,
  pub readonly last_seen: LastSeen,
  pub readonly stations: List<Station>,
  cell_positions: Map<Text, Size>,
  danger_orders: Map<Text, Danger> = Map(),
  started: MonotonicTime,
  visits_under_way: List<Int>,  // how many cameras are about to see each cell
}
  // Nothing but a release ends a hold.
  claim every method except [release] { keeps_holds(old @stations, @stations) }
  // Nothing but a camera's position ends its jam.
  claim every method except [note_position] { keeps_jams(old @stations, @stations) }

spec fn keeps_holds(before: [Station], after: [Station]) -> Bool {
  after.size == before.size and every at, was in before {
    was.custody.holder is none or after[at].custody.holder == was.custody.holder
  }
}

spec fn keeps_jams(before: [Station], after: [Station]) -> Bool {
  every at, was in before { after[at].mobility.is_jammed or not was.mobility.is_jammed }
}

// One camera's trip to one view. It's a recheck if the view has failed or the camera is jammed.
pub data Visit { camera: Size, view: Size, preset: Int, is_recheck: Bool, began: MonotonicTime }

// A visit is interrupted when a dispatcher takes the camera, or the program stops.
pub type Outcome = seen(Sighting) | failed(Fault) | interrupted

pub type UnknownName = camera(Text) | cell(Text)

pub fn Patrol.new(site: Site, now: MonotonicTime) -> Patrol {
  var cell_positions = Map<Text, Size>()
  for at, cell in site.cells { cell_positions[cell.name] = at }

  Patrol {
    tuning: site.tuning,
    cells: site.cells,
    last_seen: LastSeen(site.cells.size),
    stations: site.cameras.map(camera => Station(camera, now)),
    cell_positions,
    started: now,
    visits_under_way: List.filled(site.cells.size, 0),
  }
}

pub fn Patrol.set_link(edit self, camera: Size, link: Link) { @stations[camera].link = link }

pub fn Patrol.note_position(edit self, camera: Size, preset: Int?) {
  // A jam ends only when that camera has reached the preset that it was sent to, and isn't held.
  claim every at, was in old @stations {
    if was.mobility.is_jammed and not @stations[at].mobility.is_jammed {
      at == camera and was.is_free() and preset is not none and preset == was.mobility.turning_to
    }
  }

  // Wherever a held camera ends up may be the dispatcher's doing.
  edit station = @stations[camera]
  if not station.is_free() { station.mobility.forget_move() }
  station.mobility.note_position(preset)
}

pub fn Patrol.is_free(self, camera: Size) -> Bool { @stations[camera].is_free() }

fn Patrol.find_camera(self, name: Str) -> Size {
  @stations.find_where(station => station.name == name) else fail UnknownName.camera(name)
}

pub fn Patrol.custody_of(self, camera: Str) -> Custody fails UnknownName {
  @stations[@find_camera(camera)].custody
}

pub fn Patrol.hold(edit self, camera: Str, dispatcher: Str) fails UnknownName | HeldByOther {
  claim if succeeds {
    any station in @stations {
      station.name == camera and station.custody.holder == dispatcher
    }
  }

  @stations[@find_camera(camera)].custody.hold(dispatcher)
}

pub fn Patrol.release(edit self, camera: Str, dispatcher: Str) fails UnknownName | HeldByOther {
  claim every at, was in old @stations {
    @stations[at].custody.holder == was.custody.holder
      or (was.name == camera and was.custody.holder == dispatcher)
  }

  @stations[@find_camera(camera)].custody.release(dispatcher)
}

// Changes nothing unless every name is known.
pub fn Patrol.set_danger(edit self, level: Danger, names: [Text]) fails UnknownName {
  positions = names.map(name => @cell_positions.get(name) else fail UnknownName.cell(name))
  for cell in positions { @cells[cell].danger = level }
  for name in names { @danger_orders[name] = level }
}

pub fn Patrol.orders(self) -> Orders {
  var current = Orders { holds: Map(), danger: @danger_orders }
  for station in @stations {
    if station.custody.holder is some(holder) { current.holds[station.name] = holder }
  }

  current
}

// Fails if a held camera has left the site, since it may only have been renamed.
pub fn Patrol.restore(edit self, saved: Orders) {
  for camera, dispatcher in saved.holds { @hold(camera, dispatcher) }
  for cell, level in saved.danger {
    if @cell_positions.has(cell) { @set_danger(level, [cell]) }
  }
}

// Asks to send one move to a camera now.
pub fn Patrol.permit_move(edit self, camera: Size, now: MonotonicTime) -> Bool {
  claim result == (@stations[camera].custody.holder is none and @stations[camera].link is :online)
  claim if result {
    @stations[camera].custody.quiet_at() >= now + custody.move_lifetime
  }

  edit station = @stations[camera]
  station.link is :online and station.custody.permit_move(now)
}

pub fn Patrol.note_move(edit self, camera: Size, preset: Int) {
  @stations[camera].mobility.note_move(preset)
}

pub fn Patrol.note_move_answered(edit self, camera: Size) {
  @stations[camera].custody.note_move_answered()
}

// Chooses a camera's next visit, which has to be passed to `end_visit` when it's over.
pub fn Patrol.begin_visit(edit self, camera: Size, now: MonotonicTime) -> Visit? {
  choice = planner.choose_view(@stations[camera], now, @tuning.recheck, cell => @urgency(cell, now))
  @stations[camera].last_choice = choice
  view = try choice
  station = @stations[camera]
  chosen = station.views[view]
  visit = Visit {
    camera,
    view,
    preset: chosen.preset,
    is_recheck: chosen.trouble is not none or station.mobility.is_jammed,
    began: now,
  }

  @count_under_way(visit, 1)
  visit
}

pub fn Patrol.end_visit(edit self, visit: Visit, outcome: Outcome, now: MonotonicTime) {
  claim outcome is :seen(_) or @last_seen.times == old @last_seen.times

  @count_under_way(visit, -1)
  edit station = @stations[visit.camera]
  match outcome {
    :seen(sighting) => {
      @last_seen.record(station.views[visit.view], sighting)
      station.note_success(visit.view)
    }
    :failed(fault) =>
      station.note_failure(visit.view, Trouble { fault, at: now }, now - visit.began)
    :interrupted => {}
  }
}

// A recheck is likely to fail, so other cameras don't count on it.
fn Patrol.count_under_way(edit self, visit: Visit, change: Int) {
  if visit.is_recheck { return }
  for cell in @stations[visit.camera].views[visit.view].cells { @visits_under_way[cell] += change }
}

fn Patrol.urgency(self, cell: Size, now: MonotonicTime) -> i128 {
  interval = @tuning.revisit.at(@cells[cell].danger)
  urgency = match @last_seen.times[cell] {
    some(seen) => planner.urgency(now - seen, interval)
    none => planner.due + planner.urgency(now - @started, interval)
  }

  // A cell that another camera is turning to still counts for half, since it may never get there.
  if @visits_under_way[cell] > 0 { urgency / 2 } else { urgency }
}

pub fn Patrol.report(self, now: MonotonicTime) -> report.Report { report.of(self, now) }
