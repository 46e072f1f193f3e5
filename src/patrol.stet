// The state of the whole patrol. It's given the time, and doesn't wait or call anything outside.
import ./approaches { Approaches }
import ./archive { Kept, Label }
import ./custody { Custody, HeldByOther }
import ./danger { Danger, Interval }
import ./inventory { Inventory }
import ./keeping { Keeping }
import ./last_seen { LastSeen }
import ./orders { Orders }
import ./planner
import ./report
import ./sighting { Sighting }
import ./site { Site, Tuning, UnknownName }
import ./station {
  Fault, Link, Station, Trouble, ViewState, counts_visit, has_chore_due, is_caught_up,
  is_owed_longest, is_stuck_everywhere, keeps_backlog,
}
import ./terrain { Terrain }

const megabyte = 1_000_000

// Cameras and cells are known by their positions in the Site.
pub type Patrol {
  pub readonly tuning: Tuning,
  pub readonly terrain: Terrain,
  pub readonly last_seen: LastSeen,
  pub readonly stations: List<Station>,
  pub readonly inventory: Inventory,
  pub readonly keeping: Keeping = Keeping(),
  unwanted_files: Set<Int> = Set(),  // by number: those that are damaged, or couldn't be removed
  started: MonotonicTime,
  approaches: Approaches,
}
  claim @approaches.counts.size == @terrain.cells.size
  claim @last_seen.times.size == @terrain.cells.size
  claim @inventory.latest.size == @terrain.cells.size
  // The picture behind each cell's time is among those that are kept.
  claim every cell, picture in @last_seen.pictures {
    if picture is some(kept) { inventory.has_picture(@inventory.entries, kept, cell) }
  }
  claim has_distinct_names(@stations)
  // Nothing but a release ends a hold.
  claim every method except [release] { keeps_holds(old @stations, @stations) }
  // Nothing but the answer to a move brings a handover forward.
  claim every method except [note_move_answered] {
    every at, was in old @stations { @stations[at].custody.quiet_at() >= was.custody.quiet_at() }
  }
  // Nothing but a camera's position ends its jam.
  claim every method except [note_position] { keeps_jams(old @stations, @stations) }
  // No move stays on record through a hold, so a dispatcher's steering can't pass for that turn.
  claim every method {
    every at, was in old @stations {
      was.custody.holder is none
        or @stations[at].custody.holder is not none
        or @stations[at].mobility.turning_to is none
    }
  }
  // Nothing but a status, or the lack of one, says whether a camera is answering.
  claim every method except [set_link] {
    every at, was in old @stations { @stations[at].link == was.link }
  }
  // A camera that's held or isn't answering owes every view a visit.
  claim every station in @stations {
    station.is_free() or every view in station.views { view.setbacks > 0 }
  }
  // Nothing but the start of a visit counts as one, and nothing but a hold, an outage or a picture
  // that's discarded or can't be kept as a setback.
  claim every method except [begin_visit, end_visit, excuse_brief_absence, forget_pictures] {
    every at, was in old @stations { keeps_backlog(was, @stations[at]) }
  }
  // Nothing but an order changes a cell's danger.
  claim every method except [set_danger, restore] { @terrain == old @terrain }
  // Nothing changes the settings, the site file's levels, or which cells a preset covers.
  claim every method {
    @tuning == old @tuning
      and @terrain.site_levels == old @terrain.site_levels
      and keeps_layout(old @stations, @stations)
  }
  // Only the end of a visit marks a view or a camera as failed or working.
  claim every method except [end_visit] { keeps_verdicts(old @stations, @stations) }
  // Only that, or the pictures that a start finds, marks a cell as seen. Only a discard undoes it.
  claim every method except [end_visit, recall_sightings, forget_pictures] {
    @last_seen == old @last_seen
  }

spec fn has_distinct_names(stations: [Station]) -> Bool {
  every at, station in stations {
    every other in stations[..at] { other.name != station.name }
  }
}

spec fn keeps_holds(before: [Station], after: [Station]) -> Bool {
  after.size == before.size and every at, was in before {
    was.custody.holder is none or after[at].custody.holder == was.custody.holder
  }
}

spec fn keeps_jams(before: [Station], after: [Station]) -> Bool {
  every at, was in before { after[at].mobility.is_jammed or not was.mobility.is_jammed }
}

spec fn keeps_layout(before: [Station], after: [Station]) -> Bool {
  every at, was in before {
    after[at].name == was.name
      and after[at].views.size == was.views.size
      and every position, view in was.views {
        after[at].views[position].preset == view.preset
          and after[at].views[position].cells == view.cells
      }
  }
}

spec fn keeps_verdicts(before: [Station], after: [Station]) -> Bool {
  every at, was in before {
    after[at].failures_in_a_row == was.failures_in_a_row
      and every position, view in was.views { after[at].views[position].trouble == view.trouble }
  }
}

// One camera's trip to one view. It's a recheck if the view has failed or the camera is jammed.
pub data Visit {
  camera: Size,
  view: Size,
  preset: Int,
  is_recheck: Bool,
  began: MonotonicTime,
  // the camera had caught up, and no cell of its working views was overdue
  is_keeping_up: Bool = false,
}

// A visit is interrupted when a dispatcher takes the camera, or the program stops. One that's
// unkept got a good picture, which couldn't be kept.
pub type Outcome = seen(Sighting, Kept) | unkept(reason: Text) | failed(Fault) | interrupted

pub fn Patrol.new(site: Site, now: MonotonicTime) -> Patrol {
  claim result.terrain.cells == site.cells and result.tuning == site.tuning
  claim result.terrain.site_levels == site.cells.map(cell => cell.danger)
  claim every time in result.last_seen.times { time is none }
  claim every count in result.approaches.counts { count == 0 }
  claim result.stations.size == site.cameras.size
  claim every at, camera in site.cameras { station.is_new(result.stations[at], camera) }

  Patrol {
    tuning: site.tuning,
    terrain: Terrain(site.cells),
    last_seen: LastSeen(site.cells.size),
    stations: site.cameras.map(camera => Station(camera, now)),
    inventory: Inventory(site.cells.size),
    started: now,
    approaches: Approaches(site.cells.size, now),
  }
}

pub fn Patrol.set_link(edit self, camera: Size, link: Link) {
  claim every at, was in old @stations {
    @stations[at].link == if at == camera { link } else { was.link }
  }

  if link is not :online { @stations[camera].note_absence() }
  @stations[camera].link = link
}

pub fn Patrol.note_position(edit self, camera: Size, preset: Int?) {
  // A jam ends only when that camera has reached the preset that it was sent to, and isn't held.
  claim every at, was in old @stations {
    if was.mobility.is_jammed and not @stations[at].mobility.is_jammed {
      at == camera and was.is_free() and preset is not none and preset == was.mobility.turning_to
    }
  }

  // And then it does end.
  claim if (old @stations)[camera].is_free()
      and preset is not none
      and preset == (old @stations)[camera].mobility.turning_to {
    not @stations[camera].mobility.is_jammed
  }

  // Wherever a held camera ends up may be the dispatcher's doing.
  edit station = @stations[camera]
  if not station.is_free() { station.mobility.forget_move() }
  station.mobility.note_position(preset)
}

pub fn Patrol.is_free(self, camera: Size) -> Bool { @stations[camera].is_free() }

pub fn Patrol.find_camera(self, name: Str) -> Size fails UnknownName {
  @stations.find_where(station => station.name == name) else fail UnknownName.camera(name)
}

pub fn Patrol.custody_of(self, camera: Str) -> Custody fails UnknownName {
  claim every station in @stations {
    station.name != camera or (succeeds and result == station.custody)
  }

  @stations[@find_camera(camera)].custody
}

pub fn Patrol.hold(edit self, camera: Str, dispatcher: Str) fails UnknownName | HeldByOther {
  claim if succeeds {
    any station in @stations {
      station.name == camera and station.custody.holder == dispatcher
    }
  }

  claim every at, was in old @stations {
    if was.name == camera and (was.custody.holder else dispatcher) == dispatcher {
      succeeds
    } else {
      @stations[at].custody.holder == was.custody.holder
    }
  }

  edit station = @stations[@find_camera(camera)]
  station.note_absence()
  station.custody.hold(dispatcher)
}

pub fn Patrol.release(edit self, camera: Str, dispatcher: Str) fails UnknownName | HeldByOther {
  claim every at, was in old @stations {
    if was.name == camera and (was.custody.holder else dispatcher) == dispatcher {
      succeeds and @stations[at].custody.holder is none
    } else {
      @stations[at].custody.holder == was.custody.holder
    }
  }

  edit station = @stations[@find_camera(camera)]
  was_held = station.custody.holder is not none
  station.custody.release(dispatcher)
  if was_held { station.mobility.forget_move() }
}

pub fn Patrol.set_danger(edit self, level: Danger, names: [Text]) fails UnknownName {
  claim succeeds == terrain.has_cells(old @terrain, names)
  claim if succeeds {
    terrain.obeys(old @terrain, @terrain, level, names)
  } else {
    identical(self, old self)
  }

  @terrain.set_danger(level, names)
}

pub fn Patrol.orders(self) -> Orders {
  claim every station in @stations { result.holds.get(station.name) == station.custody.holder }
  claim every name, _ in result.holds {
    any station in @stations { station.name == name }
  }

  claim every name: Text {
    order = @terrain.orders.get(name)
    result.danger.get(name) == order?.level
      and result.site_danger_when_ordered.get(name) == order?.site_level_then
  }

  var current = Orders { holds: Map(), danger: Map() }
  for name, order in @terrain.orders {
    current.danger[name] = order.level
    current.site_danger_when_ordered[name] = order.site_level_then
  }

  for station in @stations {
    if station.custody.holder is some(holder) { current.holds[station.name] = holder }
  }

  current
}

// Returns whether the site file overrode any danger that was saved. Fails if a held camera has left
// the site, since it may only have been renamed.
pub fn Patrol.restore(edit self, saved: Orders) -> Bool {
  claim if succeeds {
    every camera, dispatcher in saved.holds {
      any station in @stations {
        station.name == camera and station.custody.holder == dispatcher
      }
    }
  }

  claim if succeeds { terrain.restores(old @terrain, @terrain, saved, result) }

  for camera, dispatcher in saved.holds { @hold(camera, dispatcher) }
  @terrain.restore(saved)
}

// Records a picture that an earlier run kept.
pub fn Patrol.recall_picture(edit self, number: Int, label: Label) {
  cells = label.cells.filter_map(name => @terrain.positions.get(name))
  @inventory.add(label.kept_as(number), cells)
}

// Call this once those are all recorded, with the label of each camera's last picture. `date` is
// what the wall clock reads at `now`.
pub fn Patrol.recall_sightings(
  edit self,
  last_labels: Map<Text, Label>,
  now: MonotonicTime,
  date: Moment,
) {
  @inventory.check(date)
  @last_seen = LastSeen.from_pictures(@inventory.latest, now, date)
  for edit station in @stations {
    label = last_labels.get(station.name) else continue
    if label.pace is some(pace) and label.time <= date {
      station.recall_keeping_up(now - (date - label.time), pace)
    }
  }
}

pub fn Patrol.note_unwanted_file(edit self, number: Int) { @unwanted_files.add(number) }

// Returns the numbers of the files that the caller has to remove.
pub fn Patrol.make_room(edit self, date: Moment) -> List<Int> {
  surplus = @inventory.take_surplus(@tuning.keep_megabytes * megabyte, date, @last_seen.pictures)
  replace(edit @unwanted_files, Set()).keys() + surplus.keys()
}

// Call this before their files are removed, so that the table never shows one that has gone. `date`
// is what the wall clock reads at `now`.
pub fn Patrol.forget_pictures(edit self, numbers: Set<Int>, now: MonotonicTime, date: Moment) {
  claim @inventory.entries
    == (old @inventory.entries).filter(entry => not numbers.has(entry.kept.number))

  // A cell whose picture goes gets its latest one that's left, and no other cell changes.
  claim every cell, was in old @last_seen.pictures {
    if (old @last_seen).rests_on(cell, numbers) {
      @last_seen.pictures[cell] == @inventory.latest[cell]
    } else {
      @last_seen.pictures[cell] == was and @last_seen.times[cell] == (old @last_seen.times)[cell]
    }
  }

  // No cell is left with a picture that has gone, or looks more recently seen than it did.
  claim every picture in @last_seen.pictures {
    if picture is some(kept) { not numbers.has(kept.number) }
  }

  claim every cell, time in @last_seen.times {
    if time is some(seen) { (old @last_seen.times)[cell] is some(was) and seen <= was }
  }

  // Each camera owes a visit to its views of those cells, and to no more views than that.
  claim every at, was in old @stations {
    @stations[at].chore_delay == was.chore_delay and every position, view in was.views {
      is_set_back = any cell in view.cells { (old @last_seen).rests_on(cell, numbers) }
      @stations[at].views[position].setbacks == view.setbacks + (if is_set_back { 1 } else { 0 })
    }
  }

  @inventory.forget(numbers, date)

  // The wall clock may have been set, so it only dates the pictures of earlier runs.
  sightings = @inventory.sightings()
  set_back = @last_seen.fall_back(numbers, @inventory.latest, kept => {
    sightings.get(kept.number) else min(now - (date - kept.time), @started)
  })

  for edit station in @stations { station.note_discard(set_back, now) }
}

// Asks to send one move to a camera now.
pub fn Patrol.permit_move(edit self, camera: Size, now: MonotonicTime) -> Bool {
  claim result == (@stations[camera].custody.holder is none and @stations[camera].link is :online)
  claim if result {
    @stations[camera].custody.quiet_at() >= now + custody.move_lifetime
  }

  edit station = @stations[camera]
  station.link is :online and station.custody.permit_move(now)
}

pub fn Patrol.note_move(edit self, camera: Size, preset: Int) {
  claim @stations[camera].mobility.turning_to == preset
    or @stations[camera].mobility.resting_at == preset

  @stations[camera].mobility.note_move(preset)
}

pub fn Patrol.note_move_answered(edit self, camera: Size) {
  claim every at, was in old @stations { at == camera or identical(@stations[at], was) }

  @stations[camera].custody.note_move_answered()
}

// Call this before each visit. A camera that was keeping up, and is back soon enough with no
// discard in between, owes no visit to a view that was on time.
pub fn Patrol.excuse_brief_absence(edit self, camera: Size, now: MonotonicTime) {
  claim every at, was in old @stations {
    is_back_soon = at == camera
      and was.is_free()
      and was.grace is some(grace)
      and now <= grace.ends
      and grace.on_time_at > was.last_discard
    @stations[at].chore_delay == was.chore_delay and every position, view in was.views {
      is_excused =
        is_back_soon and was.grace is some(grace) and (old self).is_on_time(view, grace.on_time_at)
      @stations[at].views[position].setbacks == if is_excused { 0 } else { view.setbacks }
    }
  }

  since = @stations[camera].excusable_since(now) else return
  if not @stations[camera].views.any(view => view.is_owed()) { return }
  on_time = @stations[camera].views.map(view => @is_on_time(view, since))
  @stations[camera].excuse_visits(on_time)
}

fn Patrol.is_on_time(self, view: ViewState, now: MonotonicTime) -> Bool {
  claim not result or every cell in view.cells {
    @last_seen.times[cell] is not none and @waited(cell, now) <= @interval(cell)
  }

  view.cells.all(cell => @last_seen.times[cell] is some(seen) and now - seen <= @revisit_time(cell))
}

// Chooses a camera's next visit, which has to be passed to `end_visit` when it's over.
pub fn Patrol.begin_visit(edit self, camera: Size, now: MonotonicTime) -> Visit? {
  // A camera that's free to patrol never stands idle, and one that isn't is left alone.
  claim if not (old @stations)[camera].is_free() { result is none }
  claim if planner.can_patrol((old @stations)[camera]) { result is not none }
  claim if result is some(visit) {
    station = (old @stations)[camera]
    visit.camera == camera
      and visit.view < station.views.size
      and visit.preset == station.views[visit.view].preset
      and visit.is_recheck
        == (station.views[visit.view].trouble is not none or station.mobility.is_jammed)
  }

  // Once it has caught up, and rechecks aside, it turns to the most urgent cell of its working
  // views, whoever else can see it.
  claim if result is some(visit)
      and not visit.is_recheck
      and is_caught_up((old @stations)[camera]) {
    views = (old @stations)[camera].views
    any chosen in views[visit.view].cells {
      every view in views {
        view.trouble is not none or every cell in view.cells {
          (old self).urgency(cell, now) <= (old self).urgency(chosen, now)
        }
      }
    }
  }

  // Until then, a half-due cell is passed over for one in less danger only once catching up has
  // been put off three times. That visit always goes to a view that it has owed one longest.
  claim if result is some(visit) and planner.can_patrol((old @stations)[camera]) {
    was = (old @stations)[camera]
    chosen = was.views[visit.view]
    is_caught_up(was)
      or if has_chore_due(was) {
        is_owed_longest(was, visit.view)
      } else {
        was.visit_time < 0s or every view in was.views {
          view.trouble is not none or every cell in view.cells {
            (old self).urgency(cell, now) < planner.due / 2 or any other in chosen.cells {
              (old self).revisit_time(other) <= (old self).revisit_time(cell)
            }
          }
        }
      }
  }

  // While a cell of its working views is half due, a camera that has caught up and isn't jammed
  // makes three other visits between rechecks.
  claim if result is some(visit) and visit.is_recheck and is_caught_up((old @stations)[camera]) {
    was = (old @stations)[camera]
    was.mobility.is_jammed or has_chore_due(was) or was.visit_time < 0s or every view in was.views {
      view.trouble is not none
        or every cell in view.cells { (old self).urgency(cell, now) < planner.due / 2 }
    }
  }

  claim every at, was in old @stations {
    if at == camera and result is some(visit) {
      counts_visit(was, @stations[at], visit.view, visit.is_recheck)
    } else {
      keeps_backlog(was, @stations[at])
    }
  }

  claim every cell, count in @approaches.counts {
    added = if result is some(visit) { share_in(visit, old @stations, cell) } else { 0 }
    count == (old @approaches.counts)[cell] + added
  }

  choice = planner.choose_view(
    @stations[camera],
    now,
    @tuning.recheck,
    cell => @urgency(cell, now),
    cell => @revisit_time(cell),
  )
  @stations[camera].last_choice = choice
  view = try choice
  station = @stations[camera]
  chosen = station.views[view]
  visit = Visit {
    camera,
    view,
    preset: chosen.preset,
    is_recheck: chosen.trouble is not none or station.mobility.is_jammed,
    began: now,
    is_keeping_up: not station.is_catching_up()
      and station.views.all(each => each.trouble is not none or @is_on_time(each, now)),
  }

  is_pressing = not visit.is_recheck
    and planner.pressing_interval(station, cell => @urgency(cell, now), cell => @revisit_time(cell))
      is not none

  // A recheck is likely to fail, so other cameras don't count on it.
  if not visit.is_recheck {
    @approaches.begin(chosen.cells, now + station.visit_time + @tuning.settle)
  }

  @stations[camera].note_visit(view, is_pressing)
  visit
}

// Describes a picture of `size` bytes that a visit has taken.
pub fn Patrol.label(self, visit: Visit, time: Moment, size: Size, now: MonotonicTime) -> Label {
  claim {
    view = @stations[visit.camera].views[visit.view]
    result.camera == @stations[visit.camera].name
      and result.preset == view.preset
      and result.cells == view.cells.map(cell => @terrain.cells[cell].name)
      and result.time == time
      and result.size == size
  }

  station = @stations[visit.camera]
  view = station.views[visit.view]
  cells = view.cells.map(cell => @terrain.cells[cell].name)
  pace: Duration? = if visit.is_keeping_up { now - visit.began } else { none }
  Label { time, camera: station.name, preset: view.preset, cells, size, pace }
}

pub fn Patrol.end_visit(edit self, visit: Visit, outcome: Outcome, now: MonotonicTime) {
  require visit.view < @stations[visit.camera].views.size
  claim outcome is :seen(_, _) or @last_seen == old @last_seen
  claim @keeping.is_failing
    == (outcome is :unkept(_) or (old @keeping.is_failing and outcome is not :seen(_, _)))

  // A sighting marks all the cells of the view that it was taken at, and no others.
  claim if outcome is :seen(sighting, _) {
    view = (old @stations)[visit.camera].views[visit.view]
    sighting.preset == view.preset and every cell, time in @last_seen.times {
      if view.cells.has(cell) {
        last_seen.is_later_of(time, (old @last_seen.times)[cell], sighting.at)
      } else {
        time == (old @last_seen.times)[cell]
      }
    }
  }

  claim every at, was in old @stations { at == visit.camera or identical(@stations[at], was) }
  claim follows_visit((old @stations)[visit.camera], @stations[visit.camera], visit.view, outcome)
  claim {
    (was, station) = ((old @stations)[visit.camera], @stations[visit.camera])
    if outcome is :unkept(_) {
      has_chore_due(station) and every at, view in was.views {
        station.views[at].setbacks == view.setbacks + (if was.is_free() { 1 } else { 0 })
      }
    } else {
      keeps_backlog(was, station)
    }
  }

  // However it ends, no cell goes on waiting for it.
  claim every cell, count in @approaches.counts {
    count == (old @approaches.counts)[cell] - share_in(visit, old @stations, cell)
  }

  edit station = @stations[visit.camera]
  if not visit.is_recheck { @approaches.end(station.views[visit.view].cells) }
  if visit.is_keeping_up and outcome is not :unkept(_) { station.note_keeping_up(visit.began, now) }

  match outcome {
    :seen(sighting, kept) => {
      @inventory.add(kept, station.views[visit.view].cells, sighting.at)
      @last_seen.record(station.views[visit.view], sighting, kept)
      station.note_success(visit.view)
      station.visit_time = now - visit.began
      @keeping.note_success()
    }
    :unkept(reason) => {
      station.note_success(visit.view)
      station.note_unkept()
      @keeping.note_failure(reason)
    }
    :failed(fault) =>
      station.note_failure(visit.view, Trouble { fault, at: now }, now - visit.began)
    :interrupted => {}
  }
}

// What a visit does to its camera: which views work, how many have failed, and whether it's jammed.
spec fn follows_visit(was: Station, station: Station, view: Size, outcome: Outcome) -> Bool {
  was_working = was.views[view].trouble is none
  keeps_others = every at, other in was.views {
    at == view or station.views[at] == ViewState { ..other, setbacks: station.views[at].setbacks }
  }

  keeps_others and match outcome {
    :seen(_, _) | :unkept(_) => station.views[view].trouble is none
      and station.failures_in_a_row == 0
      and station.mobility == was.mobility
    :failed(fault) => station.views[view].trouble?.fault == fault
      and station.failures_in_a_row == was.failures_in_a_row + (if was_working { 1 } else { 0 })
      and station.mobility.is_jammed
        == (was.mobility.is_jammed
          or (fault is :stuck and is_stuck_everywhere(station))
          or (fault is :stuck
            and was.views[view].trouble?.fault != :stuck
            and was.mobility.first_stuck is some(first)
            and first != was.views[view].preset))
    :interrupted => station.differs_only_in_grace(was)
  }
}

// What a visit adds to a cell's count of the visits under way.
spec fn share_in(visit: Visit, stations: [Station], cell: Int) -> Int {
  if visit.is_recheck { return 0 }
  stations[visit.camera].views[visit.view].cells.count(each => each == cell)
}

fn Patrol.urgency(self, cell: Size, now: MonotonicTime) -> i128 {
  // A cell with time in hand never outranks one that's due, unless a camera is turning to that one.
  claim if @has_time_in_hand(cell, now) {
    result < planner.due
  } else if now >= @started and @approaches.counts[cell] == 0 {
    result >= planner.due
  }

  // A camera that's on its way, and never gets there, can't keep the others off for ever.
  claim if @waited(cell, now).micros() >= 2 * @interval(cell).micros() { result >= planner.due }

  interval = @revisit_time(cell)
  urgency = match @last_seen.times[cell] {
    some(seen) => planner.urgency(now - seen, interval)
    none => planner.due + planner.urgency(now - @started, interval)
  }

  @approaches.discount(cell, urgency, now)
}

pub fn Patrol.revisit_time(self, cell: Size) -> Interval {
  @tuning.revisit.at(@terrain.cells[cell].danger)
}

spec fn Patrol.interval(self, cell: Size) -> Duration {
  @tuning.revisit.at(@terrain.cells[cell].danger)
}

spec fn Patrol.waited(self, cell: Size, now: MonotonicTime) -> Duration {
  now - (@last_seen.times[cell] else @started)
}

spec fn Patrol.has_time_in_hand(self, cell: Size, now: MonotonicTime) -> Bool {
  @last_seen.times[cell] is some(seen) and now - seen < @interval(cell)
}

// Higher danger never lowers a cell's urgency, and nor does a longer wait. This compares two cells
// of one patrol, or one cell before and after its danger is raised.
pub proof fn more_danger_is_never_less_urgent(
  calm: Patrol,
  calm_cell: Size,
  tense: Patrol,
  tense_cell: Size,
  now: MonotonicTime,
) {
  require calm.tuning == tense.tuning
  require calm_cell < calm.terrain.cells.size and tense_cell < tense.terrain.cells.size
  require Int(calm.terrain.cells[calm_cell].danger) <= Int(tense.terrain.cells[tense_cell].danger)
  require 0s <= calm.waited(calm_cell, now) <= tense.waited(tense_cell, now)
  require calm.last_seen.times[calm_cell] is not none or tense.last_seen.times[tense_cell] is none
  require calm.approaches.counts[calm_cell] >= tense.approaches.counts[tense_cell]
  require calm.approaches.expected_by[calm_cell] >= tense.approaches.expected_by[tense_cell]
  claim calm.urgency(calm_cell, now) <= tense.urgency(tense_cell, now)

  (lower, higher) = (calm.terrain.cells[calm_cell].danger, tense.terrain.cells[tense_cell].danger)
  waited = tense.waited(tense_cell, now)
  planner.more_danger_is_never_less_urgent(waited, calm.tuning.revisit, lower, higher)
}

pub fn Patrol.report(self, now: MonotonicTime) -> report.Report { report.of(self, now) }
