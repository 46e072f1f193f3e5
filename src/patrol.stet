// The state of the whole patrol. It's given the time, and doesn't wait or call anything outside.
//
// This file has the rules that every method keeps, and records what cameras and dispatchers say.
// Its parts choose and record visits, rank the cells for that, and follow the kept pictures.
part patrol_pictures, patrol_urgency, patrol_visits

import ./approaches { Approaches }
import ./archive { Kept, Label }
import ./custody { Custody, HeldByOther }
import ./danger { Danger, Interval }
import ./inventory { Inventory }
import ./last_seen { LastSeen }
import ./orders { Orders }
import ./planner
import ./report
import ./sighting { Sighting }
import ./site { Site, Tuning, UnknownName }
import ./station {
  Fault, Link, Station, Trouble, ViewState, counts_visit, has_chore_due, is_caught_up,
  is_owed_longest, is_stuck_everywhere, keeps_backlog,
}
import ./storage_health { StorageHealth }
import ./terrain { Terrain }

// Cameras and cells are known by their positions in the Site.
pub type Patrol {
  pub readonly tuning: Tuning,
  pub readonly terrain: Terrain,
  pub readonly last_seen: LastSeen,
  pub readonly stations: List<Station>,
  pub readonly inventory: Inventory,
  pub readonly storage: StorageHealth = StorageHealth(),
  unwanted_files: Set<Int> = Set(),  // by number: those that are damaged, or couldn't be removed
  started: MonotonicTime,
  approaches: Approaches,
}
  claim @approaches.counts.size == @terrain.cells.size
  claim @last_seen.times.size == @terrain.cells.size
  claim @inventory.latest.size == @terrain.cells.size
  // The picture behind each cell's time is among those that are kept.
  claim every cell, picture in @last_seen.pictures {
    if picture is some(kept) { inventory.has_picture(@inventory.entries, kept, cell) }
  }
  claim has_distinct_names(@stations)
  // Nothing but a release ends a hold.
  claim every method except [release] { keeps_holds(old @stations, @stations) }
  // Nothing but the answer to a move brings a handover forward.
  claim every method except [note_move_answered] {
    every at, was in old @stations { @stations[at].custody.quiet_at() >= was.custody.quiet_at() }
  }
  // Nothing but a camera's position ends its jam.
  claim every method except [note_position] { keeps_jams(old @stations, @stations) }
  // No move stays on record through a hold, so a dispatcher's steering can't pass for that turn.
  claim every method {
    every at, was in old @stations {
      was.custody.holder is none
        or @stations[at].custody.holder is not none
        or @stations[at].mobility.turning_to is none
    }
  }
  // Nothing but a status, or the lack of one, says whether a camera is answering.
  claim every method except [set_link] {
    every at, was in old @stations { @stations[at].link == was.link }
  }
  // A camera that's held or isn't answering owes every view a visit.
  claim every station in @stations {
    station.is_free() or every view in station.views { view.setbacks > 0 }
  }
  // Nothing but the start of a visit counts as one, and nothing but a hold, an outage or a picture
  // that's discarded or can't be kept as a setback.
  claim every method except [begin_visit, end_visit, excuse_brief_absence, forget_pictures] {
    every at, was in old @stations { keeps_backlog(was, @stations[at]) }
  }
  // Nothing but an order changes a cell's danger.
  claim every method except [set_danger, restore] { @terrain == old @terrain }
  // Nothing changes the settings, the site file's levels, or which cells a preset covers.
  claim every method {
    @tuning == old @tuning
      and @terrain.site_levels == old @terrain.site_levels
      and keeps_layout(old @stations, @stations)
  }
  // Only the end of a visit marks a view or a camera as failed or working.
  claim every method except [end_visit] { keeps_verdicts(old @stations, @stations) }
  // Only that, or the pictures that a start finds, marks a cell as seen. Only a discard undoes it.
  claim every method except [end_visit, recall_sightings, forget_pictures] {
    @last_seen == old @last_seen
  }

spec fn has_distinct_names(stations: [Station]) -> Bool {
  every at, station in stations {
    every other in stations[..at] { other.name != station.name }
  }
}

spec fn keeps_holds(before: [Station], after: [Station]) -> Bool {
  after.size == before.size and every at, was in before {
    was.custody.holder is none or after[at].custody.holder == was.custody.holder
  }
}

spec fn keeps_jams(before: [Station], after: [Station]) -> Bool {
  every at, was in before { after[at].mobility.is_jammed or not was.mobility.is_jammed }
}

spec fn keeps_layout(before: [Station], after: [Station]) -> Bool {
  every at, was in before {
    after[at].name == was.name
      and after[at].views.size == was.views.size
      and every position, view in was.views {
        after[at].views[position].preset == view.preset
          and after[at].views[position].cells == view.cells
      }
  }
}

spec fn keeps_verdicts(before: [Station], after: [Station]) -> Bool {
  every at, was in before {
    after[at].failures_in_a_row == was.failures_in_a_row
      and every position, view in was.views { after[at].views[position].trouble == view.trouble }
  }
}

pub fn Patrol.new(site: Site, now: MonotonicTime) -> Patrol {
  claim result.terrain.cells == site.cells and result.tuning == site.tuning
  claim result.terrain.site_levels == site.cells.map(cell => cell.danger)
  claim every time in result.last_seen.times { time is none }
  claim every count in result.approaches.counts { count == 0 }
  claim result.stations.size == site.cameras.size
  claim every at, camera in site.cameras { station.is_new(result.stations[at], camera) }

  Patrol {
    tuning: site.tuning,
    terrain: Terrain(site.cells),
    last_seen: LastSeen(site.cells.size),
    stations: site.cameras.map(camera => Station(camera, now)),
    inventory: Inventory(site.cells.size),
    started: now,
    approaches: Approaches(site.cells.size, now),
  }
}

pub fn Patrol.set_link(edit self, camera: Size, link: Link) {
  claim every at, was in old @stations {
    @stations[at].link == if at == camera { link } else { was.link }
  }

  if link is not :online { @stations[camera].note_absence() }
  @stations[camera].link = link
}

pub fn Patrol.note_position(edit self, camera: Size, preset: Int?) {
  // A jam ends only when that camera has reached the preset that it was sent to, and isn't held.
  claim every at, was in old @stations {
    if was.mobility.is_jammed and not @stations[at].mobility.is_jammed {
      at == camera and was.is_free() and preset is not none and preset == was.mobility.turning_to
    }
  }

  // And then it does end.
  claim if (old @stations)[camera].is_free()
      and preset is not none
      and preset == (old @stations)[camera].mobility.turning_to {
    not @stations[camera].mobility.is_jammed
  }

  // Wherever a held camera ends up may be the dispatcher's doing.
  edit station = @stations[camera]
  if not station.is_free() { station.mobility.forget_move() }
  station.mobility.note_position(preset)
}

pub fn Patrol.is_free(self, camera: Size) -> Bool { @stations[camera].is_free() }

pub fn Patrol.find_camera(self, name: Str) -> Size fails UnknownName {
  @stations.find_where(station => station.name == name) else fail UnknownName.camera(name)
}

pub fn Patrol.custody_of(self, camera: Str) -> Custody fails UnknownName {
  claim every station in @stations {
    station.name != camera or (succeeds and result == station.custody)
  }

  @stations[@find_camera(camera)].custody
}

pub fn Patrol.hold(edit self, camera: Str, dispatcher: Str) fails UnknownName | HeldByOther {
  claim if succeeds {
    any station in @stations {
      station.name == camera and station.custody.holder == dispatcher
    }
  }

  claim every at, was in old @stations {
    if was.name == camera and (was.custody.holder else dispatcher) == dispatcher {
      succeeds
    } else {
      @stations[at].custody.holder == was.custody.holder
    }
  }

  edit station = @stations[@find_camera(camera)]
  station.note_absence()
  station.custody.hold(dispatcher)
}

pub fn Patrol.release(edit self, camera: Str, dispatcher: Str) fails UnknownName | HeldByOther {
  claim every at, was in old @stations {
    if was.name == camera and (was.custody.holder else dispatcher) == dispatcher {
      succeeds and @stations[at].custody.holder is none
    } else {
      @stations[at].custody.holder == was.custody.holder
    }
  }

  edit station = @stations[@find_camera(camera)]
  was_held = station.custody.holder is not none
  station.custody.release(dispatcher)
  if was_held { station.mobility.forget_move() }
}

pub fn Patrol.set_danger(edit self, level: Danger, names: [Text]) fails UnknownName {
  claim succeeds == terrain.has_cells(old @terrain, names)
  claim if succeeds {
    terrain.obeys(old @terrain, @terrain, level, names)
  } else {
    identical(self, old self)
  }

  @terrain.set_danger(level, names)
}

pub fn Patrol.orders(self) -> Orders {
  claim every station in @stations { result.holds.get(station.name) == station.custody.holder }
  claim every name, _ in result.holds {
    any station in @stations { station.name == name }
  }

  claim every name: Text {
    order = @terrain.orders.get(name)
    result.danger.get(name) == order?.level
      and result.site_danger_when_ordered.get(name) == order?.site_level_then
  }

  var current = Orders { holds: Map(), danger: Map() }
  for name, order in @terrain.orders {
    current.danger[name] = order.level
    current.site_danger_when_ordered[name] = order.site_level_then
  }

  for station in @stations {
    if station.custody.holder is some(holder) { current.holds[station.name] = holder }
  }

  current
}

// Returns whether the site file overrode any danger that was saved. Fails if a held camera has left
// the site, since it may only have been renamed.
pub fn Patrol.restore(edit self, saved: Orders) -> Bool {
  claim if succeeds {
    every camera, dispatcher in saved.holds {
      any station in @stations {
        station.name == camera and station.custody.holder == dispatcher
      }
    }
  }

  claim if succeeds { terrain.restores(old @terrain, @terrain, saved, result) }

  for camera, dispatcher in saved.holds { @hold(camera, dispatcher) }
  @terrain.restore(saved)
}

// Asks to send one move to a camera now.
pub fn Patrol.permit_move(edit self, camera: Size, now: MonotonicTime) -> Bool {
  claim result == (@stations[camera].custody.holder is none and @stations[camera].link is :online)
  claim if result {
    @stations[camera].custody.quiet_at() >= now + custody.move_lifetime
  }

  edit station = @stations[camera]
  station.link is :online and station.custody.permit_move(now)
}

pub fn Patrol.note_move(edit self, camera: Size, preset: Int) {
  claim @stations[camera].mobility.turning_to == preset
    or @stations[camera].mobility.resting_at == preset

  @stations[camera].mobility.note_move(preset)
}

pub fn Patrol.note_move_answered(edit self, camera: Size) {
  claim every at, was in old @stations { at == camera or identical(@stations[at], was) }

  @stations[camera].custody.note_move_answered()
}

pub fn Patrol.report(self, now: MonotonicTime) -> report.Report { report.of(self, now) }
