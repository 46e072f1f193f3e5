// How the patrol chooses each camera's next visit, and records how it ended.
part of patrol

// One camera's trip to one view. It's a recheck if the view has failed or the camera is jammed.
pub data Visit {
  camera: Size,
  view: Size,
  preset: Int,
  is_recheck: Bool,
  began: MonotonicTime,
  // the camera had caught up, and no cell of its working views was overdue
  is_keeping_up: Bool = false,
}

// A visit is interrupted when a dispatcher takes the camera, or the program stops. One that's
// unkept got a good picture, which couldn't be kept.
pub type Outcome = seen(Sighting, Kept) | unkept(reason: Text) | failed(Fault) | interrupted

// Call this before each visit. A camera that was keeping up, and is back soon enough with no
// discard in between, owes no visit to a view that was on time.
pub fn Patrol.excuse_brief_absence(edit self, camera: Size, now: MonotonicTime) {
  claim every at, was in old @stations {
    is_back_soon = at == camera
      and was.is_free()
      and was.grace is some(grace)
      and now <= grace.ends
      and grace.on_time_at > was.last_discard
    @stations[at].chore_delay == was.chore_delay and every position, view in was.views {
      is_excused =
        is_back_soon and was.grace is some(grace) and (old self).is_on_time(view, grace.on_time_at)
      @stations[at].views[position].setbacks == if is_excused { 0 } else { view.setbacks }
    }
  }

  since = @stations[camera].excusable_since(now) else return
  if not @stations[camera].views.any(view => view.is_owed()) { return }
  on_time = @stations[camera].views.map(view => @is_on_time(view, since))
  @stations[camera].excuse_visits(on_time)
}

// Chooses a camera's next visit, which has to be passed to `end_visit` when it's over.
pub fn Patrol.begin_visit(edit self, camera: Size, now: MonotonicTime) -> Visit? {
  // A camera that's free to patrol never stands idle, and one that isn't is left alone.
  claim if not (old @stations)[camera].is_free() { result is none }
  claim if planner.can_patrol((old @stations)[camera]) { result is not none }
  claim if result is some(visit) {
    station = (old @stations)[camera]
    visit.camera == camera
      and visit.view < station.views.size
      and visit.preset == station.views[visit.view].preset
      and visit.is_recheck
        == (station.views[visit.view].trouble is not none or station.mobility.is_jammed)
  }

  // Once it has caught up, and rechecks aside, it turns to the most urgent cell of its working
  // views, whoever else can see it.
  claim if result is some(visit)
      and not visit.is_recheck
      and is_caught_up((old @stations)[camera]) {
    views = (old @stations)[camera].views
    any chosen in views[visit.view].cells {
      every view in views {
        view.trouble is not none or every cell in view.cells {
          (old self).urgency(cell, now) <= (old self).urgency(chosen, now)
        }
      }
    }
  }

  // Until then, a half-due cell is passed over for one in less danger only once catching up has
  // been put off three times. That visit always goes to a view that it has owed one longest.
  claim if result is some(visit) and planner.can_patrol((old @stations)[camera]) {
    was = (old @stations)[camera]
    chosen = was.views[visit.view]
    is_caught_up(was)
      or if has_chore_due(was) {
        is_owed_longest(was, visit.view)
      } else {
        was.visit_time < 0s or every view in was.views {
          view.trouble is not none or every cell in view.cells {
            (old self).urgency(cell, now) < planner.due / 2 or any other in chosen.cells {
              (old self).revisit_time(other) <= (old self).revisit_time(cell)
            }
          }
        }
      }
  }

  // While a cell of its working views is half due, a camera that has caught up and isn't jammed
  // makes three other visits between rechecks.
  claim if result is some(visit) and visit.is_recheck and is_caught_up((old @stations)[camera]) {
    was = (old @stations)[camera]
    was.mobility.is_jammed or has_chore_due(was) or was.visit_time < 0s or every view in was.views {
      view.trouble is not none
        or every cell in view.cells { (old self).urgency(cell, now) < planner.due / 2 }
    }
  }

  claim every at, was in old @stations {
    if at == camera and result is some(visit) {
      counts_visit(was, @stations[at], visit.view, visit.is_recheck)
    } else {
      keeps_backlog(was, @stations[at])
    }
  }

  claim every cell, count in @approaches.counts {
    added = if result is some(visit) { share_in(visit, old @stations, cell) } else { 0 }
    count == (old @approaches.counts)[cell] + added
  }

  choice = planner.choose_view(
    @stations[camera],
    now,
    @tuning.recheck,
    cell => @urgency(cell, now),
    cell => @revisit_time(cell),
  )
  @stations[camera].last_choice = choice
  view = try choice
  station = @stations[camera]
  chosen = station.views[view]
  visit = Visit {
    camera,
    view,
    preset: chosen.preset,
    is_recheck: chosen.trouble is not none or station.mobility.is_jammed,
    began: now,
    is_keeping_up: not station.is_catching_up()
      and station.views.all(each => each.trouble is not none or @is_on_time(each, now)),
  }

  is_pressing = not visit.is_recheck
    and planner.pressing_interval(station, cell => @urgency(cell, now), cell => @revisit_time(cell))
      is not none

  // A recheck is likely to fail, so other cameras don't count on it.
  if not visit.is_recheck {
    @approaches.begin(chosen.cells, now + station.visit_time + @tuning.settle)
  }

  @stations[camera].note_visit(view, is_pressing)
  visit
}

// Describes a picture of `size` bytes that a visit has taken.
pub fn Patrol.label(self, visit: Visit, time: Moment, size: Size, now: MonotonicTime) -> Label {
  claim {
    view = @stations[visit.camera].views[visit.view]
    result.camera == @stations[visit.camera].name
      and result.preset == view.preset
      and result.cells == view.cells.map(cell => @terrain.cells[cell].name)
      and result.time == time
      and result.size == size
  }

  station = @stations[visit.camera]
  view = station.views[visit.view]
  cells = view.cells.map(cell => @terrain.cells[cell].name)
  pace: Duration? = if visit.is_keeping_up { now - visit.began } else { none }
  Label { time, camera: station.name, preset: view.preset, cells, size, pace }
}

pub fn Patrol.end_visit(edit self, visit: Visit, outcome: Outcome, now: MonotonicTime) {
  require visit.view < @stations[visit.camera].views.size
  claim outcome is :seen(_, _) or @last_seen == old @last_seen
  claim @storage.is_failing
    == (outcome is :unkept(_) or (old @storage.is_failing and outcome is not :seen(_, _)))

  // A sighting marks all the cells of the view that it was taken at, and no others.
  claim if outcome is :seen(sighting, _) {
    view = (old @stations)[visit.camera].views[visit.view]
    sighting.preset == view.preset and every cell, time in @last_seen.times {
      if view.cells.has(cell) {
        last_seen.is_later_of(time, (old @last_seen.times)[cell], sighting.at)
      } else {
        time == (old @last_seen.times)[cell]
      }
    }
  }

  claim every at, was in old @stations { at == visit.camera or identical(@stations[at], was) }
  claim follows_visit((old @stations)[visit.camera], @stations[visit.camera], visit.view, outcome)
  claim {
    (was, station) = ((old @stations)[visit.camera], @stations[visit.camera])
    if outcome is :unkept(_) {
      has_chore_due(station) and every at, view in was.views {
        station.views[at].setbacks == view.setbacks + (if was.is_free() { 1 } else { 0 })
      }
    } else {
      keeps_backlog(was, station)
    }
  }

  // However it ends, no cell goes on waiting for it.
  claim every cell, count in @approaches.counts {
    count == (old @approaches.counts)[cell] - share_in(visit, old @stations, cell)
  }

  edit station = @stations[visit.camera]
  if not visit.is_recheck { @approaches.end(station.views[visit.view].cells) }
  if visit.is_keeping_up and outcome is not :unkept(_) { station.note_keeping_up(visit.began, now) }

  match outcome {
    :seen(sighting, kept) => {
      @inventory.add(kept, station.views[visit.view].cells, sighting.at)
      @last_seen.record(station.views[visit.view], sighting, kept)
      station.note_success(visit.view)
      station.visit_time = now - visit.began
      @storage.note_success()
    }
    :unkept(reason) => {
      station.note_success(visit.view)
      station.note_unkept()
      @storage.note_failure(reason)
    }
    :failed(fault) =>
      station.note_failure(visit.view, Trouble { fault, at: now }, now - visit.began)
    :interrupted => {}
  }
}

// What a visit does to its camera: which views work, how many have failed, and whether it's jammed.
spec fn follows_visit(was: Station, station: Station, view: Size, outcome: Outcome) -> Bool {
  was_working = was.views[view].trouble is none
  keeps_others = every at, other in was.views {
    at == view or station.views[at] == ViewState { ..other, setbacks: station.views[at].setbacks }
  }

  keeps_others and match outcome {
    :seen(_, _) | :unkept(_) => station.views[view].trouble is none
      and station.failures_in_a_row == 0
      and station.mobility == was.mobility
    :failed(fault) => station.views[view].trouble?.fault == fault
      and station.failures_in_a_row == was.failures_in_a_row + (if was_working { 1 } else { 0 })
      and station.mobility.is_jammed
        == (was.mobility.is_jammed
          or (fault is :stuck and is_stuck_everywhere(station))
          or (fault is :stuck
            and was.views[view].trouble?.fault != :stuck
            and was.mobility.first_stuck is some(first)
            and first != was.views[view].preset))
    :interrupted => station.differs_only_in_grace(was)
  }
}

// What a visit adds to a cell's count of the visits under way.
spec fn share_in(visit: Visit, stations: [Station], cell: Int) -> Int {
  if visit.is_recheck { return 0 }
  stations[visit.camera].views[visit.view].cells.count(each => each == cell)
}
