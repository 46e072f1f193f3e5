// Chooses a camera's next view.
//
// Cells aren't assigned to cameras. Each camera turns to the most urgent cell that it can see, so
// when one drops out, its cells grow urgent and draw the others. A camera that's catching up goes
// by danger first, since its backlog would outrank every cell that's still on time.
import ./danger { Danger, Interval, Intervals }
import ./station { Station, ViewState }

// The urgency of a cell that has just fallen due.
pub const due: i128 = 1_000_000

// How much of its interval a cell has waited, in millionths.
pub fn urgency(waited: Duration, interval: Interval) -> i128 {
  due * waited.micros() / interval.micros()
}

pub proof fn more_danger_is_never_less_urgent(
  waited: Duration,
  intervals: Intervals,
  lower: Danger,
  higher: Danger,
) {
  require waited >= 0s and Int(lower) <= Int(higher)
  claim urgency(waited, intervals.at(lower)) <= urgency(waited, intervals.at(higher))
}

pub spec fn can_patrol(station: Station) -> Bool {
  station.link is :online
    and station.custody.holder is none
    and not station.mobility.is_jammed
    and any view in station.views { view.trouble is none }
}

// Returns a position in `station.views`, or none if the camera should stay still for now.
pub fn choose_view(
  station: Station,
  now: MonotonicTime,
  recheck: Duration,
  urgency_of: fn(Size) -> i128,
  interval_of: readonly fn(Size) -> Interval,
) -> Size? {
  claim if result is some(best) and can_patrol(station) and not station.is_catching_up() {
    best < station.views.size
      and (station.views[best].trouble is not none or any chosen in station.views[best].cells {
        every view in station.views {
          view.trouble is not none
            or every cell in view.cells { urgency_of(cell) <= urgency_of(chosen) }
        }
      })
  }

  if not station.is_free() { return none }
  if station.mobility.is_jammed { return view_while_jammed(station, now, recheck) }
  if station.is_catching_up() {
    return view_while_catching_up(station, now, recheck, urgency_of, interval_of)
  }

  working = most_urgent_view(station, station.views.map(view => view.trouble is none), urgency_of)
  if working is some(view) {
    if now < station.rechecks_resume { return view }

    // Rechecks that succeed need no pause, but they make room for a cell that's pressing.
    is_pressed = pressing_interval(station, urgency_of, interval_of) is not none
    if is_pressed and not station.is_chore_due() { return view }
  }

  view_to_recheck(station, now, recheck, none, interval_of) else working
}

fn view_while_catching_up(
  station: Station,
  now: MonotonicTime,
  recheck: Duration,
  urgency_of: fn(Size) -> i128,
  interval_of: readonly fn(Size) -> Interval,
) -> Size {
  claim result < station.views.size
  claim if station.is_chore_due() {
    station.owes_longest(station.views[result])
  } else if pressing_interval(station, urgency_of, interval_of) is some(interval) {
    any cell in station.views[result].cells { interval_of(cell) <= interval }
  }

  owed = owed_view(station, now, recheck, urgency_of)
  if station.is_chore_due() { return owed }
  view = most_pressing_view(station, urgency_of, interval_of) else owed
  if now < station.rechecks_resume { return view }

  // A view that has failed may also go ahead of one in less danger.
  interval = shortest_interval(station.views[view], interval_of)
  view_to_recheck(station, now, recheck, interval, interval_of) else view
}

// Of the views that may be tried now and have been owed a visit longest, this finds the most
// urgent.
fn owed_view(
  station: Station,
  now: MonotonicTime,
  recheck: Duration,
  urgency_of: fn(Size) -> i128,
) -> Size {
  require station.is_catching_up()
  claim result < station.views.size and station.owes_longest(station.views[result])

  is_candidate = station.longest_owed_among(view => may_try(station, view, now, recheck))
  most_urgent_view(station, is_candidate, urgency_of) else panic("a working view may be tried")
}

fn may_try(station: Station, view: ViewState, now: MonotonicTime, recheck: Duration) -> Bool {
  trouble = view.trouble else return true
  now >= station.rechecks_resume and now - trouble.at >= recheck
}

// Returns the interval of the pressing cell that's in most danger, if any working view has one. A
// cell is pressing if it will be half due by the end of a visit that starts now.
pub fn pressing_interval(
  station: Station,
  urgency_of: fn(Size) -> i128,
  interval_of: readonly fn(Size) -> Interval,
) -> Interval? {
  claim every view in station.views {
    view.trouble is not none or every cell in view.cells {
      station.visit_time < 0s
        or urgency_of(cell) < due / 2
        or (result is some(found) and found <= interval_of(cell))
    }
  }

  claim if result is some(found) {
    any view in station.views {
      view.trouble is none and any cell in view.cells { interval_of(cell) == found }
    }
  }

  var shortest: Interval? = none
  for view in station.views {
    if view.trouble is not none { continue }
    for cell in view.cells {
      interval = interval_of(cell)
      if urgency_of(cell) + urgency(station.visit_time, interval) >= due / 2 {
        shortest = min(shortest else interval, interval)
      }
    }
  }

  shortest
}

// Of the pressing cells that are in most danger, this finds the most urgent.
fn most_pressing_view(
  station: Station,
  urgency_of: fn(Size) -> i128,
  interval_of: readonly fn(Size) -> Interval,
) -> Size? {
  // A pressing cell has a working view, and one is found.
  claim if pressing_interval(station, urgency_of, interval_of) is some(shortest) {
    result is some(best)
      and best < station.views.size
      and station.views[best].trouble is none
      and any cell in station.views[best].cells { interval_of(cell) == shortest }
  }

  interval = try pressing_interval(station, urgency_of, interval_of)
  is_candidate = station.views.map(
    view => view.trouble is none and view.cells.any(cell => interval_of(cell) == interval)
  )
  most_urgent_view(station, is_candidate, cell => {
    if interval_of(cell) == interval { urgency_of(cell) } else { 0 }
  })
}

// A jammed camera photographs the view that it faces before each try at another, so that view waits
// for one stuck move at most. The others take turns, since any of them can end the jam.
fn view_while_jammed(station: Station, now: MonotonicTime, recheck: Duration) -> Size? {
  var faced: Size? = none, others = List<Size>()
  for at, view in station.views {
    if last_failure(view) > now - recheck { continue }
    if view.preset == station.mobility.resting_at { faced = at } else { others.push(at) }
  }

  may_try_another = station.last_choice == faced and now >= station.rechecks_resume
  if faced is not none and not may_try_another { return faced }
  others.min_by(at => last_failure(station.views[at])) else faced
}

fn last_failure(view: ViewState) -> MonotonicTime {
  view.trouble?.at else MonotonicTime.distant_past()
}

// A view is ranked by its most urgent cell, so a wide view can't keep a narrow one waiting. The
// total only breaks ties. `is_candidate` has a flag for each view. If it were a function, a proof
// that some view is found would have to show that no call of it panics.
fn most_urgent_view(station: Station, is_candidate: [Bool], urgency_of: fn(Size) -> i128) -> Size? {
  proved require is_candidate.size == station.views.size
  claim (result is none) == not is_candidate.has(true)
  claim if result is some(best) {
    best < station.views.size and is_candidate[best] and any chosen in station.views[best].cells {
      every at, view in station.views {
        not is_candidate[at] or every cell in view.cells { urgency_of(cell) <= urgency_of(chosen) }
      }
    }
  }

  var ranked = List<(Size, (i128, i128))>()
  for at, view in station.views {
    invariant every entry in ranked {
      entry.0 < at
        and is_candidate[entry.0]
        and any cell in station.views[entry.0].cells { urgency_of(cell) == entry.1.0 }
    }

    invariant every done in 0..at {
      not is_candidate[done] or any entry in ranked {
        every cell in station.views[done].cells { urgency_of(cell) <= entry.1.0 }
      }
    }

    if not is_candidate[at] { continue }
    urgencies = view.cells.map(cell => urgency_of(cell))
    ranked.push((at, (urgencies.max() else panic("every view has cells"), urgencies.sum())))
  }

  ranked.max_by(((_, rank)) => rank).map(((at, _)) => at)
}

// Chooses among the views that have been left alone for `recheck`. Counting the wait twice gives an
// extreme view about five tries to a low one's one, with the default settings. At thirty to one, a
// few that stay in fog would keep a low one waiting until it was overdue.
fn view_to_recheck(
  station: Station,
  now: MonotonicTime,
  recheck: Duration,
  shorter_than: Interval?,
  interval_of: readonly fn(Size) -> Interval,
) -> Size? {
  claim if result is some(best) { may_recheck(station, best, shorter_than, interval_of) }

  var ranked = List<(Size, F64)>()
  for at, view in station.views {
    invariant every entry in ranked { may_recheck(station, entry.0, shorter_than, interval_of) }

    trouble = view.trouble else continue
    waited = now - trouble.at
    if waited < recheck { continue }
    interval = shortest_interval(view, interval_of)
    if shorter_than is some(limit) and interval >= limit { continue }
    ranked.push((at, waited.float_seconds().powi(2) / interval.float_seconds()))
  }

  ranked.max_by(((_, rank)) => rank).map(((at, _)) => at)
}

spec fn may_recheck(
  station: Station,
  view: Size,
  shorter_than: Interval?,
  interval_of: readonly fn(Size) -> Interval,
) -> Bool {
  view < station.views.size
    and station.views[view].trouble is not none
    and if shorter_than is some(limit) {
      any cell in station.views[view].cells { interval_of(cell) < limit }
    }
}

fn shortest_interval(view: ViewState, interval_of: readonly fn(Size) -> Interval) -> Interval {
  view.cells.map(cell => interval_of(cell)).min() else panic("every view has cells")
}
