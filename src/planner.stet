// Chooses a camera's next view.
//
// Cells aren't assigned to cameras. Each camera turns to the most urgent cell that it can see, so
// when one drops out, its cells grow urgent and draw the others.
import ./danger { Danger, Interval, Intervals }
import ./station { Station, ViewState }

// The urgency of a cell that has just fallen due.
pub const due: i128 = 1_000_000

// This leaves a camera's working views three quarters of its time while the others recover.
const visits_between_rechecks = 3

// How much of its interval a cell has waited, in millionths.
pub fn urgency(waited: Duration, interval: Interval) -> i128 {
  due * waited.micros() / interval.micros()
}

pub proof fn more_danger_is_never_less_urgent(
  waited: Duration,
  intervals: Intervals,
  lower: Danger,
  higher: Danger,
) {
  require waited >= 0s and Int(lower) <= Int(higher)
  claim urgency(waited, intervals.at(lower)) <= urgency(waited, intervals.at(higher))
}

pub spec fn can_patrol(station: Station) -> Bool {
  station.link is :online
    and station.custody.holder is none
    and not station.mobility.is_jammed
    and any view in station.views { view.trouble is none }
}

// Returns a position in `station.views`, or none if the camera should stay still for now.
pub fn choose_view(
  station: Station,
  now: MonotonicTime,
  recheck: Duration,
  urgency_of: fn(Size) -> i128,
  interval_of: fn(Size) -> Interval,
) -> Size? {
  if not station.is_free() { return none }
  if station.mobility.is_jammed { return view_while_jammed(station, now, recheck) }
  working = most_urgent_view(station, urgency_of)
  if working is some(view) {
    if now < station.rechecks_resume { return view }

    // Rechecks that succeed need no pause, but they make room for a cell that's half due.
    is_pressing = station.views[view].cells.any(cell => urgency_of(cell) >= due / 2)
    if is_pressing and station.visits_since_recheck < visits_between_rechecks { return view }
  }

  view_to_recheck(station, now, recheck, interval_of) else working
}

// A jammed camera photographs the view that it faces before each try at another, so that view waits
// for one stuck move at most. The others take turns, since any of them can end the jam.
fn view_while_jammed(station: Station, now: MonotonicTime, recheck: Duration) -> Size? {
  var faced: Size? = none, others = List<Size>()
  for at, view in station.views {
    if last_failure(view) > now - recheck { continue }
    if view.preset == station.mobility.resting_at { faced = at } else { others.push(at) }
  }

  may_try_another = station.last_choice == faced and now >= station.rechecks_resume
  if faced is not none and not may_try_another { return faced }
  others.min_by(at => last_failure(station.views[at])) else faced
}

fn last_failure(view: ViewState) -> MonotonicTime {
  view.trouble?.at else MonotonicTime.distant_past()
}

// A view is ranked by its most urgent cell, so a wide view can't keep a narrow one waiting. The
// total only breaks ties.
fn most_urgent_view(station: Station, urgency_of: fn(Size) -> i128) -> Size? {
  claim (result is none) == every view in station.views { view.trouble is not none }
  claim if result is some(best) {
    best < station.views.size
      and station.views[best].trouble is none
      and any chosen in station.views[best].cells {
        every view in station.views {
          view.trouble is not none
            or every cell in view.cells { urgency_of(cell) <= urgency_of(chosen) }
        }
      }
  }

  var ranked = List<(Size, (i128, i128))>()
  for at, view in station.views {
    invariant every entry in ranked {
      entry.0 < at
        and station.views[entry.0].trouble is none
        and any cell in station.views[entry.0].cells { urgency_of(cell) == entry.1.0 }
    }

    invariant every done in station.views[..at] {
      done.trouble is not none or any entry in ranked {
        every cell in done.cells { urgency_of(cell) <= entry.1.0 }
      }
    }

    if view.trouble is not none { continue }
    urgencies = view.cells.map(cell => urgency_of(cell))
    ranked.push((at, (urgencies.max() else panic("every view has cells"), urgencies.sum())))
  }

  ranked.max_by(((_, rank)) => rank).map(((at, _)) => at)
}

// Chooses among the views that have been left alone for `recheck`. Counting the wait twice gives an
// extreme view about five tries to a low one's one, with the default settings. At thirty to one, a
// few that stay in fog would keep a low one waiting until it was overdue.
fn view_to_recheck(
  station: Station,
  now: MonotonicTime,
  recheck: Duration,
  interval_of: fn(Size) -> Interval,
) -> Size? {
  var ranked = List<(Size, F64)>()
  for at, view in station.views {
    trouble = view.trouble else continue
    waited = now - trouble.at
    if waited < recheck { continue }
    interval = view.cells.map(cell => interval_of(cell)).min() else panic("every view has cells")
    ranked.push((at, waited.float_seconds().powi(2) / interval.float_seconds()))
  }

  ranked.max_by(((_, rank)) => rank).map(((at, _)) => at)
}
