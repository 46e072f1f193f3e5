// What a camera owes its views, and how long that may wait.
//
// A camera falls behind on every view when the patrol starts, when it's held or stops answering,
// and when one of its pictures can't be kept. A discard puts it behind on the views whose cells it
// has made older. Each of those is a setback, and the camera owes a view a visit while it has any.
// It's catching up until it has visited each working view that it owes.
//
// A chore is a visit that may be put off for a pressing cell: an owed visit while the camera is
// catching up, and a recheck once it has. planner.stet chooses which view each visit goes to.
part of station

// This leaves a camera three quarters of its visits for keeping up, and the rest for chores.
// Visiting each view when it's half due takes twice the time that it needs, so that's enough for a
// camera that needs three eighths of its time.
const max_chore_delay = 3

// Being away for up to this long between two visits doesn't set back a camera that's keeping up.
pub const brief_absence = 5s

// How long a camera's next chore has waited. Both kinds of chore share this, so the turns that a
// recheck has waited count toward the first owed visit after a hold, and the reverse.
pub data ChoreDelay {
  turns: Int = 0,  // each is a visit that put the chore off, a hold or an outage
  // A picture couldn't be kept. Its cell stays the most urgent, so the camera would never leave it
  // unless the chore came next. One owed visit after another takes it round all its views.
  must_rotate: Bool = false,
}

// A camera was keeping up at `on_time_at`, and needn't catch up if it's back by `ends`.
pub data Grace { on_time_at: MonotonicTime, ends: MonotonicTime }

pub fn ViewState.is_owed(self) -> Bool { @setbacks > 0 }

pub fn Station.is_catching_up(self) -> Bool {
  @views.any(view => view.trouble is none and view.is_owed())
}

// Whether it owes this view a visit, and has owed no working view one for longer. Outages may come
// so often that it never catches up, and then this is what gives each view its turn.
pub fn Station.owes_longest(self, view: ViewState) -> Bool {
  view.is_owed()
    and @views.all(other => other.trouble is not none or other.setbacks <= view.setbacks)
}

// Returns a flag for each view: of those that `may_try`, whether none has been owed a visit longer.
pub fn Station.longest_owed_among(self, may_try: readonly fn(ViewState) -> Bool) -> List<Bool> {
  var most = 0
  for view in @views {
    if may_try(view) { most = max(most, view.setbacks) }
  }

  @views.map(view => view.setbacks == most and may_try(view))
}

// Whether its next chore can't be put off again.
pub fn Station.is_chore_due(self) -> Bool {
  @chore_delay.must_rotate or @chore_delay.turns >= max_chore_delay
}

// Call this just before it's held or stops answering.
pub fn Station.note_absence(edit self) {
  if not @is_free() { return }
  @owe_every_view()
  @chore_delay.turns += 1
}

// A good picture couldn't be kept.
pub fn Station.note_unkept(edit self) {
  // If it was taken away during the visit, that has already set back every view.
  if @is_free() { @owe_every_view() }
  @chore_delay.must_rotate = true
}

fn Station.owe_every_view(edit self) {
  for edit view in @views { view.setbacks += 1 }
}

// A discard has made these cells older. Even if they're not quite due, they're a backlog, which
// would keep cells in more danger waiting unless it's caught up on.
pub fn Station.note_discard(edit self, cells: Set<Size>, now: MonotonicTime) {
  for edit view in @views {
    if not view.cells.any(cell => cells.has(cell)) { continue }
    view.setbacks += 1
    @last_discard = now
  }
}

// Call this as a visit begins. `is_pressing` says whether a pressing cell is keeping any recheck
// waiting.
pub fn Station.note_visit(edit self, view: Size, is_pressing: Bool) {
  if not @is_catching_up() {
    if is_pressing { @chore_delay.turns += 1 } else { @chore_delay = ChoreDelay {} }
  } else if @owes_longest(@views[view]) {
    @chore_delay = ChoreDelay {}
  } else if not @views[view].is_owed() {
    @chore_delay.turns += 1
  }

  @views[view].setbacks = 0
}

// It was keeping up when it began a visit, which has now ended.
pub fn Station.note_keeping_up(edit self, began: MonotonicTime, ended: MonotonicTime) {
  @grace = Grace { on_time_at: began, ends: ended + brief_absence }
}

// It was keeping up at its last picture of an earlier run, when a visit took as long as `pace`.
pub fn Station.recall_keeping_up(edit self, pictured: MonotonicTime, pace: Duration) {
  // That run may have finished the visit, and nearly all of the next.
  @note_keeping_up(pictured, pictured + pace * 2)
}

// If its absence has been brief, returns when it was last keeping up. Catching up would put a busy
// camera behind, so it may be excused the views that were on time then.
pub fn Station.excusable_since(self, now: MonotonicTime) -> MonotonicTime? {
  grace = try @grace

  // What was on time before a discard says nothing of the cells that it has set back.
  if @is_free() and now <= grace.ends and grace.on_time_at > @last_discard {
    grace.on_time_at
  } else {
    none
  }
}

// `is_excused` has a flag for each view.
pub fn Station.excuse_visits(edit self, is_excused: [Bool]) {
  for at, edit view in @views {
    if is_excused[at] { view.setbacks = 0 }
  }
}

// The rest of this file defines the terms for Patrol's claims about catching up.

pub spec fn is_caught_up(station: Station) -> Bool {
  every view in station.views { view.setbacks == 0 or view.trouble is not none }
}

pub spec fn is_owed_longest(station: Station, view: Size) -> Bool {
  setbacks = station.views[view].setbacks
  setbacks > 0
    and every other in station.views { other.trouble is not none or other.setbacks <= setbacks }
}

pub spec fn has_chore_due(station: Station) -> Bool {
  station.chore_delay.turns >= 3 or station.chore_delay.must_rotate
}

// The camera owes what it did, unless it has just been held or stopped answering.
pub spec fn keeps_backlog(was: Station, station: Station) -> Bool {
  added = if was.is_free() and not station.is_free() { 1 } else { 0 }
  station.chore_delay.turns == was.chore_delay.turns + added
    and station.chore_delay.must_rotate == was.chore_delay.must_rotate
    and every at, view in was.views { station.views[at].setbacks == view.setbacks + added }
}

// Each repeat visit puts off catching up, until the camera visits a view that it has owed one
// longest. Once it has caught up, only other visits put off a recheck.
pub spec fn counts_visit(was: Station, station: Station, visited: Size, is_recheck: Bool) -> Bool {
  marks_view = every at, view in was.views {
    station.views[at].setbacks == if at == visited { 0 } else { view.setbacks }
  }

  starts_again = station.chore_delay.turns == 0 and not station.chore_delay.must_rotate
  added = if is_caught_up(was) or was.views[visited].setbacks == 0 { 1 } else { 0 }
  goes_on = station.chore_delay.turns == was.chore_delay.turns + added
    and station.chore_delay.must_rotate == was.chore_delay.must_rotate

  if is_caught_up(was) {
    return marks_view and (starts_again or (goes_on and not is_recheck))
  }

  marks_view and if is_owed_longest(was, visited) { starts_again } else { goes_on }
}

pub spec fn Station.differs_only_in_grace(self, other: Station) -> Bool {
  identical(self, Station { ..other, grace: @grace })
}
