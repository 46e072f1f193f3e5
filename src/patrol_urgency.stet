// How badly each cell needs a visit.
part of patrol

pub fn Patrol.revisit_time(self, cell: Size) -> Interval {
  @tuning.revisit.at(@terrain.cells[cell].danger)
}

fn Patrol.is_on_time(self, view: ViewState, now: MonotonicTime) -> Bool {
  claim not result or every cell in view.cells {
    @last_seen.times[cell] is not none and @waited(cell, now) <= @interval(cell)
  }

  view.cells.all(cell => @last_seen.times[cell] is some(seen) and now - seen <= @revisit_time(cell))
}

fn Patrol.urgency(self, cell: Size, now: MonotonicTime) -> i128 {
  // A cell with time in hand never outranks one that's due, unless a camera is turning to that one.
  claim if @has_time_in_hand(cell, now) {
    result < planner.due
  } else if now >= @started and @approaches.counts[cell] == 0 {
    result >= planner.due
  }

  // A camera that's on its way, and never gets there, can't keep the others off for ever.
  claim if @waited(cell, now).micros() >= 2 * @interval(cell).micros() { result >= planner.due }

  interval = @revisit_time(cell)
  urgency = match @last_seen.times[cell] {
    some(seen) => planner.urgency(now - seen, interval)
    none => planner.due + planner.urgency(now - @started, interval)
  }

  @approaches.discount(cell, urgency, now)
}

spec fn Patrol.interval(self, cell: Size) -> Duration {
  @tuning.revisit.at(@terrain.cells[cell].danger)
}

spec fn Patrol.waited(self, cell: Size, now: MonotonicTime) -> Duration {
  now - (@last_seen.times[cell] else @started)
}

spec fn Patrol.has_time_in_hand(self, cell: Size, now: MonotonicTime) -> Bool {
  @last_seen.times[cell] is some(seen) and now - seen < @interval(cell)
}

// Higher danger never lowers a cell's urgency, and nor does a longer wait. This compares two cells
// of one patrol, or one cell before and after its danger is raised.
pub proof fn more_danger_is_never_less_urgent(
  calm: Patrol,
  calm_cell: Size,
  tense: Patrol,
  tense_cell: Size,
  now: MonotonicTime,
) {
  require calm.tuning == tense.tuning
  require calm_cell < calm.terrain.cells.size and tense_cell < tense.terrain.cells.size
  require Int(calm.terrain.cells[calm_cell].danger) <= Int(tense.terrain.cells[tense_cell].danger)
  require 0s <= calm.waited(calm_cell, now) <= tense.waited(tense_cell, now)
  require calm.last_seen.times[calm_cell] is not none or tense.last_seen.times[tense_cell] is none
  require calm.approaches.counts[calm_cell] >= tense.approaches.counts[tense_cell]
  require calm.approaches.expected_by[calm_cell] >= tense.approaches.expected_by[tense_cell]
  claim calm.urgency(calm_cell, now) <= tense.urgency(tense_cell, now)

  (lower, higher) = (calm.terrain.cells[calm_cell].danger, tense.terrain.cells[tense_cell].danger)
  waited = tense.waited(tense_cell, now)
  planner.more_danger_is_never_less_urgent(waited, calm.tuning.revisit, lower, higher)
}
