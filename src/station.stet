// What the patrol knows about one camera: who has it, whether it answers and turns, and which views
// work. What it owes those views is in catching_up.stet.
part catching_up

import ./custody { Custody }
import ./mobility { Mobility }
import ./site { Camera }

// Once this many views that were working have failed in a row, the whole camera is taken to have
// failed, without waiting for each of the others to be tried.
const failures_for_breakdown = 2

// After a failed recheck, a camera's working views get this many times as long as it took.
const recheck_pause_factor = 3

pub table Fault | description: Str {
  unclear       | "no clear picture"
  stuck         | "stuck"
  stale         | "stale picture"
  no_picture    | "no readable picture"
  no_answer     | "stopped answering"
}

pub type Link = unknown | lost(reason: Text) | online | held_at_controls
pub data Trouble { fault: Fault, at: MonotonicTime }

pub data ViewState {
  preset: Int,
  cells: List<Size>,
  trouble: Trouble? = none,  // how the last visit failed, if it did
  setbacks: Size = 1,        // since its last visit, counting the start as one
}

pub type Station {
  pub readonly name: Text,
  pub readonly views: List<ViewState>,
  pub custody: Custody,
  pub link: Link = :unknown,
  pub mobility: Mobility = Mobility(),
  pub last_choice: Size? = none,  // the view of its latest visit, or none if it has stood by since
  pub visit_time: Duration = 0s,  // how long its latest good visit took
  pub readonly chore_delay: ChoreDelay = ChoreDelay {},
  pub readonly grace: Grace? = none,
  pub readonly last_discard: MonotonicTime = MonotonicTime.distant_past(),  // that set a view back
  pub readonly breakdown: Fault? = none,
  pub readonly rechecks_resume: MonotonicTime,
  pub readonly failures_in_a_row: Int = 0,  // of views that were working
}
  // A camera has failed exactly when two views have, with no success since, or when all have.
  claim (@breakdown is none)
    == (@failures_in_a_row < 2 and any view in @views { view.trouble is none })

// A camera starts with the site file's views, and covers nothing until it has answered.
pub spec fn is_new(station: Station, camera: Camera) -> Bool {
  station.name == camera.name
    and station.link is :unknown
    and station.failures_in_a_row == 0
    and station.chore_delay == ChoreDelay { turns: 0, must_rotate: false }
    and not station.mobility.is_jammed
    and station.views.size == camera.views.size
    and every at, view in camera.views {
      station.views[at].preset == view.preset
        and station.views[at].cells == view.cells
        and station.views[at].trouble is none
        and station.views[at].setbacks == 1
    }
}

pub fn Station.new(camera: Camera, now: MonotonicTime) -> Station {
  claim is_new(result, camera)

  views = camera.views.map(view => ViewState { preset: view.preset, cells: view.cells })
  Station { name: camera.name, views, custody: Custody(now), rechecks_resume: now }
}

// Whether the patrol may use it. One that has broken down is still used, to find when it recovers.
pub fn Station.is_free(self) -> Bool {
  claim result
    == not (@custody.holder is not none or @link is :unknown | :lost(_) | :held_at_controls)

  @link is :online and @custody.holder is none
}

// Whether it counts as covering the cells of its working views.
pub fn Station.is_available(self) -> Bool {
  @is_free() and @breakdown is none and not @mobility.is_jammed
}

pub fn Station.note_success(edit self, view: Size) {
  // A picture doesn't show that the camera can turn.
  claim @mobility == old @mobility

  @views[view].trouble = none
  @breakdown = none
  @failures_in_a_row = 0
}

pub spec fn is_stuck_everywhere(station: Station) -> Bool {
  station.views.size >= 3 and every view in station.views {
    view.preset == station.mobility.resting_at or station.mobility.stuck_presets.has(view.preset)
  }
}

pub fn Station.note_failure(edit self, view: Size, trouble: Trouble, time_taken: Duration) {
  // The second view to become stuck since the camera last turned makes it jammed. So does the last
  // of those that it would have to turn to.
  claim if trouble.fault is :stuck {
    preset = @views[view].preset
    is_new = (old @views)[view].trouble?.fault != :stuck
    @mobility.first_stuck
        == (if is_new { old @mobility.first_stuck else preset } else { old @mobility.first_stuck })
      and (every other: Int {
        @mobility.stuck_presets.has(other)
          == (other == preset or (old @mobility.stuck_presets).has(other))
      })
      and @mobility.is_jammed
        == (old @mobility.is_jammed
          or (is_new and @mobility.first_stuck != preset)
          or is_stuck_everywhere(self))
  } else {
    @mobility == old @mobility
  }

  if trouble.fault is :stuck {
    was_stuck = @views[view].trouble?.fault == :stuck
    @mobility.note_stuck(@views[view].preset, was_stuck, @views.map(each => each.preset))
  }

  if @views[view].trouble is none {
    @failures_in_a_row += 1
  } else {
    @rechecks_resume = trouble.at + time_taken * recheck_pause_factor
  }

  @views[view].trouble = trouble
  sees_nothing = @views.all(each => each.trouble is not none)
  if sees_nothing or @failures_in_a_row >= failures_for_breakdown { @breakdown = trouble.fault }
}
