// Whether a camera can turn. Only its position shows that: a jammed camera may still answer, accept
// moves and send clear pictures of whatever it faces.

pub type Mobility {
  pub readonly resting_at: Int? = none,  // the preset where its latest status had it
  pub readonly turning_to: Int? = none,  // the preset of its latest move, until it gets there
  pub readonly first_stuck: Int? = none,  // the first view to become stuck since it turned
  pub readonly stuck_presets: Set<Int> = Set(),  // where visits have ended stuck since it turned
  pub readonly is_jammed: Bool = false,
}
  // Staying where it is never counts as a turn.
  claim @turning_to is none or @turning_to != @resting_at
  // Nothing but a new position ends a jam.
  claim every method except [note_position] { @is_jammed or not old @is_jammed }

pub fn Mobility.new() -> Mobility { Mobility {} }

pub fn Mobility.note_move(edit self, preset: Int) {
  @turning_to = if preset == @resting_at { none } else { preset }
}

pub fn Mobility.forget_move(edit self) { @turning_to = none }

// Takes the preset from a status, or none if the camera isn't resting at one.
pub fn Mobility.note_position(edit self, preset: Int?) {
  claim if preset is not none and preset == old @turning_to {
    not @is_jammed and @first_stuck is none and @stuck_presets.is_empty()
  } else {
    @is_jammed == old @is_jammed
      and @first_stuck == old @first_stuck
      and @stuck_presets == old @stuck_presets
  }

  claim if old @is_jammed and not @is_jammed { preset is not none and preset != old @resting_at }

  if preset is not none and preset == @turning_to { self = Mobility {} }
  @resting_at = preset
}

// Records that a visit to one of the camera's `presets` has ended stuck.
pub fn Mobility.note_stuck(edit self, preset: Int, was_stuck: Bool, presets: [Int]) {
  @stuck_presets.add(preset)
  if presets.size >= 3 and presets.all(each => each == @resting_at or @stuck_presets.has(each)) {
    @is_jammed = true
  }

  // Until then, a view that stays stuck may only be a bad preset.
  if was_stuck { return }
  if @first_stuck is none {
    @first_stuck = preset
  } else if @first_stuck != preset {
    @is_jammed = true
  }
}
