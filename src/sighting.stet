// What it takes for a picture to count: it's fresh, it's clear, and its position is confirmed.
import json { Json }
import ./picture { Clarity }
import ./site { Tuning }

// Milliseconds on a camera's own clock, which is never compared with ours. The limit is the largest
// whole number that every JSON reader keeps exact.
pub type CameraTime = Int where 0 <= it <= 1 << 53

// What a camera says about itself.
pub data Status {
  clock_ms: CameraTime,
  resting: Rest?,  // none while it's turning, or isn't at a preset
  held: Bool,      // whether a dispatcher has taken it at its own controls
}

pub Status is Json

pub data Rest { preset: Int, since_ms: CameraTime }
pub data Photo { file: Frozen<List<u8>>, taken_ms: CameraTime, clarity: Clarity, brightness: Int }

pub data Evidence {
  preset: Int,              // where the camera was told to go
  asked_at: MonotonicTime,  // when `before` was asked for, so a fresh photo is newer than this
  before: Status,
  photo: Photo,
  after: Status,
}

pub type Flaw = unconfirmed | stale | unclear

// Evidence that has passed. It's the only thing that can mark a cell as seen.
pub type Sighting {
  pub readonly preset: Int,
  pub readonly at: MonotonicTime,
  pub readonly file: Frozen<List<u8>>,
}

pub fn confirm(evidence: Evidence, tuning: Tuning) -> Sighting {
  claim succeeds == is_convincing(evidence, tuning)
  claim if succeeds {
    result.preset == evidence.preset
      and result.at == evidence.asked_at
      and result.file == evidence.photo.file
  }

  Evidence { preset, asked_at, before, photo, after } = evidence
  rest = before.resting else fail Flaw.unconfirmed

  // Comparing `since_ms` too catches a camera that turned away and came back.
  if rest.preset != preset or after.resting != rest { fail Flaw.unconfirmed }
  if photo.taken_ms <= before.clock_ms or photo.taken_ms > after.clock_ms { fail Flaw.stale }
  if photo.taken_ms - rest.since_ms < tuning.settle.ms() { fail Flaw.stale }
  if photo.clarity < tuning.min_clarity { fail Flaw.unclear }
  if photo.brightness < tuning.min_brightness { fail Flaw.unclear }
  Sighting { preset, at: asked_at, file: photo.file }
}

spec fn is_convincing(evidence: Evidence, tuning: Tuning) -> Bool {
  evidence.before.resting is some(first)
    and evidence.after.resting is some(second)
    and first.preset == evidence.preset
    and second.preset == evidence.preset
    and first.since_ms == second.since_ms
    and second.since_ms + tuning.settle.ms() <= evidence.photo.taken_ms
    and evidence.before.clock_ms < evidence.photo.taken_ms <= evidence.after.clock_ms
    and evidence.photo.clarity >= tuning.min_clarity
    and evidence.photo.brightness >= tuning.min_brightness
}
