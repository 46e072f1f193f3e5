// The task that drives one camera. Each camera has its own, so a slow one holds up no other.
import tasks
import web
import ./camera_api { CameraApi }
import ./live { Live }
import ./patrol { Outcome, Visit }
import ./sighting { Evidence, Flaw, Sighting, Status }
import ./site { Tuning }
import ./station { Fault, brief_absence }
import ./trays { Trays }

const max_retries = 2
const poll_interval = 500ms
const idle_pause = 2s

// Waiting a little longer than the settling time allows for a clock that runs slow, and for a
// camera that answers with the latest frame of its video.
const settle_margin = 250ms

pub data Sweeper {
  camera: Size,
  api: CameraApi,
  tuning: Tuning,
  stall_reason: Text,  // what to report of a picture that the disk takes too long over
}

data Reading { status: Status, asked_at: MonotonicTime }
data Interrupted {}

// Patrols until the task is canceled.
pub fn Sweeper.run(self) {
  // What's recorded of a visit is how that visit turned out.
  claim before Live.end_visit(ended, outcome, _) {
    last Live.begin_visit(@camera, _) returned some(begun)
      and begun == ended
      and last Sweeper.make_visit(_, ended) returned made
      and made == outcome
  }

  // A discard waits for the tray, so it's cleared only once the visit is on record.
  claim before Trays.clear(_) { Live.end_visit.calls.size > Trays.clear.calls.size }

  while not tasks.is_canceled() {
    Live.excuse_brief_absence(@camera, Clock.monotonic())
    if Live.begin_visit(@camera, Clock.monotonic()) is some(visit) {
      outcome = @make_visit(visit)
      Live.end_visit(visit, outcome, Clock.monotonic())
      Trays.clear(@camera)
    } else {
      @stand_by()
    }
  }
}

// A camera that comes back doesn't wait out the pause.
fn Sweeper.stand_by(self) {
  was_away = not Live.is_free(@camera)
  _ = @read_status() catch _ {}  // It has recorded why the camera can't be used.
  _ = live.camera_released.wait_until(idle_pause, () => was_away and Live.is_free(@camera))
}

// A recheck gets a single attempt, so that a bad view takes little of the camera's time.
fn Sweeper.make_visit(self, visit: Visit) -> Outcome {
  claim before Sweeper.attempt(_, attempted) { attempted == visit }
  claim last Sweeper.attempt returned outcome and outcome == result

  // A visit is tried again only if it was stuck or a brief outage cut it short. One that's stuck is
  // given up only after three attempts in all.
  claim before Sweeper.attempt(_, _) {
    Sweeper.attempt never called
      or last Sweeper.attempt returned :failed(:stuck)
      or (last Sweeper.attempt returned :failed(:no_answer)
        and last Sweeper.answers_soon returned true)
  }

  claim Sweeper.attempt.calls.size <= if visit.is_recheck { 1 } else { 3 }
  claim if result is :failed(:stuck) and not visit.is_recheck { Sweeper.attempt.calls.size == 3 }

  retries = if visit.is_recheck { 0 } else { max_retries }
  var outcome = @attempt(visit)
  for _ in 0..retries {
    is_back = outcome is :failed(:no_answer) and @answers_soon()
    if not is_back and outcome is not :failed(:stuck) { break }
    outcome = @attempt(visit)
  }

  outcome
}

// Waits out a brief outage, which would otherwise leave a good view unvisited until its recheck.
fn Sweeper.answers_soon(self) -> Bool {
  deadline = Clock.monotonic() + brief_absence
  while Clock.monotonic() < deadline and tasks.sleep(poll_interval) is :woke {
    _ = @read_status() catch e {
      if e is Fault(_) { continue }
    }

    return true
  }

  false
}

fn Sweeper.attempt(self, visit: Visit) -> Outcome {
  claim before Sweeper.photograph(_, preset) { preset == visit.preset }

  // Every picture that's accepted is offered to the archive, and no other.
  claim before Sweeper.keep(_, kept_for, sighting) {
    kept_for == visit and Sweeper.photograph returned sighting
  }

  claim after Sweeper.photograph(_, _) returned sighting {
    Sweeper.keep(self, visit, sighting) returned result
  }

  claim if result is :seen(_, _) | :unkept(_) { Sweeper.keep returned result }
  claim every Sweeper.photograph(_, _) failed problem {
    if problem is Fault(fault) { result == :failed(fault) } else { result is :interrupted }
  }

  sighting = @photograph(visit.preset) catch e {
    return match e {
      Interrupted(_) => :interrupted
      Fault(fault) => :failed(fault)
    }
  }

  @keep(visit, sighting)
}

fn Sweeper.keep(self, visit: Visit, sighting: Sighting) -> Outcome {
  // A visit counts as seen exactly when the very picture that was judged has been kept.
  claim (result is :seen(_, _)) == trays.hand_in returned some(:kept(_))
  claim if result is :seen(seen, kept) {
    seen == sighting and trays.hand_in returned some(:kept(kept))
  }

  claim before trays.hand_in(camera, label, picture) {
    camera == @camera
      and picture == sighting.file
      and Live.label(visit, _, picture.size, _) returned label
  }

  // No view or camera fails because it can't be.
  claim result is not :failed(_)

  now = Clock.monotonic()
  label = Live.label(visit, Clock.now() - (now - sighting.at), sighting.file.size, now)
  match trays.hand_in(@camera, label, sighting.file) {
    some(:kept(kept)) => :seen(sighting, kept)
    some(:unkept(reason)) => :unkept(reason)
    none if tasks.is_canceled() => :interrupted
    none => :unkept(@stall_reason)
  }
}

fn Sweeper.photograph(self, preset: Int) -> Sighting {
  // What's judged is the camera's own picture, between a status from before it and one from after.
  claim if succeeds {
    last sighting.confirm(_, @tuning) returned confirmed and confirmed == result
  }

  claim before CameraApi.photo(_) { Sweeper.turn_to returned _ }
  claim before sighting.confirm(evidence, _) {
    evidence.preset == preset
      and last Sweeper.turn_to returned arrival
      and evidence.before == arrival.status
      and evidence.asked_at == arrival.asked_at
      and last CameraApi.photo(@api) returned photo
      and evidence.photo == photo
      and after CameraApi.photo(_) returned _ {
        last CameraApi.status(@api) returned status and evidence.after == status
      }
  }

  arrival = @turn_to(preset)
  pause(@tuning.settle + settle_margin)
  picture: sighting.Photo? = @api.photo() catch _ { none }

  // This comes before any verdict on the picture, so that a takeover isn't counted as a fault.
  // Nor is an outage that lost the picture, which a second try might not notice.
  after = @read_status(may_retry: picture is not none).status
  photo = picture else fail Fault.no_picture
  evidence = Evidence { preset, asked_at: arrival.asked_at, before: arrival.status, photo, after }
  sighting.confirm(evidence, @tuning) catch flaw { fail fault_for(flaw) }
}

table fault_for(flaw: Flaw) -> Fault {
  :unconfirmed => :stuck
  :stale       => :stale
  :unclear     => :unclear
}

// Returns the first reading that has the camera at rest at the preset.
fn Sweeper.turn_to(self, preset: Int) -> Reading {
  claim if succeeds {
    last Sweeper.read_status returned reading and reading == result
  }

  var reading = @read_status()
  if reading.is_at(preset) { return reading }

  @send_move(preset, reading.status)
  deadline = Clock.monotonic() + @tuning.move_timeout
  while not reading.is_at(preset) {
    if reading.asked_at >= deadline { fail Fault.stuck }
    pause(poll_interval)
    reading = @read_status()
  }

  reading
}

// `latest` has to be read before the permit is given, or the move could outlive the permit.
fn Sweeper.send_move(self, preset: Int, latest: Status) {
  claim before CameraApi.move(_, _, _) { last Live.permit_move(@camera, _) returned true }
  claim before Live.permit_move(_, asked_at) { last Clock.monotonic returned asked_at } except [
    web.Http,
  ]
  claim before CameraApi.move(_, target, status) {
    target == preset and status == latest and Live.note_move(@camera, preset) called
  }

  claim CameraApi.move.calls.size <= 1
  claim before Live.note_move_answered(camera) {
    camera == @camera and CameraApi.move returned true
  }

  if not Live.permit_move(@camera, Clock.monotonic()) { fail Interrupted {} }
  Live.note_move(@camera, preset)
  if @api.move(preset, latest) { Live.note_move_answered(@camera) }
}

// Records what the camera says, and fails unless the patrol may go on using it.
fn Sweeper.read_status(self, may_retry: Bool = true) -> Reading {
  claim if succeeds {
    last CameraApi.status(@api) returned status and status == result.status
  }

  // What's recorded of a camera is what it answered, or that it didn't.
  claim after CameraApi.status(_) returned status {
    Live.set_link(@camera, if status.held { :held_at_controls } else { :online }) called
      and Live.note_position(@camera, status.resting?.preset) called
  }

  claim if fails Fault.no_answer {
    any Live.set_link(camera, link) returned _ { camera == @camera and link is :lost(_) }
  }

  claim Live.set_link.calls.size <= 1 and Live.note_position.calls.size <= 1

  asked_at = Clock.monotonic()
  status = @api.status(may_retry) catch e {
    if tasks.is_canceled() { fail Interrupted {} }
    Live.set_link(@camera, :lost(e.operator_message()))
    fail Fault.no_answer
  }

  Live.set_link(@camera, if status.held { :held_at_controls } else { :online })
  Live.note_position(@camera, status.resting?.preset)
  if not Live.is_free(@camera) { fail Interrupted {} }
  Reading { status, asked_at }
}

fn Reading.is_at(self, preset: Int) -> Bool { @status.resting?.preset == preset }

fn pause(duration: Duration) {
  if tasks.sleep(duration) is not :woke { fail Interrupted {} }
}
