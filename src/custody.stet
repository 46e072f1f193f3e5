// Who may move a camera: the patrol, or a dispatcher.
//
// A hold stops new moves at once, but one that was sent just before may still be on its way. So
// every move expires, and a camera is handed over only when each move was answered or has expired.

// A camera drops a move that reaches it this long after the status that the move was based on.
pub const move_lifetime = 10s

// This allows for a camera's clock that runs slow.
const clock_margin = 1s

pub data HeldByOther { holder: Text }

pub type Custody {
  pub readonly holder: Text?,
  latest_move_expires: MonotonicTime?,  // none once it has been answered
  earlier_moves_expire: MonotonicTime,
}
  // Nothing but a release ends a hold, or passes it to someone else.
  claim every method except [release] { old @holder is none or @holder == old @holder }
  // Only an answer can bring a handover forward, and never past the moves before the latest.
  claim every method except [note_move_answered] { @quiet_at() >= (old self).quiet_at() }
  claim every method {
    @quiet_at() >= @earlier_moves_expire >= old @earlier_moves_expire
  }

// An earlier run of the patrol may have sent a move just before `now`.
pub fn Custody.new(now: MonotonicTime) -> Custody {
  claim result.quiet_at() >= now + move_lifetime

  Custody { holder: none, latest_move_expires: none, earlier_moves_expire: expiry(now) }
}

fn expiry(sent: MonotonicTime) -> MonotonicTime { sent + (move_lifetime + clock_margin) }

// Fails if anyone else holds the camera.
fn Custody.check_free_for(self, dispatcher: Str) {
  if @holder is some(holder) and holder != dispatcher { fail HeldByOther { holder } }
}

pub fn Custody.hold(edit self, dispatcher: Str) {
  claim succeeds == (old @holder is none or old @holder == dispatcher)
  claim if succeeds { @holder == dispatcher }

  @check_free_for(dispatcher)
  @holder = dispatcher
}

pub fn Custody.release(edit self, dispatcher: Str) {
  claim if old @holder == dispatcher { @holder is none } else { @holder == old @holder }

  @check_free_for(dispatcher)
  @holder = none
}

// Asks to send one move now.
pub fn Custody.permit_move(edit self, now: MonotonicTime) -> Bool {
  claim result == (@holder is none)
  claim @quiet_at() >= (old self).quiet_at()
  claim if result { @quiet_at() >= now + move_lifetime }
  claim if result { @earlier_moves_expire >= (old self).quiet_at() }

  if @holder is not none { return false }
  @earlier_moves_expire = @quiet_at()
  @latest_move_expires = expiry(now)
  true
}

// An answer to the latest move says nothing about earlier ones, which it may have overtaken.
pub fn Custody.note_move_answered(edit self) { @latest_move_expires = none }

// The time from which none of the moves that were sent can still start.
pub fn Custody.quiet_at(self) -> MonotonicTime {
  latest = @latest_move_expires else return @earlier_moves_expire
  max(latest, @earlier_moves_expire)
}
