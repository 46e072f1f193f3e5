// Passes each discard from its command's task to the thread that carries them out.
import cores
import io
import tasks
import server/mailbox
import ./archive { Archive }
import ./keeper
import ./patrol { UnknownName }
import ./picture_number { NumberRange }

pub data Discard { camera: Text, range: NumberRange }
pub type Answer = discarded(count: Int) | unknown_camera | failed(cause: io.Error) | stopped

pub locked port Discards = mailbox.Mailbox<Discard, Answer>

// Waits for as long as the disk takes.
pub fn ask(discard: Discard) -> Answer {
  mailbox.call(Discards, discard) catch _ { :stopped }
}

// Runs until it's canceled.
pub fn serve(archive: Archive) {
  mailbox.serve_each(Discards, discard => {
    cores.without_blocking(() => carry_out(discard, archive)) catch _ { :stopped }
  })
}

fn carry_out(discard: Discard, archive: Archive) -> Answer {
  // It discards just what was asked for, and succeeds only if that did.
  claim before keeper.discard(from, camera, range) {
    from == archive and camera == discard.camera and range == discard.range
  }

  claim if result is :discarded(count) { keeper.discard returned count }

  :discarded(keeper.discard(archive, discard.camera, discard.range)) catch e {
    match e {
      UnknownName(_) => :unknown_camera
      io.Error(cause) => :failed(cause)
      NoAnswer(_) | tasks.CancelReason(_) => :stopped
    }
  }
}
