// Passes each discard from its command's task to the thread that carries them out.
import cores
import io
import tasks
import server/mailbox
import ./archive { Archive, FolderId }
import ./keeper { OtherFolder }
import ./picture_number { NumberRange }
import ./site { UnknownName }

pub data Discard { folder: FolderId?, camera: Text, range: NumberRange }

pub type Answer =
  | discarded(count: Int)
  | other_folder(in_use: Text)
  | unknown_camera
  | failed(cause: io.Error)
  | stopped

pub locked port Discards = mailbox.Mailbox<Discard, Answer>

// Waits for as long as the disk takes.
pub fn ask(discard: Discard) -> Answer {
  mailbox.call(Discards, discard) catch _ { :stopped }
}

// Runs until it's canceled.
pub fn serve(archive: Archive) {
  mailbox.serve_each(Discards, discard => {
    cores.without_blocking(() => carry_out(discard, archive)) catch _ { :stopped }
  })
}

fn carry_out(discard: Discard, archive: Archive) -> Answer {
  // It discards just what was asked for, and succeeds only if that did.
  claim before keeper.discard(from, folder, camera, range) {
    from == archive
      and folder == discard.folder
      and camera == discard.camera
      and range == discard.range
  }

  claim if result is :discarded(count) { keeper.discard returned count }

  :discarded(keeper.discard(archive, discard.folder, discard.camera, discard.range)) catch e {
    match e {
      OtherFolder(_) => :other_folder(describe(archive.data_folder))
      UnknownName(_) => :unknown_camera
      io.Error(cause) => :failed(cause)
      NoAnswer(_) | tasks.CancelReason(_) => :stopped
    }
  }
}

// The caller may be in another working folder, where the same name means something else.
fn describe(folder: Path) -> Text {
  whole = io.real_path(folder) catch _ { return folder.display() }
  if whole == folder.display() { whole } else { "{folder.display()} ({whole})" }
}
