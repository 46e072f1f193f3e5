// Writes the cameras' pictures to the archive. Only the patrol does that, while it holds the data
// folder's lock.
//
// No call on a file has a time limit here. One that was abandoned could still act much later, on
// what had by then become another picture's draft.
import error
import io
import semaphore
import tasks
import ./archive { Archive, Kept, Label }
import ./disk { remove, try_remove }
import ./numbering
import ./room { dispose_of }
import ./trays { Offer, Trays }

// Pictures are numbered and named in turn, so that none appears before one with a lower number.
pub locked port NamingTurns = semaphore.Semaphore

// Keeps one camera's pictures, one at a time, until it's canceled.
pub fn keep_offers(archive: Archive, camera: Size) {
  while trays.next_offer(camera) is :ok(offer) { keep_offer(archive, camera, offer) }
}

fn keep_offer(archive: Archive, camera: Size, offer: Offer) {
  // A camera is told that its picture is kept only once that very picture is.
  claim before Trays.deliver(tray, verdict) {
    tray == camera
      and if verdict is :kept(kept) {
        keep(archive, camera, offer.label, offer.picture.value, _) returned kept
      }
  }

  // No picture is removed here unless it's that one, and came too late.
  claim before dispose_of(_, number) {
    last keep returned kept and kept.number == number and Trays.deliver returned false
  }

  kept = keep(archive, camera, offer.label, offer.picture, offer.deadline) catch e {
    // Its camera's later pictures needn't wait either, while the disk is stuck on another's turn.
    if e is tasks.CancelReason(_) {
      semaphore.with_permit(NamingTurns, () => {}) catch _ {}
    }

    _ = Trays.deliver(camera, :unkept(match e {
      io.Error(cause) => archive.complaint(cause.reason)
      tasks.CancelReason(_) => archive.complaint(:busy)
      error.Error(cause) => cause.operator_message()
    }))

    return
  }

  // The patrol won't hear of a picture that its camera has stopped waiting for.
  if not Trays.deliver(camera, :kept(kept)) { dispose_of(archive, kept.number) }
}

// Returns once the picture would survive a power cut. Cameras write at the same time, each to a
// draft of its own, so that a large picture holds up no other.
pub fn keep(
  archive: Archive,
  camera: Size,
  label: Label,
  picture: [u8],
  deadline: MonotonicTime,
) -> Kept {
  claim if succeeds {
    result == label.kept_as(result.number)
      and last numbering.take_number returned number
      and number == result.number
      and last io.rename_new(_, to, durable) returned _
      and to == archive.file(number)
      and durable
  }

  claim before io.rename_new(from, _, _) { write_draft(archive, from, label, picture) returned _ }

  draft = archive.draft(camera)
  var named: Path? = none
  {
    write_draft(archive, draft, label, picture)
    in_naming_turn(deadline, () => {
      number = numbering.take_number(archive.data_folder)
      named = archive.file(number)
      io.rename_new(draft, archive.file(number))
      label.kept_as(number)
    })
  } catch e {
    // A rename that fails may still have been made, unless another picture was in its way.
    _ = try_remove(draft)
    if named is some(file) and e is not io.Error(io.Error { reason: :exists, .. }) {
      _ = try_remove(file)
    }

    fail e
  }
}

// Fails unless the turn comes by the deadline. Once it has come, `name` may take any time.
fn in_naming_turn<E>(
  deadline: MonotonicTime,
  name: fn() -> Kept fails E | tasks.CancelReason,
) -> Kept {
  tasks.limit_waits(deadline - Clock.monotonic(), () => {
    semaphore.with_permit(NamingTurns, () => tasks.uncanceled(forever, name))
  })
}

fn write_draft(archive: Archive, draft: Path, label: Label, picture: [u8]) {
  claim if succeeds { io.File.sync returned _ }

  if not io.exists(archive.folder()) { io.make_folders(archive.folder()) }
  remove(draft)
  file = io.create_new(draft, none)
  heading = label.heading()
  file.write_at(0, heading)
  file.write_at_yielding(heading.size, picture)
  file.sync()
}
