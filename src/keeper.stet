// Adds pictures to the archive, and removes them. Only the patrol does that, while it holds the
// data folder's lock.
//
// No call on a file has a time limit here. One that was abandoned could still act much later, on
// what had by then become another picture's draft.
import error
import io
import semaphore
import tasks
import ./archive { Archive, FolderId, Kept, Label }
import ./live { Live }
import ./numbering
import ./patrol { Patrol }
import ./picture_number { NumberRange }
import ./trays { Offer, Trays }

// Pictures are numbered and named in turn, so that none appears before one with a lower number.
pub locked port NamingTurns = semaphore.Semaphore

// Discards take turns, so that no picture is counted by two of them.
pub locked port DiscardTurns = semaphore.Semaphore

// The patrol's data folder isn't the one that a discard was given.
pub data OtherFolder {}

// Tells a new patrol what earlier runs have kept. Returns the highest number that any file has.
pub fn take_stock(archive: Archive, edit patrol: Patrol) -> Int {
  // It removes nothing but files with the very names that drafts are given.
  claim before io.remove(file, _) {
    any camera: Size { file == archive.draft(camera) }
  }

  for camera in archive.drafts() { _ = try_remove(archive.draft(camera)) }

  // A run that was killed may have named a picture, and not yet synced the name.
  numbers = archive.numbers()
  if not numbers.is_empty() { io.sync(archive.folder()) }
  var last_labels = Map<Text, Label>()
  for number in numbers {
    // One bad file is no reason to leave the land unwatched.
    found = archive.find(number) catch _ { continue }
    match take found {
      :whole(label) => {
        patrol.recall_picture(number, label)
        last_labels[copy label.camera] = label
      }
      :damaged => patrol.note_unwanted_file(number)
      :missing => {}
    }
  }

  patrol.recall_sightings(last_labels, Clock.monotonic(), Clock.now())
  numbers.last() else 0
}

// Keeps one camera's pictures, one at a time, until it's canceled.
pub fn keep_offers(archive: Archive, camera: Size) {
  while trays.next_offer(camera) is :ok(offer) { keep_offer(archive, camera, offer) }
}

fn keep_offer(archive: Archive, camera: Size, offer: Offer) {
  // A camera is told that its picture is kept only once that very picture is.
  claim before Trays.deliver(tray, verdict) {
    tray == camera
      and if verdict is :kept(kept) {
        keep(archive, camera, offer.label, offer.picture.value, _) returned kept
      }
  }

  // No picture is removed here unless it's that one, and came too late.
  claim before dispose_of(_, number) {
    last keep returned kept and kept.number == number and Trays.deliver returned false
  }

  kept = keep(archive, camera, offer.label, offer.picture, offer.deadline) catch e {
    // Its camera's later pictures needn't wait either, while the disk is stuck on another's turn.
    if e is tasks.CancelReason(_) {
      semaphore.with_permit(NamingTurns, () => {}) catch _ {}
    }

    _ = Trays.deliver(camera, :unkept(match e {
      io.Error(cause) => archive.complaint(cause.reason)
      tasks.CancelReason(_) => archive.complaint(:busy)
      error.Error(cause) => cause.operator_message()
    }))

    return
  }

  // The patrol won't hear of a picture that its camera has stopped waiting for.
  if not Trays.deliver(camera, :kept(kept)) { dispose_of(archive, kept.number) }
}

// Returns once the picture would survive a power cut. Cameras write at the same time, each to a
// draft of its own, so that a large picture holds up no other.
pub fn keep(
  archive: Archive,
  camera: Size,
  label: Label,
  picture: [u8],
  deadline: MonotonicTime,
) -> Kept {
  claim if succeeds {
    result == label.kept_as(result.number)
      and last numbering.take_number returned number
      and number == result.number
      and last io.rename_new(_, to, durable) returned _
      and to == archive.file(number)
      and durable
  }

  claim before io.rename_new(from, _, _) { write_draft(archive, from, label, picture) returned _ }

  draft = archive.draft(camera)
  var named: Path? = none
  {
    write_draft(archive, draft, label, picture)
    in_naming_turn(deadline, () => {
      number = numbering.take_number(archive.data_folder)
      named = archive.file(number)
      io.rename_new(draft, archive.file(number))
      label.kept_as(number)
    })
  } catch e {
    // A rename that fails may still have been made, unless another picture was in its way.
    _ = try_remove(draft)
    if named is some(file) and e is not io.Error(io.Error { reason: :exists, .. }) {
      _ = try_remove(file)
    }

    fail e
  }
}

// Fails unless the turn comes by the deadline. Once it has come, `name` may take any time.
fn in_naming_turn<E>(
  deadline: MonotonicTime,
  name: fn() -> Kept fails E | tasks.CancelReason,
) -> Kept {
  tasks.limit_waits(deadline - Clock.monotonic(), () => {
    semaphore.with_permit(NamingTurns, () => tasks.uncanceled(forever, name))
  })
}

fn write_draft(archive: Archive, draft: Path, label: Label, picture: [u8]) {
  claim if succeeds { io.File.sync returned _ }

  if not io.exists(archive.folder()) { io.make_folders(archive.folder()) }
  io.remove(draft, durable: false)
  file = io.create_new(draft, none)
  heading = label.heading()
  file.write_at(0, heading)
  file.write_at_yielding(heading.size, picture)
  file.sync()
}

// Makes room at the start and after each new picture, until it's canceled.
pub fn keep_making_room(archive: Archive) {
  make_room(archive)
  while trays.wait_for_new_pictures() { make_room(archive) }
}

fn make_room(archive: Archive) {
  claim before io.remove(file, _) {
    last Live.make_room returned unwanted
      and any number in unwanted { file == archive.file(number) }
  }

  for number in Live.make_room(Clock.now()) { dispose_of(archive, number) }
}

// A file that can't be removed is tried again when room is next made.
fn dispose_of(archive: Archive, number: Int) {
  if not try_remove(archive.file(number)) { Live.note_unwanted_file(number) }
}

// Removes a camera's pictures in `range`, and returns how many once no power cut can bring them
// back. It goes by the folder, which may have files that the patrol couldn't read or remove before.
pub fn discard(archive: Archive, folder: FolderId?, camera: Str, range: NumberRange) -> Int {
  // Before each file goes, the archive is again found to be the folder that was given.
  claim before io.remove(_, _) {
    last Archive.id(archive) returned some(found)
      and found == folder
      and Archive.id.calls.size > io.remove.calls.size
  }

  // A file goes only if it's in range, its own label names the camera, and the table can't show it.
  claim before io.remove(file, _) {
    any Live.forget_pictures(forgotten, _, _) returned _ {
      any number in forgotten {
        file == archive.file(number) and range.has(number) and is_labeled(archive, number, camera)
      }
    }
  }

  // That waits until the patrol has heard of whatever was listed.
  claim before Live.forget_pictures(_, _, _) {
    last Live.find_camera(camera) returned position
      and after Archive.numbers(_) returned _ { trays.wait_until_recorded(position) returned _ }
  }

  claim never uses files except [Archive.id, Archive.numbers, Archive.find, io.remove, io.sync]

  // It succeeds only once every such file that it listed has gone, and the folder is then synced.
  claim if succeeds {
    last Archive.numbers(archive) returned numbers and every number in numbers {
      not range.has(number) or is_spared(archive, number, camera) or is_removed(archive, number)
    }
  }

  claim if succeeds {
    any io.sync(synced) returned _ { synced == archive.folder() }
  }

  claim before io.remove(_, _) { io.sync never called }

  check_folder(archive, folder)
  position = Live.find_camera(camera)
  listed = archive.numbers()
  trays.wait_until_recorded(position)

  semaphore.with_permit(DiscardTurns, () => discard_among(listed, archive, folder, camera, range))
}

// A file that can't be read or removed doesn't spare the others.
fn discard_among(
  listed: [Int],
  archive: Archive,
  folder: FolderId?,
  camera: Str,
  range: NumberRange,
) -> Int {
  claim if succeeds {
    every number in listed {
      not range.has(number) or is_spared(archive, number, camera) or is_removed(archive, number)
    }
  }

  var chosen = Set<Int>(), failure: io.Error? = none
  for at, number in listed {
    invariant every each in chosen { range.has(each) and is_labeled(archive, each, camera) }
    invariant failure is not none or every done in listed[..at] {
      not range.has(done) or is_spared(archive, done, camera) or chosen.has(done)
    }

    if not range.has(number) { continue }
    found = archive.find(number) catch e {
      failure = failure else e
      continue
    }

    if found is :whole(label) and label.camera == camera { chosen.add(number) }
  }

  // That may have taken so long that another folder has been put in its place.
  check_folder(archive, folder)
  Live.forget_pictures(chosen, Clock.monotonic(), Clock.now())
  for number in chosen {
    invariant failure is not none
      or every each in chosen { _rest.has(each) or is_removed(archive, each) }

    check_folder(archive, folder)
    remove(archive.file(number)) catch e {
      failure = failure else e
      Live.note_unwanted_file(number)
    }
  }

  // This is needed even if none was chosen, since an earlier removal may not have been synced.
  io.sync(archive.folder())
  if failure is some(cause) { fail cause }
  prove every number in listed {
    not range.has(number) or is_spared(archive, number, camera) or chosen.has(number)
  }

  chosen.size
}

fn check_folder(archive: Archive, given: FolderId?) {
  if given is none or archive.id() != given { fail OtherFolder {} }
}

spec fn is_labeled(archive: Archive, number: Int, camera: Str) -> Bool {
  any Archive.find(searched, sought) returned found {
    searched == archive and sought == number and found is :whole(label) and label.camera == camera
  }
}

// The file has been found to be another camera's, or no picture.
spec fn is_spared(archive: Archive, number: Int, camera: Str) -> Bool {
  any Archive.find(searched, sought) returned found {
    searched == archive
      and sought == number
      and if found is :whole(label) { label.camera != camera }
  }
}

spec fn is_removed(archive: Archive, number: Int) -> Bool {
  any io.remove(file, _) returned _ { file == archive.file(number) }
}

// Returns whether the file has gone.
fn try_remove(file: Path) -> Bool {
  remove(file) catch _ { return false }
  true
}

// A power cut may bring the file back, until its folder is synced.
fn remove(file: Path) { io.remove(file, durable: false) }
