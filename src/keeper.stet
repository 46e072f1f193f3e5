// Adds pictures to the archive, and removes them. Only the patrol does that, while it holds the
// data folder's lock.
import io
import semaphore
import tasks
import ./archive { Archive, Kept, Label }
import ./live { Live }
import ./numbering
import ./patrol { Patrol }
import ./picture_number { NumberRange }

// A disk that has stopped answering mustn't stop the cameras.
const disk_timeout = 30s

// Pictures are numbered and named in turn, so that none appears before one with a lower number.
pub shared port NamingTurns = semaphore.Semaphore

// Discards take turns, so that no picture is counted by two of them.
pub shared port DiscardTurns = semaphore.Semaphore

// Tells a new patrol what earlier runs have kept. Returns the highest number that any file has.
pub fn take_stock(archive: Archive, edit patrol: Patrol) -> Int {
  for name in archive.names() {
    if name.starts_with("draft-") { _ = try_remove("{archive.folder()}/{name}") }
  }

  // A run that was killed may have named a picture, and not yet synced the name.
  numbers = archive.numbers()
  if not numbers.is_empty() { io.sync(archive.folder()) }
  var last_labels = Map<Text, Label>()
  for number in numbers {
    // One bad file is no reason to leave the land unwatched.
    found = archive.find(number) catch _ { continue }
    match take found {
      :whole(label) => {
        patrol.recall_picture(number, label)
        last_labels[copy label.camera] = label
      }
      :damaged => patrol.note_unwanted_file(number)
      :missing => {}
    }
  }

  patrol.recall_sightings(last_labels, Clock.monotonic(), Clock.now())
  numbers.last() else 0
}

// Returns once the picture would survive a power cut. Cameras write at the same time, each to a
// draft of its own, so that a large picture holds up no other.
pub fn keep(archive: Archive, camera: Size, label: Label, picture: [u8]) -> Kept {
  claim if succeeds {
    result == label.kept_as(result.number)
      and last numbering.take_number returned number
      and number == result.number
      and last io.rename_new(_, to, durable) returned _
      and to == archive.file(number)
      and durable
  }

  claim before io.rename_new(from, _, _) { write_draft(archive, from, label, picture) returned _ }

  draft: Path = "{archive.folder()}/draft-{camera}"
  var named: Path? = none
  tasks.limit_waits(disk_timeout, () => {
    write_draft(archive, draft, label, picture)
    semaphore.with_permit(NamingTurns, () => {
      number = numbering.take_number(archive.data_folder)
      named = archive.file(number)
      io.rename_new(draft, archive.file(number))
      label.kept_as(number)
    })
  }) catch e {
    // A rename that fails may still have been made, unless another picture was in its way.
    _ = try_remove(draft)
    if named is some(file) and e is not io.Error(io.Error { reason: :exists, .. }) {
      _ = try_remove(file)
    }

    fail e
  }
}

fn write_draft(archive: Archive, draft: Path, label: Label, picture: [u8]) {
  claim if succeeds { io.File.sync returned _ }

  if not io.exists(archive.folder()) { io.make_folders(archive.folder()) }
  io.remove(draft, durable: false)
  file = io.create_new(draft, none)
  heading = label.heading()
  file.write_at(0, heading)
  file.write_at_yielding(heading.size, picture)
  file.sync()
}

// A file that can't be removed is tried again the next time.
pub fn make_room(archive: Archive) {
  claim before io.remove(file, _) {
    last Live.make_room returned unwanted
      and any number in unwanted { file == archive.file(number) }
  }

  for number in Live.make_room(Clock.now()) {
    if not try_remove(archive.file(number)) { Live.note_unwanted_file(number) }

    // A discard that failed may have left a great many.
    if not tasks.yield_now() { return }
  }
}

// Removes a camera's pictures in `range`, and returns how many once no power cut can bring them
// back. It goes by the folder, which may have files that the patrol couldn't read or remove before.
pub fn discard(archive: Archive, camera: Str, range: NumberRange) -> Int {
  // A file goes only if it's in range, its own label names the camera, and the table can't show it.
  claim before io.remove(file, _) {
    any Live.forget_pictures(forgotten, _, _) returned _ {
      any number in forgotten {
        file == archive.file(number) and range.has(number) and is_labeled(archive, number, camera)
      }
    }
  }

  claim never uses files except [Archive.numbers, Archive.find, io.remove, io.sync]

  // It succeeds only once every such file that it listed has gone, and the folder is then synced.
  claim if succeeds {
    last Archive.numbers(archive) returned numbers and every number in numbers {
      not range.has(number) or is_spared(archive, number, camera) or is_removed(archive, number)
    }
  }

  claim if succeeds {
    any io.sync(folder) returned _ { folder == archive.folder() }
  }

  claim before io.remove(_, _) { io.sync never called }

  // Between two turns, no file has been named that the patrol has yet to hear of.
  listed = semaphore.with_permit(NamingTurns, () => archive.numbers())

  semaphore.with_permit(DiscardTurns, () => discard_among(listed, archive, camera, range))
}

// A file that can't be read or removed doesn't spare the others.
fn discard_among(listed: [Int], archive: Archive, camera: Str, range: NumberRange) -> Int {
  claim if succeeds {
    every number in listed {
      not range.has(number) or is_spared(archive, number, camera) or is_removed(archive, number)
    }
  }

  var chosen = Set<Int>(), failure: io.Error? = none
  for at, number in listed {
    invariant every each in chosen { range.has(each) and is_labeled(archive, each, camera) }
    invariant failure is not none or every done in listed[..at] {
      not range.has(done) or is_spared(archive, done, camera) or chosen.has(done)
    }

    if not range.has(number) { continue }
    give_way()
    found = archive.find(number) catch e {
      failure = failure else e
      continue
    }

    if found is :whole(label) and label.camera == camera { chosen.add(number) }
  }

  Live.forget_pictures(chosen, Clock.monotonic(), Clock.now())
  for number in chosen {
    invariant failure is not none
      or every each in chosen { _rest.has(each) or is_removed(archive, each) }

    give_way()
    remove(archive.file(number)) catch e {
      failure = failure else e
      Live.note_unwanted_file(number)
    }
  }

  // This is needed even if none was chosen, since an earlier removal may not have been synced.
  io.sync(archive.folder())
  if failure is some(cause) { fail cause }
  prove every number in listed {
    not range.has(number) or is_spared(archive, number, camera) or chosen.has(number)
  }

  chosen.size
}

spec fn is_labeled(archive: Archive, number: Int, camera: Str) -> Bool {
  any Archive.find(searched, sought) returned found {
    searched == archive and sought == number and found is :whole(label) and label.camera == camera
  }
}

// The file has been found to be another camera's, or no picture.
spec fn is_spared(archive: Archive, number: Int, camera: Str) -> Bool {
  any Archive.find(searched, sought) returned found {
    searched == archive
      and sought == number
      and if found is :whole(label) { label.camera != camera }
  }
}

spec fn is_removed(archive: Archive, number: Int) -> Bool {
  any io.remove(file, _) returned _ { file == archive.file(number) }
}

// Calls on files let no other task run, and a long discard mustn't hold up a camera or a hold.
fn give_way() {
  if not tasks.yield_now() { fail NoAnswer {} }
}

// Returns whether the file has gone.
fn try_remove(file: Path) -> Bool {
  remove(file) catch _ { return false }
  true
}

// A power cut may bring the file back, until its folder is synced.
fn remove(file: Path) {
  tasks.limit_waits(disk_timeout, () => io.remove(file, durable: false))
}
