// The `discard` command's work. Its task passes the request to the disk's thread, which removes the
// pictures and passes back the answer.
import cores
import io
import semaphore
import tasks
import server/mailbox
import ./archive { Archive, FolderId }
import ./disk { remove }
import ./live { Live }
import ./picture_number { NumberRange }
import ./site { Name, UnknownName }
import ./trays

// `folder` is the data folder that the command was given, or none if it couldn't be identified.
pub data Discard { folder: FolderId?, camera: Name, range: NumberRange }

// It crosses the socket as a list of three, which a patrol of an earlier version understands too.
pub Discard is StandIn {
  fn stand_in(self) -> (FolderId?, Name, NumberRange) { (@folder, @camera, @range) }

  fn from_stand_in(take parts: (FolderId?, Name, NumberRange)) -> Discard? {
    Discard { folder: parts.0, camera: parts.1, range: parts.2 }
  }
}

pub type Answer = discarded(count: Int) | failed(reason: Text) | stopped

pub locked port Discards = mailbox.Mailbox<Discard, Answer>

// Discards take turns, so that no picture is counted by two of them.
pub locked port DiscardTurns = semaphore.Semaphore

// The patrol's data folder isn't the one that a discard was given.
data WrongFolder {}

// Waits for as long as the disk takes.
pub fn ask(request: Discard) -> Answer {
  mailbox.call(Discards, request) catch _ { :stopped }
}

// Runs until it's canceled.
pub fn serve(archive: Archive) {
  mailbox.serve_each(Discards, request => {
    cores.without_blocking(() => carry_out(request, archive)) catch _ { :stopped }
  })
}

fn carry_out(request: Discard, archive: Archive) -> Answer {
  // It discards just what was asked for, and succeeds only if that did.
  claim before discard(from, asked) { from == archive and asked == request }
  claim if result is :discarded(count) { discard returned count }

  :discarded(discard(archive, request)) catch e {
    match e {
      WrongFolder(_) =>
        :failed("the patrol is using another data folder: {describe(archive.data_folder)}")
      UnknownName(unknown) => :failed(unknown.message())
      io.Error(cause) => :failed("some of those pictures may be left, so try again: {cause}")
      NoAnswer(_) | tasks.CancelReason(_) => :stopped
    }
  }
}

// The caller may be in another working folder, where the same name means something else.
fn describe(folder: Path) -> Text {
  whole = io.real_path(folder) catch _ { return folder.display() }
  if whole == folder.display() { whole } else { "{folder.display()} ({whole})" }
}

// Removes the pictures that were asked for, and returns how many once no power cut can bring them
// back. It goes by the folder, which may have files that the patrol couldn't read or remove before.
pub fn discard(archive: Archive, request: Discard) -> Int {
  // Before each file goes, the archive is again found to be the folder that was given.
  claim before io.remove(_, _) {
    last Archive.id(archive) returned some(found)
      and found == request.folder
      and Archive.id.calls.size > io.remove.calls.size
  }

  // A file goes only if it's in range, its own label names the camera, and the table can't show it.
  claim before io.remove(file, _) {
    any Live.forget_pictures(forgotten, _, _) returned _ {
      any number in forgotten {
        file == archive.file(number)
          and request.range.has(number)
          and is_labeled(archive, number, request.camera)
      }
    }
  }

  // That waits until the patrol has heard of whatever was listed.
  claim before Live.forget_pictures(_, _, _) {
    last Live.find_camera(request.camera) returned position
      and after Archive.numbers(_) returned _ { trays.wait_until_recorded(position) returned _ }
  }

  claim never uses files except [Archive.id, Archive.numbers, Archive.find, io.remove, io.sync]

  // It succeeds only once every such file that it listed has gone, and the folder is then synced.
  claim if succeeds {
    last Archive.numbers(archive) returned numbers and every number in numbers {
      not request.range.has(number)
        or is_spared(archive, number, request.camera)
        or is_removed(archive, number)
    }
  }

  claim if succeeds {
    any io.sync(synced) returned _ { synced == archive.folder() }
  }

  claim before io.remove(_, _) { io.sync never called }

  check_folder(archive, request.folder)
  position = Live.find_camera(request.camera)
  listed = archive.numbers()
  trays.wait_until_recorded(position)

  semaphore.with_permit(DiscardTurns, () => discard_among(listed, archive, request))
}

// A file that can't be read or removed doesn't spare the others.
fn discard_among(listed: [Int], archive: Archive, request: Discard) -> Int {
  claim if succeeds {
    every number in listed {
      not request.range.has(number)
        or is_spared(archive, number, request.camera)
        or is_removed(archive, number)
    }
  }

  var chosen = Set<Int>(), failure: io.Error? = none
  for at, number in listed {
    invariant every each in chosen {
      request.range.has(each) and is_labeled(archive, each, request.camera)
    }

    invariant failure is not none or every done in listed[..at] {
      not request.range.has(done) or is_spared(archive, done, request.camera) or chosen.has(done)
    }

    if not request.range.has(number) { continue }
    found = archive.find(number) catch e {
      failure = failure else e
      continue
    }

    if found is :whole(label) and label.camera == request.camera { chosen.add(number) }
  }

  // That may have taken so long that another folder has been put in its place.
  check_folder(archive, request.folder)
  Live.forget_pictures(chosen, Clock.monotonic(), Clock.now())
  for number in chosen {
    invariant failure is not none
      or every each in chosen { _rest.has(each) or is_removed(archive, each) }

    check_folder(archive, request.folder)
    remove(archive.file(number)) catch e {
      failure = failure else e
      Live.note_unwanted_file(number)
    }
  }

  // This is needed even if none was chosen, since an earlier removal may not have been synced.
  io.sync(archive.folder())
  if failure is some(cause) { fail cause }
  prove every number in listed {
    not request.range.has(number)
      or is_spared(archive, number, request.camera)
      or chosen.has(number)
  }

  chosen.size
}

fn check_folder(archive: Archive, given: FolderId?) {
  if given is none or archive.id() != given { fail WrongFolder {} }
}

spec fn is_labeled(archive: Archive, number: Int, camera: Str) -> Bool {
  any Archive.find(searched, sought) returned found {
    searched == archive and sought == number and found is :whole(label) and label.camera == camera
  }
}

// The file has been found to be another camera's, or no picture.
spec fn is_spared(archive: Archive, number: Int, camera: Str) -> Bool {
  any Archive.find(searched, sought) returned found {
    searched == archive
      and sought == number
      and if found is :whole(label) { label.camera != camera }
  }
}

spec fn is_removed(archive: Archive, number: Int) -> Bool {
  any io.remove(file, _) returned _ { file == archive.file(number) }
}
