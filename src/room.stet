// Removes the files of pictures that the patrol has no room or use for. inventory.stet decides
// which.
import io
import ./archive { Archive }
import ./disk { try_remove }
import ./live { Live }
import ./trays

// Makes room at the start and after each new picture, until it's canceled.
pub fn keep_making_room(archive: Archive) {
  make_room(archive)
  while trays.wait_for_new_pictures() { make_room(archive) }
}

fn make_room(archive: Archive) {
  claim before io.remove(file, _) {
    last Live.make_room returned unwanted
      and any number in unwanted { file == archive.file(number) }
  }

  for number in Live.make_room(Clock.now()) { dispose_of(archive, number) }
}

// A file that can't be removed is tried again when room is next made.
pub fn dispose_of(archive: Archive, number: Int) {
  if not try_remove(archive.file(number)) { Live.note_unwanted_file(number) }
}
