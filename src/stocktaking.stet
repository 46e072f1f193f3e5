// Finds what earlier runs have left in the archive, as a patrol starts.
import io
import ./archive { Archive, Label }
import ./disk { try_remove }
import ./patrol { Patrol }

// Tells a new patrol what earlier runs have kept. Returns the highest number that any file has.
pub fn take_stock(archive: Archive, edit patrol: Patrol) -> Int {
  // It removes nothing but files with the very names that drafts are given.
  claim before io.remove(file, _) {
    any camera: Size { file == archive.draft(camera) }
  }

  for camera in archive.drafts() { _ = try_remove(archive.draft(camera)) }

  // A run that was killed may have named a picture, and not yet synced the name.
  numbers = archive.numbers()
  if not numbers.is_empty() { io.sync(archive.folder()) }
  var last_labels = Map<Text, Label>()
  for number in numbers {
    // One bad file is no reason to leave the land unwatched.
    found = archive.find(number) catch _ { continue }
    match take found {
      :whole(label) => {
        patrol.recall_picture(number, label)
        last_labels[copy label.camera] = label
      }
      :damaged => patrol.note_unwanted_file(number)
      :missing => {}
    }
  }

  patrol.recall_sightings(last_labels, Clock.monotonic(), Clock.now())
  numbers.last() else 0
}
