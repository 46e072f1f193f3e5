// The commands that look at the kept pictures. They take no lock, so a running patrol may add and
// remove pictures as they read.
import error
import io
import ./archive { Archive, Kept, Label }
import ./picture_number { Number }
import ./report

pub fn open(data_folder: Path) -> Archive {
  if io.stat(data_folder)?.kind != :folder {
    fail error.other("there's no folder named {data_folder.display()}")
  }

  Archive { data_folder }
}

pub fn list(archive: Archive, cell: Text?, after: Number?) {
  floor = if after is some(number) { number.value() else Int.max_value() } else { 0 }

  // A listing can miss a new file and still show a newer one, but the next listing has them both.
  ceiling = archive.numbers().last() else 0
  var is_empty = true
  io.with_stdout(
    add => for number in archive.numbers() {
      if not (floor < number <= ceiling) { continue }
      :whole(label) = archive.find(number) else continue
      if cell is some(name) and not label.cells.has(name) { continue }
      add(line_for(number, label))
      is_empty = false
    }
  )

  if is_empty and cell is some(name) and pictures_of(archive, name, most: 1).is_empty() {
    fail error.other("no picture of {name} is kept")
  }
}

fn line_for(number: Int, label: Label) -> Text {
  time = report.date_and_time(label.time)
  "{number}\t{time}\t{label.camera}\t{label.preset}\t{label.cells.join("\t")}\n"
}

pub fn picture(archive: Archive, number: Number) -> List<u8> {
  if number.value() is some(value) and archive.fetch(value) is some(found) { return found }
  fail error.other("picture {number} isn't kept")
}

pub fn latest(archive: Archive, cell: Str) -> List<u8> {
  loop {
    pictures = pictures_of(archive, cell, most: Int.max_value())
    if pictures.is_empty() { fail error.other("no picture of {cell} is kept") }

    now = Clock.now()
    best = pictures.filter(kept => not kept.is_future(now)).max_by(kept => kept.rank())
      else fail error.other("every picture of {cell} has a time in the future")

    // If it has just gone, another may have taken its place.
    if archive.fetch(best.number) is some(found) { return found }
  }
}

// A picture that goes during the search may have been replaced by one that wasn't listed. So this
// lists the folder at least twice, and until nothing that was listed has gone.
fn pictures_of(archive: Archive, cell: Str, most: Int) -> List<Kept> {
  var found = List<Kept>(), tried = Set<Int>(), is_first = true
  loop {
    var is_complete = not is_first
    for number in reverse archive.numbers() {
      if not tried.add(number) { continue }
      match archive.find(number) {
        :whole(label) => if label.cells.has(cell) { found.push(label.kept_as(number)) }
        :missing => is_complete = false
        :damaged => {}
      }

      if found.size >= most { return found }
    }

    if is_complete { return found }
    is_first = false
  }
}
