// The pictures that are kept in the data folder, and how to read them.
//
// Each is one file, pictures/NUMBER.kept, which has its label on a line of JSON and then the bytes
// that the camera sent. A file gets that name only once it's whole, and never changes afterward.
import io
import json { Json }
import streams
import system
import time

pub data Archive { data_folder: Path }

// Tells a folder from every other on the machine, however its path is spelled.
pub data FolderId { device: Int, inode: Int }
pub FolderId is Json

pub data Label {
  time: Moment,
  camera: Text,
  preset: Int,
  cells: List<Text>,
  size: Size,                  // of the picture, which shows whether the file has been cut short
  pace: time.Seconds? = none,  // how long the visit took, if the camera was keeping up
}

pub Label is Json { is_saved = true }

// A picture that's safely in the archive.
pub data Kept { number: Int, time: Moment, size: Size }

pub fn Kept.is_future(self, now: Moment) -> Bool { @time.seconds() > now.seconds() }

// Of a cell's pictures that aren't in the future, the latest is the one that ranks highest. Times
// are compared as they're shown, in whole seconds.
pub fn Kept.rank(self) -> (Int, Int) { (@time.seconds(), @number) }

pub type Found = whole(Label) | damaged | missing

pub fn Archive.folder(self) -> Path { "{@data_folder}/pictures" }

pub fn Archive.file(self, number: Int) -> Path { "{@folder()}/{number}.kept" }

// Where a camera's picture is written, until it's whole. `camera` is its position in the site.
pub fn Archive.draft(self, camera: Size) -> Path { "{@folder()}/draft-{camera}" }

// Says why a picture can't be kept. Naming the file would give each camera a reason of its own.
pub fn Archive.complaint(self, reason: system.FsError) -> Text { "{io.error(@folder(), reason)}" }

pub fn Label.kept_as(self, number: Int) -> Kept { Kept { number, time: @time, size: @size } }

pub fn Label.heading(self) -> Text { "{json.encode(self)}\n" }

// Returns none if the data folder isn't there.
pub fn Archive.id(self) -> FolderId? {
  io.stat(@data_folder).map(stat => FolderId { device: stat.device, inode: stat.inode })
}

fn Archive.names(self) -> List<Text> {
  io.list_names(@folder()) catch io.Error { reason: :missing | :not_folder, .. } { [] }
}

// Returns the number of each file, lowest first. One that comes or goes meanwhile may be left out.
pub fn Archive.numbers(self) -> List<Int> { @names().filter_map(number_in).sorted() }

fn number_in(name: Text) -> Int? {
  number = try name.trim_suffix(".kept").to_int()
  if number >= 1 and name == "{number}.kept" { number } else { none }
}

// Returns the camera of each draft. An earlier run may have had more cameras than this one.
pub fn Archive.drafts(self) -> List<Size> { @names().filter_map(camera_in) }

fn camera_in(name: Text) -> Size? {
  camera = try Size.of(try name.trim_prefix("draft-").to_int())
  if name == "draft-{camera}" { camera } else { none }
}

pub fn Archive.find(self, number: Int) -> Found {
  file = @open(number) else return :missing
  if read_label(file) is some(label) { :whole(label) } else { :damaged }
}

// Returns a picture as it was sent, or none unless it's there and whole.
pub fn Archive.fetch(self, number: Int) -> List<u8>? {
  file = try @open(number)
  label = try read_label(file)
  file.read_exact(file.size() - label.size, label.size)
}

fn Archive.open(self, number: Int) -> io.File? {
  io.open(@file(number)) catch io.Error { reason: :missing | :not_folder, .. } { none }
}

// Returns none unless the whole picture follows the label.
fn read_label(file: io.File) -> Label? {
  var lines = streams.LineReader.new(system.no_limit)
  if not file.next_line(edit lines) { return none }
  label = json.decode<Label>(lines.line()) catch _ { return none }
  if file.size() - lines.line_with_ending().size == label.size { label } else { none }
}
