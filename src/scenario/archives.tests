// Plants pictures in the data folder, and looks at which are there.
import server/scenarios { Peers, read_file_bytes, write_file }
import /src/archive { Label }
import /src/danger { Danger }
import /src/sample_pictures
import ./fake_cameras { FakeCameras }
import ./harness { output_of }
import ./site_files { Settings, camera_entry, numbered_cells, site_file }

with scenarios
with Peers = FakeCameras {}

pub fn numbers(command: Str = "pictures") -> List<Int> {
  output_of(command).lines().map(line => line.cut('\t').0.to_int() else panic("it has no number"))
}

pub fn last_number(cell: Str) -> Int { numbers("pictures {cell}").last() else panic("it has none") }

// Puts a picture in the archive by hand. Its bytes are its number.
pub fn plant(
  number: Int,
  time: Moment,
  cells: [Text],
  camera: Str = "north",
  folder: Str = "data",
) {
  label = Label { time, camera, preset: 1, cells, size: "{number}".size }
  write_file("{folder}/pictures/{number}.kept", "{label.heading()}{number}")
}

pub fn plant_large(number: Int, cell: Str, size: Size) {
  label = Label { time: Clock.now(), camera: "north", preset: 1, cells: [cell], size }
  write_file("data/pictures/{number}.kept", label.heading() + "x".repeat(size))
}

pub fn cut_short(number: Int) {
  file = read_file_bytes("data/pictures/{number}.kept") else panic("it isn't there")
  write_file("data/pictures/{number}.kept", file[..file.size - 1])
}

// North sees c1, and south sees `south_cell`, each at its one preset. There's a megabyte of room.
pub fn tight_site(picture_size: Int, south_cell: Int = 2, cell_count: Size = 2) -> Text {
  Peers.north.scene = sample_pictures.of_size(picture_size)
  Peers.south.scene = Peers.north.scene
  cells = numbered_cells([Danger.extreme] + List.filled(cell_count - 1, Danger.low))
  cameras = [camera_entry("north", [["c1"]]), camera_entry("south", [["c{south_cell}"]])]
  site_file(cells, cameras, Settings { keep_megabytes: 1 })
}
