// Site files for the scenario tests. The records here repeat the file's form on purpose, so that a
// slip in site.stet can't change both the writer and the reader.
import json { Json }
import server/scenarios { peer_address }
import /src/danger { Danger }

// A setting that's none is left out of the file.
pub data Settings {
  revisit_seconds: Map<Text, Int>? = none,
  settle_seconds: Int? = none,
  min_brightness: Int? = none,
  keep_megabytes: Int? = none,
}

pub data CameraEntry { url: Text, views: List<ViewEntry> }
pub data ViewEntry { preset: Int, cells: List<Text> }

data SiteFile is Json { cells: Map<Text, Text>, cameras: Map<Text, CameraEntry>, tuning: Settings? }

pub fn site_file(
  cells: [(Text, Danger)],
  cameras: [(Text, CameraEntry)],
  tuning: Settings? = none,
) -> Text {
  levels = Map<Text, Text>.of(cells, ((name, level)) => (name, level.name))
  json.encode(SiteFile { cells: levels, cameras: Map.of_pairs(cameras), tuning })
}

// The fake camera of that name, with a preset for each list of cells.
pub fn camera_entry(name: Str, views: [List<Text>], first_preset: Int = 1) -> (Text, CameraEntry) {
  entries =
    List.filled_by(views.size, at => ViewEntry { preset: first_preset + at, cells: views[at] })
  (name, CameraEntry { url: peer_address(name), views: entries })
}

pub fn revisit_seconds(time_at: fn(Danger) -> Duration) -> Map<Text, Int> {
  Map<Text, Int>.of(Danger.all, level => (level.name, time_at(level).seconds()))
}

// Both cameras can see the saddle, and neither can see the gulch.
pub fn valley_site() -> Text {
  cells: List<(Text, Danger)> = [
    ("ridge", :high),
    ("saddle", :extreme),
    ("creek", :high),
    ("flats", :high),
    ("gulch", :low),
  ]
  north = camera_entry("north", [["ridge"], ["saddle"]])
  south = camera_entry("south", [["saddle"], ["creek"], ["flats"]], first_preset: 3)
  site_file(cells, [north, south])
}

// Names the cells c1, c2 and so on.
pub fn numbered_cells(dangers: [Danger]) -> List<(Text, Danger)> {
  List.filled_by(dangers.size, at => ("c{at + 1}", dangers[at]))
}

// North's presets 1, 2 and so on cover c1, c2 and so on. South is left out unless it's given cells.
pub fn numbered_site(dangers: [Danger], south_cells: [Int] = [], tuning: Settings? = none) -> Text {
  cells = numbered_cells(dangers)
  var cameras: List<(Text, CameraEntry)> = [camera_entry("north", cells.map(((name, _)) => [name]))]
  if not south_cells.is_empty() {
    cameras.push(camera_entry("south", south_cells.map(number => ["c{number}"])))
  }

  site_file(cells, cameras, tuning)
}
