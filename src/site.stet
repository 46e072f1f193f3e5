// The site file: the terrain cells, the cameras, and which cells each preset view covers.
import json { Json }
import settings
import system
import web
import ./danger { Danger, Interval, Intervals }

// Names are printed in tables and logs, so they can't hold control characters.
pub type Name = Text where is_name(it), "must be printable text that isn't blank"
pub type Percent = Int where 1 <= it <= 100
pub type PercentOrZero = Int where 0 <= it <= 100
pub type Megabytes = Int where 1 <= it <= 10_000_000

pub data Tuning {
  revisit: Intervals = Intervals {},
  settle: Interval = 2s,         // how long a camera shakes after it stops
  move_timeout: Interval = 20s,  // a move that takes longer is stuck
  recheck: Interval = 30s,       // how long a view that failed is left alone
  min_clarity: Percent = 25,
  min_brightness: PercentOrZero = 15,
  keep_megabytes: Megabytes = 1000,
}

Tuning is Json {
  revisit as "revisit_seconds"
  settle as "settle_seconds"
  move_timeout as "move_timeout_seconds"
  recheck as "recheck_seconds"
}

pub data Site { cells: List<Cell>, cameras: List<Camera>, tuning: Tuning = Tuning {} }
  where every at, camera in cameras {
    every other in cameras[..at] { other.name != camera.name }
  }

pub data Cell { name: Text, danger: Danger }
pub data Camera { name: Text, address: web.Site, views: List<View> } where not views.is_empty()

// `cells` holds positions in `Site.cells`.
pub data View { preset: Int, cells: List<Size> }

// A command names a camera or a cell that the site doesn't have.
pub type UnknownName = camera(Text) | cell(Text)

pub fn UnknownName.message(self) -> Text {
  match self {
    :camera(name) => "there's no camera named {name}"
    :cell(name) => "there's no cell named {name}"
  }
}

// The file itself refers to cells by name.
data SiteFile is Json {
  cells: Map<Name, Danger>,
  cameras: Map<Name, CameraEntry>,
  tuning: Tuning = Tuning {},
}

data CameraEntry { url: system.Setting, views: List<ViewEntry> }
data ViewEntry { preset: Int, cells: List<Text> }

fn is_name(text: Str) -> Bool {
  not text.is_blank() and not text.chars.any(char => char.is_unsafe_to_print())
}

// The file names hosts, so this only works inside `settings.load`.
pub fn read(path: Path) -> Site {
  file = settings.read_json<SiteFile>(path)
  var cells = List<Cell>(), positions = Map<Text, Size>()
  for name, level in file.cells {
    positions[name] = cells.size
    cells.push(Cell { name, danger: level })
  }

  var cameras = List<Camera>(), places = Set<Place>()
  for name, entry in file.cameras {
    url = settings.parse_url(entry.url) else fail invalid(name, "needs an http or https URL")
    address = web.site(url) catch e { fail invalid(name, "has a bad URL: {e}") }

    // A camera that's listed twice could be held under one name and moved under the other.
    if not places.add(place_of(address)) {
      fail invalid(name, "has the same URL as another camera")
    }

    cameras.push(Camera { name, address, views: resolve_views(name, entry.views, positions) })
  }

  Site { cells, cameras, tuning: file.tuning }
}

// A URL without the differences that are only spelling.
data Place { host: Text, port: Int, path: List<Text>, query: Text }

fn place_of(address: web.Site) -> Place {
  to = address.destination() else panic("a site that's made from a URL has a destination")
  (path, query) = to.path_and_query.cut('?')
  Place {
    host: to.host.lower_ascii().trim_suffix("."),
    port: to.port.number(),
    path: path.split('/').filter(part => not part.is_empty()).map(part => unescaped(part)),
    query: unescaped(query else ""),
  }
}

fn unescaped(text: Str) -> Text { text.percent_decode() else text }

fn resolve_views(camera: Str, entries: [ViewEntry], positions: Map<Text, Size>) -> List<View> {
  if entries.is_empty() { fail invalid(camera, "has no views") }

  var views = List<View>(), presets = Set<Int>()
  for entry in entries {
    if not presets.add(entry.preset) { fail invalid(camera, "lists preset {entry.preset} twice") }
    if entry.cells.is_empty() {
      fail invalid(camera, "has no cells at preset {entry.preset}")
    }

    var cells = Set<Size>()
    for name in entry.cells {
      cells.add(positions.get(name) else fail invalid(camera, "covers an unknown cell, {name}"))
    }

    views.push(View { preset: entry.preset, cells: cells.keys() })
  }

  views
}

fn invalid(camera: Str, problem: LogLine) -> settings.Invalid {
  settings.invalid("SITE", "camera {camera} {problem}")
}
