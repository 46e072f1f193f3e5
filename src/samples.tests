// Values that the tests of several modules share.
import random { Rng }
import web
import ./archive { Kept }
import ./danger { Danger }
import ./patrol { Patrol, Visit }
import ./site { Camera, Cell, Site, Tuning, View }
import ./sighting { Evidence, Photo, Rest, Status }

// Evidence that only just passes.
pub fn good_evidence(preset: Int, asked_at: MonotonicTime) -> Evidence {
  before = Status { clock_ms: 1100, resting: Rest { preset, since_ms: 1000 }, held: false }
  photo = Photo { file: Frozen.of([]), taken_ms: 3000, clarity: 25, brightness: 15 }
  Evidence { preset, asked_at, before, photo, after: Status { ..before, clock_ms: 3000 } }
}

// A camera whose presets are numbered from 1, and cover these cells.
pub fn camera_with(name: Str, views: [List<Size>]) -> Camera {
  Camera {
    name,
    address: web.site("http://camera.example") catch _ { panic("the URL is valid") },
    views: List.filled_by(views.size, at => View { preset: at + 1, cells: views[at] }),
  }
}

// A patrol whose cameras have all answered. Its cells are named c0, c1 and so on.
pub fn patrol_of(dangers: [Danger], cameras: [Camera], now: MonotonicTime) -> Patrol {
  cells = List.filled_by(dangers.size, at => Cell { name: "c{at}", danger: dangers[at] })
  var patrol = Patrol(Site { cells, cameras }, now)
  for camera in 0..cameras.size { patrol.set_link(camera, :online) }
  patrol
}

// In these tests, it's now an hour into 1970.
pub fn date_of(at: MonotonicTime) -> Moment { Moment.epoch() + 1h + (at - Clock.monotonic()) }

// Ends a visit with a good picture, which has been kept.
pub fn end_with_picture(edit patrol: Patrol, visit: Visit, now: MonotonicTime) {
  seen = sighting.confirm(good_evidence(visit.preset, now), Tuning {})
  number = (now - MonotonicTime.distant_past()).micros() + visit.camera
  patrol.end_visit(visit, :seen(seen, Kept { number, time: date_of(now), size: 0 }), now)
}

// Views of one to four cells each, which may overlap and needn't cover every cell.
pub fn draw_views(edit rng: Rng, view_count: Size, cell_count: Size) -> List<List<Size>> {
  widest = 1 + rng.below(4)
  List.filled_by(view_count, _ => {
    Set.of(List<Size>.filled_by(1 + rng.below(widest), _ => rng.below(cell_count))).keys()
  })
}
