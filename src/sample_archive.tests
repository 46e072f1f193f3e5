// An archive for the tests that write and remove pictures on a fake disk.
import semaphore
import ./archive { Archive, Label }
import ./disk { disk_timeout }
import ./numbering { Numbering, Numbers }
import ./patrol { Patrol }
import ./picture_number { Number, NumberRange }
import ./picture_writer { NamingTurns, keep }
import ./samples { camera_with, patrol_of }
import ./stocktaking { take_stock }

pub const kept = Archive { data_folder: "data" }

pub fn label_of(picture: Str) -> Label {
  time = Moment.from_ms(1_800_000_000_123)
  Label { time, camera: "north", preset: 2, cells: ["bald ridge", "creek"], size: picture.size }
}

pub fn deadline() -> MonotonicTime { Clock.monotonic() + disk_timeout }

// Keeps six pictures of one cell, and starts a patrol on them. The odd ones are north's.
pub fn patrol_with_six() -> Patrol {
  with NamingTurns = semaphore.Semaphore.new(1), Numbers = Numbering(0) {
    for camera in ["north", "south", "north", "south", "north", "south"] {
      _ = keep(
        kept,
        0,
        Label { ..label_of("x"), time: Clock.now(), camera, cells: ["c0"] },
        "x",
        deadline(),
      )
    }
  }

  cameras = [camera_with("north", [[0]]), camera_with("south", [[0]])]
  var patrol = patrol_of([:high], cameras, Clock.monotonic())
  _ = take_stock(kept, edit patrol)
  patrol
}

pub fn range_of(first: Str, last: Str) -> NumberRange {
  (some(low), some(high)) = (Number.read(first), Number.read(last)) else panic("they're numbers")
  NumberRange { first: low, last: high }
}
