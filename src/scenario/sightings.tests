// Which pictures make a cell count as seen.
import random
import server/scenarios { Peers, read_file_bytes, set_disk_fault, wait }
import /src/picture
import /src/sample_pictures
import ./fake_cameras { FakeCameras }
import ./harness { with_site }
import ./readouts { row, state_of, summary }
import ./site_files { Settings, numbered_site, valley_site }

with scenarios
with Peers = FakeCameras {}

test "the cameras see every cell that they cover" {
  with_site(valley_site(), process => {
    wait(30s)
    for cell in ["ridge", "saddle", "creek", "flats"] { expect state_of(process, cell) == "ok" }
    expect state_of(process, "gulch") == "UNCOVERED OVERDUE"
    expect state_of(process, "north") == "patrolling"
    expect Peers.north.shaky_photos == 0 and Peers.south.shaky_photos == 0
  })
}

test "every good picture is kept, and no other" {
  Peers.north.foggy_presets = [1]
  with_site(numbered_site([:high, :high]), _ => {
    wait(1m)
    Peers.north.is_foggy = true
    wait(1m)
    count = Peers.north.good_photos.size
    expect count > 0 and read_file_bytes("data/pictures/{count + 1}.kept") is none
    for number in 1..=count {
      expect read_file_bytes("data/pictures/{number}.kept") is some(file)
        and file.ends_with(Peers.north.scene)
    }
  })
}

test "a cell isn't seen while its picture can't be kept, and no camera fails for that" {
  with_site(numbered_site([:high, :high]), process => {
    wait(1s)
    set_disk_fault(each(:full, :error, :error_after(1)))
    wait(2m)
    expect state_of(process, "north") == "patrolling" and not process.stdout().contains(": ok")

    set_disk_fault(:ok)
    wait(15s)
    expect summary().contains("overdue: 0, uncovered: 0.")
  })
}

test "a picture of nothing but night noise doesn't count" {
  Peers.north.scene = sample_pictures.blotches()
  with_site(numbered_site([:high]), process => {
    wait(1m)
    expect not Peers.north.photos.is_empty()
    expect state_of(process, "c1") == "UNCOVERED OVERDUE" and not process.stdout().contains("ok")
  })
}

// Returns whether a picture counts, once it has checked that one that doesn't is called unclear.
fn is_accepted(scene: [u8], min_brightness: Int?) -> Bool {
  Peers.north.scene = scene
  var is_seen = false
  with_site(numbered_site([:high], tuning: Settings { min_brightness }), process => {
    wait(8s)
    is_seen = state_of(process, "c1") == "ok"
    expect is_seen or state_of(process, "north").contains("no clear picture")
  })

  is_seen
}

test "land that's too dark is unclear, whatever its detail" {
  (average, min_brightness, expected) = each<(Int, Int?, Bool)>(
    (38, none, false),
    (39, none, true),
    (50, 20, false),
    (51, 20, true),
    (38, 0, true),
  )
  expect is_accepted(sample_pictures.land(average), min_brightness) == expected
}

test "a detailed picture counts exactly when it's bright enough, whatever its size and white" (
  seed: u32,
) {
  var rng = random.new(seed)
  (width, height, white) = (32 + rng.below(40), 32 + rng.below(40), 255 - rng.below(240))
  setting: Int? = if rng.below(2) == 0 { none } else { rng.below(101) }
  all_white = width * height * white
  enough = (all_white * (setting else 15)).ceil_div(100)
  for total in [max(enough - 1, 0), enough, rng.below(all_white + 1)] {
    scene = sample_pictures.land_with_total(width, height, white, total)
    has_detail = picture.clarity(scene) is some(percent) and percent >= 25
    expect is_accepted(scene, setting) == (has_detail and total >= enough)
  }
}

test "old pictures don't count" {
  Peers.north.picture_lag_ms = 3000
  with_site(valley_site(), process => {
    wait(30s)
    expect state_of(process, "north") == "failed: stale picture"
    expect state_of(process, "ridge") == "UNCOVERED OVERDUE"
  })
}

test "a slow link doesn't make a sighting look newer than its picture" {
  // So a picture is 9 seconds old by the time that the next status has confirmed it.
  Peers.north.picture_lag_ms = 5000
  Peers.north.status_delay_ms = 4000
  with_site(numbered_site([:high]), _ => {
    wait(2m)
    for _ in 0..30 {
      expect row("c1").age.trim_suffix("s").to_int() is some(seconds) and seconds >= 9
      wait(1s)
    }
  })
}

test "a picture doesn't count if the camera moved meanwhile" {
  Peers.north.is_bumped_by_pictures = true
  with_site(valley_site(), process => {
    wait(1m)
    expect Peers.north.photos.has(1) and state_of(process, "ridge") == "UNCOVERED OVERDUE"
  })
}
