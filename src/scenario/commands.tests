// These tests run the real main against fake cameras, on a simulated network, disk and clock.
import random
import tasks
import server/scenarios {
  Behavior, CommandResult, HostProcess, Peers, power_loss, read_file, read_file_bytes, run_command,
  set_disk_fault, set_peer, set_peer_behavior, start_command, wait, write_file,
}
import /src/danger { Danger }
import /src/picture
import /src/sample_pictures
import ./fake_cameras { FakeCameras }
import ./harness { refusal, restart, wait_until, with_site, without_patrol }
import ./readouts { log_during, row, screen_row, state_of, status, summary }
import ./site_files { Settings, numbered_site, valley_site }

with scenarios
with Peers = FakeCameras {}

fn borrow_north() {
  expect run_command("hold north --by Ann") == CommandResult { stdout: "north is held by Ann\n" }
  Peers.north.is_borrowed = true
}

fn return_north() {
  Peers.north.is_borrowed = false
  expect run_command("release north --by Ann") == CommandResult { stdout: "north is released\n" }
}

test "the cameras see every cell that they cover" {
  with_site(valley_site(), process => {
    wait(30s)
    for cell in ["ridge", "saddle", "creek", "flats"] { expect state_of(process, cell) == "ok" }
    expect state_of(process, "gulch") == "UNCOVERED OVERDUE"
    expect state_of(process, "north") == "patrolling"
    expect Peers.north.shaky_photos == 0 and Peers.south.shaky_photos == 0
  })
}

test "every good picture is kept, and no other" {
  Peers.north.foggy_presets = [1]
  with_site(numbered_site([:high, :high]), _ => {
    wait(1m)
    Peers.north.is_foggy = true
    wait(1m)
    count = Peers.north.good_photos.size
    expect count > 0 and read_file_bytes("data/pictures/{count + 1}.kept") is none
    for number in 1..=count {
      expect read_file_bytes("data/pictures/{number}.kept") is some(file)
        and file.ends_with(Peers.north.scene)
    }
  })
}

test "a cell isn't seen while its picture can't be kept, and no camera fails for that" {
  with_site(numbered_site([:high, :high]), process => {
    wait(1s)
    set_disk_fault(each(:full, :error, :error_after(1)))
    wait(2m)
    expect state_of(process, "north") == "patrolling" and not process.stdout().contains(": ok")

    set_disk_fault(:ok)
    wait(15s)
    expect summary().contains("overdue: 0, uncovered: 0.")
  })
}

test "a camera in fog sees nothing, and returns when the fog lifts" {
  Peers.north.is_foggy = true
  with_site(valley_site(), process => {
    wait(1m)
    expect state_of(process, "north") == "failed: no clear picture"
    expect state_of(process, "ridge") == "UNCOVERED OVERDUE"
    expect state_of(process, "saddle") == "ok"

    Peers.north.is_foggy = false
    wait(1m)
    expect state_of(process, "north") == "patrolling" and state_of(process, "ridge") == "ok"
  })
}

test "a camera with one preset has failed for as long as it's in fog" {
  with_site(numbered_site([:high]), process => {
    wait(20s)
    Peers.north.is_foggy = true
    wait(5s)
    for _ in 0..3 {
      expect state_of(process, "north") == "failed: no clear picture"
      expect state_of(process, "c1") == "UNCOVERED"
      expect summary().ends_with("Cameras available: 0 of 1.")
      wait(40s)
    }

    Peers.north.is_foggy = false
    photos = Peers.north.good_photos.size
    wait_until(40s, () => Peers.north.good_photos.size > photos)
    wait(1s)
    expect state_of(process, "north") == "patrolling"
    expect summary().ends_with("uncovered: 0. Cameras available: 1 of 1.")
  })
}

test "a picture of nothing but night noise doesn't count" {
  Peers.north.scene = sample_pictures.blotches()
  with_site(numbered_site([:high]), process => {
    wait(1m)
    expect not Peers.north.photos.is_empty()
    expect state_of(process, "c1") == "UNCOVERED OVERDUE" and not process.stdout().contains("ok")
  })
}

// Returns whether a picture counts, once it has checked that one that doesn't is called unclear.
fn is_accepted(scene: [u8], min_brightness: Int?) -> Bool {
  Peers.north.scene = scene
  var is_seen = false
  with_site(numbered_site([:high], tuning: Settings { min_brightness }), process => {
    wait(8s)
    is_seen = state_of(process, "c1") == "ok"
    expect is_seen or state_of(process, "north").contains("no clear picture")
  })

  is_seen
}

test "land that's too dark is unclear, whatever its detail" {
  (average, min_brightness, expected) = each<(Int, Int?, Bool)>(
    (38, none, false),
    (39, none, true),
    (50, 20, false),
    (51, 20, true),
    (38, 0, true),
  )
  expect is_accepted(sample_pictures.land(average), min_brightness) == expected
}

test "a detailed picture counts exactly when it's bright enough, whatever its size and white" (
  seed: u32,
) {
  var rng = random.new(seed)
  (width, height, white) = (32 + rng.below(40), 32 + rng.below(40), 255 - rng.below(240))
  setting: Int? = if rng.below(2) == 0 { none } else { rng.below(101) }
  all_white = width * height * white
  enough = (all_white * (setting else 15)).ceil_div(100)
  for total in [max(enough - 1, 0), enough, rng.below(all_white + 1)] {
    scene = sample_pictures.land_with_total(width, height, white, total)
    has_detail = picture.clarity(scene) is some(percent) and percent >= 25
    expect is_accepted(scene, setting) == (has_detail and total >= enough)
  }
}

const one_extreme_of_thirty =
  List.filled_by(30, at => if at == 0 { Danger.extreme } else { Danger.low })

test "after fog, an extreme cell doesn't wait while the low ones are rechecked" {
  with_site(numbered_site(one_extreme_of_thirty), process => {
    wait(4m)
    Peers.north.is_foggy = true
    wait(4m)
    Peers.north.is_foggy = false
    wait_until(4m, () => state_of(process, "c1") == "ok")
    expect not log_during(process, 5m).contains("c1:")
    expect summary().contains("overdue: 0, uncovered: 0.")
  })
}

// Call this just as north can patrol the thirty cells again.
fn expect_to_catch_up(process: HostProcess) {
  photos = Peers.north.good_photos.size
  began = Clock.monotonic()
  wait_until(15s, () => state_of(process, "c1") == "ok")
  expect Peers.north.good_photos[photos].preset == 1
  expect not log_during(process, began + 11m - Clock.monotonic()).contains("c1:")
  expect summary().contains("overdue: 0, uncovered: 0.")
}

test "after a start, an extreme cell is seen first, and stays on time while the low ones are seen" {
  Peers.north.turn_ms = 3000
  with_site(numbered_site(one_extreme_of_thirty), process => expect_to_catch_up(process))
}

test "and so it does after a hold of two hours" {
  Peers.north.turn_ms = 3000
  with_site(numbered_site(one_extreme_of_thirty), process => {
    wait(5m)
    borrow_north()
    wait(2h)
    return_north()
    expect_to_catch_up(process)
  })
}

test "and after an outage of two hours, whichever visit it cut short" {
  Peers.north.turn_ms = 3000
  with_site(numbered_site(one_extreme_of_thirty), process => {
    wait(5m)
    preset = each(1, 9)
    wait_until(10m, () => Peers.north.preset != preset)
    wait_until(10m, () => Peers.north.preset == preset)
    set_peer("north", :down)
    wait(2h)
    set_peer("north", :ok)
    expect_to_catch_up(process)
  })
}

test "a camera whose visits take a third of an extreme cell's time fits in one other at a time" {
  (disturbance, phase) = (each(Disturbance.quiet, :fog, :outage, :hold), 20s * each(0..4))
  Peers.north.turn_ms = 17_000
  with_site(numbered_site([:extreme, :low, :low, :low]), process => {
    if disturbance is not :quiet {
      wait(phase + 1s)
      disturb_north(disturbance, 4)
    }

    wait_until(2m, () => state_of(process, "c1") == "ok")
    expect not log_during(process, 10m).contains("c1:")
    expect summary().contains("overdue: 0, uncovered: 0.")
  })
}

test "an extreme cell that had one bad picture doesn't queue behind low ones that are in fog" {
  Peers.north.foggy_presets = List.filled_by(24, at => at + 2)
  with_site(numbered_site(one_extreme_of_thirty), process => {
    wait(12m)
    Peers.north.foggy_presets.push(1)
    wait_until(2m, () => state_of(process, "c1").contains("UNCOVERED"))
    _ = Peers.north.foggy_presets.pop()
    wait_until(150s, () => state_of(process, "c1") == "ok")
  })
}

test "a stuck move is tried again" {
  Peers.north.moves_to_ignore = 2
  with_site(valley_site(), process => {
    wait(1m)
    expect Peers.north.moves[..4] == [2, 2, 2, 1]
    expect not process.stdout().contains("stuck")
  })
}

test "a jammed camera's cells are uncovered until it turns again" {
  Peers.north.moves_to_ignore = 100
  with_site(valley_site(), process => {
    wait(3m)
    expect state_of(process, "north") == "failed: stuck"
    expect state_of(process, "ridge") == "UNCOVERED OVERDUE"
    expect Peers.north.photos.is_empty()

    Peers.north.moves_to_ignore = 0
    wait(1m)
    expect state_of(process, "ridge") == "ok"
  })
}

// Lets north see every cell, and returns as it reaches the preset where it jams.
fn jam_north(process: HostProcess, preset: Int) {
  Peers.north.turn_ms = 1000
  Peers.south.turn_ms = 1000
  wait(1m)
  expect summary().contains("overdue: 0, uncovered: 0.")
  expect state_of(process, "north") == "patrolling"
  Peers.north.jams_at = preset
  wait_until(10m, () => Peers.north.preset == preset)
}

const one_extreme_of_twelve =
  List.filled_by(12, at => if at == 0 { Danger.extreme } else { Danger.moderate })

test "check accepts the sites where cameras jam" {
  (site, stdout) = each(
    (numbered_site(one_extreme_of_twelve), "cameras: 1, views: 12, cells: 12\n"),
    (numbered_site(List.filled(12, Danger.high)), "cameras: 1, views: 12, cells: 12\n"),
    (numbered_site(one_extreme_of_twelve, [5, 6]), "cameras: 2, views: 14, cells: 12\n"),
    (numbered_site(List.filled(6, Danger.high)), "cameras: 1, views: 6, cells: 6\n"),
  )
  without_patrol(() => {
    write_file("site.json", site)
    expect run_command("check site.json") == CommandResult { stdout }
  })
}

test "a camera that jams at its most urgent cell covers nothing until it turns again" {
  with_site(numbered_site(one_extreme_of_twelve), process => {
    jam_north(process, 1)
    wait_until(3m, () => state_of(process, "north") == "failed: stuck")
    for _ in 0..30 {
      expect summary().ends_with("uncovered: 12. Cameras available: 0 of 1.")
      log = log_during(process, 1m)
      expect log.lines().all(line => line.contains("UNCOVERED"))
    }

    Peers.north.jams_at = none
    wait(4m)
    expect state_of(process, "north") == "patrolling"
    for cell in 1..=12 { expect state_of(process, "c{cell}") == "ok" }
  })
}

test "a jammed camera keeps the extreme cell in front of it from falling overdue" {
  with_site(numbered_site(one_extreme_of_twelve), process => {
    jam_north(process, 1)
    wait_until(3m, () => state_of(process, "north") == "failed: stuck")
    wait(1m)
    expect state_of(process, "c1") == "UNCOVERED"
    expect not log_during(process, 30m).contains("c1:")
  })
}

test "a camera that jams among equal cells stays failed, and can still be held" {
  with_site(numbered_site(List.filled(12, Danger.high)), process => {
    jam_north(process, 1)
    wait_until(3m, () => state_of(process, "north") == "failed: stuck")
    expect not log_during(process, 30m).contains("camera north")
    expect process.stdout().count("c1: UNCOVERED OVERDUE") == 0

    borrow_north()
    moves = Peers.north.moves.size
    wait(3m)
    expect Peers.north.moves.size == moves

    return_north()
    wait(2m)
    expect Peers.north.moves.size > moves and state_of(process, "north") == "failed: stuck"
  })
}

test "a camera that jams in fog is reported once the fog lifts" {
  Peers.north.turn_ms = 3000
  with_site(numbered_site(List.filled(6, Danger.high)), process => {
    wait(1m)
    Peers.north.is_foggy = true
    wait(2m)
    Peers.north.jams_at = 4
    wait_until(2m, () => Peers.north.preset == 4 and Peers.north.is_resting(Clock.now()))
    Peers.north.is_foggy = false
    wait(5m)
    for _ in 0..15 {
      expect state_of(process, "north") == "failed: stuck"
        and state_of(process, "c4") == "UNCOVERED"
      expect summary().ends_with("uncovered: 6. Cameras available: 0 of 1.")
      log = log_during(process, 1m)
      expect not log.contains("north") and not log.contains("c4")
    }

    Peers.north.jams_at = none
    wait(4m)
    expect state_of(process, "north") == "patrolling"
    expect summary().ends_with("uncovered: 0. Cameras available: 1 of 1.")
  })
}

test "a camera that completes one turn and jams again is reported again" {
  with_site(numbered_site(List.filled(6, Danger.high)), process => {
    jam_north(process, 3)
    wait(10m)  // Its other five views are stuck by now.
    Peers.north.jams_at = none
    wait_until(2m, () => Peers.north.preset != 3)
    Peers.north.jams_at = Peers.north.preset
    wait_until(5s, () => state_of(process, "north").starts_with("patrolling"))

    wait_until(8m, () => state_of(process, "north") == "failed: stuck")
    expect not log_during(process, 15m).contains("camera north")
    expect summary().ends_with("uncovered: 6. Cameras available: 0 of 1.")
  })
}

test "a jam doesn't end because a dispatcher cranked the camera round during an outage" {
  with_site(numbered_site(List.filled(6, Danger.high)), process => {
    jam_north(process, 1)
    wait(4m)
    set_peer("north", :down)
    wait(10s)
    borrow_north()
    sent_to = Peers.north.moves.last() else panic("it has been sent moves")
    Peers.north.preset = sent_to
    Peers.north.jams_at = sent_to
    return_north()
    set_peer("north", :ok)
    expect not log_during(process, 5m).contains("patrolling")
  })
}

test "another camera keeps covering the cells that it shares with a jammed one" {
  with_site(numbered_site(one_extreme_of_twelve, south_cells: [5, 6]), process => {
    jam_north(process, 1)
    wait(3m)
    expect summary().ends_with("uncovered: 10. Cameras available: 1 of 2.")
    for cell in ["c5", "c6"] {
      expect state_of(process, cell) == "ok" and process.stdout().count("{cell}: ok") == 1
    }
  })
}

test "two bad presets don't condemn a camera that makes every other turn" {
  Peers.north.turn_ms = 1000
  Peers.north.bad_presets = [2, 3]
  with_site(numbered_site(List.filled(6, Danger.high)), process => {
    wait(10m)
    expect state_of(process, "north") == "patrolling; stuck at preset 2, 3"
    for cell in 1..=6 {
      expect state_of(process, "c{cell}") == if cell is 2 | 3 { "UNCOVERED OVERDUE" } else { "ok" }
    }

    expect log_during(process, 30m) == ""
  })
}

// With only two presets, a jam at one of them looks like a single bad preset.
type SiteDangers = List<Danger> where 3 <= it.size <= 6
type Disturbance = quiet | fog | outage | hold | hold_at_controls | new_danger(cell: u8, Danger)
type Disturbances = List<Disturbance> where it.size <= 4

fn disturb_north(disturbance: Disturbance, cell_count: Int) {
  match disturbance {
    :quiet => wait(2m)
    :fog => {
      Peers.north.is_foggy = true
      wait(2m)
      Peers.north.is_foggy = false
    }
    :outage => {
      set_peer("north", :down)
      wait(30s)
      set_peer("north", :ok)
    }
    :hold => {
      borrow_north()
      wait(90s)
      return_north()
    }
    :hold_at_controls => {
      Peers.north.is_held_at_controls = true
      wait(30s)
      Peers.north.is_held_at_controls = false
    }
    :new_danger(cell, level) =>
      expect run_command("danger {level.name} c{cell % cell_count + 1}").exit_code == 0
  }

  wait(1m)
}

test "a camera that can't turn covers nothing, wherever it stopped and whatever happens next" (
  dangers: SiteDangers,
  place: u8?,
  disturbances: Disturbances,
) {
  with_site(numbered_site(dangers), process => {
    if place is some(number) {
      jam_north(process, number % dangers.size + 1)
    } else {
      wait(1m)
      Peers.north.jams_between_presets = true
    }

    wait(4m)
    for disturbance in disturbances + [Disturbance.quiet] {
      expect state_of(process, "north") == "failed: stuck"
      expect summary().ends_with("uncovered: {dangers.size}. Cameras available: 0 of 1.")

      start = process.stdout().size
      disturb_north(disturbance, dangers.size)
      for line in process.stdout()[start..].lines() {
        expect not line.contains("patrolling")
        expect line.contains("camera north") or line.contains("UNCOVERED")
      }
    }

    Peers.north.jams_at = none
    Peers.north.jams_between_presets = false
    wait(4m)
    expect state_of(process, "north") == "patrolling"
    expect summary().ends_with("overdue: 0, uncovered: 0. Cameras available: 1 of 1.")
  })
}

type BadPictures = fog | stale | missing

test "and so does one that jams while its pictures are bad, whether or not they get better" (
  dangers: SiteDangers,
  bad_pictures: BadPictures,
  seconds: u8,
  do_get_better: Bool,
) {
  check_jam_in_bad_pictures(dangers, bad_pictures, seconds, do_get_better)
}

test "even if the first view to stick is extreme, and the other is seldom rechecked" {
  check_jam_in_bad_pictures([:low, :low, :extreme], :fog, 0, true)
}

fn check_jam_in_bad_pictures(
  dangers: [Danger],
  bad_pictures: BadPictures,
  seconds: u8,
  do_get_better: Bool,
) {
  with_site(numbered_site(dangers), process => {
    wait(1m)
    match bad_pictures {
      :fog => Peers.north.is_foggy = true
      :stale => Peers.north.picture_lag_ms = 3000
      :missing => set_peer_behavior("north", Behavior { path: "/picture", response: :status(500) })
    }

    wait(10s + 1s * seconds)
    Peers.north.jams_at = Peers.north.preset
    if do_get_better {
      Peers.north.is_foggy = false
      Peers.north.picture_lag_ms = 0
      set_peer("north", :ok, optional: true)
    }

    wait(8m)  // A low view can wait over five minutes for its recheck, behind an extreme one.
    expect state_of(process, "north") == "failed: stuck"
    expect not log_during(process, 5m).contains("camera north")
    expect summary().ends_with("uncovered: {dangers.size}. Cameras available: 0 of 1.")
  })
}

type Places = List<u8> where 1 <= it.size <= 3

test "a jammed camera keeps up with the cell that it faces, and keeps trying every other preset" (
  dangers: SiteDangers,
  places: Places,
) {
  presets = places.map(number => number % dangers.size + 1)
  with_site(numbered_site(dangers), process => {
    jam_north(process, presets[0])
    wait_until(4m, () => state_of(process, "north") == "failed: stuck")
    for preset in presets {
      if preset != Peers.north.preset {
        // Ann cranks it round by hand, which doesn't mend it.
        borrow_north()
        Peers.north.preset = preset
        Peers.north.jams_at = preset
        wait(30s)
        return_north()
      }

      expect run_command("danger extreme c{preset}").exit_code == 0
      wait(10s)  // This is time for one picture, and not for a stuck move.
      expect not state_of(process, "c{preset}").contains("OVERDUE")

      moves = Peers.north.moves.size
      expect not log_during(process, 8m).contains("c{preset}: UNCOVERED OVERDUE")
      for other in 1..=dangers.size {
        expect other == preset or Peers.north.moves[moves..].has(other)
      }
    }
  })
}

test "old pictures don't count" {
  Peers.north.picture_lag_ms = 3000
  with_site(valley_site(), process => {
    wait(30s)
    expect state_of(process, "north") == "failed: stale picture"
    expect state_of(process, "ridge") == "UNCOVERED OVERDUE"
  })
}

test "a slow link doesn't make a sighting look newer than its picture" {
  // So a picture is 9 seconds old by the time that the next status has confirmed it.
  Peers.north.picture_lag_ms = 5000
  Peers.north.status_delay_ms = 4000
  with_site(numbered_site([:high]), _ => {
    wait(2m)
    for _ in 0..30 {
      expect row("c1").age.trim_suffix("s").to_int() is some(seconds) and seconds >= 9
      wait(1s)
    }
  })
}

test "a camera that answers but sends no picture has failed" {
  with_site(valley_site(), process => {
    set_peer_behavior("north", Behavior { path: "/picture", response: each(:stall, :status(500)) })
    wait(3m)
    expect state_of(process, "north") == "failed: no readable picture"
    expect state_of(process, "ridge") == "UNCOVERED OVERDUE" and state_of(process, "saddle") == "ok"
  })
}

test "a picture doesn't count if the camera moved meanwhile" {
  Peers.north.is_bumped_by_pictures = true
  with_site(valley_site(), process => {
    wait(1m)
    expect Peers.north.photos.has(1) and state_of(process, "ridge") == "UNCOVERED OVERDUE"
  })
}

test "a lost camera's cells go to the other, until it's back" {
  with_site(valley_site(), process => {
    wait(30s)
    set_peer("north", each(:down, :stall, :status(500)))
    wait(2m)
    expect state_of(process, "north").starts_with("lost: ")
    expect state_of(process, "ridge") == "UNCOVERED"
    expect process.stdout().count("saddle: ok") == 1 and state_of(process, "saddle") == "ok"

    set_peer("north", :ok)
    wait(30s)
    expect state_of(process, "north") == "patrolling" and state_of(process, "ridge") == "ok"
  })
}

test "a brief outage fails no view, even if it ends just after it has lost a picture" {
  with_site(numbered_site([:high]), process => {
    wait(10s)
    photos = Peers.north.photos.size
    while Peers.north.photos.size == photos { wait(10ms) }
    wait(1s)
    set_peer("north", each(:down, :status(503)), optional: true)
    wait(1200ms + 40ms * each(0..10))
    set_peer("north", :ok)
    expect not log_during(process, 40s).contains("failed")
  })
}

test "a view that keeps bringing on an outage fails, and holds up no other" {
  with_site(numbered_site([:extreme, :high]), process => {
    for _ in 0..300 {
      wait(1s)
      if Peers.north.preset == 1 {
        set_peer("north", :down, optional: true)
        wait(1s)
        Peers.north.preset = 0
        set_peer("north", :ok)
      }
    }

    expect process.stdout().contains("stopped answering at preset 1")
    expect Peers.north.photos.count(preset => preset == 2) > 50
  })
}

test "a camera that's taken at its own controls is left alone" {
  with_site(valley_site(), process => {
    wait(30s)
    Peers.north.is_held_at_controls = true
    moves = Peers.north.moves.size
    wait(1m)
    expect Peers.north.moves.size == moves
    expect state_of(process, "north") == "held at its own controls"
    expect state_of(process, "ridge") == "UNCOVERED"

    Peers.north.is_held_at_controls = false
    wait(10s)
    expect Peers.north.moves.size > moves and state_of(process, "north") == "patrolling"
  })
}

test "status prints the tables of the running patrol" {
  with_site(valley_site(), _ => {
    wait(30s)
    result = run_command("status")
    lines = result.stdout.lines()
    expect result.exit_code == 0 and lines.size == 12
    expect lines[0] == "Cells: 5, overdue: 1, uncovered: 1. Cameras available: 2 of 2."
    expect lines[3].starts_with("gulch") and lines[3].ends_with("UNCOVERED OVERDUE")
  })
}

test "status fails when no patrol is running" {
  without_patrol(() => {
    result = run_command("status")
    expect result.exit_code == 1 and result.stderr.contains("can't reach a running patrol")
  })
}

test "a second patrol can't use the same folder" {
  with_site(valley_site(), _ => {
    wait(1s)
    expect run_command("run site.json") == refusal("another patrol is using data")
  })
}

test "a camera that's borrowed at any point of a visit stays put, and the other covers for it" {
  with_site(valley_site(), process => {
    wait(20s + 700ms * each(0..7))
    asked = Clock.monotonic()
    borrow_north()
    expect Clock.monotonic() - asked < 1s
    wait(90s)
    expect state_of(process, "north") == "held by Ann"
    expect state_of(process, "ridge") == "UNCOVERED" and state_of(process, "saddle") == "ok"

    moves = Peers.north.moves.size
    return_north()
    wait(10s)
    expect Peers.north.moves.size > moves and state_of(process, "north") == "patrolling"
  })
}

// Its next move, back to the saddle, is then less than 5 seconds away.
fn wait_for_north_to_face_the_ridge() {
  wait(20s)
  wait_until(1m, () => Peers.north.preset == 1)
}

test "a move that's delayed on its way doesn't turn a borrowed camera" {
  with_site(valley_site(), _ => {
    wait_for_north_to_face_the_ridge()
    set_peer_behavior("north", Behavior { path: "/move", response: :late(each(7s, 9s, 25s)) })
    wait(5s)
    borrow_north()
    wait(40s)
  })
}

test "a borrowed camera stays put however its calls fail" {
  with_site(valley_site(), process => {
    wait(12s)
    set_peer("north", :flaky(20))
    for _ in 0..10 {
      wait(25s)
      borrow_north()
      wait(15s)
      return_north()
    }

    set_peer("north", :ok)
    wait(2m)
    expect state_of(process, "north") == "patrolling" and state_of(process, "ridge") == "ok"
  })
}

test "of several dispatchers who ask at once, one gets the camera" {
  with_site(valley_site(), _ => {
    wait(1s)
    names = ["Ann", "Bob", "Cy"]
    results = tasks.map(names, name => run_command("hold north --by {name}"))
    winner = results.find_where(result => result.exit_code == 0) else panic("nobody got it")
    expect results.count(result => result == refusal("that camera is held by {names[winner]}")) == 2
  })
}

test "a hold or a release that can't be granted says why" {
  with_site(valley_site(), _ => {
    wait(1s)
    waiting = start_command("hold north --by Ann")
    wait(1s)
    expect run_command("hold east --by Bob") == refusal("there's no camera named east")
    expect run_command("release north --by Bob") == refusal("that camera is held by Ann")

    return_north()
    expect waiting.wait_for_exit(1s) == 1 and waiting.stderr().contains("released before")
  })
}

fn recent_photos_of_creek() -> Int {
  Peers.south.photos.last_items(20).count(preset => preset == 4)
}

test "raising a cell's danger brings the camera back more often" {
  with_site(valley_site(), _ => {
    wait(2m)
    before = recent_photos_of_creek()
    expect run_command("danger extreme creek")
      == CommandResult { stdout: "danger is extreme in 1 cell\n" }
    wait(2m)
    expect recent_photos_of_creek() > before
  })
}

test "a misspelled cell leaves the danger of the others alone" {
  with_site(valley_site(), _ => {
    wait(1s)
    expect run_command("danger moderate creek flatts") == refusal("there's no cell named flatts")
    expect not status().contains("moderate")
    expect run_command("danger severe creek").exit_code == 2
  })
}

test "holds, releases and danger that were ordered at once all survive a power loss" {
  with_site(valley_site(), process => {
    wait(15s)
    expect run_command("hold south --by Bob").exit_code == 0
    _ = simulate(
      only: [],
      () => tasks.all(
        borrow_north,
        () => run_command("release south --by Bob"),
        () => run_command("danger moderate creek"),
      ),
    )

    power_loss()
    restart(edit process)
    wait(10s)
    expect state_of(process, "north") == "held by Ann"
      and state_of(process, "south") == "patrolling"
    expect status().contains("creek   moderate")
  })
}

test "a slow save doesn't overwrite a hold that came after it" {
  with_site(valley_site(), _ => {
    wait(15s)
    set_disk_fault(:slow(5s))
    earlier = start_command("danger moderate creek")
    wait(1s)
    set_disk_fault(:ok)
    borrow_north()
    expect earlier.wait_for_exit(20s) == 0
    expect read_file("data/orders.json")
      == `{"holds":{"north":"Ann"},"danger":{"creek":"moderate"},"site_danger":{"creek":"high"}}`
  })
}

test "a move from before a crash doesn't turn a borrowed camera" {
  with_site(valley_site(), process => {
    wait_for_north_to_face_the_ridge()
    set_peer_behavior("north", Behavior { path: "/move", response: :late(9s) })
    wait(5s)
    process.signal(:kill)
    set_peer("north", :ok)

    restart(edit process)
    wait(1s)
    borrow_north()
    wait(20s)
  })
}

test "a hold that can't be saved says so, and still stops the patrol's moves" {
  with_site(valley_site(), process => {
    wait(15s)
    set_disk_fault(:full)
    result = run_command("hold north --by Ann")
    expect result.exit_code == 1 and result.stderr.contains("a restart may undo it")
    wait(2s)
    expect state_of(process, "north") == "held by Ann"
  })
}

test "the patrol doesn't start if it can't tell which cameras are held" {
  (saved, message) = each(
    (`{"holds": {"no`, "is damaged"),
    (`{}`, "is damaged"),
    (`{"holds": {"east": "Ann"}, "danger": {}}`, "camera east is held"),
  )
  without_patrol(() => {
    write_file("data/orders.json", saved)
    write_file("site.json", valley_site())
    result = run_command("run site.json")
    expect result.exit_code == 1 and result.stderr.contains(message)
    expect Peers.north.moves.is_empty()
  })
}

test "the patrol stops if its log's reader has gone" {
  without_patrol(() => {
    write_file("site.json", valley_site())
    process = start_command("run site.json", has_piped_output: true)
    process.close_output()
    expect process.wait_for_exit(5s) == 1 and process.stderr().starts_with("patrol: ")
  })
}

test "a terminal gets a live table, until Ctrl-C" {
  with_site(valley_site(), has_terminal: true, process => {
    wait(2s)
    expect screen_row(process, "ridge").contains("not yet")

    wait(20s)
    expect screen_row(process, "ridge").contains("2027-03-01 09:00:")
    expect screen_row(process, "gulch").contains("UNCOVERED OVERDUE")

    borrow_north()
    wait(2s)
    expect screen_row(process, "north").contains("held by Ann")
    expect screen_row(process, "ridge").contains("UNCOVERED")

    process.type_bytes([3])
    expect process.wait_for_exit(1s) == 0
  })
}

test "the live table says so under its summary while pictures can't be kept" {
  with_site(valley_site(), has_terminal: true, process => {
    wait(10s)
    set_disk_fault(:full)
    wait(10s)
    expect screen_row(process, "Pictures").starts_with("Pictures can't be kept: ")

    set_disk_fault(:ok)
    wait(10s)
    expect screen_row(process, "Pictures") == "not shown"
  })
}

test "a long name doesn't push a cell's state off the screen" {
  name = "gulch-on-the-east-slope-of-the-upper-north-fork"
  with_site(valley_site().replace("gulch", name), has_terminal: true, process => {
    wait(2s)
    expect screen_row(process, "gulch").contains("UNCOVERED OVERDUE")
  })
}

test "the live table shows every time and state in full, and both ends of each name" {
  (columns, tail) = (each(70, 80, 132), "x".repeat(each(0, 15, 40, 200)) + "-17")
  site = valley_site().replace("ridge", "ridge{tail}").replace(`"north":`, "\"north{tail}\":")
  with_site(site, has_terminal: true, process => {
    wait(20s)
    process.resize(columns, 24)
    expect run_command("danger very_high ridge{tail}").exit_code == 0
    Peers.north.is_foggy = true
    wait(3m)

    line = screen_row(process, "ridge", columns)
    expect line.contains("very_high 2027-03-01 09:00:") and line.contains("UNCOVERED OVERDUE")
    expect line.contains(if tail.size + 5 <= columns - 60 { "ridge{tail} " } else { "-17 " })
    expect screen_row(process, "north", columns).contains("failed: no clear picture")
  })
}

test "names in wide letters lose their middles too, and keep their endings" {
  stem = "北部山岳地帯第三監視区域東側尾根"
  site = numbered_site([:extreme, :extreme])
    .replace("\"c1\"", "\"{stem}01\"")
    .replace("\"c2\"", "\"{stem}02\"")
    .replace(`"north":`, "\"{stem}{stem}07\":")
  with_site(site, has_terminal: true, process => {
    expect run_command("check site.json").stdout == "cameras: 1, views: 2, cells: 2\n"

    wait(20s)
    for ending in ["尾根01 ", "尾根02 ", "尾根07 "] {
      line = screen_row(process, ending)
      expect line.contains("北部山岳地") and line.count("…") == 1
    }
  })
}
