// Cameras that can't turn.
import server/scenarios {
  Behavior, CommandResult, HostProcess, Peers, run_command, set_peer, set_peer_behavior, wait,
  write_file,
}
import /src/danger { Danger }
import ./disturbances { Disturbance, borrow_north, disturb_north, return_north }
import ./fake_cameras { FakeCameras }
import ./harness { wait_until, with_site, without_patrol }
import ./readouts { log_during, state_of, summary }
import ./site_files { numbered_site, valley_site }

with scenarios
with Peers = FakeCameras {}

test "a stuck move is tried again" {
  Peers.north.moves_to_ignore = 2
  with_site(valley_site(), process => {
    wait(1m)
    expect Peers.north.moves[..4] == [2, 2, 2, 1]
    expect not process.stdout().contains("stuck")
  })
}

test "a jammed camera's cells are uncovered until it turns again" {
  Peers.north.moves_to_ignore = 100
  with_site(valley_site(), process => {
    wait(3m)
    expect state_of(process, "north") == "failed: stuck"
    expect state_of(process, "ridge") == "UNCOVERED OVERDUE"
    expect Peers.north.photos.is_empty()

    Peers.north.moves_to_ignore = 0
    wait(1m)
    expect state_of(process, "ridge") == "ok"
  })
}

// Lets north see every cell, and returns as it reaches the preset where it jams.
fn jam_north(process: HostProcess, preset: Int) {
  Peers.north.turn_ms = 1000
  Peers.south.turn_ms = 1000
  wait(1m)
  expect summary().contains("overdue: 0, uncovered: 0.")
  expect state_of(process, "north") == "patrolling"
  Peers.north.jams_at = preset
  wait_until(10m, () => Peers.north.preset == preset)
}

const one_extreme_of_twelve =
  List.filled_by(12, at => if at == 0 { Danger.extreme } else { Danger.moderate })

test "check accepts the sites where cameras jam" {
  (site, stdout) = each(
    (numbered_site(one_extreme_of_twelve), "cameras: 1, views: 12, cells: 12\n"),
    (numbered_site(List.filled(12, Danger.high)), "cameras: 1, views: 12, cells: 12\n"),
    (numbered_site(one_extreme_of_twelve, [5, 6]), "cameras: 2, views: 14, cells: 12\n"),
    (numbered_site(List.filled(6, Danger.high)), "cameras: 1, views: 6, cells: 6\n"),
  )
  without_patrol(() => {
    write_file("site.json", site)
    expect run_command("check site.json") == CommandResult { stdout }
  })
}

test "a camera that jams at its most urgent cell covers nothing until it turns again" {
  with_site(numbered_site(one_extreme_of_twelve), process => {
    jam_north(process, 1)
    wait_until(3m, () => state_of(process, "north") == "failed: stuck")
    for _ in 0..30 {
      expect summary().ends_with("uncovered: 12. Cameras available: 0 of 1.")
      log = log_during(process, 1m)
      expect log.lines().all(line => line.contains("UNCOVERED"))
    }

    Peers.north.jams_at = none
    wait(4m)
    expect state_of(process, "north") == "patrolling"
    for cell in 1..=12 { expect state_of(process, "c{cell}") == "ok" }
  })
}

test "a jammed camera keeps the extreme cell in front of it from falling overdue" {
  with_site(numbered_site(one_extreme_of_twelve), process => {
    jam_north(process, 1)
    wait_until(3m, () => state_of(process, "north") == "failed: stuck")
    wait(1m)
    expect state_of(process, "c1") == "UNCOVERED"
    expect not log_during(process, 30m).contains("c1:")
  })
}

test "a camera that jams among equal cells stays failed, and can still be held" {
  with_site(numbered_site(List.filled(12, Danger.high)), process => {
    jam_north(process, 1)
    wait_until(3m, () => state_of(process, "north") == "failed: stuck")
    expect not log_during(process, 30m).contains("camera north")
    expect process.stdout().count("c1: UNCOVERED OVERDUE") == 0

    borrow_north()
    moves = Peers.north.moves.size
    wait(3m)
    expect Peers.north.moves.size == moves

    return_north()
    wait(2m)
    expect Peers.north.moves.size > moves and state_of(process, "north") == "failed: stuck"
  })
}

test "a camera that jams in fog is reported once the fog lifts" {
  Peers.north.turn_ms = 3000
  with_site(numbered_site(List.filled(6, Danger.high)), process => {
    wait(1m)
    Peers.north.is_foggy = true
    wait(2m)
    Peers.north.jams_at = 4
    wait_until(2m, () => Peers.north.preset == 4 and Peers.north.is_resting(Clock.now()))
    Peers.north.is_foggy = false
    wait(5m)
    for _ in 0..15 {
      expect state_of(process, "north") == "failed: stuck"
        and state_of(process, "c4") == "UNCOVERED"
      expect summary().ends_with("uncovered: 6. Cameras available: 0 of 1.")
      log = log_during(process, 1m)
      expect not log.contains("north") and not log.contains("c4")
    }

    Peers.north.jams_at = none
    wait(4m)
    expect state_of(process, "north") == "patrolling"
    expect summary().ends_with("uncovered: 0. Cameras available: 1 of 1.")
  })
}

test "a camera that completes one turn and jams again is reported again" {
  with_site(numbered_site(List.filled(6, Danger.high)), process => {
    jam_north(process, 3)
    wait(10m)  // Its other five views are stuck by now.
    Peers.north.jams_at = none
    wait_until(2m, () => Peers.north.preset != 3)
    Peers.north.jams_at = Peers.north.preset
    wait_until(5s, () => state_of(process, "north").starts_with("patrolling"))

    wait_until(8m, () => state_of(process, "north") == "failed: stuck")
    expect not log_during(process, 15m).contains("camera north")
    expect summary().ends_with("uncovered: 6. Cameras available: 0 of 1.")
  })
}

test "a jam doesn't end because a dispatcher cranked the camera round during an outage" {
  with_site(numbered_site(List.filled(6, Danger.high)), process => {
    jam_north(process, 1)
    wait(4m)
    set_peer("north", :down)
    wait(10s)
    borrow_north()
    sent_to = Peers.north.moves.last() else panic("it has been sent moves")
    Peers.north.preset = sent_to
    Peers.north.jams_at = sent_to
    return_north()
    set_peer("north", :ok)
    expect not log_during(process, 5m).contains("patrolling")
  })
}

test "another camera keeps covering the cells that it shares with a jammed one" {
  with_site(numbered_site(one_extreme_of_twelve, south_cells: [5, 6]), process => {
    jam_north(process, 1)
    wait(3m)
    expect summary().ends_with("uncovered: 10. Cameras available: 1 of 2.")
    for cell in ["c5", "c6"] {
      expect state_of(process, cell) == "ok" and process.stdout().count("{cell}: ok") == 1
    }
  })
}

test "two bad presets don't condemn a camera that makes every other turn" {
  Peers.north.turn_ms = 1000
  Peers.north.bad_presets = [2, 3]
  with_site(numbered_site(List.filled(6, Danger.high)), process => {
    wait(10m)
    expect state_of(process, "north") == "patrolling; stuck at preset 2, 3"
    for cell in 1..=6 {
      expect state_of(process, "c{cell}") == if cell is 2 | 3 { "UNCOVERED OVERDUE" } else { "ok" }
    }

    expect log_during(process, 30m) == ""
  })
}

// With only two presets, a jam at one of them looks like a single bad preset.
type SiteDangers = List<Danger> where 3 <= it.size <= 6
type Disturbances = List<Disturbance> where it.size <= 4

test "a camera that can't turn covers nothing, wherever it stopped and whatever happens next" (
  dangers: SiteDangers,
  place: u8?,
  disturbances: Disturbances,
) {
  with_site(numbered_site(dangers), process => {
    if place is some(number) {
      jam_north(process, number % dangers.size + 1)
    } else {
      wait(1m)
      Peers.north.jams_between_presets = true
    }

    wait(4m)
    for disturbance in disturbances + [Disturbance.quiet] {
      expect state_of(process, "north") == "failed: stuck"
      expect summary().ends_with("uncovered: {dangers.size}. Cameras available: 0 of 1.")

      start = process.stdout().size
      disturb_north(disturbance, dangers.size)
      for line in process.stdout()[start..].lines() {
        expect not line.contains("patrolling")
        expect line.contains("camera north") or line.contains("UNCOVERED")
      }
    }

    Peers.north.jams_at = none
    Peers.north.jams_between_presets = false
    wait(4m)
    expect state_of(process, "north") == "patrolling"
    expect summary().ends_with("overdue: 0, uncovered: 0. Cameras available: 1 of 1.")
  })
}

type BadPictures = fog | stale | missing

test "a camera that jams while its pictures are bad covers nothing, even if they get better" (
  dangers: SiteDangers,
  bad_pictures: BadPictures,
  seconds: u8,
  do_get_better: Bool,
) {
  check_jam_in_bad_pictures(dangers, bad_pictures, seconds, do_get_better)
}

test "a jam in fog is found when one stuck view is extreme, and the other is seldom rechecked" {
  check_jam_in_bad_pictures([:low, :low, :extreme], :fog, 0, true)
}

fn check_jam_in_bad_pictures(
  dangers: [Danger],
  bad_pictures: BadPictures,
  seconds: u8,
  do_get_better: Bool,
) {
  with_site(numbered_site(dangers), process => {
    wait(1m)
    match bad_pictures {
      :fog => Peers.north.is_foggy = true
      :stale => Peers.north.picture_lag_ms = 3000
      :missing => set_peer_behavior("north", Behavior { path: "/picture", response: :status(500) })
    }

    wait(10s + 1s * seconds)
    Peers.north.jams_at = Peers.north.preset
    if do_get_better {
      Peers.north.is_foggy = false
      Peers.north.picture_lag_ms = 0
      set_peer("north", :ok, optional: true)
    }

    wait(8m)  // A low view can wait over five minutes for its recheck, behind an extreme one.
    expect state_of(process, "north") == "failed: stuck"
    expect not log_during(process, 5m).contains("camera north")
    expect summary().ends_with("uncovered: {dangers.size}. Cameras available: 0 of 1.")
  })
}

type Places = List<u8> where 1 <= it.size <= 3

test "a jammed camera keeps up with the cell that it faces, and keeps trying every other preset" (
  dangers: SiteDangers,
  places: Places,
) {
  presets = places.map(number => number % dangers.size + 1)
  with_site(numbered_site(dangers), process => {
    jam_north(process, presets[0])
    wait_until(4m, () => state_of(process, "north") == "failed: stuck")
    for preset in presets {
      if preset != Peers.north.preset {
        // Ann cranks it round by hand, which doesn't mend it.
        borrow_north()
        Peers.north.preset = preset
        Peers.north.jams_at = preset
        wait(30s)
        return_north()
      }

      expect run_command("danger extreme c{preset}").exit_code == 0
      wait(10s)  // This is time for one picture, and not for a stuck move.
      expect not state_of(process, "c{preset}").contains("OVERDUE")

      moves = Peers.north.moves.size
      expect not log_during(process, 8m).contains("c{preset}: UNCOVERED OVERDUE")
      for other in 1..=dangers.size {
        expect other == preset or Peers.north.moves[moves..].has(other)
      }
    }
  })
}
