// How a camera with time to spare gets through a backlog. busy_camera.tests has one without.
import server/scenarios { HostProcess, Peers, set_peer, wait }
import /src/danger { Danger }
import ./disturbances { Disturbance, borrow_north, disturb_north, return_north }
import ./fake_cameras { FakeCameras }
import ./harness { wait_until, with_site }
import ./readouts { log_during, state_of, summary }
import ./site_files { numbered_site }

with scenarios
with Peers = FakeCameras {}

const one_extreme_of_thirty =
  List.filled_by(30, at => if at == 0 { Danger.extreme } else { Danger.low })

test "after fog, an extreme cell doesn't wait while the low ones are rechecked" {
  with_site(numbered_site(one_extreme_of_thirty), process => {
    wait(4m)
    Peers.north.is_foggy = true
    wait(4m)
    Peers.north.is_foggy = false
    wait_until(4m, () => state_of(process, "c1") == "ok")
    expect not log_during(process, 5m).contains("c1:")
    expect summary().contains("overdue: 0, uncovered: 0.")
  })
}

// Call this just as north can patrol the thirty cells again.
fn expect_to_catch_up(process: HostProcess) {
  photos = Peers.north.good_photos.size
  began = Clock.monotonic()
  wait_until(15s, () => state_of(process, "c1") == "ok")
  expect Peers.north.good_photos[photos].preset == 1
  expect not log_during(process, began + 11m - Clock.monotonic()).contains("c1:")
  expect summary().contains("overdue: 0, uncovered: 0.")
}

test "after a start, an extreme cell is seen first, and stays on time while the low ones are seen" {
  Peers.north.turn_ms = 3000
  with_site(numbered_site(one_extreme_of_thirty), process => expect_to_catch_up(process))
}

test "after a hold of two hours, an extreme cell is seen first, and stays on time" {
  Peers.north.turn_ms = 3000
  with_site(numbered_site(one_extreme_of_thirty), process => {
    wait(5m)
    borrow_north()
    wait(2h)
    return_north()
    expect_to_catch_up(process)
  })
}

test "after a long outage that cut any visit short, an extreme cell is seen first, and stays on time" {
  Peers.north.turn_ms = 3000
  with_site(numbered_site(one_extreme_of_thirty), process => {
    wait(5m)
    preset = each(1, 9)
    wait_until(10m, () => Peers.north.preset != preset)
    wait_until(10m, () => Peers.north.preset == preset)
    set_peer("north", :down)
    wait(2h)
    set_peer("north", :ok)
    expect_to_catch_up(process)
  })
}

test "a camera whose visits take a third of an extreme cell's time fits in one other at a time" {
  (disturbance, phase) = (each(Disturbance.quiet, :fog, :outage, :hold), 20s * each(0..4))
  Peers.north.turn_ms = 17_000
  with_site(numbered_site([:extreme, :low, :low, :low]), process => {
    if disturbance is not :quiet {
      wait(phase + 1s)
      disturb_north(disturbance, 4)
    }

    wait_until(2m, () => state_of(process, "c1") == "ok")
    expect not log_during(process, 10m).contains("c1:")
    expect summary().contains("overdue: 0, uncovered: 0.")
  })
}

test "an extreme cell that had one bad picture doesn't queue behind low ones that are in fog" {
  Peers.north.foggy_presets = List.filled_by(24, at => at + 2)
  with_site(numbered_site(one_extreme_of_thirty), process => {
    wait(12m)
    Peers.north.foggy_presets.push(1)
    wait_until(2m, () => state_of(process, "c1").contains("UNCOVERED"))
    _ = Peers.north.foggy_presets.pop()
    wait_until(150s, () => state_of(process, "c1") == "ok")
  })
}
