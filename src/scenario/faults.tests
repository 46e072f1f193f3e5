// Cameras that fog over, stop answering or send no picture.
import server/scenarios { Behavior, Peers, set_peer, set_peer_behavior, wait }
import ./fake_cameras { FakeCameras }
import ./harness { wait_until, with_site }
import ./readouts { log_during, state_of, summary }
import ./site_files { numbered_site, valley_site }

with scenarios
with Peers = FakeCameras {}

test "a camera in fog sees nothing, and returns when the fog lifts" {
  Peers.north.is_foggy = true
  with_site(valley_site(), process => {
    wait(1m)
    expect state_of(process, "north") == "failed: no clear picture"
    expect state_of(process, "ridge") == "UNCOVERED OVERDUE"
    expect state_of(process, "saddle") == "ok"

    Peers.north.is_foggy = false
    wait(1m)
    expect state_of(process, "north") == "patrolling" and state_of(process, "ridge") == "ok"
  })
}

test "a camera with one preset has failed for as long as it's in fog" {
  with_site(numbered_site([:high]), process => {
    wait(20s)
    Peers.north.is_foggy = true
    wait(5s)
    for _ in 0..3 {
      expect state_of(process, "north") == "failed: no clear picture"
      expect state_of(process, "c1") == "UNCOVERED"
      expect summary().ends_with("Cameras available: 0 of 1.")
      wait(40s)
    }

    Peers.north.is_foggy = false
    photos = Peers.north.good_photos.size
    wait_until(40s, () => Peers.north.good_photos.size > photos)
    wait(1s)
    expect state_of(process, "north") == "patrolling"
    expect summary().ends_with("uncovered: 0. Cameras available: 1 of 1.")
  })
}

test "a camera that answers but sends no picture has failed" {
  with_site(valley_site(), process => {
    set_peer_behavior("north", Behavior { path: "/picture", response: each(:stall, :status(500)) })
    wait(3m)
    expect state_of(process, "north") == "failed: no readable picture"
    expect state_of(process, "ridge") == "UNCOVERED OVERDUE" and state_of(process, "saddle") == "ok"
  })
}

test "a lost camera's cells go to the other, until it's back" {
  with_site(valley_site(), process => {
    wait(30s)
    set_peer("north", each(:down, :stall, :status(500)))
    wait(2m)
    expect state_of(process, "north").starts_with("lost: ")
    expect state_of(process, "ridge") == "UNCOVERED"
    expect process.stdout().count("saddle: ok") == 1 and state_of(process, "saddle") == "ok"

    set_peer("north", :ok)
    wait(30s)
    expect state_of(process, "north") == "patrolling" and state_of(process, "ridge") == "ok"
  })
}

test "a brief outage fails no view, even if it ends just after it has lost a picture" {
  with_site(numbered_site([:high]), process => {
    wait(10s)
    photos = Peers.north.photos.size
    while Peers.north.photos.size == photos { wait(10ms) }
    wait(1s)
    set_peer("north", each(:down, :status(503)), optional: true)
    wait(1200ms + 40ms * each(0..10))
    set_peer("north", :ok)
    expect not log_during(process, 40s).contains("failed")
  })
}

test "a view that keeps bringing on an outage fails, and holds up no other" {
  with_site(numbered_site([:extreme, :high]), process => {
    for _ in 0..300 {
      wait(1s)
      if Peers.north.preset == 1 {
        set_peer("north", :down, optional: true)
        wait(1s)
        Peers.north.preset = 0
        set_peer("north", :ok)
      }
    }

    expect process.stdout().contains("stopped answering at preset 1")
    expect Peers.north.photos.count(preset => preset == 2) > 50
  })
}
