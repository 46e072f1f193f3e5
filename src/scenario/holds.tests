// Cameras that dispatchers borrow.
import tasks
import server/scenarios {
  Behavior, Peers, run_command, set_disk_fault, set_peer, set_peer_behavior, start_command, wait,
  write_file,
}
import ./disturbances { borrow_north, return_north }
import ./fake_cameras { FakeCameras }
import ./harness { refusal, restart, wait_until, with_site, without_patrol }
import ./readouts { state_of }
import ./site_files { valley_site }

with scenarios
with Peers = FakeCameras {}

test "a camera that's taken at its own controls is left alone" {
  with_site(valley_site(), process => {
    wait(30s)
    Peers.north.is_held_at_controls = true
    moves = Peers.north.moves.size
    wait(1m)
    expect Peers.north.moves.size == moves
    expect state_of(process, "north") == "held at its own controls"
    expect state_of(process, "ridge") == "UNCOVERED"

    Peers.north.is_held_at_controls = false
    wait(10s)
    expect Peers.north.moves.size > moves and state_of(process, "north") == "patrolling"
  })
}

test "a camera that's borrowed at any point of a visit stays put, and the other covers for it" {
  with_site(valley_site(), process => {
    wait(20s + 700ms * each(0..7))
    asked = Clock.monotonic()
    borrow_north()
    expect Clock.monotonic() - asked < 1s
    wait(90s)
    expect state_of(process, "north") == "held by Ann"
    expect state_of(process, "ridge") == "UNCOVERED" and state_of(process, "saddle") == "ok"

    moves = Peers.north.moves.size
    return_north()
    wait(10s)
    expect Peers.north.moves.size > moves and state_of(process, "north") == "patrolling"
  })
}

// Its next move, back to the saddle, is then less than 5 seconds away.
fn wait_for_north_to_face_the_ridge() {
  wait(20s)
  wait_until(1m, () => Peers.north.preset == 1)
}

test "a move that's delayed on its way doesn't turn a borrowed camera" {
  with_site(valley_site(), _ => {
    wait_for_north_to_face_the_ridge()
    set_peer_behavior("north", Behavior { path: "/move", response: :late(each(7s, 9s, 25s)) })
    wait(5s)
    borrow_north()
    wait(40s)
  })
}

test "a borrowed camera stays put however its calls fail" {
  with_site(valley_site(), process => {
    wait(12s)
    set_peer("north", :flaky(20))
    for _ in 0..10 {
      wait(25s)
      borrow_north()
      wait(15s)
      return_north()
    }

    set_peer("north", :ok)
    wait(2m)
    expect state_of(process, "north") == "patrolling" and state_of(process, "ridge") == "ok"
  })
}

test "of several dispatchers who ask at once, one gets the camera" {
  with_site(valley_site(), _ => {
    wait(1s)
    names = ["Ann", "Bob", "Cy"]
    results = tasks.map(names, name => run_command("hold north --by {name}"))
    winner = results.find_where(result => result.exit_code == 0) else panic("nobody got it")
    expect results.count(result => result == refusal("that camera is held by {names[winner]}")) == 2
  })
}

test "a hold or a release that can't be granted says why" {
  with_site(valley_site(), _ => {
    wait(1s)
    waiting = start_command("hold north --by Ann")
    wait(1s)
    expect run_command("hold east --by Bob") == refusal("there's no camera named east")
    expect run_command("release north --by Bob") == refusal("that camera is held by Ann")

    return_north()
    expect waiting.wait_for_exit(1s) == 1 and waiting.stderr().contains("released before")
  })
}

test "a move from before a crash doesn't turn a borrowed camera" {
  with_site(valley_site(), process => {
    wait_for_north_to_face_the_ridge()
    set_peer_behavior("north", Behavior { path: "/move", response: :late(9s) })
    wait(5s)
    process.signal(:kill)
    set_peer("north", :ok)

    restart(edit process)
    wait(1s)
    borrow_north()
    wait(20s)
  })
}

test "a hold that can't be saved says so, and still stops the patrol's moves" {
  with_site(valley_site(), process => {
    wait(15s)
    set_disk_fault(:full)
    result = run_command("hold north --by Ann")
    expect result.exit_code == 1 and result.stderr.contains("a restart may undo it")
    wait(2s)
    expect state_of(process, "north") == "held by Ann"
  })
}

test "the patrol doesn't start if it can't tell which cameras are held" {
  (saved, message) = each(
    (`{"holds": {"no`, "is damaged"),
    (`{"holds":{"north":"An`, "is damaged"),
    (`{}`, "is damaged"),
    (`{"holds": {"east": "Ann"}, "danger": {}}`, "camera east is held"),
  )
  without_patrol(() => {
    write_file("data/orders.json", saved)
    write_file("site.json", valley_site())
    result = run_command("run site.json")
    expect result.exit_code == 1 and result.stderr.contains(message)
    expect Peers.north.moves.is_empty()
  })
}
