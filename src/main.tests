// These tests run the real main against fake cameras, on a simulated network, disk and clock.
import server/scenarios { HostProcess, Peers, set_peer, start_command, wait, write_file }
import ./fake_cameras { FakeCameras }

with scenarios
with Peers = FakeCameras {}

fn with_patrol(story: fn(HostProcess)) {
  scenarios.run(main, autostart: false, () => {
    write_file("site.json", fake_cameras.site_file())
    process = start_command("run site.json")
    story(process)
    process.signal(:kill)
  })
}

// Returns what the log said last about a camera or a cell.
fn state_of(process: HostProcess, name: Str) -> Text {
  lines = process.stdout()
  line = lines.lines().last_where(line => line.contains(" {name}: ")) else return "not logged"
  line.cut_text(" {name}: ").1 else panic("the line has the name")
}

test "the cameras see every cell that they cover" {
  with_patrol(process => {
    wait(30s)
    for cell in ["ridge", "saddle", "creek", "flats"] { expect state_of(process, cell) == "ok" }
    expect state_of(process, "gulch") == "UNCOVERED OVERDUE"
    expect state_of(process, "north") == "patrolling"
  })
}

test "a camera in fog sees nothing, and returns when the fog lifts" {
  Peers.north.is_foggy = true
  with_patrol(process => {
    wait(1m)
    expect state_of(process, "north") == "failed: no clear picture"
    expect state_of(process, "ridge") == "UNCOVERED OVERDUE"
    expect state_of(process, "saddle") == "ok"

    Peers.north.is_foggy = false
    wait(1m)
    expect state_of(process, "north") == "patrolling" and state_of(process, "ridge") == "ok"
  })
}
