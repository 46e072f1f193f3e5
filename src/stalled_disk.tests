// These tests run the real main while its data folder stops answering.
import extra/tui
import server/scenarios {
  DiskFault, FakeResponse, HostProcess, PeerRequest, Peers, peer_address, set_disk_fault,
  start_command, wait, write_file,
}
import ./fake_cameras { FakeCamera }
import ./main

type Peak = north | south | east

shared type Mountains { cameras: List<FakeCamera> = List.filled(3, FakeCamera {}) }

Mountains is Peers {
  fn respond(edit self, request: PeerRequest) -> FakeResponse {
    peak = Peak.from_name(request.peer) else panic("every peer is a camera")
    @cameras[Int(peak)].respond(request)
  }
}

with scenarios
with Peers = Mountains {}

const warning = "Pictures can't be kept: "

// Each camera has two presets, with an extreme cell at each.
fn site_file() -> Text {
  cells = Peak.all.map(peak => "\"{peak.name}1\": \"extreme\", \"{peak.name}2\": \"extreme\"")
  cameras = Peak.all.map(peak => {
    views = [1, 2].map(preset => "\{\"preset\": {preset}, \"cells\": [\"{peak.name}{preset}\"]}")
    "\"{peak.name}\": \{\"url\": \"{peer_address(peak.name)}\", \"views\": [{views.join(", ")}]}"
  })

  "\{\"cells\": \{{cells.join(", ")}}, \"cameras\": \{{cameras.join(", ")}}}"
}

// The story begins once all six cells are "ok".
fn with_patrol(has_terminal: Bool, story: fn(HostProcess)) {
  scenarios.run(main.main, autostart: false, () => {
    write_file("site.json", site_file())
    process = start_command("run site.json", has_terminal: has_terminal)
    wait(20s)
    expect is_well(status())
    story(process)
    process.signal(:kill)
  })
}

fn status() -> Text {
  command = start_command("status")
  expect command.wait_for_exit(2s) == 0
  command.stdout()
}

fn screen(process: HostProcess) -> Text {
  var pane = tui.Pane.new(80, 24, 0)
  _ = pane.push(process.terminal_output().bytes)
  pane.frame(0).text()
}

fn is_well(shown: Str) -> Bool {
  shown.contains("overdue: 0,") and not shown.contains(warning)
}

fn is_alarming(shown: Str) -> Bool { shown.contains("overdue: 6,") and shown.contains(warning) }

fn move_counts() -> List<Int> { Peers.cameras.map(camera => camera.moves.size) }

test "while the disk stalls, the cameras go on, the tables say so, and afterward all is well" {
  fault = each(DiskFault.stalled("data"), :stalled("data/pictures"), :slow(150s))
  with_patrol(has_terminal: true, process => {
    set_disk_fault(fault)
    wait(10s)
    moves = move_counts()
    wait(60s)
    expect is_alarming(status()) and is_alarming(screen(process))
    for at, count in move_counts() { expect count > moves[at] }

    wait(80s)
    set_disk_fault(:ok)
    wait(1m)
    expect is_well(status()) and is_well(screen(process))
  })
}
