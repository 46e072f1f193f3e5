// These tests run the real main while its data folder stops answering.
import random
import server/scenarios {
  DiskFault, HostProcess, Peers, main_host, power_loss, read_file, run_command, set_disk_fault,
  start_command, wait,
}
import /src/danger { Danger }
import /src/report
import /src/sample_pictures
import ./fake_cameras { Mountains, Peak }
import ./harness { restart, with_site }
import ./readouts { Table, screen, status }
import ./site_files { Settings, camera_entry, site_file }

with scenarios
with Peers = Mountains {}

const warning = "Pictures can't be kept: "

// Each camera has two presets, with an extreme cell at each. There's a megabyte of room.
fn extreme_site() -> Text {
  cells = Peak.all.flat_map(peak => [1, 2].map(preset => ("{peak.name}{preset}", Danger.extreme)))
  cameras = Peak.all.map(peak => camera_entry(peak.name, [["{peak.name}1"], ["{peak.name}2"]]))
  site_file(cells, cameras, Settings { keep_megabytes: 1 })
}

// The story begins once all six cells are "ok".
fn with_healthy_patrol(has_terminal: Bool, story: fn(edit HostProcess)) {
  with_site(extreme_site(), has_terminal, process => {
    wait(20s)
    expect is_well(status())
    story(edit process)
  })
}

fn is_well(shown: Str) -> Bool {
  shown.contains("overdue: 0,") and not shown.contains(warning)
}

fn is_alarming(shown: Str) -> Bool { shown.contains("overdue: 6,") and shown.contains(warning) }

fn move_counts() -> List<Int> { Peers.cameras.map(camera => camera.moves.size) }

test "while the disk stalls, the cameras go on, the tables say so, and afterward all is well" {
  fault = each(DiskFault.stalled("data"), :stalled("data/pictures"), :slow(150s))
  with_healthy_patrol(has_terminal: true, process => {
    set_disk_fault(fault)
    wait(10s)
    moves = move_counts()
    wait(60s)
    expect is_alarming(status()) and is_alarming(screen(process))
    for at, count in move_counts() { expect count >= moves[at] + 5 }

    wait(80s)
    set_disk_fault(:ok)
    wait(1m)
    expect is_well(status()) and is_well(screen(process))
  })
}

fn names_among_pictures() -> List<Text> {
  paths = main_host().edit_disk(disk => disk.files.keys())
  paths.filter_map(path => path.strip_prefix("data/pictures/").map(name => Text(name)))
}

// Any one place in the data folder, or every sync.
fn draw_stall(edit rng: random.Rng, duration: Duration) -> DiskFault {
  names = names_among_pictures()
  match rng.below(6) {
    0 => :stalled("data")
    1 => :stalled("data/pictures")
    2 => :stalled("data/orders.json")
    3 | 4 => :stalled("data/pictures/{names[rng.below(names.size)]}")
    else => :slow(duration)
  }
}

// South is left alone, so that it has to keep moving.
const commands: List<Text> = [
  "hold north --by Ann",
  "release north --by Ann",
  "hold east --by Bob",
  "danger very_high north1",
  "discard north 0 999",
  "discard south 0 999",
]

fn expect_to_be_awake(process: HostProcess) {
  _ = status()
  shown = screen(process)
  expect [0s, 1s, 2s].any(lag => shown.contains("{report.date_and_time(Clock.now() - lag)} UTC"))
}

// Stops the pictures, and checks that the folder has just the whole ones that the patrol knows of.
fn expect_folder_in_order() {
  for at in 0..3 { Peers.cameras[at].is_foggy = true }
  wait(5s)
  listed = run_command("pictures").stdout
  expect listed.lines().size == names_among_pictures().size
  expect listed.lines().size * Peers.cameras[0].scene.size <= 1_000_000
  rows = Table.read().rows()
  expect rows.size == 6
  for row in rows {
    expect row.time == "not yet"
      or listed.lines().any(line => line.contains(row.time) and line.ends_with(row.name))
  }
}

test "whatever stalls, whenever, and whatever is asked meanwhile, the patrol goes on and recovers" (
  seed: u32,
) {
  var rng = random.new(seed)
  scene = sample_pictures.of_size(100_000)
  for at in 0..3 { Peers.cameras[at].scene = scene }
  with_healthy_patrol(has_terminal: true, process => {
    expect run_command("danger extreme north1").exit_code == 0  // Now there are saved orders.
    wait(10ms * rng.below(500))
    rounds = 1 + rng.below(4)
    set_disk_fault(draw_stall(edit rng, 40s * rounds - 1s * rng.below(20)), optional: true)
    var given = List<HostProcess>()
    for _ in 0..rounds {
      moves = move_counts()[Int(Peak.south)]
      for _ in 0..4 {
        if rng.below(3) == 0 {
          given.push(start_command(commands[rng.below(commands.size)]))
        }

        wait(10s)
        expect_to_be_awake(process)
      }

      expect move_counts()[Int(Peak.south)] > moves
    }

    set_disk_fault(:ok)
    wait(3m)  // A slow sync that has begun takes all its time.
    expect given.all(command => command.exit_code() is not none)
    shown = status()
    expect not shown.contains(warning)
    expect shown.lines().all(line => line.contains("UNCOVERED") or not line.contains("OVERDUE"))
    expect_folder_in_order()

    power_loss()
    saved = read_file("data/orders.json") else ""
    for word in ["Ann", "Bob", "very_high"] { expect saved.contains(word) == shown.contains(word) }
  })
}

test "a hold stops moves at once while the disk stalls, and fails, but is saved once it's back" {
  with_healthy_patrol(has_terminal: false, process => {
    set_disk_fault(:stalled("data"))
    holds = [start_command("hold north --by Ann"), start_command("hold east --by Bob")]
    wait(1s)
    moves = move_counts()
    for hold in holds {
      expect hold.wait_for_exit(30s) == 1 and hold.stderr().contains("a restart may undo it")
    }

    wait(2m)
    expect move_counts()[0] == moves[0] and move_counts()[2] == moves[2]
    expect process.stdout().count(warning) == 1

    set_disk_fault(:ok)
    wait(10s)
    expect process.stdout().contains("Pictures are being kept again")
    power_loss()
    expect read_file("data/orders.json") is some(saved)
      and saved.contains(`{"north":"Ann","east":"Bob"}`)
  })
}

test "a discard that's waiting for the disk holds up nothing else" {
  with_healthy_patrol(has_terminal: false, process => {
    set_disk_fault(:stalled("data/pictures/1.kept"))
    discard = start_command("discard north 1 3")
    wait(2m)
    expect run_command("danger extreme north1").exit_code == 0
    expect is_well(status()) and not process.stdout().contains(warning)
    expect discard.exit_code() is none

    set_disk_fault(:ok)
    expect discard.wait_for_exit(5s) == 0 and discard.stdout() == "discarded 1 picture\n"
  })
}

test "the cameras go on while only the record of the numbers stalls" {
  with_healthy_patrol(has_terminal: false, process => {
    // The first picture after a start has to put more numbers on record.
    process.signal(:kill)
    set_disk_fault(:stalled("data/picture_numbers.json"))
    restart(edit process)
    wait(10s)
    moves = move_counts()
    wait(60s)
    expect is_alarming(status())
    for at, count in move_counts() { expect count > moves[at] }

    set_disk_fault(:ok)
    wait(15s)
    expect is_well(status())
    expect_folder_in_order()
  })
}

test "Ctrl-C stops the patrol while the disk stalls" {
  with_healthy_patrol(has_terminal: true, process => {
    set_disk_fault(:stalled("data"))
    wait(10s)
    process.type_bytes([3])
    expect process.wait_for_exit(10s) == 0
  })
}
