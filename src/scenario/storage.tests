// Keeping pictures on a disk that fills or fails, and what a start makes of the folder.
import server/scenarios {
  Peers, main_host, power_loss, read_file_bytes, remove_file, run_command, set_disk_fault, wait,
  write_file,
}
import /src/archive { Label }
import ./archives { cut_short, last_number, numbers, plant, plant_large, tight_site }
import ./fake_cameras { FakeCameras }
import ./harness { bytes_of, output_of, restart, with_patrol, with_site, without_patrol }
import ./readouts { row, status }
import ./site_files { numbered_site }

with scenarios
with Peers = FakeCameras {}

const three_cells: List<Text> = ["c1", "c2", "c3"]

test "while the disk is full, a camera goes on sweeping, and its cells keep the times that they had" {
  with_site(numbered_site([:extreme, :extreme, :extreme]), process => {
    wait(1m)
    set_disk_fault(:full)
    wait(5s)
    times = three_cells.map(cell => row(cell).time)
    wait(2m)
    recent = Peers.north.good_photos.last_items(6)
    for preset in 1..=3 { expect recent.count(photo => photo.preset == preset) == 2 }

    warning = `Pictures can't be kept: "data/pictures": the disk is full`
    shown = status()
    expect shown.lines()[1] == warning and shown.ends_with("north   patrolling\n")
    expect process.stdout().count(warning) == 1
    for at, cell in three_cells {
      expect row(cell).state == "OVERDUE" and row(cell).time == times[at]
      expect bytes_of("latest {cell}") == Peers.north.scene
    }

    set_disk_fault(:ok)
    wait(15s)
    expect status().lines()[1] == "" and three_cells.all(cell => row(cell).state == "ok")
  })
}

test "a patrol starts on a full disk, and its first picture is number 1 once there's room" {
  without_patrol(() => {
    write_file("site.json", numbered_site([:high, :low]))
    set_disk_fault(:full)
    with_patrol(_ => {
      wait(1m)
      expect status().contains("Pictures can't be kept: ") and numbers().is_empty()

      set_disk_fault(:ok)
      wait(10s)
      expect numbers()[0] == 1
    })
  })
}

test "after a restart, a cell's age includes the time that the patrol was down" {
  with_site(numbered_site([:extreme, :low]), process => {
    wait(1m)
    _ = output_of("hold north --by Ann")
    times = [row("c1").time, row("c2").time]
    if each(true, false) { power_loss() }
    restart(edit process, downtime: 90s)
    wait(1s)
    expect [row("c1").time, row("c2").time] == times
    expect row("c1").age.starts_with("1m3") and row("c1").state == "UNCOVERED OVERDUE"
    expect row("c2").state == "UNCOVERED"
  })
}

test "a start passes over pictures that are missing, cut short or in the future, and their numbers" {
  without_patrol(() => {
    write_file("site.json", numbered_site([:low, :low, :low]))
    Peers.north.is_foggy = true
    plant(11, Clock.now() - 10m, ["gone", "c1"])
    plant(12, Clock.now() + 1h, ["c1", "c2"])
    for number in [13, 5000] { plant(number, Clock.now() - 1m, ["c1", "c3"]) }
    remove_file("data/pictures/13.kept")
    cut_short(5000)
    write_file("data/pictures/14.kept", "")
    write_file("data/pictures/draft-7", "half a picture")
    with_patrol(_ => {
      wait(1s)
      expect row("c1").age.starts_with("10m")
        and row("c2").time == "not yet"
        and row("c3").time == "not yet"
      expect read_file_bytes("data/pictures/draft-7") is none

      Peers.north.is_foggy = false
      wait(10s)
      expect numbers()[..3] == [11, 12, 5001]
    })
  })
}

test "a start clears away an unfinished picture, and leaves copies whose names begin like one" {
  without_patrol(() => {
    write_file("site.json", numbered_site([:high]))
    copies: List<Text> = ["draft-smoke-report.pgm", "draft-0.pgm"]
    for name in copies { write_file("data/pictures/{name}", Peers.north.scene) }
    write_file("data/pictures/draft-1", `{"time":"2027-03-01T08:59:`)
    with_patrol(_ => {
      wait(10s)
      expect numbers().size > 1 and read_file_bytes("data/pictures/draft-1") is none
      for name in copies {
        expect read_file_bytes("data/pictures/{name}") == Peers.north.scene
      }
    })
  })
}

test "whatever fails as pictures are kept and removed, the table's are there and numbers hold" {
  without_patrol(() => {
    // One old picture fills the room, so the cameras' can be small, which makes each run quicker.
    write_file("site.json", tight_site(2000, cell_count: 3))
    plant_large(1, "c3", 1_000_000)
    main_host().start_service("run site.json")
    wait(8s)
    var lines = Map<Int, Text>()
    simulate(
      () => for _ in 0..4 {
        wait(1s)
        for line in run_command("pictures").stdout.lines() {
          number = line.cut('\t').0.to_int() else continue
          expect lines.get_or_insert(number, line) == line
        }
      }
    )

    Peers.north.is_foggy = true
    Peers.south.is_foggy = true
    wait(5s)
    times = [row("c1").time, row("c2").time]
    power_loss()
    main_host().start()
    wait(1s)
    for at, cell in ["c1", "c2"] {
      expect row(cell).time == times[at] and output_of("pictures {cell}").contains(times[at])
      expect bytes_of("latest {cell}") == Peers.north.scene
    }

    Peers.north.is_foggy = false
    wait(40s)
    expect lines.all((number, _) => number < last_number("c1"))
  })
}

// The names that README.md reserves.
fn is_reserved(name: Str) -> Bool {
  digits = name.strip_prefix("draft-") else name.strip_suffix(".kept") else return false
  is_plain = not digits.is_empty() and digits.bytes.all(byte => byte.is_digit())
  name == "draft-0" or (is_plain and not digits.starts_with("0") and digits.size <= 18)
}

test "of all the names that are like the patrol's, only the reserved ones are ever touched" {
  var names = List<Text>()
  for start in ["", "draft-", "draft", "Draft-", ".draft-", "draft-draft-", "x"] {
    for middle in ["", "0", "1", "7", "911", "00", "01", "-1", "+1", "1 ", "1e1", "9".repeat(30)] {
      for end in ["", ".kept", ".pgm", ".KEPT", ".kept.kept", ".kept~"] {
        names.push("{start}{middle}{end}")
      }
    }
  }

  names.retain(name => not name.is_empty())
  without_patrol(() => {
    write_file("site.json", tight_site(300_000))

    // Each looks like a whole picture of north's, or like one that was cut short.
    label = Label { time: Clock.now(), camera: "north", preset: 1, cells: ["c1"], size: 4 }
    contents = label.heading() + each("mine", "mi")
    for name in names { write_file("data/pictures/{name}", contents) }

    with_patrol(process => {
      wait(20s)
      _ = output_of("discard north 0 {"9".repeat(40)}")
      restart(edit process)
      wait(11s)
      for name in names {
        expect (read_file_bytes("data/pictures/{name}") == contents.bytes) != is_reserved(name)
      }
    })
  })
}
