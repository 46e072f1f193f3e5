// These tests run the real main, and look at the pictures that it keeps through its commands.
import file_details
import io
import server/scenarios {
  CommandResult, HostProcess, Peers, becomes_true, main_host, move_clock, power_loss,
  read_file_bytes, remove_file, run_command, set_disk_fault, start_command, wait, wait_for,
  write_file,
}
import /src/archive { Label }
import /src/danger { Danger }
import /src/sample_pictures
import ./fake_cameras { FakeCameras }
import ./harness { bytes_of, output_of, refusal, restart, with_patrol, with_site, without_patrol }
import ./readouts { row, status }
import ./site_files { Settings, camera_entry, numbered_cells, numbered_site, site_file }

with scenarios
with Peers = FakeCameras {}

fn numbers(command: Str = "pictures") -> List<Int> {
  output_of(command).lines().map(line => line.cut('\t').0.to_int() else panic("it has no number"))
}

test "a picture is listed with its time, camera, preset and cells, and comes back as it was sent" {
  Peers.north.foggy_presets = [1]
  Peers.north.scene = concat(["P5\n# north, 2 \u{b0}C\r", sample_pictures.ridge()[2..]])
  cells: List<(Text, Danger)> = [
    ("bald ridge", :high),
    ("dry-creek", :high),
    ("pine-saddle", :high),
  ]
  north = camera_entry("north", [["bald ridge"], ["pine-saddle", "dry-creek"]])
  with_site(site_file(cells, [north]), _ => {
    wait(1m)
    _ = output_of("hold north --by Ann")
    lines = output_of("pictures").lines().map(line => copy line)
    expect lines[0] == "1\t2027-03-01 09:00:02\tnorth\t2\tpine-saddle\tdry-creek"
    expect bytes_of("picture 1") == Peers.north.scene
      and bytes_of("latest dry-creek") == Peers.north.scene
    for command in ["pictures", "latest"] {
      expect run_command("{command} 'bald ridge'") == refusal(`no picture of "bald ridge" is kept`)
    }

    expect output_of("pictures dry-creek --after {lines.size}") == ""
    expect numbers("pictures --after {lines.size - 1}") == [lines.size]
    last_time = lines[lines.size - 1].split('\t').list()[1]
    expect status().count(last_time) == 2
  })
}

test "a folder with no pictures lists none, and names the one that's asked for" {
  without_patrol(() => {
    write_file("store/notes.txt", "Nothing has been kept here yet.\n")
    for number in ["0", "4711", "9".repeat(30)] {
      expect output_of("--data store pictures --after {number}") == ""
      expect run_command("--data store picture {number}") == refusal("picture {number} isn't kept")
    }

    expect run_command("--data store pictures creek --after 9")
      == refusal("no picture of creek is kept")
  })
}

test "each command names a folder that doesn't exist, and doesn't make it" {
  without_patrol(() => {
    for command in ["pictures", "picture 1", "latest creek", "pictures"] {
      expect run_command("--data store {command}") == refusal("there's no folder named store")
    }
  })
}

test "a number is whole, and from 0 up" {
  without_patrol(() => {
    for number in ["-1", "1.5", "one", "''", "+1", "1e3"] {
      expect run_command("picture {number}").exit_code == 2
      expect run_command("pictures --after {number}").exit_code == 2
    }
  })
}

// Puts a picture in the archive by hand. Its bytes are its number.
fn plant(number: Int, time: Moment, cells: [Text], camera: Str = "north") {
  label = Label { time, camera, preset: 1, cells, size: "{number}".size }
  write_file("data/pictures/{number}.kept", "{label.heading()}{number}")
}

test "the latest picture has the latest time that isn't in the future, and then the higher number" {
  without_patrol(() => {
    now = Clock.now().round_down(1s)
    plant(2, now - 9100ms, ["c1"])
    plant(9, now - 9900ms, ["c2", "c1"])  // This is listed with the same time.
    plant(10, now - 11s, ["c1"])
    plant(11, now + 1h, ["c1", "c3"])
    expect output_of("latest c1") == "9" and numbers("pictures c1") == [2, 9, 10, 11]
    expect run_command("latest c3") == refusal("every picture of c3 has a time in the future")

    move_clock(1h)
    expect output_of("latest c1") == "11"
  })
}

fn cut_short(number: Int) {
  file = read_file_bytes("data/pictures/{number}.kept") else panic("it isn't there")
  write_file("data/pictures/{number}.kept", file[..file.size - 1])
}

test "a picture that's missing or cut short is neither listed nor given" {
  without_patrol(() => {
    for number in 11..=13 { plant(number, Clock.now(), ["c1"]) }
    cut_short(13)
    remove_file("data/pictures/12.kept")
    expect numbers() == [11] and output_of("latest c1") == "11"
    for number in [12, 13] {
      expect run_command("picture {number}") == refusal("picture {number} isn't kept")
    }
  })
}

test "someone who keeps asking for new pictures misses none, while two cameras keep them at once" {
  with_site(numbered_site([:high, :high], south_cells: [1, 2]), _ => {
    var followed = List<Int>()
    wait(1s)
    simulate(
      only: [],
      () => for _ in 0..40 {
        followed.append(numbers("pictures --after {followed.last() else 0}"))
        wait(250ms)
      },
    )

    expect followed.size >= 2 and followed == numbers()[..followed.size]
  })
}

const three_cells: List<Text> = ["c1", "c2", "c3"]

test "while the disk is full, a camera goes on sweeping, and its cells keep the times that they had" {
  with_site(numbered_site([:extreme, :extreme, :extreme]), process => {
    wait(1m)
    set_disk_fault(:full)
    wait(5s)
    times = three_cells.map(cell => row(cell).time)
    wait(2m)
    recent = Peers.north.good_photos.last_items(6)
    for preset in 1..=3 { expect recent.count(photo => photo.preset == preset) == 2 }

    warning = `Pictures can't be kept: "data/pictures": the disk is full`
    shown = status()
    expect shown.lines()[1] == warning and shown.ends_with("north   patrolling\n")
    expect process.stdout().count(warning) == 1
    for at, cell in three_cells {
      expect row(cell).state == "OVERDUE" and row(cell).time == times[at]
      expect bytes_of("latest {cell}") == Peers.north.scene
    }

    set_disk_fault(:ok)
    wait(15s)
    expect status().lines()[1] == "" and three_cells.all(cell => row(cell).state == "ok")
  })
}

test "a patrol starts on a full disk, and its first picture is number 1 once there's room" {
  without_patrol(() => {
    write_file("site.json", numbered_site([:high, :low]))
    set_disk_fault(:full)
    with_patrol(_ => {
      wait(1m)
      expect status().contains("Pictures can't be kept: ") and numbers().is_empty()

      set_disk_fault(:ok)
      wait(10s)
      expect numbers()[0] == 1
    })
  })
}

test "after a restart, a cell's age includes the time that the patrol was down" {
  with_site(numbered_site([:extreme, :low]), process => {
    wait(1m)
    _ = output_of("hold north --by Ann")
    times = [row("c1").time, row("c2").time]
    if each(true, false) { power_loss() }
    restart(edit process, downtime: 90s)
    wait(1s)
    expect [row("c1").time, row("c2").time] == times
    expect row("c1").age.starts_with("1m3") and row("c1").state == "UNCOVERED OVERDUE"
    expect row("c2").state == "UNCOVERED"
  })
}

test "a start passes over pictures that are missing, cut short or in the future, and their numbers" {
  without_patrol(() => {
    write_file("site.json", numbered_site([:low, :low, :low]))
    Peers.north.is_foggy = true
    plant(11, Clock.now() - 10m, ["gone", "c1"])
    plant(12, Clock.now() + 1h, ["c1", "c2"])
    for number in [13, 5000] { plant(number, Clock.now() - 1m, ["c1", "c3"]) }
    remove_file("data/pictures/13.kept")
    cut_short(5000)
    write_file("data/pictures/14.kept", "")
    write_file("data/pictures/draft-7", "half a picture")
    with_patrol(_ => {
      wait(1s)
      expect row("c1").age.starts_with("10m")
        and row("c2").time == "not yet"
        and row("c3").time == "not yet"
      expect read_file_bytes("data/pictures/draft-7") is none

      Peers.north.is_foggy = false
      wait(10s)
      expect numbers()[..3] == [11, 12, 5001]
    })
  })
}

test "a start clears away an unfinished picture, and leaves copies whose names begin like one" {
  without_patrol(() => {
    write_file("site.json", numbered_site([:high]))
    copies: List<Text> = ["draft-smoke-report.pgm", "draft-0.pgm"]
    for name in copies { write_file("data/pictures/{name}", Peers.north.scene) }
    write_file("data/pictures/draft-1", `{"time":"2027-03-01T08:59:`)
    with_patrol(_ => {
      wait(10s)
      expect numbers().size > 1 and read_file_bytes("data/pictures/draft-1") is none
      for name in copies {
        expect read_file_bytes("data/pictures/{name}") == Peers.north.scene
      }
    })
  })
}

// North sees c1, and south sees `south_cell`, each at its one preset. There's a megabyte of room.
fn tight_site(picture_size: Int, south_cell: Int = 2, cell_count: Size = 2) -> Text {
  Peers.north.scene = sample_pictures.of_size(picture_size)
  Peers.south.scene = Peers.north.scene
  cells = numbered_cells([Danger.extreme] + List.filled(cell_count - 1, Danger.low))
  cameras = [camera_entry("north", [["c1"]]), camera_entry("south", [["c{south_cell}"]])]
  site_file(cells, cameras, Settings { keep_megabytes: 1 })
}

fn last_number(cell: Str) -> Int { numbers("pictures {cell}").last() else panic("it has none") }

test "the lowest numbers go until the rest fit, but each cell's latest stays" {
  (size, south_keeps) = each((300_000, 2), (600_000, 1), (250_000, 3), (250_001, 2))
  with_site(tight_site(size), process => {
    wait(15s)
    _ = output_of("hold north --by Ann")
    wait(1s)
    north_last = last_number("c1")
    photos = Peers.south.photos.size
    wait_for(1m, () => Peers.south.photos.size >= photos + 20)
    _ = output_of("hold south --by Ann")
    wait(1s)
    south_last = last_number("c2")
    expect south_last >= north_last + 19
    expect numbers()
      == [north_last] + List.filled_by(south_keeps, at => south_last + 1 - south_keeps + at)

    times = [row("c1").time, row("c2").time]
    restart(edit process, downtime: 90s)
    wait(1s)
    expect [row("c1").time, row("c2").time] == times
    expect row("c1").age.starts_with("2m") and row("c1").state == "UNCOVERED OVERDUE"
    expect row("c2").age.starts_with("1m3") and row("c2").state == "UNCOVERED"

    _ = output_of("release north --by Ann")
    wait(10s)
    expect last_number("c1") > south_last
  })
}

test "two cameras that see one cell in the same second leave just the one picture" {
  with_site(tight_site(600_000, south_cell: 1), _ => {
    Peers.south.status_delay_ms = each(0, 150, 400)
    wait(8s)
    for _ in 0..20 {
      wait(700ms)
      expect becomes_true(100ms, () => numbers().size == 1)
      expect becomes_true(100ms, () => output_of("pictures").contains(row("c1").time))
    }
  })
}

fn plant_large(number: Int, cell: Str, size: Size) {
  label = Label { time: Clock.now(), camera: "north", preset: 1, cells: [cell], size }
  write_file("data/pictures/{number}.kept", label.heading() + "x".repeat(size))
}

test "a start makes room too, and spares no picture of a cell that has left the site" {
  without_patrol(() => {
    write_file("site.json", tight_site(2000))
    for number, cell in ["c1", "gone", "c1", "c2", "gone"] {
      plant_large(number + 1, cell, 600_000)
    }

    with_patrol(_ => {
      wait(1s)
      expect numbers() == [3, 4]
    })
  })
}

test "the picture behind the table stays when the clock is set back" {
  with_site(tight_site(600_000), _ => {
    wait(15s)
    _ = output_of("hold north --by Ann")
    move_clock(-1h)
    wait(30s)
    expect output_of("pictures c1").contains(row("c1").time)
    expect output_of("pictures c2").contains(row("c2").time) and numbers().size == 2
  })
}

test "latest always finds a picture, though each is removed as soon as there's another" {
  with_site(tight_site(600_000, south_cell: 1), _ => {
    wait(8s)
    photos = Peers.north.photos.size
    wait_for(5s, () => Peers.north.photos.size > photos)
    wait(2200ms)
    for _ in 0..60 {
      expect bytes_of("latest c1").size == 600_000
      expect output_of("pictures c1 --after 999") == ""
    }

    expect Peers.north.photos.size > photos + 1
  })
}

test "whatever fails as pictures are kept and removed, the table's are there and numbers hold" {
  without_patrol(() => {
    // One old picture fills the room, so the cameras' can be small, which makes each run quicker.
    write_file("site.json", tight_site(2000, cell_count: 3))
    plant_large(1, "c3", 1_000_000)
    main_host().start_service("run site.json")
    wait(8s)
    var lines = Map<Int, Text>()
    simulate(
      () => for _ in 0..4 {
        wait(1s)
        for line in run_command("pictures").stdout.lines() {
          number = line.cut('\t').0.to_int() else continue
          expect lines.get_or_insert(number, line) == line
        }
      }
    )

    Peers.north.is_foggy = true
    Peers.south.is_foggy = true
    wait(5s)
    times = [row("c1").time, row("c2").time]
    power_loss()
    main_host().start()
    wait(1s)
    for at, cell in ["c1", "c2"] {
      expect row(cell).time == times[at] and output_of("pictures {cell}").contains(times[at])
      expect bytes_of("latest {cell}") == Peers.north.scene
    }

    Peers.north.is_foggy = false
    wait(40s)
    expect lines.all((number, _) => number < last_number("c1"))
  })
}

// The names that README.md reserves.
fn is_reserved(name: Str) -> Bool {
  digits = name.strip_prefix("draft-") else name.strip_suffix(".kept") else return false
  is_plain = not digits.is_empty() and digits.bytes.all(byte => byte.is_digit())
  name == "draft-0" or (is_plain and not digits.starts_with("0") and digits.size <= 18)
}

test "of all the names that are like the patrol's, only the reserved ones are ever touched" {
  var names = List<Text>()
  for start in ["", "draft-", "draft", "Draft-", ".draft-", "draft-draft-", "x"] {
    for middle in ["", "0", "1", "7", "911", "00", "01", "-1", "+1", "1 ", "1e1", "9".repeat(30)] {
      for end in ["", ".kept", ".pgm", ".KEPT", ".kept.kept", ".kept~"] {
        names.push("{start}{middle}{end}")
      }
    }
  }

  names.retain(name => not name.is_empty())
  without_patrol(() => {
    write_file("site.json", tight_site(300_000))

    // Each looks like a whole picture of north's, or like one that was cut short.
    label = Label { time: Clock.now(), camera: "north", preset: 1, cells: ["c1"], size: 4 }
    contents = label.heading() + each("mine", "mi")
    for name in names { write_file("data/pictures/{name}", contents) }

    with_patrol(process => {
      wait(20s)
      _ = output_of("discard north 0 {"9".repeat(40)}")
      restart(edit process)
      wait(11s)
      for name in names {
        expect (read_file_bytes("data/pictures/{name}") == contents.bytes) != is_reserved(name)
      }
    })
  })
}

test "a discard needs a running patrol, and two numbers of any size in order" {
  without_patrol(() => {
    huge = "9".repeat(30)
    for range in ["9 10", "0 0", "007 8", "1 {huge}", "{huge} {huge}"] {
      result = run_command("--socket nobody.sock discard north {range}")
      expect result.exit_code == 1 and result.stdout == "" and result.stderr.contains("nobody.sock")
    }

    for range in ["10 9", "8 007", "{huge}1 {huge}0", "1 2.5", "-1 2", "7", "1 2 3"] {
      result = run_command("--socket nobody.sock discard north {range}")
      expect result.exit_code == 2 and result.stdout == ""
    }

    expect run_command("discard north 1 2.5").stderr.contains("whole")
  })
}

fn make_link(target: Path, at: Path) {
  main_host().run_function(() => file_details.make_symlink(target, at) catch e { panic("{e}") })
}

// North is held, with pictures 1 to 3 in `store`, and `data` is a copy of that.
fn plant_store_and_copy() {
  write_file("site.json", numbered_site([:high]))
  for folder in ["store", "data"] {
    write_file("{folder}/orders.json", `{"holds": {"north": "Ann"}, "danger": {}}`)
    for number in 1..=3 {
      label = Label { time: Clock.now(), camera: "north", preset: 1, cells: ["c1"], size: 1 }
      write_file("{folder}/pictures/{number}.kept", "{label.heading()}{number}")
    }
  }

  make_link("store", "link")
}

test "a discard acts only on the folder that it was given, however that's spelled" {
  without_patrol(() => {
    plant_store_and_copy()
    unheard = run_command("--data store --socket nobody.sock discard north 1 2")
    expect unheard.exit_code == 1 and unheard.stderr.contains("nobody.sock")

    with_patrol("--data store", _ => {
      wait(1s)
      for options in ["", "--data nowhere "] {
        refused = run_command("{options}discard north 1 1")
        expect refused.exit_code == 1 and refused.stdout == "" and refused.stderr.contains("store")
        expect numbers("--data store pictures") == [1, 2, 3] and numbers() == [1, 2, 3]
      }

      expect output_of("--data ./store/ discard north 1 1") == "discarded 1 picture\n"
      expect output_of("--data link discard north 2 2") == "discarded 1 picture\n"
      expect numbers("--data store pictures") == [3] and numbers() == [1, 2, 3]
    })
  })
}

// Each is an option, and the folder that it leads to.
const folder_options: List<(Text, Text)> = [
  ("", "data"),
  ("--data data", "data"),
  ("--data store/../data", "data"),
  ("--data store", "store"),
  ("--data /here/store//", "store"),
  ("--data link", "store"),
]

// These are only given to the discard.
const other_options: List<(Text, Text)> = [
  ("--data store/../data/.", "data"),
  ("--data .", ""),
  ("--data store/pictures", ""),
  ("--data store/orders.json", ""),
  ("--data stor", ""),
]

fn all_files() -> List<Text> { main_host().edit_disk(disk => disk.files.keys()).sorted() }

test "wherever the patrol and a discard are pointed, no other folder loses a file" {
  (patrol_option, used) = each(folder_options)
  (discard_option, given) = each(folder_options + other_options)
  without_patrol(() => {
    plant_store_and_copy()
    with_patrol(patrol_option, _ => {
      wait(1s)
      before = all_files()
      result = run_command("{discard_option} discard north 2 2")
      if given == used {
        expect result.exit_code == 0 and numbers("{discard_option} pictures") == [1, 3]
        expect all_files() == before.filter(file => file != "{given}/pictures/2.kept")
      } else {
        expect result.exit_code == 1 and result.stderr.contains(used) and all_files() == before
      }
    })
  })
}

test "nor does one that's put in the patrol's place while a discard is waiting for the disk" {
  without_patrol(() => {
    plant_store_and_copy()
    with_patrol("--data store", _ => {
      wait(1s)
      set_disk_fault(:stalled("store/pictures/{each(1, 3)}.kept"))
      discard = start_command("--data store discard north 1 3")
      wait(5s)
      main_host().run_function(() => {
        io.rename("store", "moved") catch e { panic("{e}") }
        io.rename("data", "store") catch e { panic("{e}") }
      })

      set_disk_fault(:ok)
      expect discard.wait_for_exit(5s) == 1 and numbers("--data store pictures") == [1, 2, 3]
    })
  })
}

const ten: List<Int> = [1, 2, 3, 4, 5, 6, 7, 8, 9, 10]

// Both cameras are held. The odd pictures are north's, of c1, and the even ones south's, of c2.
fn plant_ten() {
  write_file("site.json", tight_site(2000))
  write_file("data/orders.json", `{"holds": {"north": "Ann", "south": "Ann"}, "danger": {}}`)
  for number in ten {
    time = Clock.now() - 1m * (10 - number)
    if number % 2 == 1 { plant(number, time, ["c1"]) } else { plant(number, time, ["c2"], "south") }
  }
}

fn with_ten(story: fn(edit HostProcess)) {
  without_patrol(() => {
    plant_ten()
    with_patrol(process => {
      wait(1s)
      story(edit process)
    })
  })
}

test "a discard removes one camera's pictures in a range, and a power cut brings none back" {
  with_ten(process => {
    expect output_of("discard north 3 7") == "discarded 3 pictures\n"
    expect numbers() == [1, 2, 4, 6, 8, 9, 10] and output_of("picture 4") == "4"
    expect run_command("picture 5") == refusal("picture 5 isn't kept")
    expect read_file_bytes("data/pictures/5.kept") is none
    expect output_of("discard north 3 7") == "discarded 0 pictures\n"
    expect run_command("discard west 1 2") == refusal("there's no camera named west")
    expect numbers() == [1, 2, 4, 6, 8, 9, 10]

    expect output_of("discard south 0 2") == "discarded 1 picture\n"
    power_loss()
    restart(edit process)
    wait(1s)
    expect numbers() == [1, 4, 6, 8, 9, 10]
  })
}

test "a row goes back to the latest picture that's left, as it would at a start" {
  with_ten(process => {
    other = row("c2").time
    huge = "9".repeat(30)
    expect output_of("discard north {huge} {huge}") == "discarded 0 pictures\n"
    expect output_of("discard north {"0".repeat(30)}7 {huge}") == "discarded 2 pictures\n"
    if each(false, true) {
      restart(edit process)
      wait(1s)
    }

    expect row("c1").age.starts_with("5m") and output_of("latest c1") == "5"
    expect output_of("pictures c1 --after 4").contains(row("c1").time)

    _ = output_of("discard north 0 5")
    expect row("c1").time == "not yet" and row("c2").time == other
  })
}

// Lets north keep pictures up to that number, and then holds it.
fn keep_up_to(number: Int) {
  _ = output_of("release north --by Ann")
  wait_for(1m, () => read_file_bytes("data/pictures/{number}.kept") is not none)
  _ = output_of("hold north --by Ann")
  wait(1s)
}

test "discarded pictures free their room, and later ones in the range are kept" {
  Peers.south.is_foggy = true
  with_site(tight_site(250_000), process => {
    wait(1s)
    keep_up_to(8)
    expect numbers() == [5, 6, 7, 8]
    expect output_of("discard north 6 7") == "discarded 2 pictures\n"
    expect output_of("discard north 9 99") == "discarded 0 pictures\n"
    keep_up_to(10)
    expect numbers() == [5, 8, 9, 10]
    keep_up_to(11)
    expect numbers() == [8, 9, 10, 11]

    // Their numbers aren't used again.
    expect output_of("discard north 0 9999") == "discarded 4 pictures\n"
    restart(edit process)
    wait(1s)
    keep_up_to(1001)
    expect numbers() == [1001]
  })
}

fn denial(number: Int) -> CommandResult {
  reason = "\"data/pictures/{number}.kept\": access is denied"
  refusal("some of those pictures may be left, so try again: {reason}")
}

fn set_folder_mode(mode: Int) {
  main_host().run_function(() => file_details.chmod("data/pictures", mode) catch e { panic("{e}") })
}

test "a discard that can't remove a picture says why, and can be given again" {
  with_ten(process => {
    set_folder_mode(0o555)
    expect run_command("discard north 7 9") == denial(7) and numbers() == ten

    set_folder_mode(0o755)
    expect output_of("discard north 7 9") == "discarded 2 pictures\n"
    power_loss()
    restart(edit process)
    wait(1s)
    expect numbers() == [1, 2, 3, 4, 5, 6, 8, 10]
  })
}

test "a discard doesn't miss a picture that the start couldn't read" {
  with_ten(process => {
    main_host().edit_disk(disk => { disk.denied = ["data/pictures/5.kept"] })
    restart(edit process)
    wait(1s)
    expect output_of("discard north 9 9") == "discarded 1 picture\n"
    expect run_command("discard north 3 7") == denial(5)

    main_host().edit_disk(disk => { disk.denied = [] })
    expect numbers("pictures c1") == [1, 5]
    expect output_of("discard north 3 7") == "discarded 1 picture\n"
  })
}

test "discards that are given at once count each picture once" {
  with_ten(_ => simulate(only: [], () => {
    commands =
      ["north 1 7", "north 3 9", "south 4 8"].map(words => start_command("discard {words}"))
    var total = 0
    for command in commands {
      expect command.wait_for_exit(10s) == 0
      total += command.stdout().words().list()[1].to_int() else panic("it has no count")
    }

    expect total == 8 and numbers() == [2, 10] and row("c1").time == "not yet"
  }))
}

test "a discard that comes as a picture is being kept takes all that were listed, and no row's" {
  Peers.south.is_foggy = true
  with_site(tight_site(2000), _ => {
    wait(8s)
    photos = Peers.north.photos.size
    set_disk_fault(:slow(400ms))
    wait_for(1m, () => Peers.north.photos.size > photos)
    Peers.north.is_foggy = true
    wait(200ms * each(0..16))
    listed =
      main_host().edit_disk(disk => disk.files.keys().filter(name => name.ends_with(".kept")))
    _ = output_of("discard north 0 99")
    wait(10s)
    set_disk_fault(:ok)
    expect listed.size >= photos and listed.all(name => read_file_bytes(name) is none)
    expect if numbers().is_empty() {
      row("c1").time == "not yet"
    } else {
      output_of("pictures").contains(row("c1").time)
    }
  })
}

test "a discard may take over a minute" {
  with_ten(_ => {
    set_disk_fault(:slow(90s))
    command = start_command("discard north 1 3")
    expect command.wait_for_exit(5m) == 0 and command.stdout() == "discarded 2 pictures\n"
  })
}

test "whatever fails during a discard, the table's pictures are there, and one that succeeded holds" {
  without_patrol(() => {
    plant_ten()
    main_host().start_service("run site.json")
    wait(1s)
    var has_succeeded = false
    simulate(() => {
      has_succeeded = run_command("discard north 5 10").exit_code == 0
    })

    wait(1m)
    expect output_of("pictures c1").contains(row("c1").time)
    if not has_succeeded { _ = output_of("discard north 5 10") }
    power_loss()
    main_host().start()
    wait(1s)
    expect numbers() == [1, 2, 3, 4, 6, 8, 10]
    expect output_of("pictures c1 --after 2").contains(row("c1").time)
  })
}
