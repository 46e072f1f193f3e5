// The `discard` command.
import file_details
import io
import server/scenarios {
  CommandResult, HostProcess, Peers, main_host, power_loss, read_file_bytes, run_command,
  set_disk_fault, start_command, wait, wait_for, write_file,
}
import ./archives { numbers, plant, tight_site }
import ./fake_cameras { FakeCameras }
import ./harness { output_of, refusal, restart, with_patrol, with_site, without_patrol }
import ./readouts { row }
import ./site_files { numbered_site }

with scenarios
with Peers = FakeCameras {}

test "a discard needs a running patrol, and two numbers of any size in order" {
  without_patrol(() => {
    huge = "9".repeat(30)
    for range in ["9 10", "0 0", "007 8", "1 {huge}", "{huge} {huge}"] {
      result = run_command("--socket nobody.sock discard north {range}")
      expect result.exit_code == 1 and result.stdout == "" and result.stderr.contains("nobody.sock")
    }

    for range in ["10 9", "8 007", "{huge}1 {huge}0", "1 2.5", "-1 2", "7", "1 2 3"] {
      result = run_command("--socket nobody.sock discard north {range}")
      expect result.exit_code == 2 and result.stdout == ""
    }

    expect run_command("discard north 1 2.5").stderr.contains("whole")
  })
}

fn make_link(target: Path, at: Path) {
  main_host().run_function(() => file_details.make_symlink(target, at) catch e { panic("{e}") })
}

// North is held, with pictures 1 to 3 in `store`, and `data` is a copy of that.
fn plant_store_and_copy() {
  write_file("site.json", numbered_site([:high]))
  for folder in ["store", "data"] {
    write_file("{folder}/orders.json", `{"holds": {"north": "Ann"}, "danger": {}}`)
    for number in 1..=3 { plant(number, Clock.now(), ["c1"], folder: folder) }
  }

  make_link("store", "link")
}

test "a discard acts only on the folder that it was given, however that's spelled" {
  without_patrol(() => {
    plant_store_and_copy()
    unheard = run_command("--data store --socket nobody.sock discard north 1 2")
    expect unheard.exit_code == 1 and unheard.stderr.contains("nobody.sock")

    with_patrol("--data store", _ => {
      wait(1s)
      for options in ["", "--data nowhere "] {
        refused = run_command("{options}discard north 1 1")
        expect refused.exit_code == 1 and refused.stdout == "" and refused.stderr.contains("store")
        expect numbers("--data store pictures") == [1, 2, 3] and numbers() == [1, 2, 3]
      }

      expect output_of("--data ./store/ discard north 1 1") == "discarded 1 picture\n"
      expect output_of("--data link discard north 2 2") == "discarded 1 picture\n"
      expect numbers("--data store pictures") == [3] and numbers() == [1, 2, 3]
    })
  })
}

// Each is an option, and the folder that it leads to.
const folder_options: List<(Text, Text)> = [
  ("", "data"),
  ("--data data", "data"),
  ("--data store/../data", "data"),
  ("--data store", "store"),
  ("--data /here/store//", "store"),
  ("--data link", "store"),
]

// These are only given to the discard.
const other_options: List<(Text, Text)> = [
  ("--data store/../data/.", "data"),
  ("--data .", ""),
  ("--data store/pictures", ""),
  ("--data store/orders.json", ""),
  ("--data stor", ""),
]

fn all_files() -> List<Text> { main_host().edit_disk(disk => disk.files.keys()).sorted() }

test "wherever the patrol and a discard are pointed, no other folder loses a file" {
  (patrol_option, used) = each(folder_options)
  (discard_option, given) = each(folder_options + other_options)
  without_patrol(() => {
    plant_store_and_copy()
    with_patrol(patrol_option, _ => {
      wait(1s)
      before = all_files()
      result = run_command("{discard_option} discard north 2 2")
      if given == used {
        expect result.exit_code == 0 and numbers("{discard_option} pictures") == [1, 3]
        expect all_files() == before.filter(file => file != "{given}/pictures/2.kept")
      } else {
        expect result.exit_code == 1 and result.stderr.contains(used) and all_files() == before
      }
    })
  })
}

test "a folder that's put in the patrol's place while a discard waits for the disk loses no file" {
  without_patrol(() => {
    plant_store_and_copy()
    with_patrol("--data store", _ => {
      wait(1s)
      set_disk_fault(:stalled("store/pictures/{each(1, 3)}.kept"))
      discard = start_command("--data store discard north 1 3")
      wait(5s)
      main_host().run_function(() => {
        io.rename("store", "moved") catch e { panic("{e}") }
        io.rename("data", "store") catch e { panic("{e}") }
      })

      set_disk_fault(:ok)
      expect discard.wait_for_exit(5s) == 1 and numbers("--data store pictures") == [1, 2, 3]
    })
  })
}

const ten: List<Int> = [1, 2, 3, 4, 5, 6, 7, 8, 9, 10]

// Both cameras are held. The odd pictures are north's, of c1, and the even ones south's, of c2.
fn plant_ten() {
  write_file("site.json", tight_site(2000))
  write_file("data/orders.json", `{"holds": {"north": "Ann", "south": "Ann"}, "danger": {}}`)
  for number in ten {
    time = Clock.now() - 1m * (10 - number)
    if number % 2 == 1 { plant(number, time, ["c1"]) } else { plant(number, time, ["c2"], "south") }
  }
}

fn with_ten(story: fn(edit HostProcess)) {
  without_patrol(() => {
    plant_ten()
    with_patrol(process => {
      wait(1s)
      story(edit process)
    })
  })
}

test "a discard removes one camera's pictures in a range, and a power cut brings none back" {
  with_ten(process => {
    expect output_of("discard north 3 7") == "discarded 3 pictures\n"
    expect numbers() == [1, 2, 4, 6, 8, 9, 10] and output_of("picture 4") == "4"
    expect run_command("picture 5") == refusal("picture 5 isn't kept")
    expect read_file_bytes("data/pictures/5.kept") is none
    expect output_of("discard north 3 7") == "discarded 0 pictures\n"
    expect run_command("discard west 1 2") == refusal("there's no camera named west")
    expect numbers() == [1, 2, 4, 6, 8, 9, 10]

    expect output_of("discard south 0 2") == "discarded 1 picture\n"
    power_loss()
    restart(edit process)
    wait(1s)
    expect numbers() == [1, 4, 6, 8, 9, 10]
  })
}

test "a row goes back to the latest picture that's left, as it would at a start" {
  with_ten(process => {
    other = row("c2").time
    huge = "9".repeat(30)
    expect output_of("discard north {huge} {huge}") == "discarded 0 pictures\n"
    expect output_of("discard north {"0".repeat(30)}7 {huge}") == "discarded 2 pictures\n"
    if each(false, true) {
      restart(edit process)
      wait(1s)
    }

    expect row("c1").age.starts_with("5m") and output_of("latest c1") == "5"
    expect output_of("pictures c1 --after 4").contains(row("c1").time)

    _ = output_of("discard north 0 5")
    expect row("c1").time == "not yet" and row("c2").time == other
  })
}

// Lets north keep pictures up to that number, and then holds it.
fn keep_up_to(number: Int) {
  _ = output_of("release north --by Ann")
  wait_for(1m, () => read_file_bytes("data/pictures/{number}.kept") is not none)
  _ = output_of("hold north --by Ann")
  wait(1s)
}

test "discarded pictures free their room, and later ones in the range are kept" {
  Peers.south.is_foggy = true
  with_site(tight_site(250_000), process => {
    wait(1s)
    keep_up_to(8)
    expect numbers() == [5, 6, 7, 8]
    expect output_of("discard north 6 7") == "discarded 2 pictures\n"
    expect output_of("discard north 9 99") == "discarded 0 pictures\n"
    keep_up_to(10)
    expect numbers() == [5, 8, 9, 10]
    keep_up_to(11)
    expect numbers() == [8, 9, 10, 11]

    // Their numbers aren't used again.
    expect output_of("discard north 0 9999") == "discarded 4 pictures\n"
    restart(edit process)
    wait(1s)
    keep_up_to(1001)
    expect numbers() == [1001]
  })
}

fn denial(number: Int) -> CommandResult {
  reason = "\"data/pictures/{number}.kept\": access is denied"
  refusal("some of those pictures may be left, so try again: {reason}")
}

fn set_folder_mode(mode: Int) {
  main_host().run_function(() => file_details.chmod("data/pictures", mode) catch e { panic("{e}") })
}

test "a discard that can't remove a picture says why, and can be given again" {
  with_ten(process => {
    set_folder_mode(0o555)
    expect run_command("discard north 7 9") == denial(7) and numbers() == ten

    set_folder_mode(0o755)
    expect output_of("discard north 7 9") == "discarded 2 pictures\n"
    power_loss()
    restart(edit process)
    wait(1s)
    expect numbers() == [1, 2, 3, 4, 5, 6, 8, 10]
  })
}

test "a discard doesn't miss a picture that the start couldn't read" {
  with_ten(process => {
    main_host().edit_disk(disk => { disk.denied = ["data/pictures/5.kept"] })
    restart(edit process)
    wait(1s)
    expect output_of("discard north 9 9") == "discarded 1 picture\n"
    expect run_command("discard north 3 7") == denial(5)

    main_host().edit_disk(disk => { disk.denied = [] })
    expect numbers("pictures c1") == [1, 5]
    expect output_of("discard north 3 7") == "discarded 1 picture\n"
  })
}

test "discards that are given at once count each picture once" {
  with_ten(_ => simulate(only: [], () => {
    commands =
      ["north 1 7", "north 3 9", "south 4 8"].map(words => start_command("discard {words}"))
    var total = 0
    for command in commands {
      expect command.wait_for_exit(10s) == 0
      total += command.stdout().words().list()[1].to_int() else panic("it has no count")
    }

    expect total == 8 and numbers() == [2, 10] and row("c1").time == "not yet"
  }))
}

test "a discard that comes as a picture is being kept takes all that were listed, and no row's" {
  Peers.south.is_foggy = true
  with_site(tight_site(2000), _ => {
    wait(8s)
    photos = Peers.north.photos.size
    set_disk_fault(:slow(400ms))
    wait_for(1m, () => Peers.north.photos.size > photos)
    Peers.north.is_foggy = true
    wait(200ms * each(0..16))
    listed =
      main_host().edit_disk(disk => disk.files.keys().filter(name => name.ends_with(".kept")))
    _ = output_of("discard north 0 99")
    wait(10s)
    set_disk_fault(:ok)
    expect listed.size >= photos and listed.all(name => read_file_bytes(name) is none)
    expect if numbers().is_empty() {
      row("c1").time == "not yet"
    } else {
      output_of("pictures").contains(row("c1").time)
    }
  })
}

test "a discard may take over a minute" {
  with_ten(_ => {
    set_disk_fault(:slow(90s))
    command = start_command("discard north 1 3")
    expect command.wait_for_exit(5m) == 0 and command.stdout() == "discarded 2 pictures\n"
  })
}

test "whatever fails during a discard, the table's pictures are there, and one that succeeded holds" {
  without_patrol(() => {
    plant_ten()
    main_host().start_service("run site.json")
    wait(1s)
    var has_succeeded = false
    simulate(() => {
      has_succeeded = run_command("discard north 5 10").exit_code == 0
    })

    wait(1m)
    expect output_of("pictures c1").contains(row("c1").time)
    if not has_succeeded { _ = output_of("discard north 5 10") }
    power_loss()
    main_host().start()
    wait(1s)
    expect numbers() == [1, 2, 3, 4, 6, 8, 10]
    expect output_of("pictures c1 --after 2").contains(row("c1").time)
  })
}
