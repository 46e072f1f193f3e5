// The commands that look at the kept pictures.
import server/scenarios { Peers, move_clock, remove_file, run_command, wait, wait_for, write_file }
import /src/danger { Danger }
import /src/sample_pictures
import ./archives { cut_short, numbers, plant, tight_site }
import ./fake_cameras { FakeCameras }
import ./harness { bytes_of, output_of, refusal, with_site, without_patrol }
import ./readouts { status }
import ./site_files { camera_entry, numbered_site, site_file }

with scenarios
with Peers = FakeCameras {}

test "a picture is listed with its time, camera, preset and cells, and comes back as it was sent" {
  Peers.north.foggy_presets = [1]
  Peers.north.scene = concat(["P5\n# north, 2 \u{b0}C\r", sample_pictures.ridge()[2..]])
  cells: List<(Text, Danger)> = [
    ("bald ridge", :high),
    ("dry-creek", :high),
    ("pine-saddle", :high),
  ]
  north = camera_entry("north", [["bald ridge"], ["pine-saddle", "dry-creek"]])
  with_site(site_file(cells, [north]), _ => {
    wait(1m)
    _ = output_of("hold north --by Ann")
    lines = output_of("pictures").lines().map(line => copy line)
    expect lines[0] == "1\t2027-03-01 09:00:02\tnorth\t2\tpine-saddle\tdry-creek"
    expect bytes_of("picture 1") == Peers.north.scene
      and bytes_of("latest dry-creek") == Peers.north.scene
    for command in ["pictures", "latest"] {
      expect run_command("{command} 'bald ridge'") == refusal(`no picture of "bald ridge" is kept`)
    }

    expect output_of("pictures dry-creek --after {lines.size}") == ""
    expect numbers("pictures --after {lines.size - 1}") == [lines.size]
    last_time = lines[lines.size - 1].split('\t').list()[1]
    expect status().count(last_time) == 2
  })
}

test "a folder with no pictures lists none, and names the one that's asked for" {
  without_patrol(() => {
    write_file("store/notes.txt", "Nothing has been kept here yet.\n")
    for number in ["0", "4711", "9".repeat(30)] {
      expect output_of("--data store pictures --after {number}") == ""
      expect run_command("--data store picture {number}") == refusal("picture {number} isn't kept")
    }

    expect run_command("--data store pictures creek --after 9")
      == refusal("no picture of creek is kept")
  })
}

test "each command names a folder that doesn't exist, and doesn't make it" {
  without_patrol(() => {
    for command in ["pictures", "picture 1", "latest creek", "pictures"] {
      expect run_command("--data store {command}") == refusal("there's no folder named store")
    }
  })
}

test "a number is whole, and from 0 up" {
  without_patrol(() => {
    for number in ["-1", "1.5", "one", "''", "+1", "1e3"] {
      expect run_command("picture {number}").exit_code == 2
      expect run_command("pictures --after {number}").exit_code == 2
    }
  })
}

test "the latest picture has the latest time that isn't in the future, and then the higher number" {
  without_patrol(() => {
    now = Clock.now().round_down(1s)
    plant(2, now - 9100ms, ["c1"])
    plant(9, now - 9900ms, ["c2", "c1"])  // This is listed with the same time.
    plant(10, now - 11s, ["c1"])
    plant(11, now + 1h, ["c1", "c3"])
    expect output_of("latest c1") == "9" and numbers("pictures c1") == [2, 9, 10, 11]
    expect run_command("latest c3") == refusal("every picture of c3 has a time in the future")

    move_clock(1h)
    expect output_of("latest c1") == "11"
  })
}

test "a picture that's missing or cut short is neither listed nor given" {
  without_patrol(() => {
    for number in 11..=13 { plant(number, Clock.now(), ["c1"]) }
    cut_short(13)
    remove_file("data/pictures/12.kept")
    expect numbers() == [11] and output_of("latest c1") == "11"
    for number in [12, 13] {
      expect run_command("picture {number}") == refusal("picture {number} isn't kept")
    }
  })
}

test "someone who keeps asking for new pictures misses none, while two cameras keep them at once" {
  with_site(numbered_site([:high, :high], south_cells: [1, 2]), _ => {
    var followed = List<Int>()
    wait(1s)
    simulate(
      only: [],
      () => for _ in 0..40 {
        followed.append(numbers("pictures --after {followed.last() else 0}"))
        wait(250ms)
      },
    )

    expect followed.size >= 2 and followed == numbers()[..followed.size]
  })
}

test "latest always finds a picture, though each is removed as soon as there's another" {
  with_site(tight_site(600_000, south_cell: 1), _ => {
    wait(8s)
    photos = Peers.north.photos.size
    wait_for(5s, () => Peers.north.photos.size > photos)
    wait(2200ms)
    for _ in 0..60 {
      expect bytes_of("latest c1").size == 600_000
      expect output_of("pictures c1 --after 999") == ""
    }

    expect Peers.north.photos.size > photos + 1
  })
}

fn striped(letter: Str) -> Text { "P5 32 32 255\n" + "{letter.repeat(4)}zzzz".repeat(128) }

// These are spelled out, as a folder that's already in use has them. Picture 12 has been cut short.
fn plant_existing_folder() {
  north = `"camera":"north","preset":2,"cells":["pine saddle","creek"]`
  south = `"camera":"south","preset":7,"cells":["creek"]`
  for (name, time, view, letter) in [
    ("2", "2027-01-05T14:03:09.900000Z", north, "A"),
    ("9", "2027-01-05T14:03:09.100000Z", south, "B"),
    ("10", "2027-01-05T14:03:08.000000Z", north, "C"),
    ("11", "2027-01-05T14:04:00.000000Z", `"camera":"north","preset":1,"cells":["ridge"]`, "D"),
    ("12", "2027-01-05T14:05:00.000000Z", south, "E"),
    (
      "13",
      "2099-06-01T00:00:00.000000Z",
      `"camera":"west","preset":3,"cells":["gulch","creek"]`,
      "F",
    ),
    ("014", "2027-01-05T14:06:00.000000Z", south, "G"),
  ] {
    label = "\{\"time\":\"{time}\",{view},\"size\":1037}"
    write_file("data/pictures/{name}.kept", "{label}\n{striped(letter)}")
  }

  cut_short(12)
}

test "a folder that an earlier version wrote is listed and read, apart from what isn't a picture" {
  without_patrol(() => {
    plant_existing_folder()
    expect output_of("pictures creek --after 2") == """
      9\t2027-01-05 14:03:09\tsouth\t7\tcreek
      10\t2027-01-05 14:03:08\tnorth\t2\tpine saddle\tcreek
      13\t2099-06-01 00:00:00\twest\t3\tgulch\tcreek

      """
    expect output_of("latest creek") == striped("B") and output_of("picture 010") == striped("C")
    expect run_command("latest gulch") == refusal("every picture of gulch has a time in the future")
    expect run_command("picture 12") == refusal("picture 12 isn't kept")
  })
}
