// These tests run the real main with a camera that needs two thirds of its time, and so would fall
// behind if it had to catch up.
import server/scenarios { HostProcess, Peers, run_command, set_peer, wait, write_file }
import /src/danger { Danger }
import ./fake_cameras { FakeCameras }
import ./harness { restart, with_site }
import ./readouts { log_during, summary }
import ./site_files { Settings, numbered_site, revisit_seconds }

with scenarios
with Peers = FakeCameras {}

const dangers =
  List.filled(4, Danger.extreme) + List.filled(6, Danger.high) + List.filled(20, Danger.low)

table revisit_time(level: Danger) -> Duration {
  :low       => 450s
  :moderate  => 225s
  :high      => 75s
  :very_high => 30s
  :extreme   => 15s
}

// A visit takes about 1.75 seconds. The story begins once the camera has long been keeping up.
fn with_busy_camera(after: Duration, story: fn(edit HostProcess)) {
  Peers.north.turn_ms = 400
  tuning = Settings { settle_seconds: 1, revisit_seconds: revisit_seconds(revisit_time) }
  with_site(numbered_site(dangers, tuning: tuning), process => {
    wait(after)
    story(edit process)
  })
}

fn overdue_during(process: HostProcess, duration: Duration) -> List<Text> {
  log = log_during(process, duration)
  log.lines().filter(line => line.contains("OVERDUE")).map(line => Text(line))
}

fn hold_for(duration: Duration) {
  expect run_command("hold north --by Ann").exit_code == 0
  wait(duration)
  expect run_command("release north --by Ann").exit_code == 0
}

test "a camera that's held and at once released lets no cell fall overdue" {
  with_busy_camera(320s + 650ms * each(0..6), process => {
    hold_for(0s)
    expect overdue_during(process, 4m) == []
  })
}

// An extreme cell has little time in hand, so it may be late by about as long as the camera was
// away.
fn expect_no_setback(process: HostProcess) {
  for line in overdue_during(process, 15s) {
    expect [1, 2, 3, 4].any(cell => line.contains(" c{cell}: "))
  }

  expect overdue_during(process, 225s) == []
}

test "a busy camera isn't set back by a hold of a second or two" {
  with_busy_camera(320s + 1100ms * each(0..4), process => {
    hold_for(each(1s, 2s))
    expect_no_setback(process)
  })
}

test "a busy camera isn't set back by a brief outage, whichever part of a visit it falls on" {
  with_busy_camera(320s + 450ms * each(0..4), process => {
    set_peer("north", each(:down, :status(500)), optional: true)
    wait(each(1s, 2s))
    set_peer("north", :ok)
    expect_no_setback(process)
  })
}

test "a busy camera isn't set back by a quick restart" {
  with_busy_camera(320s + 450ms * each(0..4), process => {
    restart(edit process, downtime: each(0s, 2s))
    expect_no_setback(process)
  })
}

test "a busy camera catches up after a slow restart, or one that came while it was catching up" {
  (after, downtime) = each((320s, 10s), (60s, 0s))
  with_busy_camera(after, process => {
    restart(edit process, downtime: downtime)
    photos = Peers.north.photos.size
    wait(1800ms * 30 * 4)
    expect Set.of(Peers.north.photos[photos..]).size == 30
  })
}

test "views that were added to the site file during a quick restart don't hold up an extreme cell" {
  with_site(numbered_site([:extreme, :low]), process => {
    wait(2m)
    write_file("site.json", numbered_site([Danger.extreme] + List.filled(29, Danger.low)))
    restart(edit process, downtime: 1s)
    expect overdue_during(process, 11m).all(line => not line.contains(" c1: "))
    expect summary().contains("overdue: 0,")
  })
}
