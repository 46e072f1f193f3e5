// Which pictures go once they exceed `keep_megabytes`.
import server/scenarios { Peers, becomes_true, move_clock, wait, wait_for, write_file }
import ./archives { last_number, numbers, plant_large, tight_site }
import ./fake_cameras { FakeCameras }
import ./harness { output_of, restart, with_patrol, with_site, without_patrol }
import ./readouts { row }

with scenarios
with Peers = FakeCameras {}

test "the lowest numbers go until the rest fit, but each cell's latest stays" {
  (size, south_keeps) = each((300_000, 2), (600_000, 1), (250_000, 3), (250_001, 2))
  with_site(tight_site(size), process => {
    wait(15s)
    _ = output_of("hold north --by Ann")
    wait(1s)
    north_last = last_number("c1")
    photos = Peers.south.photos.size
    wait_for(1m, () => Peers.south.photos.size >= photos + 20)
    _ = output_of("hold south --by Ann")
    wait(1s)
    south_last = last_number("c2")
    expect south_last >= north_last + 19
    expect numbers()
      == [north_last] + List.filled_by(south_keeps, at => south_last + 1 - south_keeps + at)

    times = [row("c1").time, row("c2").time]
    restart(edit process, downtime: 90s)
    wait(1s)
    expect [row("c1").time, row("c2").time] == times
    expect row("c1").age.starts_with("2m") and row("c1").state == "UNCOVERED OVERDUE"
    expect row("c2").age.starts_with("1m3") and row("c2").state == "UNCOVERED"

    _ = output_of("release north --by Ann")
    wait(10s)
    expect last_number("c1") > south_last
  })
}

test "two cameras that see one cell in the same second leave just the one picture" {
  with_site(tight_site(600_000, south_cell: 1), _ => {
    Peers.south.status_delay_ms = each(0, 150, 400)
    wait(8s)
    for _ in 0..20 {
      wait(700ms)
      expect becomes_true(100ms, () => numbers().size == 1)
      expect becomes_true(100ms, () => output_of("pictures").contains(row("c1").time))
    }
  })
}

test "a start makes room too, and spares no picture of a cell that has left the site" {
  without_patrol(() => {
    write_file("site.json", tight_site(2000))
    for number, cell in ["c1", "gone", "c1", "c2", "gone"] {
      plant_large(number + 1, cell, 600_000)
    }

    with_patrol(_ => {
      wait(1s)
      expect numbers() == [3, 4]
    })
  })
}

test "the picture behind the table stays when the clock is set back" {
  with_site(tight_site(600_000), _ => {
    wait(15s)
    _ = output_of("hold north --by Ann")
    move_clock(-1h)
    wait(30s)
    expect output_of("pictures c1").contains(row("c1").time)
    expect output_of("pictures c2").contains(row("c2").time) and numbers().size == 2
  })
}
