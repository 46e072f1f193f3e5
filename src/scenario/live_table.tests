// The table that a patrol shows on a terminal.
import server/scenarios { Peers, run_command, set_disk_fault, wait }
import ./disturbances { borrow_north }
import ./fake_cameras { FakeCameras }
import ./harness { with_site }
import ./readouts { screen_row }
import ./site_files { numbered_site, valley_site }

with scenarios
with Peers = FakeCameras {}

test "a terminal gets a live table, until Ctrl-C" {
  with_site(valley_site(), has_terminal: true, process => {
    wait(2s)
    expect screen_row(process, "ridge").contains("not yet")

    wait(20s)
    expect screen_row(process, "ridge").contains("2027-03-01 09:00:")
    expect screen_row(process, "gulch").contains("UNCOVERED OVERDUE")

    borrow_north()
    wait(2s)
    expect screen_row(process, "north").contains("held by Ann")
    expect screen_row(process, "ridge").contains("UNCOVERED")

    process.type_bytes([3])
    expect process.wait_for_exit(1s) == 0
  })
}

test "the live table says so under its summary while pictures can't be kept" {
  with_site(valley_site(), has_terminal: true, process => {
    wait(10s)
    set_disk_fault(:full)
    wait(10s)
    expect screen_row(process, "Pictures").starts_with("Pictures can't be kept: ")

    set_disk_fault(:ok)
    wait(10s)
    expect screen_row(process, "Pictures") == "not shown"
  })
}

test "a long name doesn't push a cell's state off the screen" {
  name = "gulch-on-the-east-slope-of-the-upper-north-fork"
  with_site(valley_site().replace("gulch", name), has_terminal: true, process => {
    wait(2s)
    expect screen_row(process, "gulch").contains("UNCOVERED OVERDUE")
  })
}

test "the live table shows every time and state in full, and both ends of each name" {
  (columns, tail) = (each(70, 80, 132), "x".repeat(each(0, 15, 40, 200)) + "-17")
  site = valley_site().replace("ridge", "ridge{tail}").replace(`"north":`, "\"north{tail}\":")
  with_site(site, has_terminal: true, process => {
    wait(20s)
    process.resize(columns, 24)
    expect run_command("danger very_high ridge{tail}").exit_code == 0
    Peers.north.is_foggy = true
    wait(3m)

    line = screen_row(process, "ridge", columns)
    expect line.contains("very_high 2027-03-01 09:00:") and line.contains("UNCOVERED OVERDUE")
    expect line.contains(if tail.size + 5 <= columns - 60 { "ridge{tail} " } else { "-17 " })
    expect screen_row(process, "north", columns).contains("failed: no clear picture")
  })
}

test "names in wide letters lose their middles too, and keep their endings" {
  stem = "北部山岳地帯第三監視区域東側尾根"
  site = numbered_site([:extreme, :extreme])
    .replace("\"c1\"", "\"{stem}01\"")
    .replace("\"c2\"", "\"{stem}02\"")
    .replace(`"north":`, "\"{stem}{stem}07\":")
  with_site(site, has_terminal: true, process => {
    expect run_command("check site.json").stdout == "cameras: 1, views: 2, cells: 2\n"

    wait(20s)
    for ending in ["尾根01 ", "尾根02 ", "尾根07 "] {
      line = screen_row(process, ending)
      expect line.contains("北部山岳地") and line.count("…") == 1
    }
  })
}
