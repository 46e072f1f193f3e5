// Starting the patrol, asking for its status, and losing its log.
import server/scenarios { Peers, run_command, start_command, wait, write_file }
import ./fake_cameras { FakeCameras }
import ./harness { refusal, with_site, without_patrol }
import ./site_files { valley_site }

with scenarios
with Peers = FakeCameras {}

test "status prints the tables of the running patrol" {
  with_site(valley_site(), _ => {
    wait(30s)
    result = run_command("status")
    lines = result.stdout.lines()
    expect result.exit_code == 0 and lines.size == 12
    expect lines[0] == "Cells: 5, overdue: 1, uncovered: 1. Cameras available: 2 of 2."
    expect lines[3].starts_with("gulch") and lines[3].ends_with("UNCOVERED OVERDUE")
  })
}

test "status fails when no patrol is running" {
  without_patrol(() => {
    result = run_command("status")
    expect result.exit_code == 1 and result.stderr.contains("can't reach a running patrol")
  })
}

test "a second patrol can't use the same folder" {
  with_site(valley_site(), _ => {
    wait(1s)
    expect run_command("run site.json") == refusal("another patrol is using data")
  })
}

test "the patrol stops if its log's reader has gone" {
  without_patrol(() => {
    write_file("site.json", valley_site())
    process = start_command("run site.json", has_piped_output: true)
    process.close_output()
    expect process.wait_for_exit(5s) == 1 and process.stderr().starts_with("patrol: ")
  })
}
