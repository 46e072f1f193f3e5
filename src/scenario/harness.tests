// What every scenario test shares. It runs the real main on a simulated network, disk and clock.
import server/scenarios { CommandResult, HostProcess, run_command, start_command, wait, write_file }
import /src/main

// Runs a story on an empty machine, where the program is installed.
pub fn without_patrol(story: fn()) { scenarios.run(main.main, autostart: false, story) }

// Runs a story from the moment that a patrol is started on this site.
pub fn with_site(site: Str, has_terminal: Bool = false, story: fn(edit HostProcess)) {
  without_patrol(() => {
    write_file("site.json", site)
    with_patrol(has_terminal: has_terminal, story)
  })
}

// For a story that has to prepare the machine first, inside `without_patrol`.
pub fn with_patrol(options: Str = "", has_terminal: Bool = false, story: fn(edit HostProcess)) {
  var process = start_patrol(options, has_terminal)
  story(edit process)
  process.signal(:kill)
}

fn start_patrol(options: Str, has_terminal: Bool) -> HostProcess {
  start_command("{options} run site.json", has_terminal: has_terminal)
}

// Kills the patrol, unless it's already dead, and starts another with no options. That one doesn't
// take commands until a little time has passed.
pub fn restart(edit process: HostProcess, downtime: Duration = 0s) {
  process.signal(:kill)
  if downtime > 0s { wait(downtime) }
  process = start_patrol("", has_terminal: false)
}

// Runs a command that has to succeed, and returns what it printed.
pub fn output_of(command: Str) -> Text {
  result = run_command(command)
  expect result.exit_code == 0 and result.stderr == ""
  result.stdout
}

// The same, for a command that prints a picture.
pub fn bytes_of(command: Str) -> List<u8> {
  process = start_command(command)
  expect process.wait_for_exit(1s) == 0
  process.stdout_bytes()
}

pub fn refusal(reason: Str) -> CommandResult {
  CommandResult { exit_code: 1, stderr: "patrol: {reason}\n" }
}

// Unlike `scenarios.wait_for`, this fails the test if the time runs out.
pub fn wait_until(limit: Duration, condition: fn() -> Bool) {
  deadline = Clock.monotonic() + limit
  while not condition() {
    wait(1s)
    expect Clock.monotonic() <= deadline
  }
}
