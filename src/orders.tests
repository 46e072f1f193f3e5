// These tests run the real main, and restart it with other levels of danger in its site file.
import server/scenarios {
  HostProcess, Peers, power_loss, run_command, set_disk_fault, start_command, wait, write_file,
}
import ./fake_cameras { FakeCameras }
import ./main
import ./site_files { numbered_site }

with scenarios
with Peers = FakeCameras {}

fn start_with(levels: [Danger]) -> HostProcess {
  write_file("site.json", numbered_site(levels))
  process = start_command("run site.json")
  wait(1s)
  process
}

fn restart_with(levels: [Danger]) -> HostProcess {
  power_loss()
  start_with(levels)
}

fn order(words: Str) { expect run_command("danger {words}").exit_code == 0 }

// Of c1, c2 and so on.
fn levels_in_force() -> List<Danger> {
  status = run_command("status").stdout
  status.lines().sorted().filter_map(line => Danger.from_name(try line.words().get(1)))
}

test "a level that's raised in the site file overrides an older and lower command, for good" {
  scenarios.run(main.main, autostart: false, () => {
    _ = start_with([:low, :high, :low, :high])
    for words in ["high c1", "low c2", "very_high c3 c4"] { order(words) }

    _ = restart_with([:extreme, :high, :high, :low])
    expect levels_in_force() == [:extreme, :low, :very_high, :very_high]

    process = restart_with([:moderate, :high, :high, :low])
    expect levels_in_force() == [:moderate, :low, :very_high, :very_high]
    process.signal(:kill)
  })
}

test "a level that was saved without the site file's gives way whenever that's higher" {
  scenarios.run(main.main, autostart: false, () => {
    write_file(
      "data/orders.json",
      `{"holds":{"north":"Ann"},"danger":{"c1":"low","c4":"very_high"}}`,
    )
    _ = start_with([:moderate, :high, :high, :low])
    expect levels_in_force() == [:moderate, :high, :high, :very_high]

    process = restart_with([:low, :high, :high, :extreme])
    expect levels_in_force() == [:low, :high, :high, :extreme]
    expect run_command("status").stdout.ends_with("north   held by Ann\n")
    process.signal(:kill)
  })
}

test "a patrol that starts on a full disk still forgets such a command, once there's room" {
  scenarios.run(main.main, autostart: false, () => {
    _ = start_with([:low])
    order("low c1")
    set_disk_fault(:full)
    _ = restart_with([:extreme])
    expect levels_in_force() == [:extreme]

    set_disk_fault(:ok)
    wait(10s)
    process = restart_with([:moderate])
    expect levels_in_force() == [:moderate]
    process.signal(:kill)
  })
}

type Cell = Int where 0 <= it <= 1

// An edit has no effect until the next start.
type Step = command(Cell, Danger) | edit_file(Cell, Danger) | restart(Cell, Danger)
type Steps = List<Step> where it.size <= 10

data Command { level: Danger, file_level: Danger }

test "through any commands, edits and restarts, no command holds down a cell that's been raised" (
  first: Danger,
  steps: Steps,
) {
  scenarios.run(main.main, autostart: false, () => {
    var file: List<Danger> = [first, :high], standing = Map<Int, Command>()
    var loaded = copy file, process = start_with(file)
    for step in steps {
      match step {
        :command(cell, level) => {
          order("{level.name} c{cell + 1}")
          standing[cell] = Command { level, file_level: loaded[cell] }
        }
        :edit_file(cell, level) => {
          file[cell] = level
          write_file("site.json", numbered_site(file))
        }
        :restart(cell, level) => {
          file[cell] = level
          loaded = file
          process = restart_with(file)
          standing.retain((at, command) => {
            Int(file[at]) <= Int(command.level) or Int(file[at]) <= Int(command.file_level)
          })
        }
      }

      for cell, level in levels_in_force() {
        expect level == (standing.get(cell)?.level else loaded[cell])
        expect Int(level) >= Int(loaded[cell])
          or (standing.get(cell) is some(command) and Int(loaded[cell]) <= Int(command.file_level))
      }
    }

    process.signal(:kill)
  })
}
