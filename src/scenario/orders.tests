// These tests run the real main, and restart it with other levels of danger in its site file.
import server/scenarios {
  HostProcess, Peers, power_loss, run_command, set_disk_fault, wait, write_file,
}
import /src/danger { Danger }
import ./fake_cameras { FakeCameras }
import ./harness { restart, with_patrol, with_site, without_patrol }
import ./readouts { Table, status }
import ./site_files { numbered_site }

with scenarios
with Peers = FakeCameras {}

fn with_levels(levels: [Danger], story: fn(edit HostProcess)) {
  with_site(numbered_site(levels), process => {
    wait(1s)
    story(edit process)
  })
}

// The power is cut, so only what was safely saved is left.
fn restart_with(levels: [Danger], edit process: HostProcess) {
  power_loss()
  write_file("site.json", numbered_site(levels))
  restart(edit process)
  wait(1s)
}

fn order(words: Str) { expect run_command("danger {words}").exit_code == 0 }

// Of c1, c2 and so on.
fn levels_in_force() -> List<Danger> {
  rows = Table.read().rows().sorted_by(each => each.name[..])
  rows.map(each => Danger.from_name(each.danger) else panic("{each.danger} isn't a level"))
}

test "a level that's raised in the site file overrides an older and lower command, for good" {
  with_levels([:low, :high, :low, :high], process => {
    for words in ["high c1", "low c2", "very_high c3 c4"] { order(words) }

    restart_with([:extreme, :high, :high, :low], edit process)
    expect levels_in_force() == [:extreme, :low, :very_high, :very_high]

    restart_with([:moderate, :high, :high, :low], edit process)
    expect levels_in_force() == [:moderate, :low, :very_high, :very_high]
  })
}

test "a level that was saved without the site file's gives way whenever that's higher" {
  without_patrol(() => {
    write_file("site.json", numbered_site([:moderate, :high, :high, :low]))
    write_file(
      "data/orders.json",
      `{"holds":{"north":"Ann"},"danger":{"c1":"low","c4":"very_high"}}`,
    )
    with_patrol(process => {
      wait(1s)
      expect levels_in_force() == [:moderate, :high, :high, :very_high]

      restart_with([:low, :high, :high, :extreme], edit process)
      expect levels_in_force() == [:low, :high, :high, :extreme]
      expect status().ends_with("north   held by Ann\n")
    })
  })
}

test "a patrol that starts on a full disk still forgets such a command, once there's room" {
  with_levels([:low], process => {
    order("low c1")
    set_disk_fault(:full)
    restart_with([:extreme], edit process)
    expect levels_in_force() == [:extreme]

    set_disk_fault(:ok)
    wait(10s)
    restart_with([:moderate], edit process)
    expect levels_in_force() == [:moderate]
  })
}

type Cell = Int where 0 <= it <= 1

// An edit has no effect until the next start.
type Step = command(Cell, Danger) | edit_file(Cell, Danger) | restart(Cell, Danger)
type Steps = List<Step> where it.size <= 10

data Command { level: Danger, file_level: Danger }

test "through any commands, edits and restarts, no command holds down a cell that's been raised" (
  first: Danger,
  steps: Steps,
) {
  with_levels([first, :high], process => {
    var file: List<Danger> = [first, :high], standing = Map<Int, Command>()
    var loaded = copy file
    for step in steps {
      match step {
        :command(cell, level) => {
          order("{level.name} c{cell + 1}")
          standing[cell] = Command { level, file_level: loaded[cell] }
        }
        :edit_file(cell, level) => {
          file[cell] = level
          write_file("site.json", numbered_site(file))
        }
        :restart(cell, level) => {
          file[cell] = level
          loaded = file
          restart_with(file, edit process)
          standing.retain((at, command) => {
            Int(file[at]) <= Int(command.level) or Int(file[at]) <= Int(command.file_level)
          })
        }
      }

      for cell, level in levels_in_force() {
        expect level == (standing.get(cell)?.level else loaded[cell])
        expect Int(level) >= Int(loaded[cell])
          or (standing.get(cell) is some(command) and Int(loaded[cell]) <= Int(command.file_level))
      }
    }
  })
}
