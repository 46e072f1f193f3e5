// Commands that set the danger, and which orders outlast a restart or an edit of the site file.
import tasks
import server/scenarios {
  CommandResult, HostProcess, Peers, power_loss, read_file, run_command, set_disk_fault,
  start_command, wait, write_file,
}
import /src/danger { Danger }
import ./disturbances { borrow_north }
import ./fake_cameras { FakeCameras }
import ./harness { refusal, restart, with_patrol, with_site, without_patrol }
import ./readouts { Table, state_of, status }
import ./site_files { numbered_site, valley_site }

with scenarios
with Peers = FakeCameras {}

fn with_levels(levels: [Danger], story: fn(edit HostProcess)) {
  with_site(numbered_site(levels), process => {
    wait(1s)
    story(edit process)
  })
}

// The power is cut, so only what was safely saved is left.
fn restart_with(levels: [Danger], edit process: HostProcess) {
  power_loss()
  write_file("site.json", numbered_site(levels))
  restart(edit process)
  wait(1s)
}

fn order(words: Str) { expect run_command("danger {words}").exit_code == 0 }

// Of c1, c2 and so on.
fn levels_in_force() -> List<Danger> {
  rows = Table.read().rows().sorted_by(each => each.name[..])
  rows.map(each => Danger.from_name(each.danger) else panic("{each.danger} isn't a level"))
}

test "a level that's raised in the site file overrides an older and lower command, for good" {
  with_levels([:low, :high, :low, :high], process => {
    for words in ["high c1", "low c2", "very_high c3 c4"] { order(words) }

    restart_with([:extreme, :high, :high, :low], edit process)
    expect levels_in_force() == [:extreme, :low, :very_high, :very_high]

    restart_with([:moderate, :high, :high, :low], edit process)
    expect levels_in_force() == [:moderate, :low, :very_high, :very_high]
  })
}

test "a level that was saved without the site file's gives way whenever that's higher" {
  without_patrol(() => {
    write_file("site.json", numbered_site([:moderate, :high, :high, :low]))
    write_file(
      "data/orders.json",
      `{"holds":{"north":"Ann"},"danger":{"c1":"low","c4":"very_high"}}`,
    )
    with_patrol(process => {
      wait(1s)
      expect levels_in_force() == [:moderate, :high, :high, :very_high]

      restart_with([:low, :high, :high, :extreme], edit process)
      expect levels_in_force() == [:low, :high, :high, :extreme]
      expect status().ends_with("north   held by Ann\n")
    })
  })
}

test "a patrol that starts on a full disk forgets an overridden command, once there's room" {
  with_levels([:low], process => {
    order("low c1")
    set_disk_fault(:full)
    restart_with([:extreme], edit process)
    expect levels_in_force() == [:extreme]

    set_disk_fault(:ok)
    wait(10s)
    restart_with([:moderate], edit process)
    expect levels_in_force() == [:moderate]
  })
}

type Cell = Int where 0 <= it <= 1

// An edit has no effect until the next start.
type Step = command(Cell, Danger) | edit_file(Cell, Danger) | restart(Cell, Danger)
type Steps = List<Step> where it.size <= 10

data Command { level: Danger, file_level: Danger }

test "through any commands, edits and restarts, no command holds down a cell that's been raised" (
  first: Danger,
  steps: Steps,
) {
  with_levels([first, :high], process => {
    var file: List<Danger> = [first, :high], standing = Map<Int, Command>()
    var loaded = copy file
    for step in steps {
      match step {
        :command(cell, level) => {
          order("{level.name} c{cell + 1}")
          standing[cell] = Command { level, file_level: loaded[cell] }
        }
        :edit_file(cell, level) => {
          file[cell] = level
          write_file("site.json", numbered_site(file))
        }
        :restart(cell, level) => {
          file[cell] = level
          loaded = file
          restart_with(file, edit process)
          standing.retain((at, command) => {
            Int(file[at]) <= Int(command.level) or Int(file[at]) <= Int(command.file_level)
          })
        }
      }

      for cell, level in levels_in_force() {
        expect level == (standing.get(cell)?.level else loaded[cell])
        expect Int(level) >= Int(loaded[cell])
          or (standing.get(cell) is some(command) and Int(loaded[cell]) <= Int(command.file_level))
      }
    }
  })
}

fn recent_photos_of_creek() -> Int {
  Peers.south.photos.last_items(20).count(preset => preset == 4)
}

test "raising a cell's danger brings the camera back more often" {
  with_site(valley_site(), _ => {
    wait(2m)
    before = recent_photos_of_creek()
    expect run_command("danger extreme creek")
      == CommandResult { stdout: "danger is extreme in 1 cell\n" }
    wait(2m)
    expect recent_photos_of_creek() > before
  })
}

test "a misspelled cell leaves the danger of the others alone" {
  with_site(valley_site(), _ => {
    wait(1s)
    expect run_command("danger moderate creek flatts") == refusal("there's no cell named flatts")
    expect not status().contains("moderate")
    expect run_command("danger severe creek").exit_code == 2
  })
}

test "holds, releases and danger that were ordered at once all survive a power loss" {
  with_site(valley_site(), process => {
    wait(15s)
    expect run_command("hold south --by Bob").exit_code == 0
    _ = simulate(
      only: [],
      () => tasks.all(
        borrow_north,
        () => run_command("release south --by Bob"),
        () => run_command("danger moderate creek"),
      ),
    )

    power_loss()
    restart(edit process)
    wait(10s)
    expect state_of(process, "north") == "held by Ann"
      and state_of(process, "south") == "patrolling"
    expect status().contains("creek   moderate")
  })
}

test "a slow save doesn't overwrite a hold that came after it" {
  with_site(valley_site(), _ => {
    wait(15s)
    set_disk_fault(:slow(5s))
    earlier = start_command("danger moderate creek")
    wait(1s)
    set_disk_fault(:ok)
    borrow_north()
    expect earlier.wait_for_exit(20s) == 0
    expect read_file("data/orders.json")
      == `{"holds":{"north":"Ann"},"danger":{"creek":"moderate"},"site_danger":{"creek":"high"}}`
  })
}
