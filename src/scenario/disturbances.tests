// Things that happen to north, in the tests of several subjects.
import server/scenarios { CommandResult, Peers, run_command, set_peer, wait }
import /src/danger { Danger }
import ./fake_cameras { FakeCameras }

with scenarios
with Peers = FakeCameras {}

pub type Disturbance = quiet | fog | outage | hold | hold_at_controls | new_danger(cell: u8, Danger)

pub fn borrow_north() {
  expect run_command("hold north --by Ann") == CommandResult { stdout: "north is held by Ann\n" }
  Peers.north.is_borrowed = true
}

pub fn return_north() {
  Peers.north.is_borrowed = false
  expect run_command("release north --by Ann") == CommandResult { stdout: "north is released\n" }
}

pub fn disturb_north(disturbance: Disturbance, cell_count: Int) {
  match disturbance {
    :quiet => wait(2m)
    :fog => {
      Peers.north.is_foggy = true
      wait(2m)
      Peers.north.is_foggy = false
    }
    :outage => {
      set_peer("north", :down)
      wait(30s)
      set_peer("north", :ok)
    }
    :hold => {
      borrow_north()
      wait(90s)
      return_north()
    }
    :hold_at_controls => {
      Peers.north.is_held_at_controls = true
      wait(30s)
      Peers.north.is_held_at_controls = false
    }
    :new_danger(cell, level) =>
      expect run_command("danger {level.name} c{cell % cell_count + 1}").exit_code == 0
  }

  wait(1m)
}
