// The work that waits for the disk, on a thread of its own.
//
// A stalled disk blocks any thread that calls it, whatever the time limit. `without_blocking` keeps
// one task here from holding up the others, but a rename blocks even then. So none of this may
// share a thread with the cameras.
import cores
import error
import semaphore
import tasks
import ./archive { Archive }
import ./discards
import ./keeper { DiscardTurns, NamingTurns }
import ./numbering { Numbering, Numbers }
import ./saver

type Helper = disk

locked port Threads = cores.Crew<Helper>

pub data Duties {
  archive: Archive,
  orders_file: Path,
  camera_count: Size,
  highest_number: Int,  // that any picture's file has
}

// Runs until it's canceled and every helper has ended. Only main's own task can call it.
pub fn run(duties: Duties) {
  with NamingTurns = semaphore.Semaphore.new(1), DiscardTurns = semaphore.Semaphore.new(1) {
    with Numbers = Numbering(duties.highest_number), Threads = cores.Crew<Helper>.new() {
      cores.with_threads(Threads, () => start(:disk), _ => use_disk(duties))
    }
  }
}

fn start(helper: Helper) {
  if not Threads.start(helper) { fail error.other("the system refused a thread") }
}

fn use_disk(duties: Duties) {
  _ = tasks.all(
    () => tasks.each_index(duties.camera_count, camera => {
      until_canceled(() => keeper.keep_offers(duties.archive, camera))
    }),
    () => until_canceled(() => keeper.keep_making_room(duties.archive)),
    () => until_canceled(() => saver.run(duties.orders_file)),
    () => discards.serve(duties.archive),
  )
}

fn until_canceled(work: concurrent fn()) {
  cores.without_blocking(work) catch cores.Interrupted(_) {}
}
