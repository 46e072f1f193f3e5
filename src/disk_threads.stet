// The threads that wait for the disk: one for the data folder, and one for the log.
//
// A stalled disk blocks any thread that calls it, whatever the time limit. `without_blocking` keeps
// one task here from holding up the others, but a rename or a write to the log blocks even then. So
// none of this may share a thread with the cameras.
import cores
import error
import io
import semaphore
import tasks
import ./archive { Archive }
import ./change_log
import ./discards { DiscardTurns }
import ./numbering { Numbering, Numbers }
import ./picture_writer { NamingTurns }
import ./room
import ./saver

pub type Thread = disk | log

locked port Crew = cores.Crew<Thread>

pub data Duties {
  archive: Archive,
  orders_file: Path,
  camera_count: Size,
  highest_number: Int,  // that any picture's file has
}

// Runs until it's canceled and every thread has ended. Only main's own task can call it.
pub fn run(threads: [Thread], duties: Duties) {
  with NamingTurns = semaphore.Semaphore.new(1), DiscardTurns = semaphore.Semaphore.new(1) {
    with Numbers = Numbering(duties.highest_number), Crew = cores.Crew<Thread>.new() {
      cores.with_threads(
        Crew,
        () => start(threads),
        thread => match thread {
          :disk => use_disk(duties)
          :log => write_log()
        },
      )
    }
  }
}

fn start(threads: [Thread]) {
  for thread in threads {
    if not Crew.start(thread) { fail error.other("the system refused a thread") }
  }
}

fn write_log() {
  change_log.run() catch e { tasks.quit(io.report(1, "patrol: {e}")) }
}

fn use_disk(duties: Duties) {
  _ = tasks.all(
    () => tasks.each_index(duties.camera_count, camera => {
      without_blocking_others(() => picture_writer.keep_offers(duties.archive, camera))
    }),
    () => without_blocking_others(() => room.keep_making_room(duties.archive)),
    () => without_blocking_others(() => saver.run(duties.orders_file)),
    () => discards.serve(duties.archive),
  )
}

// A call on a file would otherwise stop every task of this thread until the disk answered. `work`
// is interrupted only when the patrol stops, so that isn't a failure.
fn without_blocking_others(work: concurrent fn()) {
  cores.without_blocking(work) catch cores.Interrupted(_) {}
}
