// Saves the orders. One task makes every save, so older orders can't overwrite newer ones.
import io
import json
import tasks
import ./disk { disk_timeout }
import ./live { Live }

const retry_pause = 5s

const changed = tasks.Notify.new()

// Requests are numbered from 1, and a save covers all those that were made before it began.
type SaveRequests {
  asked: Int = 0,
  saved: Int = 0,
  // of the latest save that failed, with the last that it covered
  failure: (Int, io.Error)? = none,
}
  claim every method except [ask] { @asked == old @asked }
  claim every method except [note_saved] { @saved == old @saved }

pub locked port Saves = SaveRequests { ask, latest, is_saved, failure_of, note_saved, note_failure }

pub data DiskStalled {}

pub fn new() -> SaveRequests { SaveRequests {} }

fn SaveRequests.ask(edit self) -> Int {
  claim result == @asked and result > old @asked

  @asked += 1
  changed.wake_all()
  @asked
}

fn SaveRequests.latest(self) -> Int { @asked }

fn SaveRequests.is_saved(self, request: Int) -> Bool { request <= @saved }

fn SaveRequests.failure_of(self, request: Int) -> io.Error? {
  if @failure is some((covered, cause)) and request <= covered { cause } else { none }
}

fn SaveRequests.note_saved(edit self, request: Int) {
  claim @saved == request

  @saved = request
  changed.wake_all()
}

fn SaveRequests.note_failure(edit self, request: Int, take cause: io.Error) {
  @failure = (request, cause)
  changed.wake_all()
}

// Returns once the orders that are now in force, or later ones, would survive a power cut. If it
// fails, they're still saved when the disk allows.
pub fn save_orders() {
  claim if succeeds {
    last Saves.ask returned request and Saves.is_saved(request) returned true
  }

  request = Saves.ask()
  _ = changed.wait_until(
    disk_timeout,
    () => Saves.is_saved(request) or Saves.failure_of(request) is not none,
  )

  if Saves.is_saved(request) { return }
  if Saves.failure_of(request) is some(cause) { fail cause }
  if tasks.is_canceled() { fail NoAnswer {} }
  fail DiskStalled {}
}

// Saves the orders in this task, before `run` has begun. If it can't, `run` will try again.
pub fn save_at_start(file: Path) {
  _ = Saves.ask()
  _ = save_latest(file)
}

// Runs until it's canceled.
pub fn run(file: Path) {
  while not tasks.is_canceled()
      and changed.wait_until(forever, () => not Saves.is_saved(Saves.latest())) {
    request = save_latest(file)
    _ = changed.wait_until(retry_pause, () => Saves.is_saved(request) or Saves.latest() > request)
  }
}

// Returns the last request that it covered.
fn save_latest(file: Path) -> Int {
  // A request counts as saved only once the orders have been read again, after it, and saved.
  claim before Saves.note_saved(request) {
    last Saves.latest returned latest
      and latest == request
      and after Saves.latest() returned _ { has_saved_orders(file) }
  }

  request = Saves.latest()
  Live.orders().save(file) catch e {
    Saves.note_failure(request, e)
    return request
  }

  Saves.note_saved(request)
  request
}

spec fn has_saved_orders(file: Path) -> Bool {
  any Live.orders() returned current {
    any io.save(path, contents, durable) returned _ {
      path == file and durable and json.spells(contents, current)
    }
  }
}
