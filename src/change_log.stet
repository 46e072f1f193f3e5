// Prints a line whenever the state of a camera, a cell or the keeping of pictures changes.
import io
import tasks
import ./live { Live }
import ./report { Report }
import ./storage_health { StorageHealth }

const check_interval = 1s

// Runs until it's canceled, or fails if the output is lost for any reason but a full disk.
pub fn run() {
  var previous = List<Text>(), storage = StorageHealth()
  while tasks.sleep(check_interval) is :woke {
    latest = Live.report(Clock.monotonic())
    current = states(latest)
    now = report.date_and_time(Clock.now())
    var changes = ""
    for line in latest.storage.news_since(storage) { changes.add("{now} {line}\n") }
    for at, line in current {
      if previous.get(at) != line { changes.add("{now} {line}\n") }
    }

    if not changes.is_empty() {
      // The pictures may have filled the log's disk, and the cameras have to go on even then.
      io.write_stdout(changes) catch io.Error { reason: :full, .. } { continue }
    }

    previous = current
    storage = latest.storage
  }
}

fn states(latest: Report) -> List<Text> {
  latest.cameras.map(row => "camera {row.name}: {row.condition}")
    + latest.cells.map(row => "cell {row.name}: {row.state()}")
}
