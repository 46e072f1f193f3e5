// Prints a line whenever the state of a camera or a cell changes.
import io
import tasks
import ./live { Live }
import ./report { Report }

const check_interval = 1s

// Runs until it's canceled, or fails if the output is lost.
pub fn run() {
  var previous = List<Text>()
  while tasks.sleep(check_interval) is :woke {
    current = states(Live.report(Clock.monotonic()))
    now = report.date_and_time(Clock.now())
    var changes = ""
    for at, line in current {
      if previous.get(at) != line { changes.add("{now} {line}\n") }
    }

    // Unlike a print, this doesn't stop the cameras while nobody is reading.
    if not changes.is_empty() { io.write_stdout(changes) }
    previous = current
  }
}

fn states(latest: Report) -> List<Text> {
  latest.cameras.map(row => "camera {row.name}: {row.condition}")
    + latest.cells.map(row => "cell {row.name}: {row.state()}")
}
