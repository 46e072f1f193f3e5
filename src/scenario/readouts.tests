// Reads what a running patrol shows: the table that `status` prints, the live table and the log.
import extra/tui
import server/scenarios { HostProcess, wait }
import ./harness { output_of }

pub data Table { text: Text, at: Moment }
pub data Row { name: Text, danger: Text, time: Text, age: Text, state: Text }

// `status` has to answer at once, whatever has become of the cameras or the disk.
pub fn status() -> Text {
  asked = Clock.monotonic()
  text = output_of("status")
  expect Clock.monotonic() - asked <= 2s
  text
}

pub fn summary() -> Text { status().cut('\n').0 }

pub fn row(cell: Str) -> Row { Table.read().row(cell) }

pub fn Table.read() -> Table { Table { text: status(), at: Clock.now() } }

// Returns the columns of each line, from below a heading to the next empty line.
fn Table.section(self, heading: Str) -> List<List<Text>> {
  below = @text.cut_text("\n{heading} ").1 else panic("the table has no {heading}")
  below.cut_text("\n\n").0.lines()[1..].map(line => {
    line.split_text("  ").filter(part => not part.is_blank()).map(part => Text(part.trim()))
  })
}

pub fn Table.rows(self) -> List<Row> {
  @section("CELL").map(columns => {
    [name, danger, time, age, state] = columns else panic("a cell's row has five columns")
    Row { name, danger, time, age, state }
  })
}

pub fn Table.row(self, cell: Str) -> Row {
  rows = @rows()
  rows.first_where(each => each.name == cell) else panic("no {cell}")
}

pub fn Table.condition(self, camera: Str) -> Text {
  rows = @section("CAMERA")
  columns = rows.first_where(each => each[0] == camera) else panic("no {camera}")
  columns[1]
}

pub fn screen(process: HostProcess, columns: Size = 80) -> Text {
  var pane = tui.Pane.new(columns, 24, 0)
  _ = pane.push(process.terminal_output().bytes)
  pane.frame(0).text()
}

pub fn screen_row(process: HostProcess, name: Str, columns: Size = 80) -> Text {
  text = screen(process, columns)
  text.lines().first_where(line => line.contains(name)) else "not shown"
}

// Returns what the log said last about a camera or a cell.
pub fn state_of(process: HostProcess, name: Str) -> Text {
  lines = process.stdout()
  line = lines.lines().last_where(line => line.contains(" {name}: ")) else return "not logged"
  line.cut_text(" {name}: ").1 else panic("the line has the name")
}

// Waits, and returns what the log said meanwhile.
pub fn log_during(process: HostProcess, duration: Duration) -> Text {
  start = process.stdout().size
  wait(duration)
  process.stdout()[start..]
}
