// The live table, on a terminal.
import screen_io { ScreenIo }
import system
import tasks
import terminal
import unicode
import extra/term_ui as ui
import extra/tui { Style }
import ./live { Live }
import ./report { CellRow, Report, camera_headings, cell_headings }

const refresh_interval = 1s
const time_to_stop = 5s

// What a row needs beside its name, which is cut short to leave that much.
const cell_details_width = 57
const camera_details_width = 32
const min_name_width = 8

const alarm = Style { color: :red, bold: true }
const warning = Style { color: :yellow }

// It's copied at every event, so the report is shared.
type Snapshot { latest: Frozen<Report>, at: Moment }
type State { snapshot: Snapshot, cell: Size = 0, camera: Size = 0 }

pub fn is_possible() -> Bool {
  Terminal.is_terminal(:input) and Terminal.is_terminal(:output)
}

// Shows the table while `work` runs in this task. A signal cancels it, and Ctrl-C ends the program.
pub fn show_during<E: Copy>(work: fn() fails E | system.FsError | terminal.NoTerminal) {
  (_, received) =
    terminal.full_screen(time_to_stop, screen => tasks.cancel_when(work, () => show(screen)))
  if received is some(signal) { Signals.exit_with_signal(signal) }
}

fn show(screen: terminal.Screen) {
  var state = State { snapshot: take_snapshot() }
  with ScreenIo = screen.io() {
    _ = ui.run(edit state, (edit draft, edit provider) => with ui.View = edit provider {
      view(edit draft)
    })
  }

  // Returning would wait for any thread that's stuck on the disk.
  if not tasks.is_canceled() { tasks.quit(0) }
}

fn take_snapshot() -> Snapshot {
  Snapshot { latest: Frozen.of(Live.report(Clock.monotonic()).worst_first()), at: Clock.now() }
}

fn view(edit state: State) {
  if ui.every("refresh", refresh_interval) { state.snapshot = take_snapshot() }
  ui.label(state.snapshot.latest.summary(), style: Style { bold: true })
  if state.snapshot.latest.storage.warning() is some(line) { ui.label(line, style: alarm) }
  ui.panel("Cells", () => state.cell = cell_table(state.snapshot, state.cell))

  // The border and the headings take three rows.
  height = min(state.snapshot.latest.cameras.size, 6) + 3
  ui.panel(
    "Cameras",
    height: :fixed(height),
    () => state.camera = camera_table(state.snapshot, state.camera),
  )
  ui.label(
    "{report.date_and_time(state.snapshot.at)} UTC   Arrows: scroll   Tab: switch   Ctrl-C: stop patrol",
    style: Style { dim: true },
  )
}

// Draws rows that each begin with a name, and returns the one that's selected.
fn named_rows(
  name: Str,
  headings: [Text],
  details_width: Size,
  count: Size,
  selected: Size,
  row_at: fn(Size) -> (List<Text>, Style),
) -> Size {
  var chosen = selected
  ui.with_size((width, _) => {
    name_width: Size = max(width - details_width, min_name_width)
    var columns = headings.map(title => ui.TableColumn { title, width: :fit })
    columns[0].width = :at_most(name_width)
    columns[headings.size - 1].width = :fill
    chosen = ui.table_list(name, columns, count, selected, (row, column) => {
      (texts, style) = row_at(row)
      ui.label(
        if column == 0 { shortened(texts[0], name_width) } else { texts[column] },
        style: style,
      )
    })
  })

  chosen
}

// Keeps both ends, since long names often differ only in a final number.
fn shortened(name: Str, width: Size) -> Text {
  if unicode.display_width(name) <= width { return name }
  start = unicode.truncate(name, (width - 1) / 2, ellipsis: "")
  start + unicode.truncate_start(name, width - unicode.display_width(start))
}

test "a name fits its columns and keeps both ends, whatever the width of its letters" {
  (letter, width) = (each("x", "é", "e\u{301}", "尾", "🔥", "👩\u{200d}🚒", "x尾"), each(8..=30))
  name = "A{letter.repeat(each(0..=30))}-01"
  shown = shortened(name, width)
  if unicode.display_width(name) <= width {
    expect shown == name
  } else {
    expect width - 1 <= unicode.display_width(shown) <= width
    expect shown.split_text("…").list() is [start, end]
      and start.starts_with("A")
      and name.starts_with(start)
      and end.ends_with("-01")
      and name.ends_with(end)
  }
}

expect shortened("north-fork-upper-sector-01", 21) == "north-fork…-sector-01"

fn cell_table(snapshot: Snapshot, selected: Size) -> Size {
  rows = snapshot.latest.cells
  named_rows("cells", cell_headings, cell_details_width, rows.size, selected, at => {
    (rows[at].columns(), cell_style(rows[at]))
  })
}

fn cell_style(row: CellRow) -> Style {
  if row.is_uncovered { alarm } else if row.is_overdue { warning } else { Style {} }
}

fn camera_table(snapshot: Snapshot, selected: Size) -> Size {
  rows = snapshot.latest.cameras
  named_rows("cameras", camera_headings, camera_details_width, rows.size, selected, at => {
    (rows[at].columns(), if rows[at].is_available { Style {} } else { warning })
  })
}
