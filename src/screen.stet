// The live table, on a terminal.
import screen_io { ScreenIo }
import tasks
import terminal
import extra/term_ui as ui
import extra/tui { Style }
import ./live { Live }
import ./report { CellRow, Report, camera_headings, cell_headings }

const refresh_interval = 1s
const time_to_stop = 5s

const alarm = Style { color: :red, bold: true }
const warning = Style { color: :yellow }

// It's copied at every event, so the report is shared.
type Snapshot { latest: Frozen<Report>, at: Moment }
type State { snapshot: Snapshot, cell: Size = 0, camera: Size = 0 }

pub fn is_possible() -> Bool {
  Terminal.is_terminal(:input) and Terminal.is_terminal(:output)
}

// Shows the table while `work` runs, and cancels it at Ctrl-C or a signal.
pub fn show_during(work: concurrent fn()) {
  var state = State { snapshot: take_snapshot() }
  (_, received) = terminal.full_screen(
    time_to_stop,
    screen => tasks.cancel_when(
      () => with ScreenIo = screen.io() {
        ui.run(edit state, (edit draft, edit provider) => with ui.View = edit provider {
          view(edit draft)
        })
      },
      work,
    ),
  )

  if received is some(signal) { Signals.exit_with_signal(signal) }
}

fn take_snapshot() -> Snapshot {
  Snapshot { latest: Frozen.of(Live.report(Clock.monotonic()).worst_first()), at: Clock.now() }
}

fn view(edit state: State) {
  if ui.every("refresh", refresh_interval) { state.snapshot = take_snapshot() }
  ui.label(state.snapshot.latest.summary(), style: Style { bold: true })
  ui.panel("Cells", () => state.cell = cell_table(state.snapshot, state.cell))

  // The border and the headings take three rows.
  height = min(state.snapshot.latest.cameras.size, 6) + 3
  ui.panel(
    "Cameras",
    height: :fixed(height),
    () => state.camera = camera_table(state.snapshot, state.camera),
  )
  ui.label(
    "{report.date_and_time(state.snapshot.at)} UTC   Arrows: scroll   Tab: switch   Ctrl-C: stop patrol",
    style: Style { dim: true },
  )
}

fn columns(headings: [Text]) -> List<ui.TableColumn> {
  var all = List<ui.TableColumn>()
  for at, title in headings {
    all.push(ui.TableColumn { title, width: if at == headings.size - 1 { :fill } else { :fit } })
  }

  all
}

fn cell_table(snapshot: Snapshot, selected: Size) -> Size {
  rows = snapshot.latest.cells
  ui.table_list("cells", columns(cell_headings), rows.size, selected, (row, column) => {
    ui.label(rows[row].columns(snapshot.at)[column], style: cell_style(rows[row]))
  })
}

fn cell_style(row: CellRow) -> Style {
  if row.is_uncovered { alarm } else if row.is_overdue { warning } else { Style {} }
}

fn camera_table(snapshot: Snapshot, selected: Size) -> Size {
  rows = snapshot.latest.cameras
  ui.table_list("cameras", columns(camera_headings), rows.size, selected, (row, column) => {
    style = if rows[row].is_available { Style {} } else { warning }
    ui.label(rows[row].columns()[column], style: style)
  })
}
