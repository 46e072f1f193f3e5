// Which cells the cameras can see at present.
import ./station { Station, ViewState }

// Returns a flag for each cell, which is true if no available camera can see it.
pub fn find_uncovered(stations: [Station], cell_count: Size) -> List<Bool> {
  claim result.size == cell_count
  claim every cell in 0..cell_count {
    result[cell] == not any station in stations { can_see(station, cell) }
  }

  var uncovered = List.filled(cell_count, true)
  for station in stations {
    if station.is_available() { strike_off(station.views, edit uncovered) }
  }

  uncovered
}

fn strike_off(views: [ViewState], edit uncovered: [Bool]) {
  claim every cell in 0..uncovered.size {
    uncovered[cell] == ((old uncovered)[cell] and not has_working_view(views, cell))
  }

  for view in views {
    if view.trouble is none { clear_flags(view.cells, edit uncovered) }
  }
}

fn clear_flags(cells: [Size], edit flags: [Bool]) {
  claim every cell in 0..flags.size { flags[cell] == ((old flags)[cell] and not cells.has(cell)) }

  for cell in cells { flags[cell] = false }
}

pub spec fn can_see(station: Station, cell: Int) -> Bool {
  station.link is :online
    and station.custody.holder is none
    and station.breakdown is none
    and not station.mobility.is_jammed
    and has_working_view(station.views, cell)
}

spec fn has_working_view(views: [ViewState], cell: Int) -> Bool {
  any view in views { view.trouble is none and view.cells.has(cell) }
}
