// The visits that are under way, so that two cameras don't both turn to the same cell.
import ./planner

pub type Approaches {
  pub readonly counts: List<Int>,                 // how many cameras are about to see each cell
  pub readonly expected_by: List<MonotonicTime>,  // and when the latest to set out should have
}
  claim @expected_by.size == @counts.size

pub fn Approaches.new(cell_count: Size, now: MonotonicTime) -> Approaches {
  Approaches { counts: List.filled(cell_count, 0), expected_by: List.filled(cell_count, now) }
}

pub fn Approaches.begin(edit self, cells: [Size], expected_by: MonotonicTime) {
  claim @counts.size == old @counts.size
  claim every cell, count in @counts {
    count == (old @counts)[cell] + cells.count(each => each == cell)
  }

  for cell in cells {
    @counts[cell] += 1
    @expected_by[cell] = expected_by
  }
}

pub fn Approaches.end(edit self, cells: [Size]) {
  claim @counts.size == old @counts.size
  claim every cell, count in @counts {
    count == (old @counts)[cell] - cells.count(each => each == cell)
  }

  for cell in cells { @counts[cell] -= 1 }
}

// A cell that another camera is turning to still counts for half, since it may never get there.
// Once that camera is late, a cell that's half due can't wait to find out.
pub fn Approaches.discount(self, cell: Size, urgency: i128, now: MonotonicTime) -> i128 {
  is_let_down = now > @expected_by[cell] and urgency >= planner.due / 2
  if @counts[cell] > 0 and not is_let_down { urgency / 2 } else { urgency }
}
