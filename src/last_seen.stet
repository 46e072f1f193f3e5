// When each cell was last seen. Only a Sighting whose picture has been kept can make that later,
// once the patrol has started.
import ./archive { Kept }
import ./sighting { Sighting }
import ./station { ViewState }

pub type LastSeen {
  pub readonly times: List<MonotonicTime?>,
  pub readonly pictures: List<Kept?>,  // the one behind each time
}
  claim @pictures.size == @times.size
  claim every cell, time in @times { (time is none) == (@pictures[cell] is none) }

pub fn LastSeen.new(cell_count: Size) -> LastSeen {
  claim result.times.size == cell_count and every time in result.times { time is none }

  LastSeen { times: List.filled(cell_count, none), pictures: List.filled(cell_count, none) }
}

// Each cell was last seen at the time of its picture. `date` is what the wall clock reads at `now`.
pub fn LastSeen.from_pictures(pictures: [Kept?], now: MonotonicTime, date: Moment) -> LastSeen {
  claim result.pictures == pictures
  claim every cell, picture in pictures {
    if picture is some(kept) { result.times[cell] == now - max(date - kept.time, 0s) }
  }

  times = pictures.map(picture => picture.map(kept => now - max(date - kept.time, 0s)))
  LastSeen { times, pictures }
}

pub fn LastSeen.record(edit self, view: ViewState, sighting: Sighting, kept: Kept) {
  require sighting.preset == view.preset
  claim @times.size == old @times.size
  claim every cell, time in @times {
    if view.cells.has(cell) {
      is_later_of(time, (old @times)[cell], sighting.at)
    } else {
      time == (old @times)[cell]
    }
  }

  claim every cell, picture in @pictures {
    picture == (old @pictures)[cell] or (view.cells.has(cell) and picture == kept)
  }

  for cell in view.cells {
    latest = max(@times[cell] else sighting.at, sighting.at)
    @pictures[cell] = match @pictures[cell] {
      // Within one second, the cell's latest picture is the one with the higher number, whichever
      // was taken first. If the row showed the other, both would have to stay when room is made.
      some(shown) if shown.time.seconds() == kept.time.seconds() => if kept.number > shown.number {
        kept
      } else {
        shown
      }
      // A slow camera's picture may arrive after a newer one from another camera.
      some(shown) if sighting.at < latest => shown
      else => kept
    }

    @times[cell] = latest
  }
}

// Each cell whose picture's number is in `gone` goes back to its picture in `remaining`. Returns
// those cells.
pub fn LastSeen.fall_back(
  edit self,
  gone: Set<Int>,
  remaining: [Kept?],
  time_of: fn(Kept) -> MonotonicTime,
) -> Set<Size> {
  proved require remaining.size == @times.size
  claim @times.size == old @times.size
  claim every cell: Size { result.has(cell) == (old self).rests_on(cell, gone) }
  claim every cell, was in old @times {
    if (old self).rests_on(cell, gone) {
      @pictures[cell] == remaining[cell]
        and if @times[cell] is some(seen) { was is some(before) and seen <= before }
    } else {
      @pictures[cell] == (old @pictures)[cell] and @times[cell] == was
    }
  }

  var set_back = Set<Size>()
  for cell in 0..@times.size {
    (some(shown), some(seen)) = (@pictures[cell], @times[cell]) else continue
    if not gone.has(shown.number) { continue }
    @times[cell] = remaining[cell].map(kept => min(time_of(kept), seen))
    @pictures[cell] = remaining[cell]
    set_back.add(cell)
  }

  set_back
}

pub spec fn LastSeen.rests_on(self, cell: Int, numbers: Set<Int>) -> Bool {
  @pictures.get(cell) is some(some(shown)) and numbers.has(shown.number)
}

pub spec fn is_later_of(
  time: MonotonicTime?,
  previous: MonotonicTime?,
  sighted: MonotonicTime,
) -> Bool {
  if previous is some(seen) and seen > sighted { time == seen } else { time == sighted }
}
