// What the patrol knows of the pictures that are kept, which is each cell's latest, and which have
// to go.
import ./archive { Kept }

// `cells` holds positions in `Site.cells`, and leaves out those that have left the site.
pub data Entry {
  kept: Kept,
  cells: Frozen<List<Size>>,
  sighted: MonotonicTime?,  // none if an earlier run kept it
}

pub type Inventory {
  pub readonly entries: Deque<Entry> = Deque(),  // lowest number first
  pub readonly total_size: Int = 0,
  pub readonly latest: List<Kept?>,  // of each cell
  pub readonly latest_as_of: Moment = Moment.epoch(),
  uncounted: List<Entry> = [],  // those that were added since, or were in the future then
  shared_cells: Map<List<Size>, Frozen<List<Size>>> = Map(),  // so a view's cells are stored once
}
  claim @total_size == @entries.map(entry => entry.kept.size).sum()
  claim every cells, stored in @shared_cells { stored.value == cells }
  claim every entry in @uncounted { @entries.has(entry) }
  // A cell's latest picture is kept and isn't in the future, and no other that counts outranks it.
  claim every cell, picture in @latest {
    if picture is some(best) {
      not best.is_future(@latest_as_of) and has_picture(@entries, best, cell)
    }
  }
  claim every entry in @entries {
    @uncounted.has(entry)
      or (not entry.kept.is_future(@latest_as_of) and is_counted(entry, @latest))
  }

pub spec fn has_picture(entries: Deque<Entry>, kept: Kept, cell: Int) -> Bool {
  any entry in entries { entry.kept == kept and entry.cells.value.has(cell) }
}

spec fn is_counted(entry: Entry, latest: [Kept?]) -> Bool {
  every cell in entry.cells.value {
    latest.get(cell) is some(some(best)) and best.rank() >= entry.kept.rank()
  }
}

pub fn Inventory.new(cell_count: Size) -> Inventory {
  Inventory { latest: List.filled(cell_count, none) }
}

pub fn Inventory.add(edit self, kept: Kept, cells: [Size], sighted: MonotonicTime? = none) {
  claim every entry in old @entries { @entries.has(entry) }
  claim every cell in cells { has_picture(@entries, kept, cell) }
  claim @latest == old @latest

  entry = Entry {
    kept,
    cells: @shared_cells.get_or_insert_by(cells, () => Frozen.of(copy cells)),
    sighted,
  }

  var at = @entries.size
  while at > 0 and @entries[at - 1].kept.number > kept.number { at -= 1 }
  @entries.insert(at, entry)
  @total_size += kept.size
  @uncounted.push(entry)
}

pub fn Inventory.update_latest(edit self, now: Moment) {
  claim @entries == old @entries and @latest_as_of == now and @latest.size == old @latest.size
  claim every entry in @entries { entry.kept.is_future(now) or is_counted(entry, @latest) }

  if now.seconds() < @latest_as_of.seconds() {
    // The clock has been set back, so a picture that counted may now be in the future.
    @latest = List.filled(@latest.size, none)
    @uncounted = @entries.map(entry => entry)
  }

  for at, entry in @uncounted {
    invariant every cell, picture in @latest {
      if picture is some(best) {
        not best.is_future(now) and has_picture(@entries, best, cell)
      }
    }

    invariant every other in @entries {
      @uncounted[at..].has(other) or other.kept.is_future(now) or is_counted(other, @latest)
    }

    if not entry.kept.is_future(now) { count(entry, edit @latest) }
  }

  @uncounted.retain(entry => entry.kept.is_future(now))
  @latest_as_of = now
}

fn count(entry: Entry, edit latest: [Kept?]) {
  claim is_counted(entry, latest)
  claim every other: Entry {
    if is_counted(other, old latest) { is_counted(other, latest) }
  }

  claim every cell, picture in latest {
    picture == (old latest)[cell]
      or (picture == entry.kept
        and entry.cells.value.has(cell)
        and if (old latest)[cell] is some(was) { was.rank() < entry.kept.rank() })
  }

  for cell in entry.cells {
    if latest[cell] is some(best) and best.rank() >= entry.kept.rank() { continue }
    latest[cell] = entry.kept
  }
}

// Forgets the pictures that have these numbers, even if they're a cell's latest.
pub fn Inventory.forget(edit self, numbers: Set<Int>, now: Moment) {
  claim @entries == (old @entries).filter(entry => not numbers.has(entry.kept.number))
  claim @latest_as_of == now and @latest.size == old @latest.size
  claim every entry in @entries { entry.kept.is_future(now) or is_counted(entry, @latest) }

  @entries.retain(entry => not numbers.has(entry.kept.number))
  @total_size = @entries.map(entry => entry.kept.size).sum()
  @latest = List.filled(@latest.size, none)
  @uncounted = @entries.map(entry => entry)
  @update_latest(now)
}

// Returns when each picture of this run was sighted, by its number.
pub fn Inventory.sightings(self) -> Map<Int, MonotonicTime> {
  var times = Map<Int, MonotonicTime>()
  for entry in @entries {
    if entry.sighted is some(at) { times[entry.kept.number] = at }
  }

  times
}

// Forgets the lowest numbers until the rest fit in `room` bytes, and returns them. Each cell's
// latest picture stays, and so does the one that's `shown` for it, which differs if the clock has
// been set.
pub fn Inventory.take_surplus(edit self, room: Int, now: Moment, shown: [Kept?]) -> Set<Int> {
  claim @latest_as_of == now and @latest.size == old @latest.size
  claim every entry in @entries { entry.kept.is_future(now) or is_counted(entry, @latest) }

  // What has to stay does, and nothing goes while the pictures fit.
  claim every entry in old @entries {
    @entries.has(entry) or (result.has(entry.kept.number) and not is_needed(entry, @latest, shown))
  }

  claim every number in result {
    any entry in old @entries {
      entry.kept.number == number and not is_needed(entry, @latest, shown)
    }
  }

  claim if old @total_size <= room { result.is_empty() }

  // What's left fits, unless all of it has to stay.
  claim @total_size <= room or every entry in @entries { is_needed(entry, @latest, shown) }

  @update_latest(now)
  var surplus = Set<Int>(), at = 0
  while @total_size > room and at < @entries.size {
    invariant at <= @entries.size
      and every done in 0..at { is_needed(@entries[done], @latest, shown) }
    invariant every entry in @entries { (old @entries).has(entry) }
    invariant every number in surplus {
      any entry in old @entries {
        entry.kept.number == number and not is_needed(entry, @latest, shown)
      }
    }

    kept = @entries[at].kept
    if @entries[at].cells.any(cell => @latest[cell] == kept or shown[cell] == kept) {
      at += 1
    } else {
      @entries.remove(at)
      @total_size -= kept.size
      surplus.add(kept.number)
    }
  }

  if not @uncounted.is_empty() {
    @uncounted = @entries.filter(entry => entry.kept.is_future(now)).into_list()
  }

  surplus
}

spec fn is_needed(entry: Entry, latest: [Kept?], shown: [Kept?]) -> Bool {
  any cell in entry.cells.value {
    latest.get(cell) == some(some(entry.kept)) or shown.get(cell) == some(some(entry.kept))
  }
}
