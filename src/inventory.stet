// What the patrol knows of the pictures that are kept, which is each cell's latest, and which have
// to go.
import ./archive { Kept }

// `cells` holds positions in `Site.cells`, and leaves out those that have left the site.
pub data Entry { kept: Kept, cells: Frozen<List<Size>> }

pub type Inventory {
  pub readonly entries: Deque<Entry> = Deque(),  // lowest number first
  pub readonly total_size: Int = 0,
  pub readonly latest: List<Kept?>,  // of each cell, as of `checked`
  pub readonly checked: Moment = Moment.epoch(),
  uncounted: List<Entry> = [],  // those that were added since, or were in the future then
  shared_cells: Map<List<Size>, Frozen<List<Size>>> = Map(),  // so a view's cells are stored once
}

pub fn Inventory.new(cell_count: Size) -> Inventory {
  Inventory { latest: List.filled(cell_count, none) }
}

pub fn Inventory.add(edit self, kept: Kept, cells: [Size]) {
  entry = Entry { kept, cells: @shared_cells.get_or_insert_by(cells, () => Frozen.of(copy cells)) }
  var at = @entries.size
  while at > 0 and @entries[at - 1].kept.number > kept.number { at -= 1 }
  @entries.insert(at, entry)
  @total_size += kept.size
  @uncounted.push(entry)
}

// Brings `latest` up to date.
pub fn Inventory.check(edit self, now: Moment) {
  if now.seconds() < @checked.seconds() {
    // The clock has been set back, so a picture that counted may now be in the future.
    @latest = List.filled(@latest.size, none)
    @uncounted = @entries.map(entry => entry)
  }

  for entry in @uncounted {
    if not entry.kept.is_future(now) { count(entry, edit @latest) }
  }

  @uncounted.retain(entry => entry.kept.is_future(now))
  @checked = now
}

fn count(entry: Entry, edit latest: [Kept?]) {
  for cell in entry.cells {
    if latest[cell] is some(best) and best.rank() >= entry.kept.rank() { continue }
    latest[cell] = entry.kept
  }
}

// Forgets the lowest numbers until the rest fit in `room` bytes, and returns them. Each cell's
// latest picture stays, and so does the one that's `shown` for it, which differs if the clock has
// been set.
pub fn Inventory.take_surplus(edit self, room: Int, now: Moment, shown: [Kept?]) -> Set<Int> {
  @check(now)
  var surplus = Set<Int>(), at = 0
  while @total_size > room and at < @entries.size {
    kept = @entries[at].kept
    if @entries[at].cells.any(cell => @latest[cell] == kept or shown[cell] == kept) {
      at += 1
    } else {
      @entries.remove(at)
      @total_size -= kept.size
      surplus.add(kept.number)
    }
  }

  @uncounted.retain(entry => not surplus.has(entry.kept.number))
  surplus
}
