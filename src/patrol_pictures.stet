// How the patrol follows its pictures: those that a start finds, and those that have to go.
part of patrol

const megabyte = 1_000_000

// Records a picture that an earlier run kept.
pub fn Patrol.recall_picture(edit self, number: Int, label: Label) {
  cells = label.cells.filter_map(name => @terrain.positions.get(name))
  @inventory.add(label.kept_as(number), cells)
}

// Call this once those are all recorded, with the label of each camera's last picture. `date` is
// what the wall clock reads at `now`.
pub fn Patrol.recall_sightings(
  edit self,
  last_labels: Map<Text, Label>,
  now: MonotonicTime,
  date: Moment,
) {
  @inventory.update_latest(date)
  @last_seen = LastSeen.from_pictures(@inventory.latest, now, date)
  for edit station in @stations {
    label = last_labels.get(station.name) else continue
    if label.pace is some(pace) and label.time <= date {
      station.recall_keeping_up(now - (date - label.time), pace)
    }
  }
}

pub fn Patrol.note_unwanted_file(edit self, number: Int) { @unwanted_files.add(number) }

// Returns the numbers of the files that the caller has to remove.
pub fn Patrol.make_room(edit self, date: Moment) -> List<Int> {
  surplus = @inventory.take_surplus(@tuning.keep_megabytes * megabyte, date, @last_seen.pictures)
  replace(edit @unwanted_files, Set()).keys() + surplus.keys()
}

// Call this before their files are removed, so that the table never shows one that has gone. `date`
// is what the wall clock reads at `now`.
pub fn Patrol.forget_pictures(edit self, numbers: Set<Int>, now: MonotonicTime, date: Moment) {
  claim @inventory.entries
    == (old @inventory.entries).filter(entry => not numbers.has(entry.kept.number))

  // A cell whose picture goes gets its latest one that's left, and no other cell changes.
  claim every cell, was in old @last_seen.pictures {
    if (old @last_seen).rests_on(cell, numbers) {
      @last_seen.pictures[cell] == @inventory.latest[cell]
    } else {
      @last_seen.pictures[cell] == was and @last_seen.times[cell] == (old @last_seen.times)[cell]
    }
  }

  // No cell is left with a picture that has gone, or looks more recently seen than it did.
  claim every picture in @last_seen.pictures {
    if picture is some(kept) { not numbers.has(kept.number) }
  }

  claim every cell, time in @last_seen.times {
    if time is some(seen) { (old @last_seen.times)[cell] is some(was) and seen <= was }
  }

  // Each camera owes a visit to its views of those cells, and to no more views than that.
  claim every at, was in old @stations {
    @stations[at].chore_delay == was.chore_delay and every position, view in was.views {
      is_set_back = any cell in view.cells { (old @last_seen).rests_on(cell, numbers) }
      @stations[at].views[position].setbacks == view.setbacks + (if is_set_back { 1 } else { 0 })
    }
  }

  @inventory.forget(numbers, date)

  // The wall clock may have been set, so it only dates the pictures of earlier runs.
  sightings = @inventory.sightings()
  set_back = @last_seen.fall_back(numbers, @inventory.latest, kept => {
    sightings.get(kept.number) else min(now - (date - kept.time), @started)
  })

  for edit station in @stations { station.note_discard(set_back, now) }
}
