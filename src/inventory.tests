import random { Rng }

const cell_count = 4

// A picture, as the ticket's rules see it.
data Model { number: Int, second: Int, size: Size, cells: List<Size> }

fn latest_of(pictures: [Model], cell: Size, second: Int) -> Int? {
  var best: Model? = none
  for picture in pictures {
    if not picture.cells.has(cell) or picture.second > second { continue }
    if best is some(other)
        and (other.second > picture.second
          or (other.second == picture.second and other.number > picture.number)) {
      continue
    }

    best = picture
  }

  best?.number
}

// Times are drawn close together, so that there are ties, and some are in the future.
fn add_drawn(edit rng: Rng, edit inventory: Inventory, number: Int, second: Int) -> Model {
  cells = List<Size>.filled_by(rng.below(3), _ => rng.below(cell_count))
  picture = Model { number, second: second + 2 - rng.below(6), size: 1 + rng.below(9), cells }
  time = Moment.from_ms(picture.second * 1000 + rng.below(1000))
  inventory.add(Kept { number, time, size: picture.size }, cells)
  picture
}

// Returns the numbers that go.
fn make_room(edit pictures: List<Model>, room: Int, second: Int) -> List<Int> {
  staying = List.filled_by(cell_count, cell => latest_of(pictures, cell, second))
  var gone = List<Int>()
  for number in pictures.map(picture => picture.number).sorted() {
    if pictures.sum(picture => picture.size) <= room or staying.has(number) { continue }
    pictures.retain(picture => picture.number != number)
    gone.push(number)
  }

  gone
}

test "what's latest and what goes agree with a plain search, however the clock moves" (seed: u32) {
  var rng = random.new(seed), inventory = Inventory(cell_count), pictures = List<Model>()
  var second = 1000
  room = rng.below(100)
  for step in 1..=40 {
    // Each pair of numbers arrives in the wrong order.
    number = if step % 2 == 0 { step - 1 } else { step + 1 }
    pictures.push(add_drawn(edit rng, edit inventory, number, second))
    second += if rng.below(6) == 0 { -rng.below(9) } else { rng.below(3) }
    if rng.below(3) == 0 { continue }

    now = Moment.from_ms(second * 1000 + rng.below(1000))
    surplus = inventory.take_surplus(room, now, shown: List.filled(cell_count, none))
    expect surplus.keys() == make_room(edit pictures, room, second)
    for cell in 0..cell_count {
      expect inventory.latest[cell]?.number == latest_of(pictures, cell, second)
    }
  }

  expect inventory.entries.map(entry => entry.kept.number).is_sorted()
}

test "what's latest and what's left agree with a plain search, as pictures are forgotten" (
  seed: u32,
) {
  var rng = random.new(seed), inventory = Inventory(cell_count), pictures = List<Model>()
  for number in 1..=40 {
    second = 1000 + rng.below(9)
    pictures.push(add_drawn(edit rng, edit inventory, number, second))
    gone = Set.of(List<Int>.filled_by(rng.below(3), _ => rng.below(number + 3)))
    pictures.retain(picture => not gone.has(picture.number))
    inventory.forget(gone, Moment.from_seconds(second))
    expect inventory.entries.map(entry => entry.kept.number) == pictures.map(each => each.number)
    expect inventory.total_size == pictures.sum(picture => picture.size)
    for cell in 0..cell_count {
      expect inventory.latest[cell]?.number == latest_of(pictures, cell, second)
    }
  }
}
