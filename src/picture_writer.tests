import system { FakeDisk }
import ./discards { Discard, DiscardTurns, discard }
import ./live { Live }
import ./numbering { Numbering, Numbers }
import ./sample_archive { deadline, kept, label_of, patrol_with_six, range_of }

with Fs, Disk, FileInfo, FileControl = FakeDisk.new()

// One run of the patrol, in which a camera for each picture keeps it at the same time.
fn keep_all(pictures: [Text]) -> List<Int?> {
  with NamingTurns = semaphore.Semaphore.new(1), Numbers = Numbering(0) {
    tasks.map_index(pictures.size, at => {
      some(keep(kept, at, label_of(pictures[at]), pictures[at], deadline()).number) catch _ { none }
    })
  }
}

test "pictures are numbered from 1, and read back as they were sent" {
  pictures: List<Text> = ["P5\n# one\n", "\r\n\n"]
  expect keep_all(pictures) == [1, 2] and kept.numbers() == [1, 2]
  for at, picture in pictures {
    expect kept.find(at + 1) == :whole(label_of(picture))
    expect kept.fetch(at + 1) == picture.bytes
  }

  expect kept.find(3) is :missing and kept.fetch(3) is none
}

test "a file that's cut short anywhere gives no picture" {
  _ = keep_all(["a\npicture"])
  whole = copy Fs.files["data/pictures/1.kept"]
  for size in 0..whole.size {
    Fs.files["data/pictures/1.kept"] = whole[..size]
    expect kept.find(1) is :damaged and kept.fetch(1) is none
  }
}

test "a number isn't used again, even once every picture has gone" {
  expect keep_all(["one"]) == [1]
  io.remove_tree("data/pictures")
  expect keep_all(["two"]) == [1001]
}

test "numbers go on from one block to the next, and across a restart" {
  with NamingTurns = semaphore.Semaphore.new(1), Numbers = Numbering(0) {
    for number in 1..=1002 {
      expect keep(kept, 0, label_of("x"), "x", deadline()).number == number
    }
  }

  expect keep_all(["next"]) == [2001]
}

test "no picture is kept while the record of the numbers is damaged" {
  Fs.files["data/picture_numbers.json"] = `{"highest": 10`.bytes
  expect keep_all(["one"]) == [none] and kept.numbers().is_empty()
}

test "a picture that someone has put back from a copy isn't replaced or removed" {
  Fs.files["data/pictures/1.kept"] = "{label_of("old").heading()}old".bytes
  expect keep_all(["new", "new"]) == [none, 2] and kept.fetch(1) == "old".bytes
}

test "whichever change fails, a picture is kept exactly when that's reported, and no draft is left" {
  Fs.failing_changes = [each(0..30)]
  numbers = keep_all(["one", "two"]).filter_map(number => number)
  Fs.failing_changes = []
  expect kept.numbers() == numbers.sorted()
  expect io.list_names("data/pictures").size == numbers.size
}

test "wherever the power is cut, what was kept stays whole and no number is used twice" {
  Disk.power_loss_after = each(0..40)
  pictures: List<Text> = ["one", "two", "three"]
  numbers = keep_all(pictures)
  shown = kept.numbers() catch _ { [] }
  Disk.restart(each(0..8))
  for at, given in numbers {
    if given is some(number) { expect kept.fetch(number) == pictures[at].bytes }
  }

  used = shown + numbers.filter_map(number => number) + kept.numbers()
  Disk.power_loss_after = -1
  expect keep_all(["four"]) is [some(next)] and used.all(number => number < next)
}

fn offer_of(camera: Str) -> Offer {
  label = Label { ..label_of("x"), camera }
  Offer { label, picture: Frozen.of(copy "x".bytes), deadline: deadline() }
}

test "a picture that's named after its camera has stopped waiting is removed" {
  with Live = patrol_with_six(), Trays = trays.new(1) {
    expect Trays.offer(0, offer_of("north"))
    offer = Trays.take_offer(0) else panic("it was offered")
    expect Trays.collect(0) is none and not Trays.offer(0, offer)
    with NamingTurns = semaphore.Semaphore.new(1), Numbers = Numbering(6) {
      keep_offer(kept, 0, offer)
    }

    expect kept.numbers() == [1, 2, 3, 4, 5, 6]
    expect Trays.take_offer(0) is none and Trays.offer(0, offer)
  }
}

test "a discard waits until the patrol has heard of a picture that has just been named" {
  range = range_of("7", "9999")
  with Live = patrol_with_six(), Trays = trays.new(2), DiscardTurns = semaphore.Semaphore.new(1) {
    expect Trays.offer(1, offer_of("south"))
    with NamingTurns = semaphore.Semaphore.new(1), Numbers = Numbering(6) {
      keep_offer(kept, 1, Trays.take_offer(1) else panic("it was offered"))
    }

    request = Discard { folder: kept.id(), camera: "south", range }
    (count, _) = tasks.all(
      () => discard(kept, request),
      () => {
        _ = tasks.sleep(1m)
        expect Trays.collect(1) is some(:kept(picture)) and kept.numbers().has(picture.number)
        Trays.clear(1)
      },
    )

    expect count == 1 and kept.numbers() == [1, 2, 3, 4, 5, 6]
  }
}
