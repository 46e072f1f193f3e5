import system { FakeDisk }
import ./sample_archive { kept, patrol_with_six, range_of }
import ./trays { Trays }

with Fs, Disk, FileInfo, FileControl = FakeDisk.new()

// Returns whether it succeeded.
fn discard_south(first: Str, last: Str) -> Bool {
  id = kept.id() catch _ { return false }
  with Trays = trays.new(2), DiscardTurns = semaphore.Semaphore.new(1) {
    request = Discard { folder: id, camera: "south", range: range_of(first, last) }
    _ = discard(kept, request) catch _ { return false }
  }

  true
}

test "whichever call fails, a discard succeeds only once its pictures have gone for good" {
  with Live = patrol_with_six() {
    Fs.failing_calls = [each(0..60)]
    has_succeeded = discard_south("3", "6")
    Fs.failing_calls = []
    expect has_succeeded or discard_south("3", "6")
  }

  Disk.restart(each(0..4))
  expect kept.numbers() == [1, 2, 3, 5]
}

test "wherever the power is cut, a discard that succeeded holds, and no other picture is lost" {
  with Live = patrol_with_six() {
    Disk.power_loss_after = each(0..6)
    has_succeeded = discard_south("3", "6")
    Disk.restart(each(0..8))
    expect kept.numbers().filter(number => has_succeeded or number is not 4 | 6) == [1, 2, 3, 5]
  }
}

test "a picture that went just before a discard, to make room, doesn't come back" {
  with Live = patrol_with_six() {
    remove(kept.file(2))
    expect discard_south("1", "3")
  }

  Disk.restart(each(0..8))
  expect kept.numbers() == [1, 3, 4, 5, 6]
}
