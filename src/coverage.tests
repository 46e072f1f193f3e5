import ./samples { camera_with }
import ./station { Trouble }

test "a cell is uncovered once its last working view is gone" {
  now = Clock.monotonic()
  var north = Station(camera_with("north", [[0], [1]]), now)
  var south = Station(camera_with("south", [[1], [2]]), now)
  expect find_uncovered([north, south], 4) == [true, true, true, true]

  north.link = :online
  south.link = :online
  expect find_uncovered([north, south], 4) == [false, false, false, true]

  north.custody.hold("Ann")
  expect find_uncovered([north, south], 4) == [true, false, false, true]

  south.note_failure(0, Trouble { fault: :stuck, at: now }, 1s)
  expect find_uncovered([north, south], 4) == [true, true, false, true]
}

test "with no cameras, every cell is uncovered" { expect find_uncovered([], 2) == [true, true] }
