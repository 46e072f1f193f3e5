// Gives each picture a number that no other has had, in this run or an earlier one.
//
// The files can't show which numbers have been used, since any of them may be removed or lost. So a
// block of numbers is put on record before any is used, and a restart skips what's left of it.
import error
import io
import json { Json }

const block_size = 1000

data Reservation { highest: Size }
Reservation is Json { is_saved = true }

pub type Numbering { pub readonly latest: Int, pub readonly reserved: Int }
  claim @latest <= @reserved

pub locked port Numbers = Numbering { next, highest, use_block }

// `highest` is the highest number that's known to have been used.
pub fn Numbering.new(highest: Int) -> Numbering { Numbering { latest: highest, reserved: highest } }

pub fn Numbering.next(edit self) -> Int? {
  claim @reserved == old @reserved
  claim if result is some(number) {
    old @latest < number and number == @latest
  } else {
    @latest == old @latest
  }

  if @latest >= @reserved { return none }
  @latest += 1
  @latest
}

pub fn Numbering.highest(self) -> Int { @reserved }

pub fn Numbering.use_block(edit self, first: Int, last: Int) {
  require @reserved < first <= last
  claim @latest == first and @reserved == last

  self = Numbering { latest: first, reserved: last }
}

// Calls have to take turns.
pub fn take_number(data_folder: Path) -> Int {
  // A block is used only once it's safely on record, and it's above the block that was before.
  claim before Numbers.use_block(first, end) {
    last load returned earlier
      and earlier.highest < first
      and any io.save(_, contents, durable) returned _ {
        durable and json.spells(contents, Reservation { highest: end })
      }
  }

  claim if succeeds {
    Numbers.next returned some(result) or Numbers.use_block(result, _) returned _
  }

  if Numbers.next() is some(number) { return number }

  file: Path = "{data_folder}/picture_numbers.json"
  used = max(load(file).highest, Numbers.highest())
  Reservation { highest: used + block_size }.save(file)
  Numbers.use_block(used + 1, used + block_size)
  used + 1
}

fn load(file: Path) -> Reservation {
  saved = io.read(file) catch io.Error { reason: :missing, .. } {
    return Reservation { highest: 0 }
  }

  json.decode<Reservation>(saved) catch e { fail error.other("{file.display()} is damaged: {e}") }
}

fn Reservation.save(self, file: Path) { io.save(file, json.encode(self)) }
