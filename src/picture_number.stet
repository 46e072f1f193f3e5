// Pictures' numbers, as commands are given them.
import cli
import json { Json }

// A whole number from 0 up, of any size.
pub type Number { digits: Text }

pub Number is Shown {
  fn text(self) -> Text { @digits }
}

pub Number is FromText {
  misfit = "must be a whole number from 0 up"

  fn read(text: Str) -> Number? {
    if text.is_empty() or not text.bytes.all(byte => byte.is_digit()) { return none }
    Number { digits: text }
  }
}

// Returns none if it's higher than any picture's number can be.
pub fn Number.value(self) -> Int? { @digits.to_int() }

// Orders numbers of any size.
fn Number.rank(self) -> (Int, Str) {
  significant = @digits[@digits.skip(0, "0")..]
  (significant.size, significant)
}

pub data NumberRange {
  first: Number,  // the lowest number to include
  last: Number,   // the highest
} where first.rank() <= last.rank(), "FIRST is above LAST"

pub NumberRange is cli.Cli { first as "FIRST", last as "LAST" }
pub NumberRange is Json

pub fn NumberRange.has(self, number: Int) -> Bool {
  claim if @first.value() is some(first) and @last.value() is some(last) {
    result == not (number < first or number > last)
  }

  @first.value() is some(first) and first <= number <= (@last.value() else Int.max_value())
}
