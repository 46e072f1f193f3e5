// Levels of fire danger, and how long a cell may go unseen at each.
import json { Json }
import time

pub type Danger = low | moderate | high | very_high | extreme
pub Danger is Json

pub fn Danger.is_above(self, other: Danger) -> Bool { Int(self) > Int(other) }

pub type Interval = time.Seconds where it >= 1s, "must be at least 1 second"

pub data Intervals {
  low: Interval = 30m,
  moderate: Interval = 15m,
  high: Interval = 5m,
  very_high: Interval = 2m,
  extreme: Interval = 1m,
} where low >= moderate >= high >= very_high >= extreme, "can't grow as the danger rises"

pub fn Intervals.at(self, danger: Danger) -> Interval {
  claim result == [@low, @moderate, @high, @very_high, @extreme][Int(danger)]

  match danger {
    :low => @low
    :moderate => @moderate
    :high => @high
    :very_high => @very_high
    :extreme => @extreme
  }
}
