// The height of the tide, which runs in a straight line from each reading to the next.
import ./units { Level, Time }

pub data Reading { time: Time, height: Level }

pub type Tide = List<Reading>
  where it.size >= 2, "needs at least two readings",
    every i in 1..it.size { it[i - 1].time.minute < it[i].time.minute },
    "must be in order of time, with no time repeated"

// Whether the readings run from `first` to `last`. Nothing is guessed about the tide beyond them.
pub fn covers(tide: Tide, first: Int, last: Int) -> Bool {
  tide[0].time.minute <= first and last <= tide[tide.size - 1].time.minute
}

// Whether the line between two neighbouring readings is at least this high at this minute.
pub spec fn is_at_least(tide: [Reading], minute: Int, centimetres: Int) -> Bool {
  any i in 1..tide.size {
    (from, to) = (tide[i - 1].time.minute, tide[i].time.minute)
    from <= minute <= to
      and centimetres * (to - from)
        <= tide[i - 1].height.units * (to - minute) + tide[i].height.units * (minute - from)
  }
}

// Returns the height in centimetres, rounded down so that no ship counts on water that isn't there.
pub fn height_at(tide: Tide, minute: Int) -> Int {
  require covers(tide, minute, minute)
  claim is_at_least(tide, minute, result)

  next = max(1, tide.partition_point(reading => reading.time.minute < minute))
  (earlier, later) = (tide[next - 1], tide[next])
  (from, to) = (earlier.time.minute, later.time.minute)
  (earlier.height.units * (to - minute) + later.height.units * (minute - from)).floor_div(to - from)
}
