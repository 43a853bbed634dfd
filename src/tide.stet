// The height of the tide, which runs in a straight line from each reading to the next.
import ./units { Level, Time }

pub data Reading { time: Time, height: Level }

pub type Tide = List<Reading>
  where it.size >= 2, "needs at least two readings",
    every i in 1..it.size { it[i - 1].time.minute < it[i].time.minute },
    "must be in order of time, with no time repeated"

// Whether the readings run from `first` to `last`. Nothing is guessed about the tide beyond them.
pub fn covers(tide: Tide, first: Int, last: Int) -> Bool {
  tide[0].time.minute <= first and last <= tide[tide.size - 1].time.minute
}

// The most minutes between two readings. Across more, a straight line could run far above the tide.
// `is_known` states this limit for itself, so a proof fails if the two differ.
pub const widest_spacing = 30

// Whether neighbouring readings are close enough wherever any of the time between them is after
// `first` and before `last`.
pub fn has_close_readings(tide: Tide, first: Int, last: Int) -> Bool {
  claim if first <= last and covers(tide, first, last) {
    result == every minute in first..=last { is_known(tide, minute) }
  }

  for at in 1..tide.size {
    (from, to) = (tide[at - 1].time.minute, tide[at].time.minute)
    if to - from > widest_spacing and first < to and from < last { return false }
  }

  true
}

// Whether this minute has a reading of its own, or lies between two at most half an hour apart.
// It doesn't use `widest_spacing`, so that a slip in that fails a proof.
pub spec fn is_known(tide: Tide, minute: Int) -> Bool {
  any earlier in tide {
    any later in tide {
      earlier.time.minute <= minute <= later.time.minute <= earlier.time.minute + 30
    }
  }
}

// The height on the line between the readings on either side of this minute, in whole centimetres.
pub spec fn height_on_line(tide: Tide, minute: Int) -> Int {
  opaque
  next = max(1, tide.find_where(reading => reading.time.minute >= minute) else tide.size - 1)
  (from, to) = (tide[next - 1].time.minute, tide[next].time.minute)
  rise = tide[next].height.units - tide[next - 1].height.units
  tide[next - 1].height.units + (rise * (minute - from)).floor_div(to - from)
}

// Returns the height in centimetres, rounded down so that no ship counts on water that isn't there.
pub fn height_at(tide: Tide, minute: Int) -> Int {
  require covers(tide, minute, minute)
  claim result == height_on_line(tide, minute)

  next = max(1, tide.partition_point(reading => reading.time.minute < minute))
  (earlier, later) = (tide[next - 1], tide[next])
  rise = later.height.units - earlier.height.units
  (elapsed, whole) = (minute - earlier.time.minute, later.time.minute - earlier.time.minute)
  earlier.height.units + (rise * elapsed).floor_div(whole)
}

// Returns the lowest height from `first` to `last`, which may be at neither end.
pub fn lowest(tide: Tide, first: Int, last: Int) -> Int {
  require first <= last, covers(tide, first, last)
  claim every minute in first..=last { result <= height_on_line(tide, minute) }
  claim any minute in first..=last { result == height_on_line(tide, minute) }

  var least = height_at(tide, last)
  for minute in first..last { least = min(least, height_at(tide, minute)) }
  least
}
