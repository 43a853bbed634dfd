// The way out of the port, and how deep a ship may sit to pass through it.
import ./tide { Tide }
import ./units { Depth, Level, PositiveMinutes }

// A stretch of the channel. `depth` is at its shallowest point, below the tide's datum.
pub data Reach { name: Text, depth: Level, minutes: PositiveMinutes }

pub type Reaches = List<Reach> where it.size >= 1, "needs at least one reach"

// Every ship takes the same time over each reach, so two that leave `gap_minutes` apart are that
// far apart at every point.
pub data Channel {
  reaches: Reaches,  // in the order that a departing ship meets them
  clearance: Depth,  // the water that has to stay under a keel
  gap_minutes: PositiveMinutes,
}

internal fn Channel.passage_minutes(self) -> Int { @reaches.sum(reach => reach.minutes) }

// Whether a ship that leaves at `departure`, `draft` centimetres deep, has the clearance at every
// minute that it's in each reach. The tide is straight between one minute and the next, so this
// covers the moments between them too.
internal spec fn Channel.is_clear(self, water: Tide, departure: Int, draft: Int) -> Bool {
  every at in 0..@reaches.size { @clears_reach(at, water, departure, draft) }
}

spec fn Channel.clears_reach(self, at: Int, water: Tide, departure: Int, draft: Int) -> Bool {
  require 0 <= at < @reaches.size

  enters = departure + @reaches[..at].sum(reach => reach.minutes)
  every minute in enters..=enters + @reaches[at].minutes {
    @reaches[at].depth.units + tide.height_on_line(water, minute) - draft >= @clearance.units
  }
}

// Whether this draft has the clearance, and a centimetre more wouldn't.
internal spec fn Channel.is_deepest(self, water: Tide, departure: Int, draft: Int) -> Bool {
  @is_clear(water, departure, draft) and not @is_clear(water, departure, draft + 1)
}

// Returns the deepest draft that can leave at this minute, in centimetres. It's negative if even
// the clearance alone doesn't fit.
internal fn Channel.deepest_draft(self, water: Tide, departure: Int) -> Int {
  require tide.covers(water, departure, departure + @passage_minutes())
  claim @is_deepest(water, departure, result)

  var least_water = Int.max_value(), enters = departure
  for at, reach in @reaches {
    invariant enters == departure + @reaches[..at].sum(each => each.minutes)

    // The draft clears every reach so far, and a centimetre more wouldn't clear one of them.
    invariant every passed in 0..at {
      @clears_reach(passed, water, departure, least_water - @clearance.units)
    }

    invariant if at == 0 {
      least_water == Int.max_value()
    } else {
      any tightest in 0..at {
        not @clears_reach(tightest, water, departure, least_water - @clearance.units + 1)
      }
    }

    leaves = enters + reach.minutes
    least_water = min(least_water, reach.depth.units + tide.lowest(water, enters, leaves))
    enters = leaves
  }

  least_water - @clearance.units
}
