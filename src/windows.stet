// When each ship can leave on one high tide, and with how much.
import ./channel { Channel }
import ./ship { Ship }
import ./tide as tides { Tide }
import ./units { Time, Tonnes }

// One high tide at the port. Ships may enter the channel from `opens` to `closes`, inclusive.
pub data Conditions { opens: Time, closes: Time, channel: Channel, tide: Tide }
  where opens.minute <= closes.minute, "closes is before opens",
    closes.minute - opens.minute <= units.longest_tide,
    "opens and closes are over 25 hours apart, so they aren't on one tide",
    tides.covers(tide, opens.minute, closes.minute + channel.passage_minutes()),
    "the tide's readings must run from opens until a ship that leaves at closes is out"

// A ship can leave at any minute from `opens` to `closes`, inclusive.
pub data Window { opens: Time, closes: Time }

// The deepest draft for each minute of the tide, which is worked out once for all the ships.
pub type DraftTable { pub readonly conditions: Conditions, drafts: List<Int> }
  claim @drafts.size == @conditions.closes.minute - @conditions.opens.minute + 1
  claim every at, draft in @drafts {
    @conditions.channel.is_clear(@conditions.tide, @conditions.opens.minute + at, draft)
  }

pub fn DraftTable.new(conditions: Conditions) -> DraftTable {
  claim result.conditions == conditions

  first = conditions.opens.minute
  var drafts = List<Int>()
  for at in 0..conditions.closes.minute - first + 1 {
    drafts.push(conditions.channel.deepest_draft(conditions.tide, first + at))
  }

  DraftTable { conditions, drafts }
}

// Returns the deepest draft that can leave at this minute, in centimetres.
pub fn DraftTable.deepest(self, minute: Int) -> Int {
  require @conditions.opens.minute <= minute <= @conditions.closes.minute
  claim @conditions.channel.is_clear(@conditions.tide, minute, result)

  @drafts[minute - @conditions.opens.minute]
}

// Returns the most that the ship can sail with at each minute, starting at `opens`.
pub fn DraftTable.cargoes(self, vessel: Ship) -> List<Tonnes?> {
  first = @conditions.opens.minute
  List.filled_by(@drafts.size, at => vessel.most_cargo(first + at, @drafts[at]))
}

// Returns when the ship could leave with this cargo, if it had the channel to itself. A lighter
// cargo is aboard sooner and needs less water, so its windows are wider. There are none for a cargo
// that it may not sail with, and there may be several where the tide has a double peak.
pub fn DraftTable.windows(self, vessel: Ship, cargo: Tonnes) -> List<Window> {
  var found = List<Window>()
  if cargo < vessel.lightest_cargo() { return found }
  for at, most in @cargoes(vessel) {
    if most is not some(tonnes) or tonnes < cargo { continue }
    time = @conditions.opens.with_minute(@conditions.opens.minute + at)
    if edit found.last() is some(window) and window.closes.minute + 1 == time.minute {
      window.closes = time
    } else {
      found.push(Window { opens: time, closes: time })
    }
  }

  found
}
