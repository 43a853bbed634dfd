// When each ship can leave on one high tide, and with how much.
import ./channel { Channel }
import ./ship { Ship }
import ./tide as tides { Tide }
import ./tide_rules
import ./units { Time, Tonnes }

// One high tide at the port. Ships may enter the channel from `opens` to `closes`, inclusive.
//
// The message of a `where` has to be written out in full, so these four are repeated in `Fault`, in
// later_tides.stet. A test in later_tides.tests fails if the two differ.
pub data Conditions { opens: Time, closes: Time, channel: Channel, tide: Tide }
  where tide_rules.runs_forward(opens, closes), "closes is before opens",
    tide_rules.is_one_tide(opens, closes),
    "opens and closes are over 25 hours apart, so they aren't on one tide",
    tide_rules.has_enough_readings(opens, closes, channel, tide),
    "the tide's readings must run from opens until a ship that leaves at closes is out",
    tide_rules.has_close_readings(opens, closes, channel, tide),
    "the tide's readings must be at most 30 minutes apart from opens until a ship that leaves at closes is out"

// Whether the tide is known at every minute at which a ship could be in the channel.
internal spec fn Conditions.has_known_water(self) -> Bool {
  last = @closes.minute + @channel.reaches.sum(reach => reach.minutes)
  every minute in @opens.minute..=last { tides.is_known(@tide, minute) }
}

// Whether the ship could leave at this minute with this cargo, if it had the channel to itself.
internal spec fn Conditions.can_sail(self, vessel: Ship, cargo: Int, minute: Int) -> Bool {
  @opens.minute <= minute <= @closes.minute
    and cargo >= vessel.minimum_cargo
    and vessel.can_load(cargo, minute)
    and @channel.is_clear(@tide, minute, vessel.draft_in_cm(cargo))
}

// A ship can leave at any minute from `opens` to `closes`, inclusive.
pub data Window { opens: Time, closes: Time }

// Whether the windows hold every minute at which the ship could leave with this cargo, and no
// other. They're in order, with a break between each and the next, and on the clock of `opens`.
internal spec fn Conditions.has_windows(self, vessel: Ship, cargo: Int, found: [Window]) -> Bool {
  opaque
  are_apart(found)
    and are_on_clock(found, @opens)
    and every minute: Int { is_within(found, minute) == @can_sail(vessel, cargo, minute) }
}

spec fn is_within(found: [Window], minute: Int) -> Bool {
  any window in found { window.opens.minute <= minute <= window.closes.minute }
}

spec fn are_on_clock(found: [Window], time: Time) -> Bool {
  every window in found {
    window.opens.offset == time.offset and window.closes.offset == time.offset
  }
}

spec fn are_apart(found: [Window]) -> Bool {
  every at, window in found {
    window.opens.minute <= window.closes.minute
      and (at == 0 or found[at - 1].closes.minute + 1 < window.opens.minute)
  }
}

// The deepest draft for each minute of the tide, which is worked out once for all the ships.
pub type DraftTable { pub readonly conditions: Conditions, drafts: List<Int> }
  claim @conditions.has_known_water()
  claim @drafts.size == @conditions.closes.minute - @conditions.opens.minute + 1
  claim every at, draft in @drafts {
    @conditions.channel.is_deepest(@conditions.tide, @conditions.opens.minute + at, draft)
  }

pub fn DraftTable.new(conditions: Conditions) -> DraftTable {
  claim result.conditions == conditions

  first = conditions.opens.minute
  var drafts = List<Int>()
  for at in 0..conditions.closes.minute - first + 1 {
    drafts.push(conditions.channel.deepest_draft(conditions.tide, first + at))
  }

  DraftTable { conditions, drafts }
}

// Returns the deepest draft that can leave at this minute, in centimetres.
internal fn DraftTable.deepest(self, minute: Int) -> Int {
  require @conditions.opens.minute <= minute <= @conditions.closes.minute
  claim @conditions.channel.is_deepest(@conditions.tide, minute, result)

  @drafts[minute - @conditions.opens.minute]
}

// Whether the ship can leave at this minute with any cargo from its lightest up to `most`, and no
// other. If `most` is none, it can't leave at all.
internal spec fn Conditions.is_most_cargo(self, vessel: Ship, minute: Int, most: Tonnes?) -> Bool {
  (if most is some(tonnes) { @can_sail(vessel, tonnes, minute) }) and every cargo: Tonnes {
    @can_sail(vessel, cargo, minute)
      == (most is some(tonnes) and vessel.lightest_cargo() <= cargo <= tonnes)
  }
}

// Returns the most that the ship can sail with at this minute, or none if it can't leave.
internal fn DraftTable.most_cargo(self, vessel: Ship, minute: Int) -> Tonnes? {
  require @conditions.opens.minute <= minute <= @conditions.closes.minute
  claim @conditions.is_most_cargo(vessel, minute, result)

  vessel.most_cargo(minute, @deepest(minute))
}

// Returns the most that the ship can sail with at each minute, starting at `opens`.
internal fn DraftTable.cargoes(self, vessel: Ship) -> List<Tonnes?> {
  claim result.size == @conditions.closes.minute - @conditions.opens.minute + 1
  claim every at, most in result {
    @conditions.is_most_cargo(vessel, @conditions.opens.minute + at, most)
  }

  List.filled_by(@drafts.size, at => @most_cargo(vessel, @conditions.opens.minute + at))
}

// Whether `rounded` is the most that the ship can leave with at this minute, of the cargoes at
// which its loader may be stopped. It's none only if the ship can't leave with any cargo at all.
internal spec fn Conditions.is_rounded_cargo(
  self,
  vessel: Ship,
  minute: Int,
  rounded: Tonnes?,
) -> Bool {
  (if rounded is some(tonnes) { @can_sail(vessel, tonnes, minute) and vessel.is_stop(tonnes) })
    and every cargo: Tonnes {
      if @can_sail(vessel, cargo, minute) {
        rounded is some(tonnes)
          and cargo < tonnes + vessel.loading.step
          and (cargo <= tonnes or not vessel.is_stop(cargo))
      }
    }
}

// Returns what a plan has the ship carry at each minute, starting at `opens`.
internal fn DraftTable.rounded_cargoes(self, vessel: Ship) -> List<Tonnes?> {
  claim result.size == @conditions.closes.minute - @conditions.opens.minute + 1
  claim every at, rounded in result {
    @conditions.is_rounded_cargo(vessel, @conditions.opens.minute + at, rounded)
  }

  @cargoes(vessel).map(most => vessel.round_down(try most))
}

// Returns when the ship could leave with this cargo, if it had the channel to itself. A lighter
// cargo is aboard sooner and needs less water, so its windows are wider. There are none for a cargo
// that it may not sail with, and there may be several where the tide has a double peak.
pub fn DraftTable.windows(self, vessel: Ship, cargo: Tonnes) -> List<Window> {
  claim @conditions.has_windows(vessel, cargo, result)

  var found = List<Window>()
  if cargo < vessel.lightest_cargo() { return found }
  for at, most in @cargoes(vessel) {
    spec now = @conditions.opens.minute + at

    invariant every minute: Int {
      is_within(found, minute) == (minute < now and @conditions.can_sail(vessel, cargo, minute))
    }

    if most is not some(tonnes) or tonnes < cargo { continue }
    add_minute(edit found, @conditions.opens.with_minute(@conditions.opens.minute + at))
  }

  found
}

// Stretches the last window to take in this minute, or starts another if there's a break.
fn add_minute(edit found: List<Window>, time: Time) {
  proved require are_apart(found), every window in found { window.closes.minute < time.minute }
  claim are_apart(found) and every window in found { window.closes.minute <= time.minute }
  claim if are_on_clock(old found, time) { are_on_clock(found, time) }
  claim every minute: Int {
    is_within(found, minute) == (minute == time.minute or is_within(old found, minute))
  }

  if edit found.last() is some(window) and window.closes.minute + 1 == time.minute {
    window.closes = time
  } else {
    found.push(Window { opens: time, closes: time })
  }
}
