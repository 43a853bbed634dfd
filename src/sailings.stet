// One ship's departure, and what makes it safe.
import ./ship { Ship }
import ./units { Depth, Metres, Time, Tonnes }
import ./windows { Conditions, DraftTable }

pub data Sailing {
  departs: Time,    // when it enters the channel
  clears: Time,     // when it leaves the last reach
  loaded_by: Time,  // the first whole minute by which its cargo is aboard
  cargo: Tonnes,
  forgone: Tonnes,  // the part of its full cargo that it leaves behind
  draft: Depth,
  least_clearance: Metres,
}

// Whether this ship could make this sailing, if it had the channel to itself.
internal spec fn Sailing.is_sound(self, conditions: Conditions, vessel: Ship) -> Bool {
  conditions.opens.minute <= @departs.minute <= conditions.closes.minute
    and conditions.channel.is_clear(conditions.tide, @departs.minute, @draft.units)
    and vessel.floats_within(@cargo, @draft.units)
    and @cargo >= vessel.minimum_cargo
    and vessel.can_load(@cargo, @departs.minute)
    and @cargo + @forgone == vessel.full_cargo
}

// Whether the ship carries all that it could at that minute, rounded down to its step, and the
// other figures are exact for that cargo. The times are on the clock of `opens`, since the report
// prints them with no offset.
internal spec fn Sailing.is_exact(self, conditions: Conditions, vessel: Ship) -> Bool {
  (channel, loading) = (conditions.channel, vessel.loading)
  spare = @least_clearance.units - channel.clearance.units
  conditions.is_rounded_cargo(vessel, @departs.minute, @cargo)
    and @draft.units == vessel.draft_in_cm(@cargo)
    and channel.is_deepest(conditions.tide, @departs.minute, @draft.units + spare)
    and @clears.minute == @departs.minute + channel.reaches.sum(reach => reach.minutes)
    and loading.is_aboard(@cargo, @loaded_by.minute)
    and not loading.is_aboard(@cargo, @loaded_by.minute - 1)
    and every time in [@departs, @clears, @loaded_by] { time.offset == conditions.opens.offset }
}

// Whether the ship could carry no more than this at any minute of the tide, once that's rounded,
// and couldn't leave with as much any sooner.
internal spec fn Sailing.is_fullest(self, conditions: Conditions, vessel: Ship) -> Bool {
  every minute: Int {
    every cargo: Tonnes {
      if conditions.can_sail(vessel, cargo, minute) and vessel.is_stop(cargo) {
        cargo < @cargo or (cargo == @cargo and @departs.minute <= minute)
      }
    }
  }
}

// Returns the ship's sailing at this minute with as much as it can carry, rounded down to its
// step, or none if it can't leave.
pub fn at_minute(drafts: DraftTable, vessel: Ship, minute: Int) -> Sailing? {
  require drafts.conditions.opens.minute <= minute <= drafts.conditions.closes.minute
  claim if result is some(sailing) {
    sailing.departs.minute == minute
      and sailing.is_sound(drafts.conditions, vessel)
      and sailing.is_exact(drafts.conditions, vessel)
  }

  claim drafts.conditions.is_rounded_cargo(vessel, minute, result?.cargo)

  (opens, channel) = (drafts.conditions.opens, drafts.conditions.channel)
  deepest = drafts.deepest(minute)
  cargo = vessel.round_down(try drafts.most_cargo(vessel, minute))
  draft = vessel.draft_with(cargo)
  Sailing {
    departs: opens.with_minute(minute),
    clears: opens.with_minute(minute + channel.passage_minutes()),
    loaded_by: opens.with_minute(vessel.loading.minute_of(cargo)),
    cargo,
    forgone: vessel.full_cargo - cargo,
    draft,
    least_clearance: Metres.units(channel.clearance.units + deepest - draft.units),
  }
}

// Returns the earliest sailing that leaves the least behind, or none if the ship has no window.
pub fn fullest(drafts: DraftTable, vessel: Ship) -> Sailing? {
  claim if result is some(sailing) {
    sailing.is_sound(drafts.conditions, vessel) and sailing.is_exact(drafts.conditions, vessel)
  }

  claim every minute: Int {
    every cargo: Tonnes {
      if drafts.conditions.can_sail(vessel, cargo, minute) {
        result is some(sailing) and (cargo <= sailing.cargo or not vessel.is_stop(cargo))
      }
    }
  }

  claim if result is some(sailing) {
    every minute: Int {
      if drafts.conditions.can_sail(vessel, sailing.cargo, minute) {
        sailing.departs.minute <= minute
      }
    }
  }

  cargoes = drafts.rounded_cargoes(vessel)
  most = try cargoes.filter_map(cargo => cargo).max()
  at = cargoes.find(most) else panic("the most is one of the cargoes")
  at_minute(drafts, vessel, drafts.conditions.opens.minute + at)
}
