// A high tide that follows the one that's being shared out.
import ./channel { Channel }
import ./ship { Ship }
import ./tide as tides { Tide }
import ./tide_rules
import ./units { Time }
import ./windows { Conditions }

// It has no channel of its own, so the rules that it keeps are checked with the whole request.
pub data LaterTide { opens: Time, closes: Time, tide: Tide }

// Whether the ship could leave at this minute with this cargo, if it had the channel to itself.
internal spec fn LaterTide.can_sail(
  self,
  channel: Channel,
  vessel: Ship,
  cargo: Int,
  minute: Int,
) -> Bool {
  @opens.minute <= minute <= @closes.minute
    and cargo >= vessel.minimum_cargo
    and vessel.can_load(cargo, minute)
    and channel.is_clear(@tide, minute, vessel.draft_in_cm(cargo))
}

// Whether it could leave with this cargo at any minute of the tide.
internal spec fn LaterTide.can_take(self, channel: Channel, vessel: Ship, cargo: Int) -> Bool {
  any minute: Int { @can_sail(channel, vessel, cargo, minute) }
}

// Whether these are the conditions on this tide, with the channel and the clock of the `current`
// one.
internal spec fn LaterTide.has_conditions(
  self,
  current: Conditions,
  conditions: Conditions,
) -> Bool {
  conditions.opens.minute == @opens.minute
    and conditions.opens.offset == current.opens.offset
    and conditions.closes.minute == @closes.minute
    and conditions.channel == current.channel
    and conditions.tide == @tide
}

// Whether it opens after `last_closes`, for at most 25 hours, and the tide is known at every minute
// at which a ship could be in the channel. It doesn't use tide_rules.stet or `units.longest_tide`,
// so that a slip in those fails a proof.
internal spec fn LaterTide.keeps_rules(self, channel: Channel, last_closes: Int) -> Bool {
  last = @closes.minute + channel.reaches.sum(reach => reach.minutes)
  last_closes < @opens.minute <= @closes.minute <= @opens.minute + 25 * 60
    and every minute in @opens.minute..=last { tides.is_known(@tide, minute) }
}

// `Request.has_good_later_tides` states this limit for itself, so a proof fails if the two differ.
pub const most_tides = 60

// The first four repeat the messages of `Conditions`, in windows.stet, since a `where` can't take
// its message from here. A test in later_tides.tests fails if the two differ.
pub table Fault | reason: Str {
  backward      | "closes is before opens"
  too_long      | "opens and closes are over {units.longest_tide / 60} hours apart, so they aren't on one tide"
  uncovered     | "the tide's readings must run from opens until a ship that leaves at closes is out"
  too_sparse    | "the tide's readings must be at most {tides.widest_spacing} minutes apart from opens until a ship that leaves at closes is out"
  too_early     | "it must open after the tide before it closes"
  too_many      | "a request may have at most {most_tides} later tides"
}

// Returns a rule that this tide breaks, if it follows one that closes at `last_closes`.
internal fn LaterTide.fault(self, channel: Channel, last_closes: Time) -> Fault? {
  claim (result is none) == @keeps_rules(channel, last_closes.minute)

  if not tide_rules.runs_forward(@opens, @closes) { return :backward }
  if not tide_rules.is_one_tide(@opens, @closes) { return :too_long }
  if not tide_rules.has_enough_readings(@opens, @closes, channel, @tide) { return :uncovered }
  if not tide_rules.has_close_readings(@opens, @closes, channel, @tide) { return :too_sparse }
  if @opens.minute <= last_closes.minute { :too_early } else { none }
}
