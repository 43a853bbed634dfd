// The four rules that every high tide keeps. `Conditions` holds this tide to them, and
// `LaterTide.fault` holds each later one.
import ./channel { Channel }
import ./tide as tides { Tide }
import ./units { Time }

internal fn runs_forward(opens: Time, closes: Time) -> Bool { opens.minute <= closes.minute }

internal fn is_one_tide(opens: Time, closes: Time) -> Bool {
  closes.minute - opens.minute <= units.longest_tide
}

internal fn has_enough_readings(opens: Time, closes: Time, channel: Channel, tide: Tide) -> Bool {
  tides.covers(tide, opens.minute, last_out(closes, channel))
}

internal fn has_close_readings(opens: Time, closes: Time, channel: Channel, tide: Tide) -> Bool {
  tides.has_close_readings(tide, opens.minute, last_out(closes, channel))
}

// Returns the minute at which a ship that leaves at `closes` is out of the channel.
fn last_out(closes: Time, channel: Channel) -> Int { closes.minute + channel.passage_minutes() }
