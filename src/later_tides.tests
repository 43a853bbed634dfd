import json { Json }
import ./samples { one_reach, sampled_tide }

// A request's `conditions` as they're written, which may break the rules, and as they're read.
data Written is Json { opens: Time, closes: Time, channel: Channel, tide: Tide }
data Read is Json { conditions: Conditions }

// Returns why this tide would be refused if it were the one that's being shared out.
fn refusal_as_conditions(later: LaterTide, channel: Channel) -> Text? {
  written =
    json.encode(Written { opens: later.opens, closes: later.closes, channel, tide: later.tide })
  _ = json.decode_strict<Read>("\{\"conditions\": {written}}") catch e { return "{e.reason}" }
  none
}

test "this tide and a later one are refused for the same rule, in the same words" {
  var seen = Set<Text>()

  // The readings end at minute 1000 or 2000, and a passage takes 60 minutes.
  for last_reading in [1000, 2000] {
    for closes in [-1, 0, 940, 941, units.longest_tide, units.longest_tide + 1] {
      for spacing in [tides.widest_spacing, tides.widest_spacing + 1] {
        var tide = sampled_tide(last_reading, _ => 100)
        tide[1].time.minute = spacing
        later = LaterTide { opens: Time { minute: 0 }, closes: Time { minute: closes }, tide }
        fault = later.fault(one_reach(), Time { minute: -1 })
        expect refusal_as_conditions(later, one_reach()) == fault.map(found => "{found.reason}")
        if fault is some(found) { seen.add(found.name) }
      }
    }
  }

  // Just two faults are a later tide's alone, so a new one has to be tried above or listed here.
  expect Fault.all.filter(fault => not seen.has(fault.name)) == [:too_early, :too_many]
}
