// The README's first example, for the tests that change it and read its plan.
import json
import slots { Plan, Request, Sailing, ShipPlan, Time }
import ./samples { lower_by }

const example: [u8] = embed "../examples/morning.json"

pub fn morning() -> Request {
  json.decode_strict<Request>(example) catch e { panic("the example is sound: {e}") }
}

pub fn alone(name: Str) -> Request {
  var request = morning()
  request.ships.retain(vessel => vessel.name == name)
  request
}

// The example, with later tides that are lower by these many centimetres.
pub fn looking_ahead(drops: [Int]) -> Request {
  request = morning()
  Request { ..request, later_tides: lower_by(request.conditions, drops) }
}

// Leaves out the date if it's the example's, and the offset if it's the example's.
pub fn clock(time: Time) -> Text { "{time}".trim_prefix("2027-01-09T").trim_suffix("+08:00") }

pub fn sailing_of(entry: ShipPlan) -> Sailing {
  :sails(sailing) = entry.outcome else panic("{entry.name} stays")
  sailing
}

pub fn owed(plan: Plan) -> Text { "{plan.exporters.map(exporter => exporter.owed)}" }
