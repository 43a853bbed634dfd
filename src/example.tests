// The README's examples, for the tests that change them and read their plans.
import json
import slots { Exporter, Plan, Request, Sailing, Ship, ShipPlan, Time }
import ./samples { lower_by }

pub const morning_json: Str = embed "../examples/morning.json"

pub fn morning() -> Request {
  json.decode_strict<Request>(morning_json) catch e { panic("the example is sound: {e}") }
}

// The README's second example. A test of the command checks that it's examples/falling.json.
pub fn falling() -> Request { looking_ahead(morning(), [35, 70]) }

// The first example, with no other ship than this one.
pub fn alone(name: Str) -> Request {
  var request = morning()
  request.ships.retain(vessel => vessel.name == name)
  request
}

// Gives the request later tides that are lower than its own by these many centimetres.
pub fn looking_ahead(take request: Request, drops: [Int]) -> Request {
  request.later_tides = lower_by(request.conditions, drops)
  request
}

pub fn ship(request: Request, name: Str) -> edit Ship {
  request.ships[request.ships.find_where(each => each.name == name) else panic("no ship {name}")]
}

pub fn exporter(request: Request, name: Str) -> edit Exporter {
  request.exporters[
    request.exporters.find_where(each => each.name == name) else panic("no exporter {name}")
  ]
}

pub fn entry_of(plan: Plan, name: Str) -> ShipPlan {
  plan.ships.first_where(entry => entry.name == name) else panic("{name} has no entry")
}

pub fn sailing_of(plan: Plan, name: Str) -> Sailing {
  :sails(sailing) = entry_of(plan, name).outcome else panic("{name} stays")
  sailing
}

// Each ship that sails, with its time and cargo, in the request's order.
pub fn departures(plan: Plan) -> List<Text> {
  plan.ships.filter_map(entry => {
    :sails(sailing) = entry.outcome else return none
    "{entry.name} at {clock(sailing.departs)} with {sailing.cargo}"
  })
}

// Each ship's cost of keeping, after its name.
pub fn costs(plan: Plan) -> List<Text> {
  plan.ships.filter_map(entry => "{entry.name} {try entry.cost_of_keeping}")
}

// Leaves out the date if it's the example's, and the offset if it's the example's.
pub fn clock(time: Time) -> Text { "{time}".trim_prefix("2027-01-09T").trim_suffix("+08:00") }

pub fn on_the_day(hour_and_minute: Str) -> Time {
  Time.read("2027-01-09T{hour_and_minute}+08:00") else panic("{hour_and_minute} isn't a time")
}
