// Plans the example with later tides, as a user of the library would.
import json
import slots { Plan, Request, Time }
import ./samples { later_tide, lower_by }

const example: [u8] = embed "../examples/morning.json"

// The example, with later tides that are lower by these many centimetres.
fn looking_ahead(drops: [Int]) -> Request {
  request = json.decode_strict<Request>(example) catch e { panic("the example is sound: {e}") }
  Request { ..request, later_tides: lower_by(request.conditions, drops) }
}

// Leaves out the date if it's the example's, and the offset if it's the example's.
fn clock(time: Time) -> Text { "{time}".trim_prefix("2027-01-09T").trim_suffix("+08:00") }

// In the request's order.
fn departures(plan: Plan) -> List<Text> {
  plan.ships.filter_map(entry => {
    :sails(sailing) = entry.outcome else return none
    "{entry.name} at {clock(sailing.departs)} with {sailing.cargo}"
  })
}

fn owed(plan: Plan) -> Text { "{plan.exporters.map(exporter => exporter.owed)}" }

test "later tides that are as high as this one change no departure" {
  (plan, today) =
    (slots.plan(looking_ahead(List.filled(each(2, 60), 0))), slots.plan(looking_ahead([])))
  expect plan.ships.map(entry => entry.outcome) == today.ships.map(entry => entry.outcome)
  expect plan.sailing_order == today.sailing_order and plan.exporters == today.exporters
}

test "as the tides fall, a ship leaves more behind so that others aren't trapped" {
  plan = slots.plan(looking_ahead([35, 70]))
  expect plan.sailing_order == ["Cape Dunlin", "Iron Heron", "Golden Plover", "Sea Curlew"]
  expect departures(plan) == [
    "Iron Heron at 08:04 with 178000",
    "Cape Dunlin at 07:34 with 195202",
    "Golden Plover at 08:34 with 206000",
    "Sea Curlew at 09:04 with 172000",
  ]

  expect owed(plan) == "[0.000, 0.200, 0.200]"
}

test "a ship that would have waited is ready if waiting would lose more" {
  var request = looking_ahead([])
  lower_still = lower_by(request.conditions, [100])
  request.ships.retain(vessel => vessel.name is "Cape Dunlin" | "Pacific Tern")
  request.max_departures = 1
  request.conditions.tide = later_tide(request.conditions, 0, 80).tide
  today = slots.plan(request)
  expect today.sailing_order == ["Pacific Tern"]
  expect today.ships[0].outcome is :waits_for_cargo(sailing) and sailing.forgone == 9660

  plan = slots.plan(Request { ..request, later_tides: lower_still })
  expect departures(plan) == ["Cape Dunlin at 08:29 with 195340"]
  expect plan.ships[1].outcome is :passed_over(_)
  expect owed(plan) == "[0.000, 0.375, 0.400]"
}
