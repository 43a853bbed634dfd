// Plans the example with later tides, as a user of the library would.
import json
import slots { Plan, Request, ShipPlan }
import ./example { clock, looking_ahead, owed }
import ./samples { later_tide, lower_by }

// In the request's order.
fn departures(plan: Plan) -> List<Text> {
  plan.ships.filter_map(entry => {
    :sails(sailing) = entry.outcome else return none
    "{entry.name} at {clock(sailing.departs)} with {sailing.cargo}"
  })
}

fn costs(plan: Plan) -> List<Int> { plan.ships.filter_map(entry => entry.cost_of_keeping) }

// Where the ship is to stop loading, when that's aboard, and when it's to depart.
fn advice(entry: ShipPlan) -> Text {
  stop = entry.stop_loading_at.map(tonnes => "stop at {tonnes}") else "no stop"
  later = entry.later_sailing else return "{stop}, no later sailing"
  "{stop} by {clock(later.loaded_by)}, depart at {clock(later.departs)}"
}

fn osprey_alone(drops: [Int]) -> Request {
  var request = looking_ahead(drops)
  request.ships.retain(vessel => vessel.name == "Bulk Osprey")
  request
}

test "later tides that are as high as this one change no departure" {
  (plan, today) =
    (slots.plan(looking_ahead(List.filled(each(2, 60), 0))), slots.plan(looking_ahead([])))
  expect plan.ships.map(entry => entry.outcome) == today.ships.map(entry => entry.outcome)
  expect plan.sailing_order == today.sailing_order and plan.exporters == today.exporters
  expect costs(plan) == [5000, 7000, 3000, 5000, 3000, 3000, 3000]
  expect advice(plan.ships[6]) == "stop at 181000 by 18:08, depart at 20:30"
  expect advice(plan.ships[2]) == "stop at 176000 by 01:30, depart at 20:20"
  for at in [0, 1, 3] { expect advice(plan.ships[at]) == "no stop, no later sailing" }
}

test "as the tides fall, a ship leaves more behind so that others aren't trapped" {
  plan = slots.plan(looking_ahead([35, 70]))
  expect plan.sailing_order == ["Cape Dunlin", "Iron Heron", "Golden Plover", "Sea Curlew"]
  expect departures(plan) == [
    "Iron Heron at 08:04 with 178000",
    "Cape Dunlin at 07:34 with 195202",
    "Golden Plover at 08:34 with 206000",
    "Sea Curlew at 09:04 with 172000",
  ]

  expect owed(plan) == "[0.000, 0.200, 0.200]"
  expect costs(plan) == [5000, 10_450, 3000, 5000, 9000, 3000, 3615]
  expect advice(plan.ships[6]) == "stop at 180385 by 18:03, depart at 20:54"
  expect plan.ships[6].later_sailing is some(later)
    and (later.forgone, later.draft, later.least_clearance) == (615, 18.20, 1.20)
}

test "a ship that would have waited is ready if waiting would lose more" {
  var request = looking_ahead([])
  lower_still = lower_by(request.conditions, [100])
  request.ships.retain(vessel => vessel.name is "Cape Dunlin" | "Pacific Tern")
  request.max_departures = 1
  request.conditions.tide = later_tide(request.conditions, 0, 80).tide
  today = slots.plan(request)
  expect today.sailing_order == ["Pacific Tern"]
  expect today.ships[0].outcome is :waits_for_cargo(sailing) and sailing.forgone == 9660

  plan = slots.plan(Request { ..request, later_tides: lower_still })
  expect departures(plan) == ["Cape Dunlin at 08:29 with 195340"]
  expect plan.ships[1].outcome is :passed_over(_)
  expect owed(plan) == "[0.000, 0.375, 0.400]"
  expect costs(plan) == [19_420, 12_320]
  expect advice(plan.ships[1]) == "stop at 172680 by 05:58, depart at 20:54"
}

test "the earlier tide wins a tie, and a later sailing earns no priority" {
  (waiting, cost, expected) = each(
    (2460, 4920, "stop at 178540 by 17:50, depart at 20:54"),
    (2459, 4918, "stop at 181000 by 18:08, depart at 2027-01-10T08:55"),
  )

  var request = osprey_alone([50, 0])
  request.weights.waiting = waiting
  plan = slots.plan(request)
  expect costs(plan) == [cost] and advice(plan.ships[0]) == expected
  expect plan.ships[0].outcome == :not_loaded and owed(plan) == "[0.000, 0.000, 0.400]"
}

test "a ship that no later tide can take is to stop at its lightest" {
  plan = slots.plan(osprey_alone([200]))
  expect costs(plan) == [19_000] and advice(plan.ships[0]) == "stop at 168000, no later sailing"
}

test "a later sailing's times are on this tide's clock, whatever the later tide's is" {
  var request = osprey_alone([0])
  request.later_tides[0].opens.offset = 0
  request.later_tides[0].closes.offset = -300
  expect slots.plan(request) == slots.plan(osprey_alone([0]))
}

test "an entry in JSON has just the fields that apply" {
  fields = ["cost_of_keeping", "later_sailing", "stop_loading_at"]
  (request, at, count) =
    each((looking_ahead([]), 6, 0), (looking_ahead([0]), 0, 1), (looking_ahead([0]), 6, 3))
  written = json.encode(slots.plan(request))
  entry = json.parse(written)
  expect fields.filter(name => entry.at("ships").item(at).get(name) is not none) == fields[..count]
  expect json.decode_strict<Plan>(written) == slots.plan(request)
}
