// What later tides decide: each ship's cost of keeping, its later sailing and where it's to stop.
import json
import slots { Plan, Request }
import ../example { alone, clock, costs, departures, entry_of, falling, looking_ahead, morning }
import ../samples { later_tide, lower_by, owed }

// Where the ship is to stop loading, when that's aboard, and when it's to depart.
fn advice(plan: Plan, name: Str) -> Text {
  entry = entry_of(plan, name)
  stop = entry.stop_loading_at.map(tonnes => "stop at {tonnes}") else "no stop"
  later = entry.later_sailing else return "{stop}, no later sailing"
  "{stop} by {clock(later.loaded_by)}, depart at {clock(later.departs)}"
}

test "later tides that are as high as this one change no departure" {
  plan = slots.plan(looking_ahead(morning(), List.filled(each(2, 60), 0)))
  today = slots.plan(morning())
  expect plan.ships.map(entry => entry.outcome) == today.ships.map(entry => entry.outcome)
  expect plan.sailing_order == today.sailing_order and plan.exporters == today.exporters
  expect costs(plan) == [
    "Iron Heron 5000", "Cape Dunlin 7000", "Ore Petrel 3000", "Pacific Tern 5000",
    "Golden Plover 3000", "Sea Curlew 3000", "Bulk Osprey 3000",
  ]

  expect advice(plan, "Bulk Osprey") == "stop at 181000 by 18:08, depart at 20:30"
  expect advice(plan, "Ore Petrel") == "stop at 176000 by 01:30, depart at 20:20"
  for name in ["Iron Heron", "Cape Dunlin", "Pacific Tern"] {
    expect advice(plan, name) == "no stop, no later sailing"
  }
}

test "as the tides fall, a ship leaves more behind so that others aren't trapped" {
  plan = slots.plan(falling())
  expect plan.sailing_order == ["Cape Dunlin", "Iron Heron", "Golden Plover", "Sea Curlew"]
  expect departures(plan) == [
    "Iron Heron at 08:04 with 178000",
    "Cape Dunlin at 07:34 with 195202",
    "Golden Plover at 08:34 with 206000",
    "Sea Curlew at 09:04 with 172000",
  ]

  expect owed(plan) == "Redrock 0.000, Spinifex 0.200, Mulga 0.200"
  expect costs(plan) == [
    "Iron Heron 5000", "Cape Dunlin 10450", "Ore Petrel 3000", "Pacific Tern 5000",
    "Golden Plover 9000", "Sea Curlew 3000", "Bulk Osprey 3615",
  ]

  expect advice(plan, "Bulk Osprey") == "stop at 180385 by 18:03, depart at 20:54"
  expect entry_of(plan, "Bulk Osprey").later_sailing is some(later)
    and (later.forgone, later.draft, later.least_clearance) == (615, 18.20, 1.20)
}

test "a ship that would have waited is ready if waiting would lose more" {
  var request = morning()
  lower_still = lower_by(request.conditions, [100])
  request.ships.retain(vessel => vessel.name is "Cape Dunlin" | "Pacific Tern")
  request.max_departures = 1
  request.conditions.tide = later_tide(request.conditions, 0, 80).tide
  today = slots.plan(request)
  expect today.sailing_order == ["Pacific Tern"]
  expect entry_of(today, "Cape Dunlin").outcome is :waits_for_cargo(sailing)
    and sailing.forgone == 9660

  plan = slots.plan(Request { ..request, later_tides: lower_still })
  expect departures(plan) == ["Cape Dunlin at 08:29 with 195340"]
  expect entry_of(plan, "Pacific Tern").outcome is :passed_over(_)
  expect owed(plan) == "Redrock 0.000, Spinifex 0.375, Mulga 0.400"
  expect costs(plan) == ["Cape Dunlin 19420", "Pacific Tern 12320"]
  expect advice(plan, "Pacific Tern") == "stop at 172680 by 05:58, depart at 20:54"
}

test "the earlier tide wins a tie, and a later sailing earns no priority" {
  (waiting, cost, expected) = each(
    (2460, 4920, "stop at 178540 by 17:50, depart at 20:54"),
    (2459, 4918, "stop at 181000 by 18:08, depart at 2027-01-10T08:55"),
  )

  var request = looking_ahead(alone("Bulk Osprey"), [50, 0])
  request.weights.waiting = waiting
  plan = slots.plan(request)
  expect costs(plan) == ["Bulk Osprey {cost}"] and advice(plan, "Bulk Osprey") == expected
  expect entry_of(plan, "Bulk Osprey").outcome == :not_loaded
  expect owed(plan) == "Redrock 0.000, Spinifex 0.000, Mulga 0.400"
}

test "a ship that no later tide can take is to stop at its lightest" {
  plan = slots.plan(looking_ahead(alone("Bulk Osprey"), [200]))
  expect costs(plan) == ["Bulk Osprey 19000"]
  expect advice(plan, "Bulk Osprey") == "stop at 168000, no later sailing"
}

test "a later tide is priced by its place in the list, however far off it is" {
  var request = alone("Bulk Osprey")
  request.later_tides = [later_tide(request.conditions, 4, 0)]
  plan = slots.plan(request)
  expect costs(plan) == ["Bulk Osprey 3000"]
  expect advice(plan, "Bulk Osprey") == "stop at 181000 by 18:08, depart at 2027-01-11T09:45"
  expect entry_of(plan, "Bulk Osprey").warnings == [:last_chance]
}

test "a ship that no later tide can take may lose to one that could wait, and has no warning" {
  plan = slots.plan(Request { ..falling(), max_departures: 1 })
  expect departures(plan) == ["Cape Dunlin at 08:21 with 205000"]
  expect owed(plan) == "Redrock 0.000, Spinifex 0.300, Mulga 0.600"

  plover = entry_of(plan, "Golden Plover")
  expect plover.outcome is :passed_over(_) and plover.warnings.is_empty()
  expect advice(plan, "Golden Plover") == "stop at 206000, no later sailing"
  for name in ["Iron Heron", "Ore Petrel", "Pacific Tern", "Sea Curlew", "Bulk Osprey"] {
    expect entry_of(plan, name).warnings == [:last_chance]
  }
}

test "a later sailing's times are on this tide's clock, whatever the later tide's is" {
  var request = looking_ahead(alone("Bulk Osprey"), [0])
  request.later_tides[0].opens.offset = 0
  request.later_tides[0].closes.offset = -300
  expect slots.plan(request) == slots.plan(looking_ahead(alone("Bulk Osprey"), [0]))
}

test "an entry in JSON has just the fields that apply" {
  fields = ["cost_of_keeping", "later_sailing", "stop_loading_at"]
  (request, name, count) = each(
    (morning(), "Bulk Osprey", 0),
    (looking_ahead(morning(), [0]), "Iron Heron", 1),
    (looking_ahead(morning(), [0]), "Bulk Osprey", 3),
  )

  at = request.ships.find_where(vessel => vessel.name == name) else panic("no ship {name}")
  written = json.encode(slots.plan(request))
  tree = json.parse(written)
  expect fields.filter(field => tree.at("ships").item(at).get(field) is not none) == fields[..count]
  expect json.decode_strict<Plan>(written) == slots.plan(request)
}
