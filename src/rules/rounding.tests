// How a loader's step rounds each cargo, and what that changes in the plan.
import slots { Plan, Request, Sailing, ShipPlan, Step }
import ../example { alone, clock, costs, entry_of, looking_ahead, morning, sailing_of, ship }
import ../samples { later_tide, owed }

fn with_steps(take request: Request, step: Step) -> Request {
  for edit vessel in request.ships { vessel.loading.step = step }
  request
}

fn tern_with_step(step: Step) -> Request {
  var request = morning()
  ship(edit request, "Pacific Tern").loading.step = step
  request
}

fn departure(sailing: Sailing) -> Text { "{clock(sailing.departs)} with {sailing.cargo}" }

fn figures(sailing: Sailing) -> Text {
  "aboard by {clock(sailing.loaded_by)}, {sailing.forgone} forgone, "
    + "draft {sailing.draft}, clearance {sailing.least_clearance}"
}

fn later_sailing_of(plan: Plan, name: Str) -> Sailing {
  entry = entry_of(plan, name)
  sailing = entry.later_sailing else panic("{name} has no later sailing")
  expect entry.stop_loading_at == sailing.cargo
  sailing
}

test "a sailing has the figures of its rounded cargo, and the windows stay as they were" {
  (plan, unrounded) = (slots.plan(tern_with_step(500)), slots.plan(morning()))
  tern = sailing_of(plan, "Pacific Tern")
  expect plan.sailing_order == unrounded.sailing_order and plan.exporters == unrounded.exporters
  expect departure(tern) == "07:53 with 179000" and plan.cargo_forgone == 1000
  expect figures(tern) == "aboard by 06:40, 1000 forgone, draft 18.07, clearance 1.20"
  for at, entry in plan.ships {
    expect ShipPlan { ..entry, outcome: unrounded.ships[at].outcome } == unrounded.ships[at]
  }
}

test "a coarse step can make it better to sail other ships" {
  plan = slots.plan(tern_with_step(2000))
  expect plan.sailing_order == ["Sea Curlew", "Cape Dunlin", "Pacific Tern"]
  expect plan.cargo_forgone == 0 and entry_of(plan, "Iron Heron").outcome is :passed_over(_)
  expect owed(plan) == "Redrock 0.500, Spinifex 0.000, Mulga 0.000"
}

test "a ship sails full though its full cargo isn't a multiple of its step" {
  var request = with_steps(alone("Pacific Tern"), 1000)
  ship(edit request, "Pacific Tern").full_cargo = 180_250
  expect departure(sailing_of(slots.plan(request), "Pacific Tern")) == "07:58 with 180250"
}

test "a ship doesn't wait for water that it won't use" {
  var request = alone("Bulk Osprey")
  ship(edit request, "Bulk Osprey").loading.tonnes = 150_250
  request.conditions.closes.minute = request.conditions.opens.minute + 150
  request.weights.waiting = 12_000
  expect departure(sailing_of(slots.plan(request), "Bulk Osprey")) == "07:30 with 173989"

  rounded = sailing_of(slots.plan(with_steps(request, 1000)), "Bulk Osprey")
  expect departure(rounded) == "07:26 with 173000"
  expect figures(rounded) == "aboard by 05:51, 8000 forgone, draft 17.60, clearance 1.20"
}

test "a ship isn't ready if its rounded cargo would leave too much behind" {
  var request = alone("Cape Dunlin")
  request.weights.waiting = 2950
  request.conditions.tide = later_tide(request.conditions, 0, 60).tide
  expect departure(sailing_of(slots.plan(request), "Cape Dunlin")) == "08:29 with 198100"

  plan = slots.plan(with_steps(request, 1000))
  expect entry_of(plan, "Cape Dunlin").outcome is :waits_for_cargo(sailing)
    and sailing.forgone == 7000
  expect owed(plan) == "Redrock 0.000, Spinifex 0.000, Mulga 0.400"
}

test "costs of keeping and later sailings are those of rounded cargoes" {
  plan = slots.plan(looking_ahead(with_steps(morning(), 1000), [35, 70]))
  expect costs(plan) == [
    "Iron Heron 5000", "Cape Dunlin 11000", "Ore Petrel 3000", "Pacific Tern 5000",
    "Golden Plover 9000", "Sea Curlew 3000", "Bulk Osprey 4000",
  ]

  expect plan.sailing_order == ["Cape Dunlin", "Iron Heron", "Golden Plover", "Sea Curlew"]
  expect sailing_of(plan, "Cape Dunlin").cargo == 195_000 and plan.cargo_forgone == 10_000

  osprey = later_sailing_of(plan, "Bulk Osprey")
  expect departure(osprey) == "20:52 with 180000"
  expect figures(osprey) == "aboard by 18:00, 1000 forgone, draft 18.17, clearance 1.21"
}

test "rounding can make another later tide the cheapest" {
  (step, expected) = each((1, "20:54 with 178540"), (1000, "2027-01-10T08:55 with 181000"))
  var request = with_steps(alone("Bulk Osprey"), step)
  request.weights.waiting = 2460
  plan = slots.plan(looking_ahead(request, [50, 0]))
  expect costs(plan) == ["Bulk Osprey 4920"]
  expect departure(later_sailing_of(plan, "Bulk Osprey")) == expected
}

test "a ship sails at its lightest if the multiple is below its minimum or what's aboard" {
  // The water takes 198,100 t at most.
  var request = with_steps(alone("Cape Dunlin"), 10_000)
  request.weights.waiting = 12_000
  request.conditions.tide = later_tide(request.conditions, 0, 60).tide
  edit dunlin = ship(edit request, "Cape Dunlin")
  if each(true, false) { dunlin.minimum_cargo = 195_250 } else { dunlin.loading.tonnes = 195_250 }

  plan = slots.plan(request)
  sailing = sailing_of(plan, "Cape Dunlin")
  expect sailing.cargo == 195_250
  expect sailing.departs == entry_of(plan, "Cape Dunlin").lightest_windows[0].opens
}

test "a ship isn't told to stop below its minimum, whether or not a later tide can take it" {
  (drop, cost) = each((50, 3000 + 8750), (200, 2 * 3000 + 8750))
  var request = with_steps(alone("Bulk Osprey"), 10_000)
  ship(edit request, "Bulk Osprey").minimum_cargo = 172_250
  entry = entry_of(slots.plan(looking_ahead(request, [drop])), "Bulk Osprey")
  expect entry.stop_loading_at == 172_250 and entry.cost_of_keeping == cost
}

test "a ship that's only too slow for the later tides is to stop at its lightest, unrounded" {
  var request = with_steps(alone("Bulk Osprey"), 5000)
  ship(edit request, "Bulk Osprey").loading.tonnes_per_hour = 4000
  entry = entry_of(slots.plan(looking_ahead(request, [0])), "Bulk Osprey")
  expect entry.stop_loading_at == 168_000 and entry.later_sailing is none
}
