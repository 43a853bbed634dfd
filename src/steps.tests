// Plans the example with loaders that stop at round figures, as a user of the library would.
import slots { Request, Sailing, ShipPlan, Step }
import ./example { alone, clock, morning, owed, sailing_of }
import ./samples { later_tide, lower_by }

fn with_steps(take request: Request, step: Step) -> Request {
  for edit vessel in request.ships { vessel.loading.step = step }
  request
}

fn tern_with_step(step: Step) -> Request {
  var request = morning()
  request.ships[3].loading.step = step
  request
}

fn departure(sailing: Sailing) -> Text { "{clock(sailing.departs)} with {sailing.cargo}" }

fn figures(sailing: Sailing) -> Text {
  "aboard by {clock(sailing.loaded_by)}, {sailing.forgone} forgone, "
    + "draft {sailing.draft}, clearance {sailing.least_clearance}"
}

fn later_sailing_of(entry: ShipPlan) -> Sailing {
  sailing = entry.later_sailing else panic("{entry.name} has no later sailing")
  expect entry.stop_loading_at == sailing.cargo
  sailing
}

test "a sailing has the figures of its rounded cargo, and the windows stay as they were" {
  (plan, unrounded) = (slots.plan(tern_with_step(500)), slots.plan(morning()))
  tern = sailing_of(plan.ships[3])
  expect plan.sailing_order == unrounded.sailing_order and plan.exporters == unrounded.exporters
  expect departure(tern) == "07:53 with 179000" and plan.cargo_forgone == 1000
  expect figures(tern) == "aboard by 06:40, 1000 forgone, draft 18.07, clearance 1.20"
  for at, entry in plan.ships {
    expect ShipPlan { ..entry, outcome: unrounded.ships[at].outcome } == unrounded.ships[at]
  }
}

test "a coarse step can make it better to sail other ships" {
  plan = slots.plan(tern_with_step(2000))
  expect plan.sailing_order == ["Sea Curlew", "Cape Dunlin", "Pacific Tern"]
  expect plan.cargo_forgone == 0 and plan.ships[0].outcome is :passed_over(_)
  expect owed(plan) == "[0.500, 0.000, 0.000]"
}

test "a ship sails full though its full cargo isn't a multiple of its step" {
  var request = with_steps(alone("Pacific Tern"), 1000)
  request.ships[0].full_cargo = 180_250
  expect departure(sailing_of(slots.plan(request).ships[0])) == "07:58 with 180250"
}

test "a ship doesn't wait for water that it won't use" {
  var request = alone("Bulk Osprey")
  request.ships[0].loading.tonnes = 150_250
  request.conditions.closes.minute = request.conditions.opens.minute + 150
  request.weights.waiting = 12_000
  expect departure(sailing_of(slots.plan(request).ships[0])) == "07:30 with 173989"

  rounded = sailing_of(slots.plan(with_steps(request, 1000)).ships[0])
  expect departure(rounded) == "07:26 with 173000"
  expect figures(rounded) == "aboard by 05:51, 8000 forgone, draft 17.60, clearance 1.20"
}

test "a ship isn't ready if its rounded cargo would leave too much behind" {
  var request = alone("Cape Dunlin")
  request.weights.waiting = 2950
  request.conditions.tide = later_tide(request.conditions, 0, 60).tide
  expect departure(sailing_of(slots.plan(request).ships[0])) == "08:29 with 198100"

  plan = slots.plan(with_steps(request, 1000))
  expect plan.ships[0].outcome is :waits_for_cargo(sailing) and sailing.forgone == 7000
  expect plan.exporters[0].owed == 0
}

test "costs of keeping and later sailings are those of rounded cargoes" {
  var request = with_steps(morning(), 1000)
  request.later_tides = lower_by(request.conditions, [35, 70])
  plan = slots.plan(request)
  expect plan.ships.filter_map(entry => entry.cost_of_keeping)
    == [5000, 11_000, 3000, 5000, 9000, 3000, 4000]
  expect plan.sailing_order == ["Cape Dunlin", "Iron Heron", "Golden Plover", "Sea Curlew"]
  expect sailing_of(plan.ships[1]).cargo == 195_000 and plan.cargo_forgone == 10_000

  osprey = later_sailing_of(plan.ships[6])
  expect departure(osprey) == "20:52 with 180000"
  expect figures(osprey) == "aboard by 18:00, 1000 forgone, draft 18.17, clearance 1.21"
}

test "rounding can make another later tide the cheapest" {
  (step, expected) = each((1, "20:54 with 178540"), (1000, "2027-01-10T08:55 with 181000"))
  var request = with_steps(alone("Bulk Osprey"), step)
  request.weights.waiting = 2460
  request.later_tides = lower_by(request.conditions, [50, 0])
  entry = slots.plan(request).ships[0]
  expect entry.cost_of_keeping == 4920 and departure(later_sailing_of(entry)) == expected
}

test "a ship sails at its lightest if the multiple is below its minimum or what's aboard" {
  // The water takes 198,100 t at most.
  var request = with_steps(alone("Cape Dunlin"), 10_000)
  request.weights.waiting = 12_000
  request.conditions.tide = later_tide(request.conditions, 0, 60).tide
  edit dunlin = request.ships[0]
  if each(true, false) { dunlin.minimum_cargo = 195_250 } else { dunlin.loading.tonnes = 195_250 }

  entry = slots.plan(request).ships[0]
  expect sailing_of(entry).cargo == 195_250
  expect sailing_of(entry).departs == entry.lightest_windows[0].opens
}

test "a ship isn't told to stop below its minimum, whether or not a later tide can take it" {
  (drop, cost) = each((50, 3000 + 8750), (200, 2 * 3000 + 8750))
  var request = with_steps(alone("Bulk Osprey"), 10_000)
  request.ships[0].minimum_cargo = 172_250
  request.later_tides = lower_by(request.conditions, [drop])
  entry = slots.plan(request).ships[0]
  expect entry.stop_loading_at == 172_250 and entry.cost_of_keeping == cost
}

test "a ship that's only too slow for the later tides is to stop at its lightest, unrounded" {
  var request = with_steps(alone("Bulk Osprey"), 5000)
  request.ships[0].loading.tonnes_per_hour = 4000
  request.later_tides = lower_by(request.conditions, [0])
  entry = slots.plan(request).ships[0]
  expect entry.stop_loading_at == 168_000 and entry.later_sailing is none
}
