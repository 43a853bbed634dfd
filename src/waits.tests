// Plans the example with ships that have nothing to gain by waiting.
import slots { Request, Tonnes }
import ./example { alone, clock, morning, owed, sailing_of }

// Iron Heron is the first ship, and her loader has finished.
fn with_heron_at(take request: Request, tonnes: Tonnes) -> Request {
  request.ships[0].loading.tonnes = tonnes
  request
}

test "a ship whose loader has finished sails with what it has" {
  entry = slots.plan(with_heron_at(alone("Iron Heron"), 172_000)).ships[0]
  heron = sailing_of(entry)
  expect clock(heron.departs) == "07:32" and entry.cost_of_keeping is none
  expect (heron.forgone, heron.draft, heron.least_clearance) == (6000, 17.71, 1.20)
}

test "a ship whose loader has finished sails with its minimum, but no less" {
  heron = sailing_of(slots.plan(with_heron_at(alone("Iron Heron"), 165_000)).ships[0])
  expect clock(heron.departs) == "07:03" and heron.forgone == 13_000
  expect slots.plan(with_heron_at(alone("Iron Heron"), 164_999)).ships[0].outcome == :not_loaded
}

test "a ship whose loader has finished competes for a departure, and counts towards priority" {
  plan = slots.plan(with_heron_at(morning(), 172_000))
  expect plan.sailing_order.sorted() == ["Cape Dunlin", "Iron Heron", "Pacific Tern", "Sea Curlew"]
  expect plan.cargo_forgone == 6000 and sailing_of(plan.ships[0]).forgone == 6000
  expect owed(plan) == "[0.000, 0.200, 0.200]"
}

test "a ship whose loader is running, however slowly, still waits for its cargo" {
  var request = with_heron_at(alone("Iron Heron"), 172_000)
  request.ships[0].loading.tonnes_per_hour = 1
  expect slots.plan(request).ships[0].outcome is :waits_for_cargo(_)
}

test "a loaded ship isn't held while the channel is free" {
  var request = morning()
  request.ships[2].full_draft = 16.50
  request.ships[4].full_draft = 16.00
  request.ships[6].full_draft = 15.50
  request.ships[6].loading.tonnes = 150_000
  plan = slots.plan(request)
  expect plan.is_best and plan.sailing_order.size == 6 and plan.cargo_forgone == 0
  expect plan.ships[3].outcome is :passed_over(_) and plan.exporters[1].owed == 0.800

  (petrel, osprey) = (sailing_of(plan.ships[2]), sailing_of(plan.ships[6]))
  expect clock(petrel.departs) <= "06:40" and clock(osprey.departs) <= "09:31"
}
