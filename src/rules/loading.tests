// What a ship's loading report decides: whether it waits for more cargo, and when it can leave.
import slots { Request, Tonnes }
import ../example { alone, clock, entry_of, morning, sailing_of, ship }
import ../samples { owed }

// Iron Heron's loader has finished.
fn with_heron_at(take request: Request, tonnes: Tonnes) -> Request {
  ship(edit request, "Iron Heron").loading.tonnes = tonnes
  request
}

test "a ship whose loader has finished sails with what it has" {
  plan = slots.plan(with_heron_at(alone("Iron Heron"), 172_000))
  heron = sailing_of(plan, "Iron Heron")
  expect clock(heron.departs) == "07:32" and entry_of(plan, "Iron Heron").cost_of_keeping is none
  expect (heron.forgone, heron.draft, heron.least_clearance) == (6000, 17.71, 1.20)
}

test "a ship whose loader has finished sails with its minimum, but no less" {
  heron = sailing_of(slots.plan(with_heron_at(alone("Iron Heron"), 165_000)), "Iron Heron")
  expect clock(heron.departs) == "07:03" and heron.forgone == 13_000
  expect entry_of(slots.plan(with_heron_at(alone("Iron Heron"), 164_999)), "Iron Heron").outcome
    == :not_loaded
}

test "a ship whose loader has finished competes for a departure, and counts towards priority" {
  plan = slots.plan(with_heron_at(morning(), 172_000))
  expect plan.sailing_order.sorted() == ["Cape Dunlin", "Iron Heron", "Pacific Tern", "Sea Curlew"]
  expect plan.cargo_forgone == 6000 and sailing_of(plan, "Iron Heron").forgone == 6000
  expect owed(plan) == "Redrock 0.000, Spinifex 0.200, Mulga 0.200"
}

test "a ship whose loader is running, however slowly, still waits for its cargo" {
  var request = with_heron_at(alone("Iron Heron"), 172_000)
  ship(edit request, "Iron Heron").loading.tonnes_per_hour = 1
  expect entry_of(slots.plan(request), "Iron Heron").outcome is :waits_for_cargo(_)
}
