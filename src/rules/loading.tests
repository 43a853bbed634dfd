// What a ship's loading report decides: whether it waits for more cargo, and when it can leave.
import json
import slots { Request, Tonnes, Window }
import ../example { alone, clock, departures, entry_of, morning, on_the_day, sailing_of, ship }
import ../samples { owed }

// Iron Heron's loader has finished.
fn with_heron_at(take request: Request, tonnes: Tonnes) -> Request {
  ship(edit request, "Iron Heron").loading.tonnes = tonnes
  request
}

test "a ship whose loader has finished sails with what it has" {
  plan = slots.plan(with_heron_at(alone("Iron Heron"), 172_000))
  heron = sailing_of(plan, "Iron Heron")
  expect clock(heron.departs) == "07:32" and entry_of(plan, "Iron Heron").cost_of_keeping is none
  expect (heron.forgone, heron.draft, heron.least_clearance) == (6000, 17.71, 1.20)
}

test "a ship whose loader has finished sails with its minimum, but no less" {
  heron = sailing_of(slots.plan(with_heron_at(alone("Iron Heron"), 165_000)), "Iron Heron")
  expect clock(heron.departs) == "07:03" and heron.forgone == 13_000
  expect entry_of(slots.plan(with_heron_at(alone("Iron Heron"), 164_999)), "Iron Heron").outcome
    == :not_loaded
}

test "a ship whose loader has finished competes for a departure, and counts towards priority" {
  plan = slots.plan(with_heron_at(morning(), 172_000))
  expect plan.sailing_order.sorted() == ["Cape Dunlin", "Iron Heron", "Pacific Tern", "Sea Curlew"]
  expect plan.cargo_forgone == 6000 and sailing_of(plan, "Iron Heron").forgone == 6000
  expect owed(plan) == "Redrock 0.000, Spinifex 0.200, Mulga 0.200"
}

test "a ship whose loader is running, however slowly, still waits for its cargo" {
  var request = with_heron_at(alone("Iron Heron"), 172_000)
  ship(edit request, "Iron Heron").loading.tonnes_per_hour = 1
  expect entry_of(slots.plan(request), "Iron Heron").outcome is :waits_for_cargo(_)
}

test "a rate that's left out means that the loader has finished, so the ship sails light" {
  var request = alone("Pacific Tern")
  ship(edit request, "Pacific Tern").loading.tonnes = 170_000
  expect departures(slots.plan(request)) == ["Pacific Tern at 07:58 with 180000"]

  without_rate = json.encode(request).replace(`,"tonnes_per_hour":9000`, "")
  plan = slots.plan(json.decode_strict<Request>(without_rate))
  tern = sailing_of(plan, "Pacific Tern")
  expect departures(plan) == ["Pacific Tern at 07:13 with 170000"]
  expect (tern.forgone, tern.draft) == (10_000, 17.34)
  expect entry_of(plan, "Pacific Tern").full_windows.is_empty()
}

test "a full ship's time to leave counts from its report, so a late report can cost it the tide" {
  var request = alone("Iron Heron")
  ship(edit request, "Iron Heron").loading.time = on_the_day("07:55")
  plan = slots.plan(request)
  expect departures(plan) == ["Iron Heron at 08:55 with 178000"]
  expect entry_of(plan, "Iron Heron").full_windows
    == [Window { opens: on_the_day("08:55"), closes: on_the_day("08:55") }]

  ship(edit request, "Iron Heron").loading.time = on_the_day("07:56")
  late = entry_of(slots.plan(request), "Iron Heron")
  expect late.outcome == :too_deep
  expect late.full_windows.is_empty() and late.lightest_windows.is_empty()
}
