import ./keeping
import ./samples { loaded_ship, loading_ship, open_from, usual_weights }

fn prospect(vessel: Ship) -> Prospect {
  request = Request {
    conditions: open_from(0, 400),
    weights: usual_weights,
    exporters: [],
    ships: [],
  }

  assess(request, DraftTable(request.conditions), vessel, keeping.assess(request, [], vessel).cost)
}

test "a ship is ready if it needn't leave more behind than waiting costs" {
  expect prospect(loading_ship("a", "x", 18.00, 80_000)) is :ready(Sailing { forgone: 3000, .. })
  expect prospect(loading_ship("a", "x", 18.01, 80_000))
    is :too_light(Sailing { forgone: 3100, .. })
}

test "a ship that blocks a berth will leave more behind" {
  vessel = Ship { ..loading_ship("a", "x", 18.20, 80_000), ships_waiting: 1 }
  expect prospect(vessel) is :ready(Sailing { forgone: 5000, .. })
}

test "a ship that's short of its minimum, or too deep, isn't ready" {
  expect prospect(loading_ship("a", "x", 16.00, 49_999)) == :not_loaded
  expect prospect(loaded_ship("a", "x", 17.71)) == :too_deep
}

test "a ship that reaches its minimum only after the water has gone is too deep" {
  expect prospect(loading_ship("a", "x", 18.00, 55_000)) == :too_deep
}
