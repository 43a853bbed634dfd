import ./requests { Weights }
import ./samples { loaded_ship, loading_ship, lower_by, open_from, usual_weights }

// The cost of keeping, and the later sailing's minute and cargo. At the top of the sample tide, at
// minute 270, the deepest draft is 17.70 m, and each centimetre less costs a ship 100 t.
fn kept(vessel: Ship, drops: [Int], weights: Weights = usual_weights) -> (Int, (Int, Int)?) {
  conditions = open_from(0, 600)
  later_tides = lower_by(conditions, drops)
  request = Request { conditions, weights, exporters: [], ships: [], later_tides }
  best = assess(request, request.later_conditions().map(each => DraftTable(each)), vessel)
  (best.cost, best.sailing.map(sailing => (Int(sailing.departs.minute), Int(sailing.cargo))))
}

fn deep_ship() -> Ship { loading_ship("a", "x", 17.70, 0) }

test "with no later tides, keeping a ship has its usual cost" {
  expect kept(Ship { ..deep_ship(), ships_waiting: 2 }, []) == (7000, none)
}

test "a ship with no more ore coming costs what it lacks too, and that's counted once" {
  var vessel = loaded_ship("a", "x", 17.00)
  vessel.loading.tonnes = 94_000
  expect kept(vessel, []) == (3000 + 6000, none)
  expect kept(vessel, [0]).0 == 3000 + 6000
}

test "a later sailing is the fullest, at the earliest minute that allows its cargo" {
  expect kept(loaded_ship("a", "x", 17.00), [0]) == (3000, (745 + 200, 100_000))
  expect kept(deep_ship(), [10]) == (4000, (745 + 270, 99_000))
}

test "a later sailing has only what can be loaded by then" {
  // It loads 20 t a minute, and the ebb costs 100 t a minute, so the two meet at minute 1050.
  var vessel = loading_ship("a", "x", 17.70, 75_500)
  vessel.loading.tonnes_per_hour = 1200
  expect kept(vessel, [0]) == (3000 + 3500, (1050, 96_500))
}

test "no later sailing is ruled out for how much it forgoes" {
  expect kept(deep_ship(), [100]) == (13_000, (745 + 270, 90_000))
}

test "a ship waits for a higher tide only if that gains more than the wait costs" {
  expect kept(deep_ship(), [30, 0]) == (6000, (745 + 270, 97_000))
  expect kept(deep_ship(), [31, 0]) == (6000, (2 * 745 + 270, 100_000))
}

test "a tide that can't take the ship still counts towards the wait" {
  expect kept(loaded_ship("a", "x", 17.70), [1, 1, 0]) == (9000, (3 * 745 + 270, 100_000))
}

test "a ship that no later tide can take is priced at its lightest on the tide after the last" {
  expect kept(deep_ship(), [101, 101]) == (3 * 3000 + 10_000, none)
  expect kept(loading_ship("a", "x", 17.70, 96_000), [41]) == (2 * 3000 + 4000, none)
}

test "a ship has its later sailing even if waiting costs nothing" {
  free = Weights { waiting: 0, blocked_berth: 0, priority: 0 }
  expect kept(deep_ship(), [100, 100], free) == (10_000, (745 + 270, 90_000))
}
