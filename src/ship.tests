import ./samples { loaded_ship, loading_ship, with_step }

test "a lighter ship rises by whole centimetres only" {
  ship = loaded_ship("a", "x", 17.00)
  expect [100_000, 99_901, 99_900, 90_000].map(cargo => ship.draft_with(cargo).units)
    == [1700, 1700, 1699, 1600]
}

test "a ship carries what has been loaded, once that's its minimum" {
  ship = Ship { ..loading_ship("a", "x", 17.00, 80_000), minutes_to_leave: 45 }
  expect ship.most_cargo(144, 2000) is none
  expect ship.most_cargo(145, 2000) == 90_000
  expect ship.most_cargo(200, 2000) == 95_500
  expect ship.most_cargo(999, 2000) == 100_000
}

test "a ship is lightened to fit the water, but not below its minimum" {
  ship = loading_ship("a", "x", 17.00, 80_000)
  expect ship.most_cargo(999, 1699) == 99_900
  expect ship.most_cargo(999, 1600) == 90_000
  expect ship.most_cargo(999, 1599) is none
}

test "ore that's aboard isn't taken off" {
  ship = loading_ship("a", "x", 17.00, 95_000)
  expect ship.most_cargo(999, 1650) == 95_000
  expect ship.most_cargo(999, 1649) is none
}

test "a full ship still needs its time to leave" {
  ship = Ship { ..loaded_ship("a", "x", 17.00), minutes_to_leave: 45 }
  expect ship.most_cargo(44, 2000) is none
  expect ship.most_cargo(45, 2000) == 100_000
}

test "a ship whose loader has stopped short of the minimum never sails" {
  loading = Loading { tonnes: 89_999, time: Time { minute: 0 } }
  expect Ship { ..loaded_ship("a", "x", 17.00), loading }.most_cargo(1_000_000, 2000) is none
}

test "a short cargo is rounded down to a multiple of the step, counted from an empty ship" {
  ship = with_step(loading_ship("a", "x", 17.00, 80_250), 1000)
  expect [94_999, 95_000, 95_250, 99_999].map(most => Int(ship.round_down(most)))
    == [94_000, 95_000, 95_000, 99_000]
}

test "a full cargo is never rounded" {
  ship = with_step(loading_ship("a", "x", 17.00, 80_000), 7000)
  expect ship.round_down(100_000) == 100_000
  expect ship.round_down(99_999) == 98_000
}

test "rounding stops at the contract minimum, and at what's aboard" {
  expect with_step(loading_ship("a", "x", 17.00, 80_000), 7000).round_down(90_999) == 90_000
  expect with_step(loading_ship("a", "x", 17.00, 95_250), 1000).round_down(95_999) == 95_250
}
