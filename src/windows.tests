import ./samples { double_peak, loaded_ship, loading_ship, open_from }

fn spans(conditions: Conditions, vessel: Ship, cargo: Tonnes) -> List<(Int, Int)> {
  DraftTable(conditions)
    .windows(vessel, cargo)
    .map(window => { (Int(window.opens.minute), Int(window.closes.minute)) })
}

test "a window lies around high water" {
  expect spans(open_from(0, 600), loaded_ship("a", "x", 17.00), 100_000) == [(200, 340)]
  expect spans(open_from(0, 600), loaded_ship("a", "x", 17.70), 100_000) == [(270, 270)]
  expect spans(open_from(0, 600), loaded_ship("a", "x", 17.71), 100_000).is_empty()
}

test "a window stays within the hours that the channel is open" {
  expect spans(open_from(250, 300), loaded_ship("a", "x", 17.00), 100_000) == [(250, 300)]
}

test "a lighter load widens the window at both ends" {
  vessel = loading_ship("a", "x", 17.00, 75_000)
  expect spans(open_from(0, 600), vessel, 100_000) == [(250, 340)]
  expect spans(open_from(0, 600), vessel, 95_000) == [(200, 390)]
  expect spans(open_from(0, 600), vessel, 90_000) == [(150, 440)]
  expect spans(open_from(0, 600), vessel, 89_999).is_empty()
}

test "a tide with a double peak gives two windows" {
  conditions = Conditions { ..open_from(0, 600), tide: double_peak() }
  expect spans(conditions, loaded_ship("a", "x", 16.50), 100_000) == [(150, 190), (350, 390)]
}
