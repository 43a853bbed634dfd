import ./samples { loaded_ship, loading_ship, open_from }

test "a sailing on the falling tide stops loading early" {
  vessel = loading_ship("a", "x", 17.00, 80_000)
  expect at_minute(DraftTable(open_from(0, 600)), vessel, 390) == Sailing {
    departs: Time { minute: 390 },
    clears: Time { minute: 450 },
    loaded_by: Time { minute: 150 },
    cargo: 95_000,
    forgone: 5000,
    draft: 16.50,
    least_clearance: 1.00,
  }
}

test "a sailing with water to spare reports it" {
  sailing = at_minute(DraftTable(open_from(0, 600)), loaded_ship("a", "x", 17.00), 270)
  expect sailing?.least_clearance == 1.70
}

test "a ship that can't sail full is fullest at the top of the tide" {
  sailing = fullest(DraftTable(open_from(0, 600)), loading_ship("a", "x", 18.00, 80_000))
  expect sailing?.departs == Time { minute: 270 }
  expect sailing?.forgone == 3000
}

test "a ship that can sail full is fullest as its window opens" {
  sailing = fullest(DraftTable(open_from(0, 600)), loaded_ship("a", "x", 17.00))
  expect sailing?.departs == Time { minute: 200 }
}

test "a ship with no window has no sailing" {
  expect fullest(DraftTable(open_from(0, 600)), loaded_ship("a", "x", 18.00)) is none
}
