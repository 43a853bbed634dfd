import ./samples { reading }

test "the tide runs straight between readings, and is rounded down" {
  tide: Tide = [reading(0, -0.10), reading(3, 0.00), reading(63, 6.00), reading(66, 5.90)]
  expect [0, 1, 2, 3, 33, 63, 64, 66].map(minute => height_at(tide, minute))
    == [-10, -7, -4, 0, 300, 600, 596, 590]
}

test "nothing is known beyond the readings" {
  tide: Tide = [reading(10, 1.00), reading(20, 2.00)]
  expect covers(tide, 10, 20)
  expect not covers(tide, 9, 20) and not covers(tide, 10, 21)
}

test "readings that are too few, out of order or repeated aren't a tide" {
  expect Tide.of([reading(0, 1.00)]) is none
  expect Tide.of([reading(5, 1.00), reading(0, 2.00)]) is none
  expect Tide.of([reading(5, 1.00), reading(5, 2.00)]) is none
}

test "the lowest water may be between the ends" {
  tide: Tide = [reading(0, 3.00), reading(10, 1.00), reading(20, 4.00)]
  expect lowest(tide, 0, 5) == 200 and lowest(tide, 15, 20) == 250
  expect lowest(tide, 5, 15) == 100
}
