import ./samples { one_reach, one_tide }

test "the rising tide limits a ship as it enters, and the falling tide as it leaves" {
  expect [0, 100, 270, 271, 400].map(minute => one_reach().deepest_draft(one_tide(), minute))
    == [1500, 1600, 1770, 1769, 1640]
}

test "a shoal counts at the time that the ship is over it" {
  deep = Reach { name: "deep", depth: 30.00, minutes: 100 }
  shoal = Reach { name: "shoal", depth: 16.00, minutes: 10 }
  expect Channel { ..one_reach(), reaches: [shoal, deep] }.deepest_draft(one_tide(), 0) == 1500
  expect Channel { ..one_reach(), reaches: [deep, shoal] }.deepest_draft(one_tide(), 0) == 1600
  expect Channel { ..one_reach(), reaches: [deep, shoal] }.deepest_draft(one_tide(), 300) == 1690
}

test "a bar that dries has room for no ship" {
  bar = Reach { name: "bar", depth: -0.50, minutes: 10 }
  expect Channel { ..one_reach(), reaches: [bar] }.deepest_draft(one_tide(), 0) == -150
}
