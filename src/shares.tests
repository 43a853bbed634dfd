fn holding(shares: [Share]) -> List<Exporter> { shares.map(share => Exporter { name: "", share }) }

fn dues(shares: [Share], ready: [Size], departures: Size) -> Text {
  "{divide(holding(shares), ready, departures)}"
}

fn owed_after(exporters: [Exporter], ready: [Size], sailed: [Size]) -> Text {
  "{settle(exporters, ready, sailed).map(exporter => exporter.owed)}"
}

test "departures are divided in proportion to the shares" {
  expect dues([50, 30, 20], [9, 9, 9], 4) == "[2.000, 1.200, 0.800]"
  expect dues([1, 1, 1], [9, 9, 9], 2) == "[0.666, 0.666, 0.666]"
}

test "what an exporter has no ship for goes to the others" {
  expect dues([30, 50, 20], [9, 1, 9], 4) == "[1.800, 1.000, 1.200]"
  expect dues([30, 50, 20], [2, 0, 9], 5) == "[2.000, 0.000, 3.000]"
}

test "an exporter with no share is due nothing" {
  expect dues([0, 10], [3, 1], 2) == "[0.000, 1.000]"
  expect dues([0, 0], [3, 1], 2) == "[0.000, 0.000]"
}

test "an exporter that's passed over earns what it fell short of its share" {
  expect owed_after(holding([75, 25]), [1, 1], [1, 0]) == "[0.000, 0.250]"
}

test "berthing more ships earns no more priority" {
  expect owed_after(holding([75, 25]), [1, 9], [1, 0]) == "[0.000, 0.250]"
}

test "an exporter with no ship ready earns nothing, and keeps what it was owed" {
  exporters = [Exporter { name: "", share: 90, owed: 0.4 }, Exporter { name: "", share: 10 }]
  expect owed_after(exporters, [0, 3], [0, 2]) == "[0.400, 0.000]"
}

test "priority is spent by departures beyond the share" {
  exporters = [Exporter { name: "", share: 25, owed: 0.9 }, Exporter { name: "", share: 75 }]
  expect owed_after(exporters, [1, 1], [1, 0]) == "[0.150, 0.750]"
}

test "a tide on which every ready ship sails changes nothing" (fleets: List<(Exporter, u8)>) {
  holders = fleets.filter(fleet => fleet.0.share > 0)
  exporters = holders.map(fleet => fleet.0)
  ships = holders.map(fleet => Size(fleet.1))
  expect settle(exporters, ships, ships) == exporters
}

test "a debt beyond its range is refused" {
  exporters = [Exporter { name: "a", share: 1, owed: 1_000_000 }, Exporter { name: "b", share: 1 }]
  expect settle(exporters, [1, 1], [0, 1]) fails TooMuchOwed { exporter: "a" }
}
