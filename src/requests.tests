import ./samples { loaded_ship, open_from, usual_weights }

fn named(exporters: [Str], ships: [(Str, Str)]) -> Request {
  Request {
    conditions: open_from(0, 600),
    weights: usual_weights,
    exporters: exporters.map(name => Exporter { name, share: 1 }),
    ships: ships.map(((name, exporter)) => loaded_ship(name, exporter, 17.00)),
  }
}

test "names have to be distinct, and exporters known" {
  named(["x", "y"], [("a", "x"), ("b", "x")]).check_names()
  expect named(["x", "x"], []).check_names() fails :repeated_exporter("x")
  expect named(["x"], [("a", "x"), ("a", "x")]).check_names() fails :repeated_ship("a")
  expect named(["x"], [("a", "y")]).check_names() fails :unknown_exporter("a", "y")
}
