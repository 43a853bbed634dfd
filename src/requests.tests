import ./samples { loaded_ship, open_from, sampled_tide, usual_weights }

fn named(exporters: [Str], ships: [(Str, Str)]) -> Request {
  Request {
    conditions: open_from(0, 600),
    weights: usual_weights,
    exporters: exporters.map(name => Exporter { name, share: 1 }),
    ships: ships.map(((name, exporter)) => loaded_ship(name, exporter, 17.00)),
  }
}

test "names have to be distinct, and exporters known" {
  named(["x", "y"], [("a", "x"), ("b", "x")]).check_names()
  expect named(["x", "x"], []).check_names() fails :repeated_exporter("x")
  expect named(["x"], [("a", "x"), ("a", "x")]).check_names() fails :repeated_ship("a")
  expect named(["x"], [("a", "y")]).check_names() fails :unknown_exporter("a", "y")
}

// Reads a request whose channel opens as 1970 begins, and closes at this time.
fn closing_at(closes: Str) -> Request {
  var request = named([], [])
  request.conditions.tide = sampled_tide(2000, _ => 100)
  text = json.encode(request).replace(`"closes":"1970-01-01T10:00Z`, `"closes":"` + closes)
  json.decode_strict<Request>(text)
}

test "the channel may be open for one minute or for 25 hours, but no longer" {
  expect closing_at("1970-01-01T00:00Z").conditions.closes.minute == 0
  expect closing_at("1970-01-02T01:00Z").conditions.closes.minute == 25 * 60
  expect closing_at("1970-01-02T01:01Z") fails
}
