import ./samples { loaded_ship, lower_by, open_from, sampled_tide, usual_weights }

fn named(exporters: [Str], ships: [(Str, Str)]) -> Request {
  Request {
    conditions: open_from(0, 600),
    weights: usual_weights,
    exporters: exporters.map(name => Exporter { name, share: 1 }),
    ships: ships.map(((name, exporter)) => loaded_ship(name, exporter, 17.00)),
  }
}

test "names have to be distinct, and exporters known" {
  named(["x", "y"], [("a", "x"), ("b", "x")]).check_names()
  expect named(["x", "x"], []).check_names() fails :repeated_exporter("x")
  expect named(["x"], [("a", "x"), ("a", "x")]).check_names() fails :repeated_ship("a")
  expect named(["x"], [("a", "y")]).check_names() fails :unknown_exporter("a", "y")
}

// Reads a request whose channel opens as 1970 begins, and closes at this time.
fn closing_at(closes: Str) -> Request {
  var request = named([], [])
  request.conditions.tide = sampled_tide(2000, _ => 100)
  text = json.encode(request).replace(`"closes":"1970-01-01T10:00Z`, `"closes":"` + closes)
  json.decode_strict<Request>(text)
}

test "the channel may be open for one minute or for 25 hours, but no longer" {
  expect closing_at("1970-01-01T00:00Z").conditions.closes.minute == 0
  expect closing_at("1970-01-02T01:00Z").conditions.closes.minute == 25 * 60
  expect closing_at("1970-01-02T01:01Z") fails
}

// Each later tide is open for 600 minutes, and its readings go on for 100 more.
fn with_later_tides(count: Size) -> Request {
  request = named([], [])
  Request { ..request, later_tides: lower_by(request.conditions, List.filled(count, 0)) }
}

test "a later tide keeps each rule of this tide's conditions, and follows the one before it" {
  (at, fault) = (each(0..3), each(Fault.all))
  var request = with_later_tides(if fault is :too_many { 61 } else { 3 })
  edit later = request.later_tides[at]
  match fault {
    :backward => later.closes.minute = later.opens.minute - 1
    :too_long => later.closes.minute = later.opens.minute + 25 * 60 + 1
    :uncovered => if each(true, false) {
      later.opens.minute -= 1
    } else {
      later.closes.minute += 41
    }
    :too_sparse => later.tide[1].time.minute += 11
    :too_early => later = samples.later_tide(open_from(0, 600), at, 0)
    :too_many => {}
  }

  number = if fault is :too_many { 61 } else { at + 1 }
  expect request.later_conditions() fails :bad_later_tide(found, why)
    and (found, why) == (number, fault)
}

test "a later tide may go right up to each limit" {
  var request = with_later_tides(60)
  request.later_tides[0].closes = request.later_tides[0].opens
  request.later_tides[1].closes.minute += 40
  request.later_tides[2].tide[1].time.minute += 10
  request.later_tides[3].tide.push(samples.reading(1_000_000, 0.00))
  request.later_tides[59].tide = sampled_tide(50_000, _ => 100)
  request.later_tides[59].opens.minute = request.later_tides[58].closes.minute + 1
  request.later_tides[59].closes.minute = request.later_tides[59].opens.minute + 25 * 60
  expect request.later_conditions().size == 60
}
