import time
import ./example { entry_of, exporter }
import ./samples { loaded_ship, loading_ship, open_from, owed, reading, usual_weights }
import ./units
import ./channel
import ./later_tides
import ./slots/report

// With the sample port, a full ship of this draft can leave from minute 260 to 280, which has room
// for only one.
const deep: units.Depth = 17.60

fn request_for(take ships: List<Ship>) -> Request {
  Request {
    conditions: open_from(0, 600),
    weights: usual_weights,
    exporters: [Exporter { name: "x", share: 60 }, Exporter { name: "y", share: 40 }],
    ships,
  }
}

// Each sailing's ship, minute and cargo forgone, in the request's order.
fn departures(request: Request) -> List<(Text, Int, Int)> {
  plan(request).ships.filter_map(entry => {
    :sails(sailing) = entry.outcome else return none
    (entry.name, Int(sailing.departs.minute), Int(sailing.forgone))
  })
}

test "a port with no ships has an empty plan" {
  request = request_for([])
  expect plan(request) == Plan {
    sailing_order: [],
    cargo_forgone: 0,
    is_best: true,
    ships: [],
    exporters: request.exporters,
  }
}

test "the deepest ship gets the top of the tide" {
  request = request_for([loaded_ship("a", "x", 17.30), loaded_ship("b", "y", 17.70)])
  expect departures(request) == [("a", 230, 0), ("b", 270, 0)]
}

test "the larger share wins the only departure, and the other is owed" {
  proposal = plan(request_for([loaded_ship("b", "y", deep), loaded_ship("a", "x", deep)]))
  expect proposal.sailing_order == ["a"] and owed(proposal) == "x 0.000, y 0.400"
  expect entry_of(proposal, "b").outcome is :passed_over(_)
}

test "priority that's owed outweighs a larger share" {
  var request = request_for([loaded_ship("a", "x", deep), loaded_ship("b", "y", deep)])
  exporter(edit request, "y").owed = 0.4
  proposal = plan(request)
  expect proposal.sailing_order == ["b"] and owed(proposal) == "x 0.600, y 0.000"
}

test "a blocked berth outweighs a larger share" {
  blocking = Ship { ..loaded_ship("b", "y", deep), ships_waiting: 1 }
  expect plan(request_for([loaded_ship("a", "x", deep), blocking])).sailing_order == ["b"]
}

test "a ship is lightened by just enough to make room for another" {
  request = request_for([loading_ship("a", "x", deep, 80_000), loaded_ship("b", "y", deep)])
  expect departures(request) == [("a", 250, 1000), ("b", 280, 0)]
  expect plan(request).cargo_forgone == 1000
}

test "no ship is lightened below its minimum to make room" {
  tight = Ship { ..loading_ship("a", "x", deep, 80_000), minimum_cargo: 99_001 }
  expect departures(request_for([tight, loaded_ship("b", "y", deep)])) == [("a", 260, 0)]
}

test "no amount of priority sends a ship out lighter than waiting is worth" {
  var request = request_for([loading_ship("a", "x", 18.01, 80_000)])
  exporter(edit request, "x").owed = 1000
  expect plan(request).sailing_order.is_empty()
}

test "a ship that isn't ready earns no priority" {
  unready = each(
    loaded_ship("b", "y", 17.71),
    loading_ship("b", "y", 16.00, 0),
    loading_ship("b", "y", 18.01, 80_000),
  )

  expect owed(plan(request_for([loaded_ship("a", "x", deep), unready]))) == "x 0.000, y 0.000"
}

test "a limit on departures holds though the channel has room" {
  request = request_for([loaded_ship("a", "x", 15.00), loaded_ship("b", "y", 15.00)])
  limit = each(0..4)
  expect plan(Request { ..request, max_departures: limit }).sailing_order.size == min(limit, 2)
}

test "a search that's cut short still sends a ship for which the channel is free" {
  late = Ship { ..loading_ship("late", "x", 16.00, 68_000), ships_waiting: 3 }
  request = request_for([late, loaded_ship("early", "y", 17.70)])
  expect plan(request, effort: 1).sailing_order == ["early", "late"]
}

test "over many crowded tides, departures follow the shares and not the number of ships" {
  var request = request_for([loaded_ship("x", "x", 17.50), loaded_ship("x again", "x", 17.50)])
  for number in 0..4 { request.ships.push(loaded_ship("y {number}", "y", 17.50)) }

  var sailed = 0, sailed_for_x = 0
  for _ in 0..50 {
    proposal = plan(request)
    sailed += proposal.sailing_order.size
    sailed_for_x += proposal.sailing_order.count(name => name.starts_with("x"))
    request.exporters = proposal.exporters
  }

  expect sailed == 100 and sailed_for_x == 60
}

test "numbers from the ends of their ranges are planned without a panic" (
  ships: List<Ship>,
  weights: requests.Weights,
  exporters: (Exporter, Exporter),
  heights: (units.Level, units.Level),
  depth: units.Level,
  clearance: units.Depth,
  gap_minutes: units.PositiveMinutes,
  offset: time.Offset,
  later_heights: List<units.Level>,
) {
  var request = Request { ..request_for([]), weights }
  request.exporters = [Exporter { ..exporters.0, name: "0" }, Exporter { ..exporters.1, name: "1" }]
  for at, vessel in ships.first_items(5) {
    request.ships.push(Ship { ..vessel, name: "{at}", exporter: "{at % 2}" })
  }

  reaches: channel.Reaches = [channel.Reach { name: "", depth, minutes: 9 }]
  request.conditions = windows.Conditions {
    opens: units.Time { minute: 0, offset },
    closes: units.Time { minute: 60 },
    channel: channel.Channel { reaches, clearance, gap_minutes },
    tide: [reading(-1_000_000_000, heights.0)]
      + [0, 30, 60].map(minute => reading(minute, heights.1))
      + [69, 4_000_000_000].map(minute => reading(minute, heights.0)),
  }

  // The later tides are as far off as the clock allows, which is the longest that a ship can load.
  for at, height in later_heights.first_items(later_tides.most_tides) {
    opens = units.Time { minute: 4_222_840_000 + at * 100 }
    tide = [0, 10].map(after => reading(opens.minute + after, height))
    request.later_tides.push(later_tides.LaterTide { opens, closes: opens, tide })
  }

  proposal = plan(request) catch shares.TooMuchOwed(_) { return }
  expect report.text(proposal, request.conditions.opens).starts_with("Departures")
}
