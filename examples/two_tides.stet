// Uses the library to plan two tides, each with room for one ship. The exporter that's passed over
// on the first tide is owed priority, and wins the second.
import slots {
  Channel, Conditions, Exporter, Level, Loading, Reach, Reading, Request, Ship, Time, Weights,
}

fn conditions_around(high_water: Time) -> Conditions {
  // The tide's height each half hour, from three hours before high water until three hours after.
  heights: List<Level> = [
    4.50, 4.80, 5.10, 5.40, 5.70, 6.00, 6.30, 6.00, 5.70, 5.40, 5.10, 4.80, 4.50,
  ]

  before = high_water.with_minute(high_water.minute - 180)
  Conditions {
    opens: before,
    closes: high_water,
    channel: Channel {
      reaches: [Reach { name: "Bar", depth: 13.40, minutes: 60 }],
      clearance: 1.20,
      gap_minutes: 30,
    },
    tide: List.filled_by(heights.size, at => {
      Reading { time: before.with_minute(before.minute + at * 30), height: heights[at] }
    }),
  }
}

fn loaded_ship(name: Str, exporter: Str, finished: Time) -> Ship {
  Ship {
    name,
    exporter,
    full_cargo: 178_000,
    minimum_cargo: 165_000,
    full_draft: 18.10,
    tonnes_per_cm: 121.5,
    loading: Loading { tonnes: 178_000, time: finished },
    minutes_to_leave: 60,
  }
}

fn main() {
  morning = Time.read("2027-01-09T09:30+08:00") else panic("that's a time")
  midnight = morning.with_minute(morning.minute - 570)
  var request = Request {
    conditions: conditions_around(morning),
    weights: Weights { waiting: 3000, blocked_berth: 2000, priority: 4000 },
    exporters: [Exporter { name: "Redrock", share: 60 }, Exporter { name: "Mulga", share: 40 }],
    ships: [
      loaded_ship("Iron Heron", "Redrock", midnight),
      loaded_ship("Ore Petrel", "Redrock", midnight),
      loaded_ship("Sea Curlew", "Mulga", midnight),
    ],
  }

  for number in 0..2 {
    request.conditions = conditions_around(morning.with_minute(morning.minute + number * 745))
    plan = slots.plan(request)
    owed = plan.exporters.map(exporter => "{exporter.name} is owed {exporter.owed}")
    Console.print("{plan.sailing_order.join(", ")} sails. {owed.join(", ")}.")

    request.exporters = plan.exporters
    request.ships.retain(vessel => not plan.sailing_order.has(vessel.name))
  }
}
