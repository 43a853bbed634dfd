// A small port for the tests, with numbers that are easy to work out by hand.
import ./channel { Channel, Reach }
import ./later_tides { LaterTide }
import ./plans { Plan }
import ./requests { Weights }
import ./ship { Loading, Ship, Step }
import ./tide { Reading, Tide }
import ./units { Depth, Level, Minute, Time, Tonnes }
import ./windows { Conditions }

pub fn reading(minute: Minute, height: Level) -> Reading {
  Reading { time: Time { minute }, height }
}

// Has a reading every 20 minutes from minute 0 to `last`.
pub fn sampled_tide(last: Int, centimetres_at: fn(Int) -> Int) -> Tide {
  List.filled_by(last / 20 + 1, at => reading(at * 20, Level.units(centimetres_at(at * 20))))
}

// Rises a centimetre a minute to 3 m at minute 300, and falls as fast.
pub fn one_tide() -> Tide { sampled_tide(700, minute => 300 - (minute - 300).abs()) }

// Rises and falls a centimetre a minute, with peaks of 2 m at minutes 200 and 400.
pub fn double_peak() -> Tide {
  sampled_tide(700, minute => 200 - min((minute - 200).abs(), (minute - 400).abs()))
}

// With `one_tide`, the deepest draft is 15 m plus a centimetre a minute until minute 270, and then
// falls a centimetre a minute.
pub fn one_reach() -> Channel {
  Channel {
    reaches: [Reach { name: "cut", depth: 16.00, minutes: 60 }],
    clearance: 1.00,
    gap_minutes: 30,
  }
}

// A full ship that may leave 10,000 t behind by its contract, though that ore is aboard already.
pub fn loaded_ship(name: Str, exporter: Str, full_draft: Depth) -> Ship {
  Ship {
    name,
    exporter,
    full_cargo: 100_000,
    minimum_cargo: 90_000,
    full_draft,
    tonnes_per_cm: 100,
    loading: Loading { tonnes: 100_000, time: Time { minute: 0 } },
    minutes_to_leave: 0,
  }
}

// The same ship with `tonnes` aboard at minute 0, and 100 t more each minute.
pub fn loading_ship(name: Str, exporter: Str, full_draft: Depth, tonnes: Tonnes) -> Ship {
  loading = Loading { tonnes, time: Time { minute: 0 }, tonnes_per_hour: 6000 }
  Ship { ..loaded_ship(name, exporter, full_draft), loading }
}

pub fn with_step(take vessel: Ship, step: Step) -> Ship {
  vessel.loading.step = step
  vessel
}

pub fn open_from(opens: Minute, closes: Minute) -> Conditions {
  Conditions {
    opens: Time { minute: opens },
    closes: Time { minute: closes },
    channel: one_reach(),
    tide: one_tide(),
  }
}

// The same tide, `number` times 745 minutes later, and lower by `drop` centimetres.
pub fn later_tide(conditions: Conditions, number: Int, drop: Int) -> LaterTide {
  delay = number * 745
  LaterTide {
    opens: conditions.opens.with_minute(conditions.opens.minute + delay),
    closes: conditions.closes.with_minute(conditions.closes.minute + delay),
    tide: conditions.tide.map(each => Reading {
      time: each.time.with_minute(each.time.minute + delay),
      height: Level.units(each.height.units - drop),
    }),
  }
}

// One later tide for each drop, in centimetres.
pub fn lower_by(conditions: Conditions, drops: [Int]) -> List<LaterTide> {
  List.filled_by(drops.size, at => later_tide(conditions, at + 1, drops[at]))
}

pub const usual_weights = Weights { waiting: 3000, blocked_berth: 2000, priority: 4000 }

// What each exporter is owed after the plan, as in "x 0.000, y 0.400".
pub fn owed(plan: Plan) -> Text {
  plan.exporters.map(exporter => "{exporter.name} {exporter.owed}").join(", ")
}
