// Compares whole plans for small ports with a slow model, which tries every cargo at every minute.
// The model is written from the README's words, and calls none of the library's functions.
import random
import ./channel { Channel, Reach }
import ./plans { Plan }
import ./requests { Request, Weights }
import ./samples { reading }
import ./shares { Exporter, Owed, Share }
import ./ship { Immersion, Loading, Ship }
import ./units { Depth, Level, Time }
import ./windows { Conditions, Window }

const port_count = 3000
const last_minute = 8

// The numbers are close together, so that most ports have ships that compete.
fn small_port(seed: Int) -> Request {
  var rng = random.new(u64(seed))
  reaches = List.filled_by(1 + rng.below(2), _ => {
    Reach { name: "", depth: Level.units(100 + rng.below(3)), minutes: 1 + rng.below(2) }
  })

  Request {
    conditions: Conditions {
      opens: Time { minute: 0 },
      closes: Time { minute: last_minute },
      channel: Channel { reaches, clearance: 0.02, gap_minutes: 2 + rng.below(4) },
      tide: [-1, 3, 6, 9, 13].map(minute => reading(minute, Level.units(rng.below(9) - 1))),
    },
    max_departures: if rng.below(4) == 0 { rng.below(3) } else { none },
    weights: Weights {
      waiting: rng.below(7),
      blocked_berth: rng.below(4),
      priority: rng.below(12),
    },
    exporters: ["x", "y"].map(name => {
      Exporter { name, share: Share.units(rng.below(5)), owed: Owed.units(rng.below(4) * 400) }
    }),
    ships: List.filled_by(2 + rng.below(3), number => small_ship(edit rng, "{number}")),
  }
}

fn small_ship(edit rng: random.Rng, name: Str) -> Ship {
  Ship {
    name,
    exporter: if rng.below(2) == 0 { "x" } else { "y" },
    full_cargo: 100,
    minimum_cargo: 100 - rng.below(10),
    full_draft: Depth.units(98 + rng.below(7)),
    tonnes_per_cm: Immersion.units(150 + rng.below(100)),
    loading: Loading {
      tonnes: 100 - rng.below(10),
      time: Time { minute: rng.below(6) - 4 },
      tonnes_per_hour: rng.below(5) * 50,
    },
    minutes_to_leave: rng.below(3),
    ships_waiting: u16(rng.below(3)),
  }
}

// Whether the tide is at least `needed` centimetres high at this many quarter minutes.
fn has_tide(request: Request, quarter: Int, needed: Int) -> Bool {
  tide = request.conditions.tide
  for at in 1..tide.size {
    (from, to) = (tide[at - 1].time.minute * 4, tide[at].time.minute * 4)
    if from <= quarter <= to {
      height = tide[at - 1].height.units * (to - quarter) + tide[at].height.units * (quarter - from)
      return height >= needed * (to - from)
    }
  }

  panic("the readings cover every passage")
}

fn draft_of(vessel: Ship, cargo: Int) -> Int {
  var risen = 0
  while (risen + 1) * vessel.tonnes_per_cm.units <= (vessel.full_cargo - cargo) * 100 { risen += 1 }
  vessel.full_draft.units - risen
}

fn is_loaded(vessel: Ship, minute: Int, cargo: Int) -> Bool {
  loading_time = minute - vessel.minutes_to_leave - vessel.loading.time.minute
  still_to_load = cargo - vessel.loading.tonnes
  loading_time >= 0
    and still_to_load >= 0
    and cargo >= vessel.minimum_cargo
    and still_to_load * 60 <= loading_time * vessel.loading.tonnes_per_hour
}

fn can_sail(request: Request, vessel: Ship, minute: Int, cargo: Int) -> Bool {
  if not is_loaded(vessel, minute, cargo) { return false }
  needed = draft_of(vessel, cargo) + request.conditions.channel.clearance.units
  var quarter = minute * 4
  for reach in request.conditions.channel.reaches {
    for step in 0..=reach.minutes * 4 {
      if not has_tide(request, quarter + step, needed - reach.depth.units) { return false }
    }

    quarter += reach.minutes * 4
  }

  true
}

fn from_to(first: Int, last: Int) -> List<Int> {
  List.filled_by(last - first + 1, at => first + at)
}

fn gain(request: Request, vessel: Ship, cargo: Int) -> Int {
  request.weights.waiting
    + request.weights.blocked_berth * vessel.ships_waiting
    - (vessel.full_cargo - cargo)
}

// One way in which a ship would be willing to sail.
data Choice { ship: Int, minute: Int, gain: Int }

fn choices(request: Request) -> List<Choice> {
  var found = List<Choice>()
  for at, vessel in request.ships {
    for minute in 0..=last_minute {
      cargo =
        from_to(85, 100).filter(each => can_sail(request, vessel, minute, each)).max() else continue
      gained = gain(request, vessel, cargo)
      if gained >= 0 { found.push(Choice { ship: at, minute, gain: gained }) }
    }
  }

  found
}

// Every schedule that begins with `so_far`.
fn schedules(request: Request, all: [Choice], so_far: List<Choice>) -> List<List<Choice>> {
  var found: List<List<Choice>> = [so_far]
  if request.max_departures == so_far.size { return found }
  gap = request.conditions.channel.gap_minutes
  for next in all {
    if so_far.all(earlier => earlier.ship != next.ship and earlier.minute + gap <= next.minute) {
      found.append(schedules(request, all, so_far + [next]))
    }
  }

  found
}

// How many of this exporter's ships appear in the choices.
fn ships_among(request: Request, exporter: Int, some_choices: [Choice]) -> Int {
  from_to(0, request.ships.size - 1).count(at => {
    request.ships[at].exporter == request.exporters[exporter].name
      and some_choices.any(choice => choice.ship == at)
  })
}

// In thousandths. With two exporters, each is due its share or what the other can't use.
fn due(request: Request, all: [Choice], exporter: Int, departures: Int) -> Int {
  (own, other) =
    (request.exporters[exporter].share.units, request.exporters[1 - exporter].share.units)
  if own == 0 { return 0 }
  left_over = departures - ships_among(request, 1 - exporter, all)
  by_share = departures * 1000 * own / (own + other)
  min(ships_among(request, exporter, all) * 1000, max(by_share, left_over * 1000))
}

fn worth(request: Request, all: [Choice], room: Int, schedule: [Choice]) -> Int {
  var total = schedule.sum(choice => choice.gain)
  for at, exporter in request.exporters {
    short = exporter.owed.units + due(request, all, at, room)
    for earlier in 0..ships_among(request, at, schedule) {
      total += max(0, short - earlier * 1000) * request.weights.priority / 1000
    }
  }

  total
}

// Checks the figures of each sailing in the plan, and returns them in the plan's order.
fn planned(request: Request, plan: Plan) -> List<Choice> {
  expect plan.sailing_order.size == plan.ships.count(entry => entry.outcome is :sails(_))
  var forgone = 0, schedule = List<Choice>()
  for name in plan.sailing_order {
    at = request.ships.find_where(each => each.name == name) else panic("an unknown ship")
    :sails(sailing) = plan.ships[at].outcome else panic("a ship in the order doesn't sail")
    (vessel, minute) = (request.ships[at], Int(sailing.departs.minute))
    expect can_sail(request, vessel, minute, sailing.cargo)
    expect sailing.draft.units == draft_of(vessel, sailing.cargo)
    forgone += vessel.full_cargo - sailing.cargo
    schedule.push(Choice { ship: at, minute, gain: gain(request, vessel, sailing.cargo) })
  }

  expect plan.cargo_forgone == forgone
  schedule
}

test "the plan is the schedule that's worth most, and settles the priority" {
  for seed in 0..port_count {
    request = small_port(seed)
    (plan, all) = (plans.plan(request), choices(request))
    (schedule, possible) = (planned(request, plan), schedules(request, all, []))
    expect plan.is_best and possible.has(schedule)

    room = possible.map(each => each.size).max() else 0
    expect possible.map(each => (worth(request, all, room, each), each.size)).max()
      == (worth(request, all, room, schedule), schedule.size)

    for at, exporter in request.exporters {
      earned = due(request, all, at, schedule.size) - ships_among(request, at, schedule) * 1000
      expect plan.exporters[at].owed.units == max(0, exporter.owed.units + earned)
    }
  }
}

fn minutes_in(found: [Window]) -> List<Int> {
  found.flat_map(window => from_to(window.opens.minute, window.closes.minute))
}

test "each ship has the windows and the reason for staying that trying everything gives" {
  for seed in 0..port_count {
    request = small_port(seed)
    (plan, all) = (plans.plan(request), choices(request))
    for at, vessel in request.ships {
      entry = plan.ships[at]
      minutes = from_to(0, last_minute)
      with_any_cargo = minutes.filter(minute => {
        from_to(85, 100).any(cargo => can_sail(request, vessel, minute, cargo))
      })

      expect minutes_in(entry.lightest_windows) == with_any_cargo
      expect minutes_in(entry.full_windows)
        == minutes.filter(minute => can_sail(request, vessel, minute, 100))

      is_ready = all.any(choice => choice.ship == at)
      loads = from_to(85, 100).any(cargo => is_loaded(vessel, last_minute, cargo))
      expect match entry.outcome {
        :sails(_) | :passed_over(_) => is_ready
        :waits_for_cargo(_) => not is_ready and not with_any_cargo.is_empty()
        :too_deep => loads and with_any_cargo.is_empty()
        :not_loaded => not loads
      }
    }
  }
}

test "the small ports often have each thing that can happen" {
  var seen = Map<Text, Int>()
  for seed in 0..port_count {
    for entry in plans.plan(small_port(seed)).ships {
      seen.increment(match entry.outcome {
        :sails(sailing) => if sailing.forgone > 0 { "lightened" } else { "full" }
        :passed_over(_) => "passed over"
        :waits_for_cargo(_) => "waits"
        :too_deep => "too deep"
        :not_loaded => "not loaded"
      })
    }
  }

  expect seen.size == 6 and seen.all((_, count) => count >= 200)
}
