// Compares whole plans for small ports with a slow model, which tries every cargo at every minute.
// The model is written from the README's words, and calls none of the library's functions.
import random
import ./channel { Channel, Reach }
import ./exhaustive
import ./later_tides { LaterTide }
import ./plans { Plan }
import ./prospects { Warning }
import ./requests { Request, Weights }
import ./samples { reading }
import ./search
import ./shares { Exporter, Owed, Share }
import ./ship { Immersion, Loading, Ship }
import ./tide { Tide }
import ./units { Depth, Level, Time }
import ./windows { Conditions, Window }

const port_count = 3000
const last_minute = 8

// The numbers are close together, so that most ports have ships that compete.
fn small_port(seed: Int) -> Request {
  var rng = random.new(u64(seed))
  exporter_count = 2 + seed % 3
  reaches = List.filled_by(1 + rng.below(2), _ => {
    Reach { name: "", depth: Level.units(100 + rng.below(3)), minutes: 1 + rng.below(2) }
  })

  Request {
    conditions: Conditions {
      opens: Time { minute: 0 },
      closes: Time { minute: last_minute },
      channel: Channel { reaches, clearance: 0.02, gap_minutes: 2 + rng.below(4) },
      tide: [-1, 3, 6, 9, 13].map(minute => reading(minute, Level.units(rng.below(9) - 1))),
    },
    max_departures: if rng.below(4) == 0 { rng.below(3) } else { none },
    weights: Weights {
      waiting: rng.below(7),
      blocked_berth: rng.below(4),
      priority: rng.below(12),
    },
    exporters: List.filled_by(exporter_count, number => small_exporter(edit rng, number)),
    ships: List.filled_by(2 + rng.below(3), number => small_ship(edit rng, number, exporter_count)),
  }
}

// Has 9 to 13 ships, which is too many to try every schedule of, and 3 to 5 exporters.
fn crowded_port(seed: Int) -> Request {
  var rng = random.new(u64(seed)), request = small_port(seed)
  exporter_count = 3 + seed % 3
  request.conditions.tide = List.filled_by(11, at => reading(at * 3, Level.units(rng.below(9))))
  request.conditions.closes.minute = 24
  request.max_departures = if rng.below(4) == 0 { 4 + rng.below(4) } else { none }
  request.exporters = List.filled_by(exporter_count, number => small_exporter(edit rng, number))
  request.ships =
    List.filled_by(9 + seed % 5, number => small_ship(edit rng, number, exporter_count))
  request
}

// The same port with 1 to 3 later tides, which mostly fall. Its loaders are slowed, so that some
// ships are still loading by then.
fn looking_ahead(take request: Request, seed: Int) -> Request {
  var rng = random.new(u64(seed) + 1_000_000), closes = Int(request.conditions.closes.minute)
  for number in 1..=1 + rng.below(3) {
    opens = closes + 1 + rng.below(3)
    closes = opens + rng.below(6)
    request.later_tides.push(LaterTide {
      opens: Time { minute: opens, offset: 60 },
      closes: Time { minute: closes },
      tide: [0, 3, 6, 9].map(
        after => reading(opens + after, Level.units(rng.below(9) - 1 - number))
      ),
    })
  }

  for edit vessel in request.ships {
    if rng.below(3) == 0 { vessel.loading.tonnes_per_hour /= 10 }
  }

  request
}

// The same port with steps of 1 to 7 t, some of which don't divide a full cargo.
fn with_steps(take request: Request, seed: Int) -> Request {
  var rng = random.new(u64(seed) + 2_000_000)
  for edit vessel in request.ships { vessel.loading.step = 1 + rng.below(7) }
  request
}

// Each port as it is, then each with later tides, and then all of those with steps.
fn every_way(seeds: [Int], port: fn(Int) -> Request) -> List<Request> {
  plain = seeds.map(seed => port(seed)) + seeds.map(seed => looking_ahead(port(seed), seed))
  plain + List.filled_by(plain.size, at => with_steps(plain[at], at))
}

fn small_ports() -> List<Request> { every_way(from_to(0, port_count - 1), small_port) }

fn small_exporter(edit rng: random.Rng, number: Int) -> Exporter {
  Exporter {
    name: "exporter {number}",
    share: Share.units(rng.below(5)),
    owed: Owed.units(rng.below(4) * 400),
  }
}

fn small_ship(edit rng: random.Rng, number: Int, exporter_count: Int) -> Ship {
  Ship {
    name: "ship {number}",
    exporter: "exporter {rng.below(exporter_count)}",
    full_cargo: 100,
    minimum_cargo: 100 - rng.below(10),
    full_draft: Depth.units(98 + rng.below(7)),
    tonnes_per_cm: Immersion.units(150 + rng.below(100)),
    loading: Loading {
      tonnes: 100 - rng.below(10),
      time: Time { minute: rng.below(6) - 4 },
      tonnes_per_hour: rng.below(5) * 50,
    },
    minutes_to_leave: rng.below(3),
    ships_waiting: u16(rng.below(3)),
  }
}

// Whether the tide is at least `needed` centimetres high at this many quarter minutes.
fn has_tide(tide: Tide, quarter: Int, needed: Int) -> Bool {
  for at in 1..tide.size {
    (from, to) = (tide[at - 1].time.minute * 4, tide[at].time.minute * 4)
    if from <= quarter <= to {
      height = tide[at - 1].height.units * (to - quarter) + tide[at].height.units * (quarter - from)
      return height >= needed * (to - from)
    }
  }

  panic("the readings cover every passage")
}

fn draft_of(vessel: Ship, cargo: Int) -> Int {
  var risen = 0
  while (risen + 1) * vessel.tonnes_per_cm.units <= (vessel.full_cargo - cargo) * 100 { risen += 1 }
  vessel.full_draft.units - risen
}

fn is_loaded(vessel: Ship, minute: Int, cargo: Int) -> Bool {
  loading_time = minute - vessel.minutes_to_leave - vessel.loading.time.minute
  still_to_load = cargo - vessel.loading.tonnes
  loading_time >= 0
    and still_to_load >= 0
    and cargo >= vessel.minimum_cargo
    and still_to_load * 60 <= loading_time * vessel.loading.tonnes_per_hour
}

fn can_sail(request: Request, vessel: Ship, minute: Int, cargo: Int) -> Bool {
  can_sail_on(request.conditions.tide, request, vessel, minute, cargo)
}

fn can_sail_on(tide: Tide, request: Request, vessel: Ship, minute: Int, cargo: Int) -> Bool {
  if not is_loaded(vessel, minute, cargo) { return false }
  needed = draft_of(vessel, cargo) + request.conditions.channel.clearance.units
  var quarter = minute * 4
  for reach in request.conditions.channel.reaches {
    for step in 0..=reach.minutes * 4 {
      if not has_tide(tide, quarter + step, needed - reach.depth.units) { return false }
    }

    quarter += reach.minutes * 4
  }

  true
}

fn from_to(first: Int, last: Int) -> List<Int> {
  List.filled_by(last - first + 1, at => first + at)
}

fn usual_cost(request: Request, vessel: Ship) -> Int {
  request.weights.waiting + request.weights.blocked_berth * vessel.ships_waiting
}

fn lightest(vessel: Ship) -> Int { max(vessel.minimum_cargo, vessel.loading.tonnes) }

// What the ship carries if it leaves at this minute: the most that it could, less a tonne at a time
// until it's at a multiple of its step or can be no lighter. A full cargo is left as it is.
fn carried(tide: Tide, request: Request, vessel: Ship, minute: Int) -> Int? {
  var cargo =
    try from_to(85, 100).last_where(each => can_sail_on(tide, request, vessel, minute, each))
  if cargo == vessel.full_cargo { return cargo }
  while cargo % vessel.loading.step != 0 and cargo > lightest(vessel) { cargo -= 1 }
  cargo
}

data LaterSailing { price: Int, number: Int, minute: Int, cargo: Int }

// The fullest and then earliest sailing on each later tide that can take the ship.
fn later_sailings(request: Request, vessel: Ship) -> List<LaterSailing> {
  from_to(1, request.later_tides.size).filter_map(number => {
    later = request.later_tides[number - 1]
    from_to(later.opens.minute, later.closes.minute)
      .filter_map(minute => {
        cargo = try carried(later.tide, request, vessel, minute)
        price = usual_cost(request, vessel) * number + vessel.full_cargo - cargo
        LaterSailing { price, number, minute, cargo }
      })
      .sorted_by(each => (-each.cargo, each.minute))
      .first()
  })
}

fn later_sailing(request: Request, vessel: Ship) -> LaterSailing? {
  later_sailings(request, vessel).sorted_by(each => (each.price, each.number)).first()
}

fn cost_of_keeping(request: Request, vessel: Ship) -> Int {
  if request.later_tides.is_empty() {
    if vessel.loading.tonnes_per_hour != 0 { return usual_cost(request, vessel) }
    return usual_cost(request, vessel) + vessel.full_cargo - vessel.loading.tonnes
  }

  if later_sailing(request, vessel) is some(later) { return later.price }
  usual_cost(request, vessel) * (request.later_tides.size + 1)
    + vessel.full_cargo
    - lightest(vessel)
}

fn gain(request: Request, vessel: Ship, cargo: Int) -> Int {
  cost_of_keeping(request, vessel) - (vessel.full_cargo - cargo)
}

// One way in which a ship would be willing to sail.
data Choice { ship: Int, minute: Int, gain: Int }

fn choices(request: Request) -> List<Choice> {
  var found = List<Choice>()
  for at, vessel in request.ships {
    for minute in 0..=request.conditions.closes.minute {
      cargo = carried(request.conditions.tide, request, vessel, minute) else continue
      gained = gain(request, vessel, cargo)
      if gained >= 0 { found.push(Choice { ship: at, minute, gain: gained }) }
    }
  }

  found
}

// Every schedule that begins with `so_far`.
fn schedules(request: Request, all: [Choice], so_far: List<Choice>) -> List<List<Choice>> {
  var found: List<List<Choice>> = [so_far]
  if request.max_departures == so_far.size { return found }
  gap = request.conditions.channel.gap_minutes
  for next in all {
    if so_far.all(earlier => earlier.ship != next.ship and earlier.minute + gap <= next.minute) {
      found.append(schedules(request, all, so_far + [next]))
    }
  }

  found
}

// How many of this exporter's ships appear in the choices.
fn ships_among(request: Request, exporter: Int, some_choices: [Choice]) -> Int {
  from_to(0, request.ships.size - 1).count(at => {
    request.ships[at].exporter == request.exporters[exporter].name
      and some_choices.any(choice => choice.ship == at)
  })
}

// In thousandths. An exporter is due its share of what's left once any set of the others has had a
// departure for each ready ship, whichever set leaves it most.
fn due(request: Request, all: [Choice], exporter: Int, departures: Int) -> Int {
  own = request.exporters[exporter].share.units
  if own == 0 { return 0 }
  var most = 0
  for served in 0..(1 << request.exporters.size) {
    var left = departures, shares = 0
    for at, other in request.exporters {
      if at != exporter and (served >> at) & 1 == 1 {
        left -= ships_among(request, at, all)
      } else {
        shares += other.share.units
      }
    }

    most = max(most, left * 1000 * own / shares)
  }

  min(ships_among(request, exporter, all) * 1000, most)
}

// For each exporter, the tonnes that priority adds if it gets no departures, then one, and so on.
fn priority_worths(request: Request, all: [Choice], room: Int) -> List<List<Int>> {
  List.filled_by(request.exporters.size, at => {
    short = request.exporters[at].owed.units + due(request, all, at, room)
    var totals: List<Int> = [0]
    for earlier in 0..request.ships.size {
      added = max(0, short - earlier * 1000) * request.weights.priority / 1000
      totals.push(totals[earlier] + added)
    }

    totals
  })
}

// What these ships' departures are worth for their exporters' priority.
fn priority_worth(request: Request, worths: [List<Int>], ships: [Int]) -> Int {
  var total = 0
  for at, exporter in request.exporters {
    total += worths[at][ships.count(ship => request.ships[ship].exporter == exporter.name)]
  }

  total
}

// The schedule's whole worth, and then its number of ships, which breaks a tie.
fn score(request: Request, worths: [List<Int>], schedule: [Choice]) -> (Int, Int) {
  (
    schedule.sum(choice => choice.gain) + priority_worth(request, worths, order(schedule)),
    schedule.size,
  )
}

fn order(schedule: [Choice]) -> List<Int> { schedule.map(choice => choice.ship) }

fn check_priority(request: Request, all: [Choice], schedule: [Choice], plan: Plan) {
  for at, exporter in request.exporters {
    earned = due(request, all, at, schedule.size) - ships_among(request, at, schedule) * 1000
    expect plan.exporters[at].owed.units == max(0, exporter.owed.units + earned)
  }
}

// Checks the figures of each sailing in the plan, and returns them in the plan's order.
fn planned(request: Request, plan: Plan) -> List<Choice> {
  expect plan.sailing_order.size == plan.ships.count(entry => entry.outcome is :sails(_))
  var forgone = 0, schedule = List<Choice>()
  for name in plan.sailing_order {
    at = request.ships.find_where(each => each.name == name) else panic("an unknown ship")
    :sails(sailing) = plan.ships[at].outcome else panic("a ship in the order doesn't sail")
    (vessel, minute) = (request.ships[at], Int(sailing.departs.minute))
    expect can_sail(request, vessel, minute, sailing.cargo)
    expect carried(request.conditions.tide, request, vessel, minute) == sailing.cargo
    expect sailing.draft.units == draft_of(vessel, sailing.cargo)
    forgone += vessel.full_cargo - sailing.cargo
    schedule.push(Choice { ship: at, minute, gain: gain(request, vessel, sailing.cargo) })
  }

  expect plan.cargo_forgone == forgone
  schedule
}

test "the plan is the schedule that's worth most, and settles the priority" {
  for request in small_ports() {
    (plan, all) = (plans.plan(request), choices(request))
    (schedule, possible) = (planned(request, plan), schedules(request, all, []))
    expect plan.is_best and possible.has(schedule)

    worths = priority_worths(request, all, possible.map(each => each.size).max() else 0)
    best = score(request, worths, schedule)
    expect possible.map(each => score(request, worths, each)).max() == best
    check_priority(request, all, schedule, plan)

    // No ship could leave sooner in the same order at the same worth.
    for other in possible {
      if order(other) == order(schedule) and score(request, worths, other) == best {
        for at, choice in schedule { expect choice.minute <= other[at].minute }
      }
    }
  }
}

// Every set of ships that can all sail, with the most that they gain.
fn possible_sets(request: Request, all: [Choice]) -> List<(List<Int>, Int)> {
  (count, minutes) = (request.ships.size, request.conditions.closes.minute + 1)
  var gains = List.filled(count, List<search.Worth?>.filled(minutes, none))
  for choice in all { gains[choice.ship][choice.minute] = choice.gain }

  var found = List<(List<Int>, Int)>()
  gap = request.conditions.channel.gap_minutes
  for set, most in exhaustive.worth_of_each_set(gains, minutes, gap) {
    gained = most else continue
    ships = from_to(0, count - 1).filter(ship => exhaustive.has_ship(set, ship))
    if ships.size <= (request.max_departures else count) { found.push((ships, gained)) }
  }

  found
}

test "a crowded port's plan is the best unless it says otherwise, and settles the priority" {
  // At an effort of 500, this port's order is searched in full, but its room is counted too low.
  miscounted = 3865
  for request in every_way(from_to(0, 199) + [miscounted], crowded_port) {
    all = choices(request)
    possible = possible_sets(request, all)
    worths = priority_worths(request, all, possible.map(set => set.0.size).max() else 0)
    best = possible
      .map(((ships, gained)) => (gained + priority_worth(request, worths, ships), ships.size))
      .max()

    for effort in [1, 500, search.default_effort] {
      plan = plans.plan(request, effort)
      schedule = planned(request, plan)
      expect plan.is_best or effort < search.default_effort
      if plan.is_best { expect score(request, worths, schedule) == best }
      check_priority(request, all, schedule, plan)
    }
  }
}

test "with any effort, no ship stays if the channel is free when it's willing to go" {
  for request in small_ports() + every_way(from_to(0, 299), crowded_port) {
    (all, gap) = (choices(request), request.conditions.channel.gap_minutes)
    for effort in [1, 500] {
      schedule = planned(request, plans.plan(request, effort))
      if request.max_departures == schedule.size { continue }
      for choice in all.filter(each => not order(schedule).has(each.ship)) {
        expect schedule.any(other => (other.minute - choice.minute).abs() < gap)
      }
    }
  }
}

test "with any effort, no ship could leave sooner with as much cargo and no other ship moved" {
  for request in small_ports() + every_way(from_to(0, 299), crowded_port) {
    (all, gap) = (choices(request), request.conditions.channel.gap_minutes)
    for effort in [1, 500, search.default_effort] {
      schedule = planned(request, plans.plan(request, effort))
      for given in schedule {
        others = schedule.filter(other => other.ship != given.ship)
        for sooner in all.filter(each => each.ship == given.ship and each.minute < given.minute) {
          expect sooner.gain < given.gain
            or others.any(other => (other.minute - sooner.minute).abs() < gap)
        }
      }
    }
  }
}

fn minutes_in(found: [Window]) -> List<Int> {
  found.flat_map(window => from_to(window.opens.minute, window.closes.minute))
}

test "each ship has the windows and the reason for staying that trying everything gives" {
  for request in small_ports() {
    (plan, all) = (plans.plan(request), choices(request))
    for at, vessel in request.ships {
      entry = plan.ships[at]
      minutes = from_to(0, last_minute)
      with_any_cargo = minutes.filter(minute => {
        from_to(85, 100).any(cargo => can_sail(request, vessel, minute, cargo))
      })

      expect minutes_in(entry.lightest_windows) == with_any_cargo
      expect minutes_in(entry.full_windows)
        == minutes.filter(minute => can_sail(request, vessel, minute, 100))

      is_ready = all.any(choice => choice.ship == at)
      loads = from_to(85, 100).any(cargo => is_loaded(vessel, last_minute, cargo))
      expect match entry.outcome {
        :sails(_) | :passed_over(_) => is_ready
        :waits_for_cargo(_) => not is_ready and not with_any_cargo.is_empty()
        :too_deep => loads and with_any_cargo.is_empty()
        :not_loaded => not loads
      }
    }
  }
}

test "the small ports often have each thing that can happen" {
  var seen = Map<Text, Int>()
  for seed in 0..port_count {
    for entry in plans.plan(small_port(seed)).ships {
      seen.increment(match entry.outcome {
        :sails(sailing) => if sailing.forgone > 0 { "lightened" } else { "full" }
        :passed_over(_) => "passed over"
        :waits_for_cargo(_) => "waits"
        :too_deep => "too deep"
        :not_loaded => "not loaded"
      })
    }
  }

  expect seen.size == 6 and seen.all((_, count) => count >= 200)
}

test "the sailing shown for a ship that stays is its fullest once rounded, and then its earliest" {
  var seen = Map<Text, Int>()
  for request in small_ports() {
    for at, entry in plans.plan(request).ships {
      :passed_over(shown) | :waits_for_cargo(shown) = entry.outcome else continue
      vessel = request.ships[at]
      cargoes = from_to(0, last_minute)
        .map(minute => carried(request.conditions.tide, request, vessel, minute) else 0)
      expect cargoes.max() == shown.cargo and cargoes.find(shown.cargo) == shown.departs.minute

      is_round = shown.cargo % vessel.loading.step == 0
      if shown.forgone == 0 {
        if not is_round { seen.increment("full, and no multiple") }
      } else if can_sail(request, vessel, shown.departs.minute, shown.cargo + 1) {
        seen.increment(
          if is_round {
            "rounded to a multiple"
          } else if shown.cargo == vessel.minimum_cargo {
            "held at its minimum"
          } else {
            "held at what's aboard"
          }
        )
      }
    }
  }

  expect seen.size == 4 and seen.all((_, count) => count >= 20)
}

test "each ship has the cost of keeping and the later sailing that trying everything gives" {
  var seen = Map<Text, Int>()
  for request in small_ports() {
    for at, entry in plans.plan(request).ships {
      (vessel, looks_ahead) = (request.ships[at], not request.later_tides.is_empty())
      expect entry.cost_of_keeping
        == if looks_ahead { cost_of_keeping(request, vessel) } else { none }
      if not looks_ahead or entry.outcome is :sails(_) {
        expect entry.later_sailing is none and entry.stop_loading_at is none
      } else if later_sailing(request, vessel) is some(later) {
        sailing = entry.later_sailing else panic("a later sailing was missed")
        expect sailing.departs == Time { minute: later.minute } and sailing.cargo == later.cargo
        expect entry.stop_loading_at == sailing.cargo
        seen.increment("tide {later.number}")
        if later_sailings(request, vessel).count(each => each.price == later.price) > 1 {
          seen.increment("a tie")
        }
      } else {
        expect entry.later_sailing is none and entry.stop_loading_at == lightest(vessel)
        seen.increment("no later sailing")
      }
    }
  }

  expect seen.size == 5 and seen.all((_, count) => count >= 30)
}

fn warnings(request: Request, vessel: Ship, sailing_cargo: Int?) -> List<Warning> {
  later = if sailing_cargo is none { later_sailing(request, vessel) } else { none }
  if sailing_cargo is none and request.later_tides.is_empty() { return [] }

  var found = List<Warning>()
  stop = sailing_cargo else later?.cargo else lightest(vessel)
  if stop > vessel.loading.tonnes and stop < vessel.full_cargo and stop % vessel.loading.step != 0 {
    found.push(:off_step)
  }

  own = later else return found
  for at, other in request.later_tides {
    for minute in other.opens.minute..=other.closes.minute {
      if at + 1 != own.number and can_sail_on(other.tide, request, vessel, minute, stop) {
        return found
      }
    }
  }

  found + [:last_chance]
}

test "each ship has the warnings that trying every other later tide gives" {
  var seen = Map<Text, Int>()
  for request in small_ports() {
    for at, entry in plans.plan(request).ships {
      cargo: Int? = if entry.outcome is :sails(sailing) { sailing.cargo } else { none }
      expect entry.warnings == warnings(request, request.ships[at], cargo)
      seen.increment("{cargo is none} {entry.later_sailing is none} {entry.warnings}")
    }
  }

  // Each ship sails or has no later sailing, with off_step or without, or has one and any warnings.
  expect seen.size == 8 and seen.all((_, count) => count >= 20)
}
