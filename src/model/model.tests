// A slow model of a plan, which tries every cargo at every minute. It's written from the README's
// words, and must call none of the library's functions, or one slip would change both.
import ../entries { Warning }
import ../requests { Request }
import ../search
import ../ship { Ship }
import ../tide { Tide }
import ./exhaustive
import ./ports { cargoes_to_try, from_to }

// Whether the tide is at least `needed` centimetres high at this many quarter minutes.
fn has_tide(tide: Tide, quarter: Int, needed: Int) -> Bool {
  for at in 1..tide.size {
    (from, to) = (tide[at - 1].time.minute * 4, tide[at].time.minute * 4)
    if from <= quarter <= to {
      height = tide[at - 1].height.units * (to - quarter) + tide[at].height.units * (quarter - from)
      return height >= needed * (to - from)
    }
  }

  panic("the readings cover every passage")
}

pub fn draft_of(vessel: Ship, cargo: Int) -> Int {
  var risen = 0
  while (risen + 1) * vessel.tonnes_per_cm.units <= (vessel.full_cargo - cargo) * 100 { risen += 1 }
  vessel.full_draft.units - risen
}

pub fn is_loaded(vessel: Ship, minute: Int, cargo: Int) -> Bool {
  loading_time = minute - vessel.minutes_to_leave - vessel.loading.time.minute
  still_to_load = cargo - vessel.loading.tonnes
  loading_time >= 0
    and still_to_load >= 0
    and cargo >= vessel.minimum_cargo
    and still_to_load * 60 <= loading_time * vessel.loading.tonnes_per_hour
}

pub fn can_sail(request: Request, vessel: Ship, minute: Int, cargo: Int) -> Bool {
  can_sail_on(request.conditions.tide, request, vessel, minute, cargo)
}

fn can_sail_on(tide: Tide, request: Request, vessel: Ship, minute: Int, cargo: Int) -> Bool {
  if not is_loaded(vessel, minute, cargo) { return false }
  needed = draft_of(vessel, cargo) + request.conditions.channel.clearance.units
  var quarter = minute * 4
  for reach in request.conditions.channel.reaches {
    for step in 0..=reach.minutes * 4 {
      if not has_tide(tide, quarter + step, needed - reach.depth.units) { return false }
    }

    quarter += reach.minutes * 4
  }

  true
}

fn usual_cost(request: Request, vessel: Ship) -> Int {
  request.weights.waiting + request.weights.blocked_berth * vessel.ships_waiting
}

pub fn lightest(vessel: Ship) -> Int { max(vessel.minimum_cargo, vessel.loading.tonnes) }

// What the ship carries if it leaves at this minute: the most that it could, less a tonne at a time
// until it's at a multiple of its step or can be no lighter. A full cargo is left as it is.
pub fn carried(tide: Tide, request: Request, vessel: Ship, minute: Int) -> Int? {
  var cargo =
    try cargoes_to_try().last_where(each => can_sail_on(tide, request, vessel, minute, each))
  if cargo == vessel.full_cargo { return cargo }
  while cargo % vessel.loading.step != 0 and cargo > lightest(vessel) { cargo -= 1 }
  cargo
}

pub data LaterSailing { price: Int, number: Int, minute: Int, cargo: Int }

// The fullest and then earliest sailing on each later tide that can take the ship.
pub fn later_sailings(request: Request, vessel: Ship) -> List<LaterSailing> {
  from_to(1, request.later_tides.size).filter_map(number => {
    later = request.later_tides[number - 1]
    from_to(later.opens.minute, later.closes.minute)
      .filter_map(minute => {
        cargo = try carried(later.tide, request, vessel, minute)
        price = usual_cost(request, vessel) * number + vessel.full_cargo - cargo
        LaterSailing { price, number, minute, cargo }
      })
      .sorted_by(each => (-each.cargo, each.minute))
      .first()
  })
}

pub fn later_sailing(request: Request, vessel: Ship) -> LaterSailing? {
  later_sailings(request, vessel).sorted_by(each => (each.price, each.number)).first()
}

pub fn cost_of_keeping(request: Request, vessel: Ship) -> Int {
  if request.later_tides.is_empty() {
    if vessel.loading.tonnes_per_hour != 0 { return usual_cost(request, vessel) }
    return usual_cost(request, vessel) + vessel.full_cargo - vessel.loading.tonnes
  }

  if later_sailing(request, vessel) is some(later) { return later.price }
  usual_cost(request, vessel) * (request.later_tides.size + 1)
    + vessel.full_cargo
    - lightest(vessel)
}

pub fn gain(request: Request, vessel: Ship, cargo: Int) -> Int {
  cost_of_keeping(request, vessel) - (vessel.full_cargo - cargo)
}

// One way in which a ship would be willing to sail.
pub data Choice { ship: Int, minute: Int, gain: Int }

pub fn choices(request: Request) -> List<Choice> {
  var found = List<Choice>()
  for at, vessel in request.ships {
    for minute in 0..=request.conditions.closes.minute {
      cargo = carried(request.conditions.tide, request, vessel, minute) else continue
      gained = gain(request, vessel, cargo)
      if gained >= 0 { found.push(Choice { ship: at, minute, gain: gained }) }
    }
  }

  found
}

// Every schedule that begins with `so_far`.
pub fn schedules(request: Request, all: [Choice], so_far: List<Choice>) -> List<List<Choice>> {
  var found: List<List<Choice>> = [so_far]
  if request.max_departures == so_far.size { return found }
  gap = request.conditions.channel.gap_minutes
  for next in all {
    if so_far.all(earlier => earlier.ship != next.ship and earlier.minute + gap <= next.minute) {
      found.append(schedules(request, all, so_far + [next]))
    }
  }

  found
}

// How many of this exporter's ships appear in the choices.
pub fn ships_among(request: Request, exporter: Int, some_choices: [Choice]) -> Int {
  from_to(0, request.ships.size - 1).count(at => {
    request.ships[at].exporter == request.exporters[exporter].name
      and some_choices.any(choice => choice.ship == at)
  })
}

// In thousandths. An exporter is due its share of what's left once any set of the others has had a
// departure for each ready ship, whichever set leaves it most.
pub fn due(request: Request, all: [Choice], exporter: Int, departures: Int) -> Int {
  own = request.exporters[exporter].share.units
  if own == 0 { return 0 }
  var most = 0
  for served in 0..(1 << request.exporters.size) {
    var left = departures, shares = 0
    for at, other in request.exporters {
      if at != exporter and (served >> at) & 1 == 1 {
        left -= ships_among(request, at, all)
      } else {
        shares += other.share.units
      }
    }

    most = max(most, left * 1000 * own / shares)
  }

  min(ships_among(request, exporter, all) * 1000, most)
}

// For each exporter, the tonnes that priority adds if it gets no departures, then one, and so on.
pub fn priority_worths(request: Request, all: [Choice], room: Int) -> List<List<Int>> {
  List.filled_by(request.exporters.size, at => {
    short = request.exporters[at].owed.units + due(request, all, at, room)
    var totals: List<Int> = [0]
    for earlier in 0..request.ships.size {
      added = max(0, short - earlier * 1000) * request.weights.priority / 1000
      totals.push(totals[earlier] + added)
    }

    totals
  })
}

// What these ships' departures are worth for their exporters' priority.
pub fn priority_worth(request: Request, worths: [List<Int>], ships: [Int]) -> Int {
  var total = 0
  for at, exporter in request.exporters {
    total += worths[at][ships.count(ship => request.ships[ship].exporter == exporter.name)]
  }

  total
}

// The schedule's whole worth, and then its number of ships, which breaks a tie.
pub fn score(request: Request, worths: [List<Int>], schedule: [Choice]) -> (Int, Int) {
  (
    schedule.sum(choice => choice.gain) + priority_worth(request, worths, order(schedule)),
    schedule.size,
  )
}

pub fn order(schedule: [Choice]) -> List<Int> { schedule.map(choice => choice.ship) }

// Every set of ships that can all sail, with the most that they gain.
pub fn possible_sets(request: Request, all: [Choice]) -> List<(List<Int>, Int)> {
  (count, minutes) = (request.ships.size, request.conditions.closes.minute + 1)
  var gains = List.filled(count, List<search.Worth?>.filled(minutes, none))
  for choice in all { gains[choice.ship][choice.minute] = choice.gain }

  var found = List<(List<Int>, Int)>()
  gap = request.conditions.channel.gap_minutes
  for set, most in exhaustive.worth_of_each_set(gains, minutes, gap) {
    gained = most else continue
    ships = from_to(0, count - 1).filter(ship => exhaustive.has_ship(set, ship))
    if ships.size <= (request.max_departures else count) { found.push((ships, gained)) }
  }

  found
}

pub fn warnings(request: Request, vessel: Ship, sailing_cargo: Int?) -> List<Warning> {
  later = if sailing_cargo is none { later_sailing(request, vessel) } else { none }
  if sailing_cargo is none and request.later_tides.is_empty() { return [] }

  var found = List<Warning>()
  stop = sailing_cargo else later?.cargo else lightest(vessel)
  if stop > vessel.loading.tonnes and stop < vessel.full_cargo and stop % vessel.loading.step != 0 {
    found.push(:off_step)
  }

  own = later else return found
  for at, other in request.later_tides {
    for minute in other.opens.minute..=other.closes.minute {
      if at + 1 != own.number and can_sail_on(other.tide, request, vessel, minute, stop) {
        return found
      }
    }
  }

  found + [:last_chance]
}
