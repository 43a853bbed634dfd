// Ports that are drawn from a seed, and are small enough for the slow model to try everything.
import random
import ../channel { Channel, Reach }
import ../later_tides { LaterTide }
import ../requests { Request, Weights }
import ../samples { reading }
import ../shares { Exporter, Owed, Share }
import ../ship { Immersion, Loading, Ship }
import ../units { Depth, Level, Time }
import ../windows { Conditions }

pub const port_count = 3000

// A small port's channel is open from minute 0 to this one.
pub const last_minute = 8

// Every drawn ship holds this many tonnes. Its minimum and what's aboard are each at most 9 less.
pub const full_cargo = 100

pub fn from_to(first: Int, last: Int) -> List<Int> {
  List.filled_by(last - first + 1, at => first + at)
}

// Every cargo that a drawn ship could sail with, and some lighter ones that have to be ruled out.
pub fn cargoes_to_try() -> List<Int> { from_to(full_cargo - 15, full_cargo) }

// The numbers are close together, so that most ports have ships that compete.
pub fn small_port(seed: Int) -> Request {
  var rng = random.new(u64(seed))
  exporter_count = 2 + seed % 3
  reaches = List.filled_by(1 + rng.below(2), _ => {
    Reach { name: "", depth: Level.units(100 + rng.below(3)), minutes: 1 + rng.below(2) }
  })

  Request {
    conditions: Conditions {
      opens: Time { minute: 0 },
      closes: Time { minute: last_minute },
      channel: Channel { reaches, clearance: 0.02, gap_minutes: 2 + rng.below(4) },
      tide: [-1, 3, 6, 9, 13].map(minute => reading(minute, Level.units(rng.below(9) - 1))),
    },
    max_departures: if rng.below(4) == 0 { rng.below(3) } else { none },
    weights: Weights {
      waiting: rng.below(7),
      blocked_berth: rng.below(4),
      priority: rng.below(12),
    },
    exporters: List.filled_by(exporter_count, number => small_exporter(edit rng, number)),
    ships: List.filled_by(2 + rng.below(3), number => small_ship(edit rng, number, exporter_count)),
  }
}

// Has 9 to 13 ships, which is too many to try every schedule of, and 3 to 5 exporters.
pub fn crowded_port(seed: Int) -> Request {
  var rng = random.new(u64(seed)), request = small_port(seed)
  exporter_count = 3 + seed % 3
  request.conditions.tide = List.filled_by(11, at => reading(at * 3, Level.units(rng.below(9))))
  request.conditions.closes.minute = 24
  request.max_departures = if rng.below(4) == 0 { 4 + rng.below(4) } else { none }
  request.exporters = List.filled_by(exporter_count, number => small_exporter(edit rng, number))
  request.ships =
    List.filled_by(9 + seed % 5, number => small_ship(edit rng, number, exporter_count))
  request
}

// The same port with 1 to 3 later tides, which mostly fall. Its loaders are slowed, so that some
// ships are still loading by then.
fn with_drawn_later_tides(take request: Request, seed: Int) -> Request {
  var rng = random.new(u64(seed) + 1_000_000), closes = Int(request.conditions.closes.minute)
  for number in 1..=1 + rng.below(3) {
    opens = closes + 1 + rng.below(3)
    closes = opens + rng.below(6)
    request.later_tides.push(LaterTide {
      opens: Time { minute: opens, offset: 60 },
      closes: Time { minute: closes },
      tide: [0, 3, 6, 9].map(
        after => reading(opens + after, Level.units(rng.below(9) - 1 - number))
      ),
    })
  }

  for edit vessel in request.ships {
    if rng.below(3) == 0 { vessel.loading.tonnes_per_hour /= 10 }
  }

  request
}

// The same port with steps of 1 to 7 t, some of which don't divide a full cargo.
fn with_drawn_steps(take request: Request, seed: Int) -> Request {
  var rng = random.new(u64(seed) + 2_000_000)
  for edit vessel in request.ships { vessel.loading.step = 1 + rng.below(7) }
  request
}

// Each port as it is, then each with later tides, and then all of those with steps.
pub fn every_way(seeds: [Int], port: fn(Int) -> Request) -> List<Request> {
  plain =
    seeds.map(seed => port(seed)) + seeds.map(seed => with_drawn_later_tides(port(seed), seed))
  plain + List.filled_by(plain.size, at => with_drawn_steps(plain[at], at))
}

pub fn small_ports() -> List<Request> { every_way(from_to(0, port_count - 1), small_port) }

fn small_exporter(edit rng: random.Rng, number: Int) -> Exporter {
  Exporter {
    name: "exporter {number}",
    share: Share.units(rng.below(5)),
    owed: Owed.units(rng.below(4) * 400),
  }
}

fn small_ship(edit rng: random.Rng, number: Int, exporter_count: Int) -> Ship {
  Ship {
    name: "ship {number}",
    exporter: "exporter {rng.below(exporter_count)}",
    full_cargo,
    minimum_cargo: full_cargo - rng.below(10),
    full_draft: Depth.units(98 + rng.below(7)),
    tonnes_per_cm: Immersion.units(150 + rng.below(100)),
    loading: Loading {
      tonnes: full_cargo - rng.below(10),
      time: Time { minute: rng.below(6) - 4 },
      tonnes_per_hour: rng.below(5) * 50,
    },
    minutes_to_leave: rng.below(3),
    ships_waiting: u16(rng.below(3)),
  }
}
