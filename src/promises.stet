// The terms of the claims on `plan`. None of this runs, and the code must not share it, or one slip
// would change both.
part of plans

// Whether each ship has one entry, which has its windows, an outcome that's true of it, and the
// warnings that apply.
pub spec fn accounts_for_ships(request: Request, ships: [ShipPlan]) -> Bool {
  ships.size == request.ships.size and every at, vessel in request.ships {
    ships[at].describes(request.conditions, vessel)
      and ships[at].outcome.is_sound(request.conditions, vessel)
      and ships[at].outcome.is_justified(request, vessel)
      and ships[at].looks_ahead(request, vessel)
      and ships[at].warns(request, vessel)
  }
}

// Whether each ship that's told to stop loading may sail with that cargo, and could leave with it
// at the minute of its later sailing, with the clearance in every reach.
pub spec fn stops_safely(request: Request, ships: [ShipPlan]) -> Bool {
  ships.size == request.ships.size and every at, vessel in request.ships {
    entry = ships[at]
    (if entry.stop_loading_at is some(stop) {
      vessel.minimum_cargo <= stop and vessel.loading.tonnes <= stop <= vessel.full_cargo
    })
      and if entry.later_sailing is some(sailing) {
        entry.stop_loading_at is some(stop) and any later in request.later_tides {
          later.can_sail(request.conditions.channel, vessel, stop, sailing.departs.minute)
        }
      } else {
        true
      }
  }
}

// Whether each sailing in the plan, on this tide or a later one, has a cargo that the ship could
// carry at that minute, and is within a step of the most.
pub spec fn loses_little_to_rounding(request: Request, ships: [ShipPlan]) -> Bool {
  ships.size == request.ships.size and every at, vessel in request.ships {
    (if ships[at].outcome is :sails(sailing) | :passed_over(sailing) | :waits_for_cargo(sailing) {
      request.conditions.can_sail(vessel, sailing.cargo, sailing.departs.minute)
        and every cargo: Tonnes {
          if request.conditions.can_sail(vessel, cargo, sailing.departs.minute) {
            is_within_step(vessel, sailing.cargo, cargo)
          }
        }
    })
      and if ships[at].later_sailing is some(sailing) {
        any later in request.later_tides {
          later.can_sail(request.conditions.channel, vessel, sailing.cargo, sailing.departs.minute)
            and every cargo: Tonnes {
              if later.can_sail(request.conditions.channel, vessel, cargo, sailing.departs.minute) {
                is_within_step(vessel, sailing.cargo, cargo)
              }
            }
        }
      } else {
        true
      }
  }
}

// A full cargo has to be carried in full.
spec fn is_within_step(vessel: Ship, carried: Int, possible: Int) -> Bool {
  possible - carried < if possible == vessel.full_cargo { 1 } else { vessel.loading.step }
}

// Whether each ship that waits for cargo has room for more, and a loader that's running.
pub spec fn waits_only_for_loaders(request: Request, ships: [ShipPlan]) -> Bool {
  ships.size == request.ships.size and every at, vessel in request.ships {
    if ships[at].outcome is :waits_for_cargo(_) {
      vessel.loading.tonnes < vessel.full_cargo and vessel.loading.tonnes_per_hour > 0
    }
  }
}

// Whether every exporter that's owed more than before had a ship passed over.
pub spec fn only_passed_over_earn(
  before: [Exporter],
  after: [Exporter],
  ships: [ShipPlan],
) -> Bool {
  after.size == before.size and every at, exporter in before {
    after[at].name == exporter.name
      and if after[at].owed > exporter.owed {
        any entry in ships {
          entry.exporter == exporter.name and entry.outcome is :passed_over(_)
        }
      } else {
        true
      }
  }
}

// How many of this exporter's ships are ready, going by the request alone.
spec fn ready_count(request: Request, exporter: Exporter) -> Int {
  request.ships.count(vessel => {
    vessel.exporter == exporter.name and prospects.is_ready(request, vessel)
  })
}

spec fn sailed_count(ships: [ShipPlan], exporter: Exporter) -> Int {
  ships.count(entry => entry.exporter == exporter.name and entry.outcome is :sails(_))
}

// Whether the departures that were made are divided among the ships that were ready, and each
// exporter is owed the difference.
pub spec fn settles_priority(request: Request, ships: [ShipPlan], settled: [Exporter]) -> Bool {
  ready = request.exporters.map(exporter => ready_count(request, exporter))
  sailed = request.exporters.map(exporter => sailed_count(ships, exporter))
  shares.is_settled(request.exporters, ready, sailed, settled)
}

// Whether each exporter keeps its share, earns at most a departure for each ship that was ready and
// stayed, and spends at most one for each that sailed.
pub spec fn harms_no_exporter(request: Request, ships: [ShipPlan], settled: [Exporter]) -> Bool {
  settled.size == request.exporters.size and every at, before in request.exporters {
    (after, sailed) = (settled[at], sailed_count(ships, before))
    earned = after.owed.units - before.owed.units
    after.share == before.share
      and -sailed * 1000 <= earned <= (ready_count(request, before) - sailed) * 1000
  }
}

// Whether an exporter would be owed over a million departures if it earned one for each ready ship.
pub spec fn could_owe_too_much(request: Request) -> Bool {
  any exporter in request.exporters {
    exporter.owed.units + ready_count(request, exporter) * 1000 > 1_000_000 * 1000
  }
}

// Whether every two ships that sail leave at least the gap apart.
pub spec fn keeps_gap(ships: [ShipPlan], gap: Int) -> Bool {
  every i in 0..ships.size {
    every j in 0..i {
      if ships[i].outcome is :sails(a) and ships[j].outcome is :sails(b) {
        (a.departs.minute - b.departs.minute).abs() >= gap
      }
    }
  }
}

// Whether each minute at which a ship that stays could have left, at a load that's worth it, is
// within the gap of a ship that sails.
pub spec fn leaves_no_opening(request: Request, ships: [ShipPlan]) -> Bool {
  ships.size == request.ships.size and every at, vessel in request.ships {
    ships[at].outcome is :sails(_) or every minute: Int {
      if is_willing(request, vessel, minute) {
        is_channel_taken(ships, minute, request.conditions.channel.gap_minutes)
      }
    }
  }
}

spec fn is_willing(request: Request, vessel: Ship, minute: Int) -> Bool {
  any cargo: Tonnes {
    request.conditions.can_sail(vessel, cargo, minute)
      and vessel.is_stop(cargo)
      and request.is_worth_sailing(vessel, cargo)
  }
}

spec fn is_channel_taken(ships: [ShipPlan], minute: Int, gap: Int) -> Bool {
  any entry in ships {
    entry.outcome is :sails(sailing) and (sailing.departs.minute - minute).abs() < gap
  }
}

// Whether each earlier minute at which a ship that sails could have left, with at least as much
// cargo, is within the gap of another ship that sails.
pub spec fn holds_no_ship(request: Request, ships: [ShipPlan]) -> Bool {
  gap = request.conditions.channel.gap_minutes
  ships.size == request.ships.size and every at, vessel in request.ships {
    if ships[at].outcome is :sails(sailing) {
      every minute: Int {
        if minute < sailing.departs.minute and can_carry(request, vessel, sailing.cargo, minute) {
          any other, entry in ships {
            other != at
              and entry.outcome is :sails(near)
              and (near.departs.minute - minute).abs() < gap
          }
        }
      }
    }
  }
}

// Whether the ship could leave at this minute with this much or more.
spec fn can_carry(request: Request, vessel: Ship, tonnes: Int, minute: Int) -> Bool {
  any cargo: Tonnes {
    cargo >= tonnes and request.conditions.can_sail(vessel, cargo, minute)
  }
}

// Whether the names are those of the ships that sail, once each, from the first to leave to the
// last.
pub spec fn is_sailing_order(names: [Text], ships: [ShipPlan]) -> Bool {
  names.size == ships.count(entry => entry.outcome is :sails(_))
    and (every entry in ships { names.has(entry.name) == (entry.outcome is :sails(_)) })
    and every at, name in names {
      departure_of(name, ships) is some(minute) and every ahead in 0..at {
        departure_of(names[ahead], ships) is some(earlier) and earlier < minute
      }
    }
}

spec fn departure_of(name: Str, ships: [ShipPlan]) -> Int? {
  at = try ships.find_where(entry => entry.name == name)
  if ships[at].outcome is :sails(sailing) { sailing.departs.minute } else { none }
}

pub spec fn total_forgone(ships: [ShipPlan]) -> Int {
  ships.sum(entry => if entry.outcome is :sails(sailing) { sailing.forgone } else { 0 })
}
