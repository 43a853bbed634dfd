// The library's main call, which plans one high tide.
import json { Json }
import ./prospects { ShipPlan }
import ./requests { Request }
import ./sailings
import ./search { Bid, Contest, Effort, Solution }
import ./shares { Exporter }
import ./ship { Ship }
import ./windows { DraftTable }

pub data Plan is Json {
  sailing_order: List<Text>,  // the names of the ships that sail, first to last
  cargo_forgone: Int,
  is_best: Bool,  // false if the search ran out of effort, so that a better order may exist
  ships: List<ShipPlan>,  // in the request's order
  exporters: List<Exporter>,  // with what they're now owed, for the next tide's request
}

// Proposes the departures for one high tide. The default effort is enough to find the best order
// for up to 17 ready ships. With more ships or less effort, `is_best` says whether it was enough.
pub fn plan(request: Request, effort: Effort = search.default_effort) -> Plan {
  claim if succeeds { accounts_for_ships(request, result.ships) }
  claim if succeeds {
    keeps_gap(result.ships, request.conditions.channel.gap_minutes)
  }

  claim if succeeds {
    only_passed_over_earn(request.exporters, result.exporters, result.ships)
  }

  request.check_names()
  drafts = DraftTable(request.conditions)
  var ships = request.ships.map(vessel => prospects.assess(drafts, request.weights, vessel))
  ready = List.filled_by(ships.size, at => at).filter(at => ships[at].outcome is :passed_over(_))

  solution = award_departures(request, drafts, ready, effort)
  var sailing_order = List<Text>(), cargo_forgone = 0
  for award in solution.awards {
    at = ready[award.bid]
    minute = request.conditions.opens.minute + award.minute
    sailing = sailings.at_minute(drafts, request.ships[at], minute)
      else panic("the search only awards a minute at which the ship can leave")
    ships[at].outcome = :sails(sailing)
    sailing_order.push(ships[at].name)
    cargo_forgone += sailing.forgone
  }

  // The search isn't proved, so its spacing is checked.
  if not keeps_gap(ships, request.conditions.channel.gap_minutes) {
    panic("the search keeps ships a gap apart")
  }

  exporters = settle(request.exporters, ships)
  Plan { sailing_order, cargo_forgone, is_best: solution.is_best, ships, exporters }
}

// Whether each ship has one entry, with its windows, and could make any sailing that the entry
// gives it.
pub spec fn accounts_for_ships(request: Request, ships: [ShipPlan]) -> Bool {
  ships.size == request.ships.size and every at, vessel in request.ships {
    ships[at].describes(request.conditions, vessel)
      and ships[at].outcome.is_sound(request.conditions, vessel)
  }
}

// Whether every exporter that's owed more than before had a ship passed over.
pub spec fn only_passed_over_earn(
  before: [Exporter],
  after: [Exporter],
  ships: [ShipPlan],
) -> Bool {
  after.size == before.size and every at, exporter in before {
    after[at].name == exporter.name
      and if after[at].owed > exporter.owed {
        any entry in ships {
          entry.exporter == exporter.name and entry.outcome is :passed_over(_)
        }
      } else {
        true
      }
  }
}

fn keeps_gap(ships: [ShipPlan], gap: Int) -> Bool {
  claim result == every i in 0..ships.size {
    every j in 0..i {
      if ships[i].outcome is :sails(a) and ships[j].outcome is :sails(b) {
        (a.departs.minute - b.departs.minute).abs() >= gap
      }
    }
  }

  for i, entry in ships {
    :sails(a) = entry.outcome else continue
    for other in ships[..i] {
      if other.outcome is :sails(b) and (a.departs.minute - b.departs.minute).abs() < gap {
        return false
      }
    }
  }

  true
}

// Prices each ready ship's departures, and each exporter's claims, in tonnes, and finds the order
// that's worth most.
fn award_departures(
  request: Request,
  drafts: DraftTable,
  ready: [Int],
  effort: Effort,
) -> Solution {
  bids = ready.map(at => bid_for(request, drafts, request.ships[at]))
  fleets = List.filled_by(request.exporters.size, at => Size(bids.count(bid => bid.exporter == at)))
  unshared = Contest {
    bids,
    bonuses: fleets.map(size => List.filled(size, 0)),
    gap: request.conditions.channel.gap_minutes,
    max_departures: request.max_departures else bids.size,
  }

  // The shares are of all the departures that the tide has room for.
  room = search.most_departures(unshared, effort)
  dues = shares.divide(request.exporters, fleets, room.awards.size)
  bonuses = List.filled_by(fleets.size, at => {
    List.filled_by(fleets[at], sailed => {
      request.exporters[at].shortfall(dues[at], sailed).units * request.weights.priority / 1000
    })
  })

  best = search.solve(Contest { ..unshared, bonuses }, effort)
  Solution { awards: best.awards, is_best: best.is_best and room.is_best }
}

fn bid_for(request: Request, drafts: DraftTable, vessel: Ship) -> Bid {
  Bid {
    exporter: request.exporters.find_where(exporter => exporter.name == vessel.exporter)
      else panic("the names were checked"),
    worths: drafts.cargoes(vessel)
      .map(cargo => prospects.worth(request.weights, vessel, try cargo)),
  }
}

fn settle(exporters: [Exporter], ships: [ShipPlan]) -> List<Exporter> {
  claim if succeeds { only_passed_over_earn(exporters, result, ships) }

  sailed = exporters.map(exporter => {
    Size(ships.count(entry => entry.exporter == exporter.name and entry.outcome is :sails(_)))
  })

  passed_over = exporters.map(exporter => {
    Size(ships.count(entry => entry.exporter == exporter.name and entry.outcome is :passed_over(_)))
  })

  ready = List.filled_by(exporters.size, at => Size(sailed[at] + passed_over[at]))
  shares.settle(exporters, ready, sailed)
}
