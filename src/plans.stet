// The library's main call, which plans one high tide.
part promises, proofs/plans

import json { Json }
import ./entries { ShipPlan }
import ./keeping { Keeping }
import ./prospects { Prospect }
import ./requests { Request }
import ./sailings { Sailing }
import ./search { Award, Bid, Contest, Effort, Solution, Worth }
import ./shares { Exporter }
import ./ship { Ship }
import ./units { Tonnes }
import ./windows { DraftTable }

pub data Plan is Json {
  sailing_order: List<Text>,  // the names of the ships that sail, first to last
  cargo_forgone: Int,
  is_best: Bool,  // false if the search ran out of effort, so that a better order may exist
  ships: List<ShipPlan>,  // in the request's order
  exporters: List<Exporter>,  // with what they're now owed, for the next tide's request
}

// Does the work of `slots.plan`.
pub fn plan(request: Request, effort: Effort = search.default_effort) -> Plan {
  claim if succeeds { accounts_for_ships(request, result.ships) }
  claim if succeeds { is_sailing_order(result.sailing_order, result.ships) }
  claim if succeeds { result.cargo_forgone == total_forgone(result.ships) }

  // No plan rests on water that was guessed across more than 30 minutes.
  claim if succeeds { request.conditions.has_known_water() }

  // No ship is told to stop at a cargo that it may not sail with, or that misses its later sailing.
  claim if succeeds { stops_safely(request, result.ships) }

  // Rounding costs a ship less than one step, and never keeps it from sailing full.
  claim if succeeds { loses_little_to_rounding(request, result.ships) }

  // No ship waits for cargo that isn't coming.
  claim if succeeds { waits_only_for_loaders(request, result.ships) }

  // Ships keep the gap, and no more leave than the limit.
  claim if succeeds {
    keeps_gap(result.ships, request.conditions.channel.gap_minutes)
  }

  claim if succeeds and request.max_departures is some(limit) {
    result.ships.count(entry => entry.outcome is :sails(_)) <= limit
  }

  // A tide isn't wasted: if a ship is ready and a departure is allowed, at least one ship sails.
  claim if succeeds and request.max_departures != 0 {
    result.sailing_order.is_empty()
      == every vessel in request.ships { not prospects.is_ready(request, vessel) }
  }

  // Nor is a departure: below the limit, no ship stays if the channel is free when it could go.
  claim if succeeds and request.max_departures != result.sailing_order.size {
    leaves_no_opening(request, result.ships)
  }

  // No ship that sails could leave sooner with as much cargo and no other ship moved.
  claim if succeeds { holds_no_ship(request, result.ships) }

  // Priority is earned only for a ready ship that's passed over, and by the amount that's due.
  claim if succeeds {
    only_passed_over_earn(request.exporters, result.exporters, result.ships)
  }

  claim if succeeds { settles_priority(request, result.ships, result.exporters) }
  claim if succeeds { harms_no_exporter(request, result.ships, result.exporters) }

  // A request is refused only for its names or its later tides, or if a debt could outgrow its
  // range.
  claim if succeeds { request.has_good_names() and request.has_good_later_tides() }
  claim if fails {
    not request.has_good_names()
      or not request.has_good_later_tides()
      or could_owe_too_much(request)
  }

  request.check_names()
  later = request.later_conditions().map(conditions => DraftTable(conditions))
  kept = request.ships.map(vessel => keeping.assess(request, later, vessel))
  drafts = DraftTable(request.conditions)
  assessed = List.filled_by(
    kept.size,
    at => prospects.assess(request, drafts, request.ships[at], kept[at].cost),
  )
  ready = List.filled_by(assessed.size, at => at).filter(at => assessed[at] is :ready(_))
  prove every at, vessel in request.ships {
    prospects.is_ready(request, vessel) == (assessed[at] is :ready(_))
  }

  solution = award_departures(request, drafts, kept, ready, effort)
  ships = write_entries(request, drafts, kept, assessed, ready, solution.awards)
  sailing_order = solution.awards.map(award => ships[ready[award.bid]].name)
  proof awards_make_plan(request, ready, solution.awards, ships, sailing_order)
  proof waiting_needs_loader(request, ships)
  cargo_forgone =
    ships.sum(entry => if entry.outcome is :sails(sailing) { Int(sailing.forgone) } else { 0 })
  exporters = settle(request, ships)
  Plan { sailing_order, cargo_forgone, is_best: solution.is_best, ships, exporters }
}

// Returns each ship's entry, in the request's order. An award's bid is a position in `ready`.
fn write_entries(
  request: Request,
  drafts: DraftTable,
  kept: [Keeping],
  assessed: [Prospect],
  ready: [Int],
  awards: [Award],
) -> List<ShipPlan> {
  proved require drafts.conditions == request.conditions
  proved require kept.size == request.ships.size, assessed.size == request.ships.size
  proved require every at, vessel in request.ships {
    kept[at].is_cheapest(request, vessel)
      and kept[at].knows_chances(request, vessel)
      and assessed[at].is_justified(request, vessel)
  }

  proved require ready.all_distinct(at => at), can_grant(request, ready, awards)
  claim accounts_for_ships(request, result) and follows_awards(request, ready, awards, result)

  var awarded = List<Sailing?>.filled(request.ships.size, none)
  for done, award in awards {
    invariant awarded.size == request.ships.size
      and awarded.count(sailing => sailing is not none) == done
    invariant every turn in 0..done {
      awarded[ready[awards[turn].bid]] is some(sailing)
        and sailing.departs.minute == request.conditions.opens.minute + awards[turn].minute
    }

    invariant every at, each in awarded {
      if each is some(sailing) {
        entries.may_sail(request, request.ships[at], sailing)
          and any turn in 0..done { ready[awards[turn].bid] == at }
      }
    }

    at = ready[award.bid]
    awarded[at] = sailing_for(request, drafts, request.ships[at], award)
  }

  List.filled_by(awarded.size, at => {
    entries.write(request, drafts, request.ships[at], kept[at], assessed[at], awarded[at])
  })
}

fn sailing_for(request: Request, drafts: DraftTable, vessel: Ship, award: Award) -> Sailing {
  proved require drafts.conditions == request.conditions
  proved require is_willing(request, vessel, request.conditions.opens.minute + award.minute)
  claim result.departs.minute == request.conditions.opens.minute + award.minute
  claim entries.may_sail(request, vessel, result)

  sailing = sailings.at_minute(drafts, vessel, request.conditions.opens.minute + award.minute)
  prove sailing is not none  // so that no claim on the plan rests on this panic
  sailing else panic("the search only awards a minute at which the ship can leave")
}

// Prices each ready ship's departures, and each exporter's claims, in tonnes, and finds the order
// that's worth most.
fn award_departures(
  request: Request,
  drafts: DraftTable,
  kept: [Keeping],
  ready: [Int],
  effort: Effort,
) -> Solution {
  proved require drafts.conditions == request.conditions, kept.size == request.ships.size
  proved require every at, vessel in request.ships {
    request.is_cost_of_keeping(vessel, kept[at].cost)
  }

  claim can_grant(request, ready, result.awards)
  claim awards_hold_no_ship(request, ready, result.awards)
  claim if request.max_departures is some(limit) { result.awards.size <= limit }
  claim request.max_departures == result.awards.size
    or awards_leave_no_opening(request, ready, result.awards)

  // An order that's priced on a wrong count of the tide's room isn't known to be the best.
  claim if result.is_best {
    search.most_departures returned Solution { is_best: true, .. }
      and last search.solve returned Solution { is_best: true, .. }
  }

  bids = ready.map(at => bid_for(request, drafts, request.ships[at], kept[at].cost))
  prove every bid, at in ready {
    every minute: Int {
      if is_willing(request, request.ships[at], minute) {
        bids[bid].worths.get(minute - request.conditions.opens.minute) is some(some(_))
      }
    }
  }

  fleets = List.filled_by(request.exporters.size, at => Size(bids.count(bid => bid.exporter == at)))
  unshared = Contest {
    bids,
    bonuses: fleets.map(size => List.filled(size, 0)),
    gap: request.conditions.channel.gap_minutes,
    max_departures: request.max_departures else Size.largest(),
  }

  // The shares are of all the departures that the tide has room for.
  room = search.most_departures(unshared, effort)
  dues = shares.divide(request.exporters, fleets, room.awards.size)
  bonuses: List<List<Worth>> = List.filled_by(fleets.size, at => {
    List.filled_by(fleets[at], sailed => {
      request.exporters[at].shortfall(dues[at], sailed).units * request.weights.priority / 1000
    })
  })

  best = search.solve(Contest { ..unshared, bonuses }, effort)
  Solution { awards: best.awards, is_best: best.is_best and room.is_best }
}

fn bid_for(request: Request, drafts: DraftTable, vessel: Ship, cost_of_keeping: Int) -> Bid {
  proved require drafts.conditions == request.conditions
  proved require request.is_cost_of_keeping(vessel, cost_of_keeping)
  claim every minute: Int {
    (result.worths.get(minute) is some(some(_)))
      == is_willing(request, vessel, request.conditions.opens.minute + minute)
  }

  // A minute at which it can carry as much is worth as much.
  claim every awarded, worth in result.worths {
    every minute: Int {
      opens = request.conditions.opens.minute
      if worth is some(least)
          and carries_as_much(request, vessel, opens + minute, opens + awarded) {
        result.worths.get(minute) is some(some(other)) and other >= least
      }
    }
  }

  Bid {
    exporter: request.exporters.find_where(exporter => exporter.name == vessel.exporter)
      else panic("the names were checked"),
    worths: drafts.rounded_cargoes(vessel)
      .map(cargo => prospects.worth(vessel, try cargo, cost_of_keeping)),
  }
}

fn settle(request: Request, ships: [ShipPlan]) -> List<Exporter> {
  proved require accounts_for_ships(request, ships)
  claim if succeeds { only_passed_over_earn(request.exporters, result, ships) }
  claim if succeeds { settles_priority(request, ships, result) }
  claim if succeeds { harms_no_exporter(request, ships, result) }
  claim if fails { could_owe_too_much(request) }

  exporters = request.exporters
  sailed = exporters.map(exporter => {
    Size(ships.count(entry => entry.exporter == exporter.name and entry.outcome is :sails(_)))
  })

  passed_over = exporters.map(exporter => {
    Size(ships.count(entry => entry.exporter == exporter.name and entry.outcome is :passed_over(_)))
  })

  ready = List.filled_by(exporters.size, at => Size(sailed[at] + passed_over[at]))
  prove every at, exporter in exporters { ready[at] == ready_count(request, exporter) } by {
    ready_ships_sail_or_are_passed_over(request, ships, exporter)
  }

  shares.settle(exporters, ready, sailed)
}
