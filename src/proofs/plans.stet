// What the steps of a plan need from each other. The search keeps `leaves_no_opening` and
// `holds_no_ship` in terms of bids, and the plan promises them of its entries. In between, the two
// terms here that begin with `awards_` say the same of the request's ships and their awards.
part of plans

// Whether each award is of a minute at which its ship is willing to leave, and they keep the gap.
spec fn can_grant(request: Request, ready: [Int], awards: [Award]) -> Bool {
  every at, award in awards {
    ready.get(award.bid) is some(ship)
      and request.ships.get(ship) is some(vessel)
      and is_willing(request, vessel, request.conditions.opens.minute + award.minute)
      and every ahead in 0..at {
        awards[ahead].bid != award.bid
          and awards[ahead].minute + request.conditions.channel.gap_minutes <= award.minute
      }
  }
}

// Whether each of these ships has an award, or is only willing to leave within the gap of one.
spec fn awards_leave_no_opening(request: Request, ready: [Int], awards: [Award]) -> Bool {
  (opens, gap) = (request.conditions.opens.minute, request.conditions.channel.gap_minutes)
  every bid, ship in ready {
    request.ships.get(ship) is some(vessel) and every minute: Int {
      if is_willing(request, vessel, minute) {
        any award in awards {
          award.bid == bid or (opens + award.minute - minute).abs() < gap
        }
      }
    }
  }
}

// Whether each earlier minute at which a ship could carry as much is within the gap of another's
// award.
spec fn awards_hold_no_ship(request: Request, ready: [Int], awards: [Award]) -> Bool {
  (opens, gap) = (request.conditions.opens.minute, request.conditions.channel.gap_minutes)
  every award in awards {
    ready.get(award.bid) is some(ship)
      and request.ships.get(ship) is some(vessel)
      and every minute: Int {
        if minute < award.minute
            and carries_as_much(request, vessel, opens + minute, opens + award.minute) {
          any other in awards {
            other.bid != award.bid and (other.minute - minute).abs() < gap
          }
        }
      }
  }
}

// Whether the ship could leave at this minute with as much as it has if it leaves at `awarded`.
spec fn carries_as_much(request: Request, vessel: Ship, minute: Int, awarded: Int) -> Bool {
  opaque
  any cargo: Tonnes {
    request.conditions.is_rounded_cargo(vessel, awarded, cargo)
      and can_carry(request, vessel, cargo, minute)
  }
}

// Whether just the ships that have awards sail, each at the minute of its award.
spec fn follows_awards(request: Request, ready: [Int], awards: [Award], ships: [ShipPlan]) -> Bool {
  ships.count(entry => entry.outcome is :sails(_)) == awards.size
    and (every award in awards {
      ready.get(award.bid) is some(at)
        and ships.get(at)?.outcome is some(:sails(sailing))
        and sailing.departs.minute == request.conditions.opens.minute + award.minute
    })
    and every at, entry in ships {
      if entry.outcome is :sails(_) {
        any award in awards { ready.get(award.bid) == at }
      }
    }
}

// What's true of the awards is true of the entries that follow them.
proof fn awards_make_plan(
  request: Request,
  ready: [Int],
  awards: [Award],
  ships: [ShipPlan],
  names: [Text],
) {
  require accounts_for_ships(request, ships), ships.all_distinct(entry => entry.name)
  require ready.all_distinct(at => at), can_grant(request, ready, awards)
  require every at, vessel in request.ships {
    if prospects.is_ready(request, vessel) { ready.has(at) }
  }

  require follows_awards(request, ready, awards, ships), names.size == awards.size
  require every turn, award in awards { names[turn] == ships[ready[award.bid]].name }
  claim keeps_gap(ships, request.conditions.channel.gap_minutes)
  claim is_sailing_order(names, ships)
  claim if awards_leave_no_opening(request, ready, awards) { leaves_no_opening(request, ships) }
  claim if awards_hold_no_ship(request, ready, awards) { holds_no_ship(request, ships) }

  entries_hold_no_ship(request, ready, awards, ships)
}

proof fn entries_hold_no_ship(request: Request, ready: [Int], awards: [Award], ships: [ShipPlan]) {
  require accounts_for_ships(request, ships), ready.all_distinct(at => at)
  require follows_awards(request, ready, awards, ships)
  claim if awards_hold_no_ship(request, ready, awards) { holds_no_ship(request, ships) }

  prove every at, vessel in request.ships {
    every minute: Int {
      if ships[at].outcome is :sails(sailing)
          and can_carry(request, vessel, sailing.cargo, minute) {
        carries_as_much(request, vessel, minute, sailing.departs.minute)
      }
    }
  }
}

proof fn ready_ships_sail_or_are_passed_over(
  request: Request,
  ships: [ShipPlan],
  exporter: Exporter,
) {
  require accounts_for_ships(request, ships)
  claim ready_count(request, exporter)
    == sailed_count(ships, exporter)
      + ships.count(entry => entry.exporter == exporter.name and entry.outcome is :passed_over(_))
}

// Every way to keep a ship that will get no more ore forgoes what it lacks now.
proof fn waiting_needs_loader(request: Request, ships: [ShipPlan]) {
  require accounts_for_ships(request, ships)
  claim waits_only_for_loaders(request, ships)
}
