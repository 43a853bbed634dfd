// What's known of a ship's chances, which is why the cheapest of them is its later sailing.
part of keeping

spec fn are_later_tables(request: Request, later: [DraftTable]) -> Bool {
  later.size == request.later_tides.size and every at, each in request.later_tides {
    each.has_conditions(request.conditions, later[at].conditions)
  }
}

// Whether there's one chance for each of the first `count` later tides that can take the ship.
spec fn are_chances(request: Request, vessel: Ship, count: Int, chances: [Chance]) -> Bool {
  (every chance in chances {
    chance.number <= count and is_chance(request, vessel, chance)
  })
    and every at in 0..count {
      cannot_take(request, vessel, at) or any chance in chances { chance.number == at + 1 }
    }
}

// Whether this is the ship's fullest sailing on that tide, at its earliest minute and right price.
spec fn is_chance(request: Request, vessel: Ship, chance: Chance) -> Bool {
  opaque
  later = request.later_tides.get(chance.number - 1) else return false
  (channel, sailing) = (request.conditions.channel, chance.sailing)
  chance.price == request.weights.price(vessel, chance.number, sailing.cargo)
    and later.can_sail(channel, vessel, sailing.cargo, sailing.departs.minute)
    and vessel.is_stop(sailing.cargo)
    and (any conditions: Conditions {
      later.has_conditions(request.conditions, conditions)
        and sailing.is_sound(conditions, vessel)
        and sailing.is_exact(conditions, vessel)
    })
    and every minute: Int {
      every cargo: Tonnes {
        if later.can_sail(channel, vessel, cargo, minute) and vessel.is_stop(cargo) {
          cargo < sailing.cargo or (cargo == sailing.cargo and sailing.departs.minute <= minute)
        }
      }
    }
}

spec fn cannot_take(request: Request, vessel: Ship, at: Int) -> Bool {
  request.later_tides.get(at) is some(later) and every minute: Int {
    every cargo: Tonnes {
      not later.can_sail(request.conditions.channel, vessel, cargo, minute)
    }
  }
}

// No way to keep the ship costs less than its cheapest chance, or as little on an earlier tide.
proof fn first_cheapest_chance_is_best(
  request: Request,
  vessel: Ship,
  chances: [Chance],
  best: Chance,
) {
  require are_chances(request, vessel, request.later_tides.size, chances), chances.has(best)
  require every chance in chances { (best.price, best.number) <= (chance.price, chance.number) }
  claim Keeping { cost: best.price, sailing: best.sailing }.is_cheapest(request, vessel)

  prove is_chance(request, vessel, best)
  prove is_first_at_price(request, vessel, best.number - 1, best.sailing, best.price)
  prove every at, later in request.later_tides {
    every minute: Int {
      every cargo: Tonnes {
        if later.can_sail(request.conditions.channel, vessel, cargo, minute)
            and vessel.is_stop(cargo) {
          best.price <= request.weights.price(vessel, at + 1, cargo)
        }
      }
    }
  }
}

// Another tide can take a chance's cargo just when its own fullest sailing carries as much.
proof fn chances_are_all_there_are(request: Request, vessel: Ship, chances: [Chance], own: Chance) {
  require are_chances(request, vessel, request.later_tides.size, chances), chances.has(own)
  claim request.has_two_chances(vessel, own.sailing.cargo) == any other in chances {
    other.number != own.number and other.sailing.cargo >= own.sailing.cargo
  }

  prove is_chance(request, vessel, own)
  prove every other in chances {
    request.later_tides[other.number - 1].can_take(
      request.conditions.channel, vessel, own.sailing.cargo,
    ) == (other.sailing.cargo >= own.sailing.cargo)
  } by {
    takes_up_to_fullest(request, vessel, other, own.sailing.cargo)
  }
}

// A lighter cargo is aboard sooner and needs less water.
proof fn takes_up_to_fullest(request: Request, vessel: Ship, chance: Chance, cargo: Tonnes) {
  require is_chance(request, vessel, chance),
    vessel.is_stop(cargo),
    cargo >= vessel.lightest_cargo()

  spec later = request.later_tides[chance.number - 1]
  claim later.can_take(request.conditions.channel, vessel, cargo) == (chance.sailing.cargo >= cargo)

  prove if chance.sailing.cargo >= cargo {
    later.can_sail(request.conditions.channel, vessel, cargo, chance.sailing.departs.minute)
  }
}
