// What's known of the later tides that have been tried, which is why the best of them is cheapest.
part of keeping

spec fn costs_at_least_on(request: Request, vessel: Ship, at: Int, tonnes: Int) -> Bool {
  require 0 <= at < request.later_tides.size

  every minute: Int {
    every cargo: Tonnes {
      if request.later_tides[at].can_sail(request.conditions.channel, vessel, cargo, minute)
          and vessel.is_stop(cargo) {
        tonnes <= request.weights.price(vessel, at + 1, cargo)
      }
    }
  }
}

spec fn cannot_take(request: Request, vessel: Ship, at: Int) -> Bool {
  require 0 <= at < request.later_tides.size

  every minute: Int {
    every cargo: Tonnes {
      not request.later_tides[at].can_sail(request.conditions.channel, vessel, cargo, minute)
    }
  }
}

spec fn can_take(request: Request, vessel: Ship, at: Int, cargo: Int) -> Bool {
  request.later_tides.get(at) is some(later)
    and later.can_take(request.conditions.channel, vessel, cargo)
}

// Whether two of the first `count` later tides can take the ship at this cargo.
spec fn can_take_twice(request: Request, vessel: Ship, count: Int, cargo: Int) -> Bool {
  any second in 0..count {
    can_take(request, vessel, second, cargo)
      and any first in 0..second { can_take(request, vessel, first, cargo) }
  }
}

// A price that some way of keeping the ship has, and that none is below, is its cost of keeping.
proof fn least_price_is_cost(request: Request, vessel: Ship, best: Keeping) {
  spec count = request.later_tides.size
  spec unserved_cost = request.weights.price(vessel, count + 1, vessel.lightest_cargo())

  require count > 0, best.cost <= unserved_cost
  require every at in 0..count { costs_at_least_on(request, vessel, at, best.cost) }
  require if best.sailing is some(found) {
    any at in 0..count { is_first_at_price(request, vessel, at, found, best.cost) }
  } else {
    best.cost == unserved_cost
  }

  claim request.is_cost_of_keeping(vessel, best.cost)

  // The sailing that was found is a way to keep the ship, so nothing above its price is the least.
  prove if best.sailing is some(found) {
    any at in 0..count {
      request.later_tides[at].can_sail(
        request.conditions.channel, vessel, found.cargo, found.departs.minute,
      ) and best.cost == request.weights.price(vessel, at + 1, found.cargo)
    }
  }
}
