// What it costs to keep a ship for a later tide, and how it would sail then.
part proofs/keeping

import ./requests { Request }
import ./sailings { Sailing }
import ./ship { Ship }
import ./units { Tonnes }
import ./windows { Conditions, DraftTable }

pub data Keeping {
  cost: Int,  // in tonnes, so it's also the most that the ship will leave behind to sail now
  sailing: Sailing?,  // none if no later tide can take the ship
  // whether there's a sailing, and no other later tide can take its cargo
  is_last_chance: Bool = false,
}

// Whether the cost is the least that there is, and the sailing is the one that has that price. If
// there's none, no later tide can take the ship.
internal spec fn Keeping.is_cheapest(self, request: Request, vessel: Ship) -> Bool {
  request.is_cost_of_keeping(vessel, @cost)
    and if @sailing is some(sailing) {
      any at in 0..request.later_tides.size {
        is_first_at_price(request, vessel, at, sailing, @cost)
      }
    } else {
      every later in request.later_tides {
        every minute: Int {
          every cargo: Tonnes {
            not later.can_sail(request.conditions.channel, vessel, cargo, minute)
          }
        }
      }
    }
}

internal spec fn Keeping.knows_chances(self, request: Request, vessel: Ship) -> Bool {
  @is_last_chance
    == (@sailing is some(sailing) and not request.has_two_chances(vessel, sailing.cargo))
}

// Whether the ship could make this sailing on the later tide at this position, with these exact
// figures, and no sailing on an earlier tide or at an earlier minute is as cheap.
spec fn is_first_at_price(
  request: Request,
  vessel: Ship,
  at: Int,
  sailing: Sailing,
  price: Int,
) -> Bool {
  require 0 <= at < request.later_tides.size

  price == request.weights.price(vessel, at + 1, sailing.cargo)
    and (any conditions: Conditions {
      request.later_tides[at].has_conditions(request.conditions, conditions)
        and sailing.is_sound(conditions, vessel)
        and sailing.is_exact(conditions, vessel)
    })
    and every other in 0..=at {
      every minute: Int {
        every cargo: Tonnes {
          if request.later_tides[other].can_sail(request.conditions.channel, vessel, cargo, minute)
              and vessel.is_stop(cargo)
              and (other < at or minute < sailing.departs.minute) {
            price < request.weights.price(vessel, other + 1, cargo)
          }
        }
      }
    }
}

// Finds the ship's cheapest later sailing. `later` has a table for each later tide, in order.
pub fn cheapest(request: Request, later: [DraftTable], vessel: Ship) -> Keeping {
  proved require later.size == request.later_tides.size,
    every at, each in request.later_tides {
      each.has_conditions(request.conditions, later[at].conditions)
    }

  claim result.is_cheapest(request, vessel) and result.knows_chances(request, vessel)

  usual_cost = request.weights.usual_cost(vessel)
  if later.is_empty() {
    // A ship that waits is taken to leave full, unless no more ore is coming.
    is_finished = vessel.loading.tonnes_per_hour == 0
    lacking = if is_finished { vessel.full_cargo - vessel.loading.tonnes } else { 0 }
    return Keeping { cost: usual_cost + lacking, sailing: none }
  }

  // Until a tide can take it, the ship is priced as leaving at its lightest after the last one.
  var best = Keeping {
    cost: usual_cost * (later.size + 1) + vessel.full_cargo - vessel.lightest_cargo(),
    sailing: none,
  }

  spec unserved_cost = best.cost
  for at, drafts in later {
    invariant best.cost <= unserved_cost
    invariant every done in 0..at { costs_at_least_on(request, vessel, done, best.cost) }
    invariant if best.sailing is some(found) {
      any done in 0..at { is_first_at_price(request, vessel, done, found, best.cost) }
    } else {
      best.cost == unserved_cost and every done in 0..at { cannot_take(request, vessel, done) }
    }

    invariant if best.sailing is some(found) {
      (any done in 0..at { can_take(request, vessel, done, found.cargo) })
        and best.is_last_chance == not can_take_twice(request, vessel, at, found.cargo)
    } else {
      not best.is_last_chance
    }

    prove every minute: Int {
      every cargo: Tonnes {
        request.later_tides[at].can_sail(request.conditions.channel, vessel, cargo, minute)
          == drafts.conditions.can_sail(vessel, cargo, minute)
      }
    }

    sailing = sailings.fullest(drafts, vessel) else continue
    price = usual_cost * (at + 1) + sailing.forgone
    if best.sailing is some(found) and price >= best.cost {
      prove vessel.is_stop(found.cargo) and found.cargo >= vessel.lightest_cargo()
      prove if sailing.cargo >= found.cargo {
        drafts.conditions.can_sail(vessel, found.cargo, sailing.departs.minute)
      }

      if sailing.cargo >= found.cargo { best.is_last_chance = false }
    } else {
      // No earlier tide can take this much, or it would have been as cheap.
      prove every done in 0..at {
        request.weights.price(vessel, done + 1, sailing.cargo) <= price
      }

      prove every done in 0..at { not can_take(request, vessel, done, sailing.cargo) }
      best = Keeping { cost: price, sailing, is_last_chance: true }
    }
  }

  proof least_price_is_cost(request, vessel, best)
  best
}
