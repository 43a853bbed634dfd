// What it costs to keep a ship for a later tide, and how it would sail then.
part proofs/keeping

import ./requests { Request }
import ./sailings { Sailing }
import ./ship { Ship }
import ./units { Tonnes }
import ./windows { Conditions, DraftTable }

pub data Keeping {
  cost: Int,  // in tonnes, so it's also the most that the ship will leave behind to sail now
  sailing: Sailing?,  // none if no later tide can take the ship
  // whether there's a sailing, and no other later tide can take its cargo
  is_last_chance: Bool = false,
}

// The ship's fullest sailing on the later tide that has this number, and the price of waiting for
// it.
data Chance { number: Int, sailing: Sailing, price: Int }

// Returns the ship's cost of keeping and its later sailing, and whether that's its last chance.
// `later` has a table for each later tide, in order.
pub fn assess(request: Request, later: [DraftTable], vessel: Ship) -> Keeping {
  proved require are_later_tables(request, later)
  claim result.is_cheapest(request, vessel) and result.knows_chances(request, vessel)

  if later.is_empty() {
    return Keeping { cost: cost_with_no_later_tides(request, vessel), sailing: none }
  }

  chances = find_chances(request, later, vessel)
  best = cheapest(chances)
    else return Keeping { cost: cost_with_no_chance(request, vessel), sailing: none }

  proof first_cheapest_chance_is_best(request, vessel, chances, best)
  proof chances_are_all_there_are(request, vessel, chances, best)
  Keeping { cost: best.price, sailing: best.sailing, is_last_chance: is_only_chance(chances, best) }
}

// The ship is taken to leave full on the next tide, unless no more ore is coming.
fn cost_with_no_later_tides(request: Request, vessel: Ship) -> Int {
  is_finished = vessel.loading.tonnes_per_hour == 0
  lacking = if is_finished { vessel.full_cargo - vessel.loading.tonnes } else { 0 }
  request.weights.usual_cost(vessel) + lacking
}

// A ship that no later tide can take is priced as leaving at its lightest on the one after the
// last.
fn cost_with_no_chance(request: Request, vessel: Ship) -> Int {
  forgone = vessel.full_cargo - vessel.lightest_cargo()
  request.weights.usual_cost(vessel) * (request.later_tides.size + 1) + forgone
}

// Returns a chance for each later tide that can take the ship, in order.
fn find_chances(request: Request, later: [DraftTable], vessel: Ship) -> List<Chance> {
  proved require are_later_tables(request, later)
  claim are_chances(request, vessel, later.size, result)

  var chances = List<Chance>()
  for at, drafts in later {
    invariant are_chances(request, vessel, at, chances)

    sailing = sailings.fullest(drafts, vessel) else continue
    price = request.weights.usual_cost(vessel) * (at + 1) + sailing.forgone
    chances.push(Chance { number: at + 1, sailing, price })
  }

  chances
}

// The earlier tide wins a tie.
fn cheapest(chances: [Chance]) -> Chance? {
  chances.min_by(chance => (chance.price, chance.number))
}

// Whether no other later tide can take as much cargo as this one.
fn is_only_chance(chances: [Chance], own: Chance) -> Bool {
  not chances.any(other => other.number != own.number and other.sailing.cargo >= own.sailing.cargo)
}

// Whether the cost is the least that there is, and the sailing is the one that has that price. If
// there's none, no later tide can take the ship.
internal spec fn Keeping.is_cheapest(self, request: Request, vessel: Ship) -> Bool {
  request.is_cost_of_keeping(vessel, @cost)
    and if @sailing is some(sailing) {
      any at in 0..request.later_tides.size {
        is_first_at_price(request, vessel, at, sailing, @cost)
      }
    } else {
      every later in request.later_tides {
        every minute: Int {
          every cargo: Tonnes {
            not later.can_sail(request.conditions.channel, vessel, cargo, minute)
          }
        }
      }
    }
}

// Whether `is_last_chance` is set just when there's a later sailing, and no two later tides could
// each take its cargo.
internal spec fn Keeping.knows_chances(self, request: Request, vessel: Ship) -> Bool {
  @is_last_chance
    == (@sailing is some(sailing) and not request.has_two_chances(vessel, sailing.cargo))
}

// Whether the ship could make this sailing on the later tide at this position, with these exact
// figures, and no sailing on an earlier tide or at an earlier minute is as cheap.
spec fn is_first_at_price(
  request: Request,
  vessel: Ship,
  at: Int,
  sailing: Sailing,
  price: Int,
) -> Bool {
  require 0 <= at < request.later_tides.size

  price == request.weights.price(vessel, at + 1, sailing.cargo)
    and (any conditions: Conditions {
      request.later_tides[at].has_conditions(request.conditions, conditions)
        and sailing.is_sound(conditions, vessel)
        and sailing.is_exact(conditions, vessel)
    })
    and every other in 0..=at {
      every minute: Int {
        every cargo: Tonnes {
          if request.later_tides[other].can_sail(request.conditions.channel, vessel, cargo, minute)
              and vessel.is_stop(cargo)
              and (other < at or minute < sailing.departs.minute) {
            price < request.weights.price(vessel, other + 1, cargo)
          }
        }
      }
    }
}
