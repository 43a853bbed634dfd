// What each ship could do with the channel to itself, which decides whether it's ready.
import ./requests { Request }
import ./sailings { Sailing }
import ./search { Worth }
import ./ship { Ship }
import ./units { Tonnes }
import ./windows { DraftTable }

// Each sailing here is the ship's fullest on this tide.
pub type Prospect =
  | ready(Sailing)
  | too_light(Sailing)  // It would leave more behind than it costs to keep the ship.
  | not_loaded          // It can't be at the channel with its minimum before the channel closes.
  | too_deep            // Once it's loaded, there's never enough water.

// Whether the ship could sail on this tide with the channel to itself, at a load that's worth it.
pub spec fn is_ready(request: Request, vessel: Ship) -> Bool {
  any minute: Int {
    any cargo: Tonnes {
      request.conditions.can_sail(vessel, cargo, minute)
        and vessel.is_stop(cargo)
        and request.is_worth_sailing(vessel, cargo)
    }
  }
}

// Whether this prospect is true of the ship.
internal spec fn Prospect.is_justified(self, request: Request, vessel: Ship) -> Bool {
  opaque
  conditions = request.conditions
  loads_in_time = vessel.can_load(vessel.lightest_cargo(), conditions.closes.minute)
  (self is :ready(_)) == is_ready(request, vessel) and match self {
    :ready(sailing) | :too_light(sailing) => {
      sailing.is_sound(conditions, vessel)
        and sailing.is_exact(conditions, vessel)
        and sailing.is_fullest(conditions, vessel)
        and request.is_worth_sailing(vessel, sailing.cargo) == (self is :ready(_))
    }
    :not_loaded => not loads_in_time
    :too_deep => loads_in_time and every minute: Int {
      every cargo: Tonnes { not conditions.can_sail(vessel, cargo, minute) }
    }
  }
}

pub fn assess(
  request: Request,
  drafts: DraftTable,
  vessel: Ship,
  cost_of_keeping: Int,
) -> Prospect {
  proved require drafts.conditions == request.conditions
  proved require request.is_cost_of_keeping(vessel, cost_of_keeping)
  claim result.is_justified(request, vessel)

  if vessel.most_loaded(request.conditions.closes.minute) is none { return :not_loaded }
  sailing = sailings.fullest(drafts, vessel) else return :too_deep
  is_worth_it = worth(vessel, sailing.cargo, cost_of_keeping) is not none
  if is_worth_it { :ready(sailing) } else { :too_light(sailing) }
}

// Returns the tonnes that are gained by sailing now with this cargo, or none if waiting is better.
// Priority has no part in it, so an exporter's claim never pushes its own ship out too light.
pub fn worth(vessel: Ship, cargo: Tonnes, cost_of_keeping: Int) -> Worth? {
  claim (result is not none) == (vessel.full_cargo - cargo <= cost_of_keeping)

  gain = cost_of_keeping - (vessel.full_cargo - cargo)
  if gain >= 0 { gain } else { none }
}
