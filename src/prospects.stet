// What each ship could do with the channel to itself, which decides whether it's ready.
import ./keeping { Keeping }
import ./requests { Request }
import ./sailings { Sailing }
import ./search { Worth }
import ./ship { Ship }
import ./units { Tonnes }
import ./windows { Conditions, DraftTable, Window }

pub type Outcome =
  | sails(Sailing)
  | passed_over(Sailing)  // It was ready to make this sailing, but other ships got the departures.
  | waits_for_cargo(Sailing)  // Even this, its fullest sailing, would leave too much behind.
  | not_loaded  // It can't be at the channel with its minimum before the channel closes.
  | too_deep  // Once it's loaded, there's never enough water.

// A risk in loading a ship as the plan says. It changes no decision or figure.
pub type Warning =
  | off_step  // Its loader has to stop short of full, at a cargo that isn't a multiple of its step.
  | last_chance  // It stays, and just the tide of its later sailing can take it at that cargo.

pub data ShipPlan {
  name: Text,
  exporter: Text,
  full_windows: List<Window>,
  lightest_cargo: Tonnes,
  lightest_windows: List<Window>,
  outcome: Outcome,
  // These three are none unless the request has later tides.
  cost_of_keeping: Int? = none,  // in tonnes
  later_sailing: Sailing? = none,  // if it stays, and a later tide can take it. It isn't a booking.
  stop_loading_at: Tonnes? = none,  // if it stays
  warnings: List<Warning> = [],  // in the order of Warning's cases
}

// Whether the sailing in this outcome, if it has one, is one that the ship could make.
internal spec fn Outcome.is_sound(self, conditions: Conditions, vessel: Ship) -> Bool {
  opaque
  match self {
    :sails(sailing) | :passed_over(sailing) | :waits_for_cargo(sailing) => {
      sailing.is_sound(conditions, vessel) and sailing.is_exact(conditions, vessel)
    }
    :not_loaded | :too_deep => true
  }
}

// Whether the ship could sail on this tide with the channel to itself, at a load that's worth it.
pub spec fn is_ready(request: Request, vessel: Ship) -> Bool {
  any minute: Int {
    any cargo: Tonnes {
      request.conditions.can_sail(vessel, cargo, minute)
        and vessel.is_stop(cargo)
        and request.is_worth_sailing(vessel, cargo)
    }
  }
}

// Whether this outcome is true of the ship. Just the ships that are ready sail or are passed over.
internal spec fn Outcome.is_justified(self, request: Request, vessel: Ship) -> Bool {
  opaque
  conditions = request.conditions
  loads_in_time = vessel.can_load(vessel.lightest_cargo(), conditions.closes.minute)
  (self is :sails(_) | :passed_over(_)) == is_ready(request, vessel) and match self {
    :sails(sailing) => request.is_worth_sailing(vessel, sailing.cargo)
    :passed_over(sailing) => {
      sailing.is_fullest(conditions, vessel) and request.is_worth_sailing(vessel, sailing.cargo)
    }
    :waits_for_cargo(sailing) => {
      sailing.is_fullest(conditions, vessel) and not request.is_worth_sailing(vessel, sailing.cargo)
    }
    :not_loaded => not loads_in_time
    :too_deep => loads_in_time and every minute: Int {
      every cargo: Tonnes { not conditions.can_sail(vessel, cargo, minute) }
    }
  }
}

// Whether this entry is the ship's, and has its windows for a full load and for the lightest.
internal spec fn ShipPlan.describes(self, conditions: Conditions, vessel: Ship) -> Bool {
  @name == vessel.name
    and @exporter == vessel.exporter
    and @lightest_cargo == max(vessel.minimum_cargo, vessel.loading.tonnes)
    and conditions.has_windows(vessel, vessel.full_cargo, @full_windows)
    and conditions.has_windows(vessel, @lightest_cargo, @lightest_windows)
}

// Whether this entry has the ship's cost of keeping, and if it stays, its later sailing and where
// to stop loading. With no later tides it has none of them.
internal spec fn ShipPlan.looks_ahead(self, request: Request, vessel: Ship) -> Bool {
  has_no_advice = @later_sailing is none and @stop_loading_at is none
  if request.later_tides.is_empty() { return @cost_of_keeping is none and has_no_advice }
  cost = @cost_of_keeping else return false
  if @outcome is :sails(_) {
    return request.is_cost_of_keeping(vessel, cost) and has_no_advice
  }

  Keeping { cost, sailing: @later_sailing }.is_cheapest(request, vessel)
    and @stop_loading_at
      == (@later_sailing?.cargo else max(vessel.minimum_cargo, vessel.loading.tonnes))
}

// Whether this entry has each warning just when it applies, once, and in order.
internal spec fn ShipPlan.warns(self, request: Request, vessel: Ship) -> Bool {
  opaque
  stop: Tonnes? = if @outcome is :sails(sailing) { sailing.cargo } else { @stop_loading_at }
  is_off_step = stop is some(tonnes)
    and vessel.loading.tonnes < tonnes < vessel.full_cargo
    and tonnes.floor_mod(vessel.loading.step) != 0

  is_last_chance =
    @later_sailing is some(later) and not request.has_two_chances(vessel, later.cargo)
  match @warnings {
    [] => not is_off_step and not is_last_chance
    [:off_step] => is_off_step and not is_last_chance
    [:last_chance] => not is_off_step and is_last_chance
    [:off_step, :last_chance] => is_off_step and is_last_chance
    else => false
  }
}

// Returns the ship's windows, and what becomes of it if it's given no departure.
pub fn assess(request: Request, drafts: DraftTable, vessel: Ship, kept: Keeping) -> ShipPlan {
  proved require drafts.conditions == request.conditions, kept.is_cheapest(request, vessel)
  proved require kept.knows_chances(request, vessel)
  claim result.describes(drafts.conditions, vessel)
  claim result.outcome is not :sails(_) and result.outcome.is_sound(drafts.conditions, vessel)
  claim result.outcome.is_justified(request, vessel)
  claim result.looks_ahead(request, vessel)
  claim result.warns(request, vessel)

  has_later_tides = not request.later_tides.is_empty()
  stop = kept.sailing?.cargo else vessel.lightest_cargo()
  ShipPlan {
    name: vessel.name,
    exporter: vessel.exporter,
    full_windows: drafts.windows(vessel, vessel.full_cargo),
    lightest_cargo: vessel.lightest_cargo(),
    lightest_windows: drafts.windows(vessel, vessel.lightest_cargo()),
    outcome: reason_to_stay(drafts, vessel, kept.cost),
    cost_of_keeping: if has_later_tides { kept.cost } else { none },
    later_sailing: kept.sailing,
    stop_loading_at: if has_later_tides { stop } else { none },
    warnings: if has_later_tides { warnings_for(vessel, stop, kept.is_last_chance) } else { [] },
  }
}

// Returns the warnings for a ship whose loader is to stop at this cargo.
pub fn warnings_for(vessel: Ship, stop: Tonnes, is_last_chance: Bool) -> List<Warning> {
  var warnings = List<Warning>()
  if vessel.loading.tonnes < stop < vessel.full_cargo and stop % vessel.loading.step != 0 {
    warnings.push(:off_step)
  }

  if is_last_chance { warnings.push(:last_chance) }
  warnings
}

fn reason_to_stay(drafts: DraftTable, vessel: Ship, cost_of_keeping: Int) -> Outcome {
  if vessel.most_loaded(drafts.conditions.closes.minute) is none { return :not_loaded }
  sailing = sailings.fullest(drafts, vessel) else return :too_deep
  is_worth_it = worth(vessel, sailing.cargo, cost_of_keeping) is not none
  if is_worth_it { :passed_over(sailing) } else { :waits_for_cargo(sailing) }
}

// Returns the tonnes that are gained by sailing now with this cargo, or none if waiting is better.
// Priority has no part in it, so an exporter's claim never pushes its own ship out too light.
pub fn worth(vessel: Ship, cargo: Tonnes, cost_of_keeping: Int) -> Worth? {
  claim (result is not none) == (vessel.full_cargo - cargo <= cost_of_keeping)

  gain = cost_of_keeping - (vessel.full_cargo - cargo)
  if gain >= 0 { gain } else { none }
}
