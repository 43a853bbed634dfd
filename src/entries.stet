// A ship's entry in the plan, which is written once the departures have been awarded.
import ./keeping { Keeping }
import ./prospects { Prospect, is_ready }
import ./requests { Request }
import ./sailings { Sailing }
import ./ship { Ship }
import ./units { Tonnes }
import ./windows { Conditions, DraftTable, Window }

pub type Outcome =
  | sails(Sailing)
  | passed_over(Sailing)  // It was ready to make this sailing, but other ships got the departures.
  | waits_for_cargo(Sailing)  // Even this, its fullest sailing, would leave too much behind.
  | not_loaded  // It can't be at the channel with its minimum before the channel closes.
  | too_deep  // Once it's loaded, there's never enough water.

// A risk in loading a ship as the plan says. It changes no decision or figure.
pub type Warning =
  | off_step  // Its loader has to stop short of full, at a cargo that isn't a multiple of its step.
  | last_chance  // It stays, and just the tide of its later sailing can take it at that cargo.

pub data ShipPlan {
  name: Text,
  exporter: Text,
  full_windows: List<Window>,
  lightest_cargo: Tonnes,
  lightest_windows: List<Window>,
  outcome: Outcome,
  // These three are none unless the request has later tides.
  cost_of_keeping: Int? = none,  // in tonnes
  later_sailing: Sailing? = none,  // if it stays, and a later tide can take it. It isn't a booking.
  stop_loading_at: Tonnes? = none,  // if it stays
  warnings: List<Warning> = [],  // in the order of Warning's cases
}

// Returns the cargo at which the ship's loader is to stop, or none if the plan doesn't say.
pub fn ShipPlan.stop(self) -> Tonnes? {
  if @outcome is :sails(sailing) { sailing.cargo } else { @stop_loading_at }
}

// Returns the ship's whole entry. `awarded` is its sailing, if it was given a departure.
pub fn write(
  request: Request,
  drafts: DraftTable,
  vessel: Ship,
  kept: Keeping,
  prospect: Prospect,
  awarded: Sailing?,
) -> ShipPlan {
  proved require drafts.conditions == request.conditions, prospect.is_justified(request, vessel)
  proved require kept.is_cheapest(request, vessel), kept.knows_chances(request, vessel)
  proved require if awarded is some(sailing) { may_sail(request, vessel, sailing) }
  claim result.describes(request.conditions, vessel)
  claim result.outcome.is_sound(request.conditions, vessel)
  claim result.outcome.is_justified(request, vessel)
  claim result.looks_ahead(request, vessel)
  claim result.warns(request, vessel)
  claim if result.outcome is :sails(sailing) { awarded == sailing } else { awarded is none }

  var entry = ShipPlan {
    name: vessel.name,
    exporter: vessel.exporter,
    full_windows: drafts.windows(vessel, vessel.full_cargo),
    lightest_cargo: vessel.lightest_cargo(),
    lightest_windows: drafts.windows(vessel, vessel.lightest_cargo()),
    outcome: if awarded is some(sailing) { :sails(sailing) } else { reason_to_stay(prospect) },
  }

  if not request.later_tides.is_empty() {
    entry.cost_of_keeping = kept.cost
    if awarded is none {
      entry.later_sailing = kept.sailing
      entry.stop_loading_at = kept.sailing?.cargo else vessel.lightest_cargo()
    }
  }

  if entry.stop() is some(stop) and is_off_step(vessel, stop) { entry.warnings.push(:off_step) }
  if awarded is none and kept.is_last_chance { entry.warnings.push(:last_chance) }
  entry
}

fn reason_to_stay(prospect: Prospect) -> Outcome {
  match prospect {
    :ready(sailing) => :passed_over(sailing)
    :too_light(sailing) => :waits_for_cargo(sailing)
    :not_loaded => :not_loaded
    :too_deep => :too_deep
  }
}

fn is_off_step(vessel: Ship, stop: Tonnes) -> Bool {
  vessel.loading.tonnes < stop < vessel.full_cargo and stop % vessel.loading.step != 0
}

// Whether the ship could make this sailing, and it's worth making.
pub spec fn may_sail(request: Request, vessel: Ship, sailing: Sailing) -> Bool {
  Outcome.sails(sailing).is_sound(request.conditions, vessel)
    and Outcome.sails(sailing).is_justified(request, vessel)
}

// Whether the sailing in this outcome, if it has one, is one that the ship could make.
internal spec fn Outcome.is_sound(self, conditions: Conditions, vessel: Ship) -> Bool {
  opaque
  match self {
    :sails(sailing) | :passed_over(sailing) | :waits_for_cargo(sailing) => {
      sailing.is_sound(conditions, vessel) and sailing.is_exact(conditions, vessel)
    }
    :not_loaded | :too_deep => true
  }
}

// Whether this outcome is true of the ship. Just the ships that are ready sail or are passed over.
internal spec fn Outcome.is_justified(self, request: Request, vessel: Ship) -> Bool {
  opaque
  conditions = request.conditions
  loads_in_time = vessel.can_load(vessel.lightest_cargo(), conditions.closes.minute)
  (self is :sails(_) | :passed_over(_)) == is_ready(request, vessel) and match self {
    :sails(sailing) => request.is_worth_sailing(vessel, sailing.cargo)
    :passed_over(sailing) => {
      sailing.is_fullest(conditions, vessel) and request.is_worth_sailing(vessel, sailing.cargo)
    }
    :waits_for_cargo(sailing) => {
      sailing.is_fullest(conditions, vessel) and not request.is_worth_sailing(vessel, sailing.cargo)
    }
    :not_loaded => not loads_in_time
    :too_deep => loads_in_time and every minute: Int {
      every cargo: Tonnes { not conditions.can_sail(vessel, cargo, minute) }
    }
  }
}

// Whether this entry is the ship's, and has its windows for a full load and for the lightest.
internal spec fn ShipPlan.describes(self, conditions: Conditions, vessel: Ship) -> Bool {
  @name == vessel.name
    and @exporter == vessel.exporter
    and @lightest_cargo == max(vessel.minimum_cargo, vessel.loading.tonnes)
    and conditions.has_windows(vessel, vessel.full_cargo, @full_windows)
    and conditions.has_windows(vessel, @lightest_cargo, @lightest_windows)
}

// Whether this entry has the ship's cost of keeping, and if it stays, its later sailing and where
// to stop loading. With no later tides it has none of them.
internal spec fn ShipPlan.looks_ahead(self, request: Request, vessel: Ship) -> Bool {
  has_no_advice = @later_sailing is none and @stop_loading_at is none
  if request.later_tides.is_empty() { return @cost_of_keeping is none and has_no_advice }
  cost = @cost_of_keeping else return false
  if @outcome is :sails(_) {
    return request.is_cost_of_keeping(vessel, cost) and has_no_advice
  }

  Keeping { cost, sailing: @later_sailing }.is_cheapest(request, vessel)
    and @stop_loading_at
      == (@later_sailing?.cargo else max(vessel.minimum_cargo, vessel.loading.tonnes))
}

// Whether this entry has each warning just when it applies, once, and in order.
internal spec fn ShipPlan.warns(self, request: Request, vessel: Ship) -> Bool {
  opaque
  stop: Tonnes? = if @outcome is :sails(sailing) { sailing.cargo } else { @stop_loading_at }
  misses_step = stop is some(tonnes)
    and vessel.loading.tonnes < tonnes < vessel.full_cargo
    and tonnes.floor_mod(vessel.loading.step) != 0

  is_last_chance =
    @later_sailing is some(later) and not request.has_two_chances(vessel, later.cargo)
  match @warnings {
    [] => not misses_step and not is_last_chance
    [:off_step] => misses_step and not is_last_chance
    [:last_chance] => not misses_step and is_last_chance
    [:off_step, :last_chance] => misses_step and is_last_chance
    else => false
  }
}
