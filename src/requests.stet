// All that the planner supplies for one high tide.
import json { Json }
import ./later_tides { Fault, LaterTide, most_tides }
import ./shares { Exporter }
import ./ship { Ship }
import ./units { Tonnes }
import ./windows { Conditions }

// Each weight is the cargo that the port would leave behind to gain one thing.
pub data Weights {
  waiting: Tonnes,        // a ship sails now, and not on a later tide
  blocked_berth: Tonnes,  // the same again, for each ship that's queued for its berth
  priority: Tonnes,       // a departure goes to an exporter that's one departure short
}

pub data Request is Json {
  conditions: Conditions,
  max_departures: Size? = none,  // for a limit besides the gap, such as tugs or pilots
  weights: Weights,
  exporters: List<Exporter>,
  ships: List<Ship>,
  later_tides: List<LaterTide> = [],  // the high tides that follow, in order
}

pub type Problem =
  | repeated_exporter(Text)
  | repeated_ship(Text)
  | unknown_exporter(ship: Text, exporter: Text)
  | bad_later_tide(number: Int, fault: Fault)  // The first later tide is number 1.

pub Problem is Shown {
  fn text(self) -> Text {
    match self {
      :repeated_exporter(name) => "the exporter {name} is listed twice"
      :repeated_ship(name) => "the ship {name} is listed twice"
      :unknown_exporter(vessel, name) => "the ship {vessel} has an unknown exporter, {name}"
      :bad_later_tide(number, fault) => "later tide {number}: {fault.reason}"
    }
  }
}

// Whether sailing with this cargo leaves no more behind than it would cost to keep the ship.
internal spec fn Request.is_worth_sailing(self, vessel: Ship, cargo: Int) -> Bool {
  @keeping_costs_at_least(vessel, vessel.full_cargo - cargo)
}

// Whether every way to keep the ship costs this much or more. It could make any sailing on any
// later tide with a rounded cargo, or leave at its lightest on the tide after the last. With no
// later tides, it leaves on the next with all that its loader will give it.
internal spec fn Request.keeping_costs_at_least(self, vessel: Ship, tonnes: Int) -> Bool {
  opaque
  if @later_tides.is_empty() {
    most = if vessel.loading.tonnes_per_hour > 0 {
      vessel.full_cargo
    } else {
      vessel.loading.tonnes
    }

    return tonnes <= @weights.price(vessel, 1, most)
  }

  lightest = max(vessel.minimum_cargo, vessel.loading.tonnes)
  tonnes <= @weights.price(vessel, @later_tides.size + 1, lightest)
    and every at, later in @later_tides {
      every minute: Int {
        every cargo: Tonnes {
          if later.can_sail(@conditions.channel, vessel, cargo, minute) and vessel.is_stop(cargo) {
            tonnes <= @weights.price(vessel, at + 1, cargo)
          }
        }
      }
    }
}

// Whether this is the cost of the cheapest way to keep the ship.
internal spec fn Request.is_cost_of_keeping(self, vessel: Ship, cost: Int) -> Bool {
  every tonnes: Int { @keeping_costs_at_least(vessel, tonnes) == (tonnes <= cost) }
}

// Whether two of the later tides could each take the ship at this cargo, with the channel to
// itself.
internal spec fn Request.has_two_chances(self, vessel: Ship, cargo: Int) -> Bool {
  opaque
  any second, later in @later_tides {
    later.can_take(@conditions.channel, vessel, cargo) and any first in 0..second {
      @later_tides[first].can_take(@conditions.channel, vessel, cargo)
    }
  }
}

// The price of leaving with this cargo on the later tide that has this number.
internal spec fn Weights.price(self, vessel: Ship, number: Int, cargo: Int) -> Int {
  (@waiting + @blocked_berth * vessel.ships_waiting) * number + vessel.full_cargo - cargo
}

// Returns what it costs to keep this ship at its berth for one more tide.
internal fn Weights.usual_cost(self, vessel: Ship) -> Int {
  @waiting + @blocked_berth * vessel.ships_waiting
}

internal spec fn Request.has_good_names(self) -> Bool {
  @exporters.all_distinct(exporter => exporter.name)
    and @ships.all_distinct(vessel => vessel.name)
    and every vessel in @ships {
      any exporter in @exporters { exporter.name == vessel.exporter }
    }
}

// Fails unless each name stands for one exporter or one ship.
internal fn Request.check_names(self) {
  claim succeeds == @has_good_names()

  var exporters = Set<Text>(), ships = Set<Text>()
  for exporter in @exporters {
    if not exporters.add(exporter.name) { fail Problem.repeated_exporter(exporter.name) }
  }

  for vessel in @ships {
    if not ships.add(vessel.name) { fail Problem.repeated_ship(vessel.name) }
    if not exporters.has(vessel.exporter) {
      fail Problem.unknown_exporter(vessel.name, vessel.exporter)
    }
  }
}

// Whether there are at most 60 later tides, and each keeps the rules. It doesn't use `most_tides`,
// so that a slip in that fails a proof.
internal spec fn Request.has_good_later_tides(self) -> Bool {
  @later_tides.size <= 60 and every at, later in @later_tides {
    last_closes = if at == 0 { @conditions.closes } else { @later_tides[at - 1].closes }
    later.keeps_rules(@conditions.channel, last_closes.minute)
  }
}

// Returns the conditions on each later tide, or fails if one of them breaks a rule. They have this
// tide's channel and clock.
internal fn Request.later_conditions(self) -> List<Conditions> {
  claim never panics  // So `Conditions` has no rule that `fault` doesn't look for.
  claim succeeds == @has_good_later_tides()
  claim if succeeds {
    result.size == @later_tides.size
      and every at, later in @later_tides { later.has_conditions(@conditions, result[at]) }
  }

  if @later_tides.size > most_tides { fail Problem.bad_later_tide(most_tides + 1, :too_many) }

  var found = List<Conditions>()
  for at, later in @later_tides {
    last_closes = if at == 0 { @conditions.closes } else { @later_tides[at - 1].closes }
    if later.fault(@conditions.channel, last_closes) is some(fault) {
      fail Problem.bad_later_tide(at + 1, fault)
    }

    found.push(Conditions {
      opens: @conditions.opens.with_minute(later.opens.minute),
      closes: later.closes,
      channel: @conditions.channel,
      tide: later.tide,
    })
  }

  found
}
