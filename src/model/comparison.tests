// Compares the library's plans for drawn ports with what the slow model finds.
import ../plans { Plan }
import ../requests { Request }
import ../search
import ../units { Time }
import ../windows { Window }
import ./model { Choice }
import ./ports {
  cargoes_to_try, crowded_port, every_way, from_to, full_cargo, last_minute, port_count, small_port,
  small_ports,
}

fn check_priority(request: Request, all: [Choice], schedule: [Choice], plan: Plan) {
  for at, exporter in request.exporters {
    earned =
      model.due(request, all, at, schedule.size) - model.ships_among(request, at, schedule) * 1000
    expect plan.exporters[at].owed.units == max(0, exporter.owed.units + earned)
  }
}

// Checks the figures of each sailing in the plan, and returns them in the plan's order.
fn planned(request: Request, plan: Plan) -> List<Choice> {
  expect plan.sailing_order.size == plan.ships.count(entry => entry.outcome is :sails(_))
  var forgone = 0, schedule = List<Choice>()
  for name in plan.sailing_order {
    at = request.ships.find_where(each => each.name == name) else panic("an unknown ship")
    :sails(sailing) = plan.ships[at].outcome else panic("a ship in the order doesn't sail")
    (vessel, minute) = (request.ships[at], Int(sailing.departs.minute))
    expect model.can_sail(request, vessel, minute, sailing.cargo)
    expect model.carried(request.conditions.tide, request, vessel, minute) == sailing.cargo
    expect sailing.draft.units == model.draft_of(vessel, sailing.cargo)
    forgone += vessel.full_cargo - sailing.cargo
    schedule.push(Choice { ship: at, minute, gain: model.gain(request, vessel, sailing.cargo) })
  }

  expect plan.cargo_forgone == forgone
  schedule
}

test "the plan is the schedule that's worth most, and settles the priority" {
  for request in small_ports() {
    (plan, all) = (plans.plan(request), model.choices(request))
    (schedule, possible) = (planned(request, plan), model.schedules(request, all, []))
    expect plan.is_best and possible.has(schedule)

    worths = model.priority_worths(request, all, possible.map(each => each.size).max() else 0)
    best = model.score(request, worths, schedule)
    expect possible.map(each => model.score(request, worths, each)).max() == best
    check_priority(request, all, schedule, plan)

    // No ship could leave sooner in the same order at the same worth.
    for other in possible {
      if model.order(other) == model.order(schedule)
          and model.score(request, worths, other) == best {
        for at, choice in schedule { expect choice.minute <= other[at].minute }
      }
    }
  }
}

test "a crowded port's plan is the best unless it says otherwise, and settles the priority" {
  // At an effort of 500, this port's order is searched in full, but its room is counted too low.
  miscounted = 3865
  for request in every_way(from_to(0, 199) + [miscounted], crowded_port) {
    all = model.choices(request)
    possible = model.possible_sets(request, all)
    worths = model.priority_worths(request, all, possible.map(set => set.0.size).max() else 0)
    best = possible
      .map(((ships, gained)) => (gained + model.priority_worth(request, worths, ships), ships.size))
      .max()

    for effort in [1, 500, search.default_effort] {
      plan = plans.plan(request, effort)
      schedule = planned(request, plan)
      expect plan.is_best or effort < search.default_effort
      if plan.is_best { expect model.score(request, worths, schedule) == best }
      check_priority(request, all, schedule, plan)
    }
  }
}

test "with any effort, no ship stays if the channel is free when it's willing to go" {
  for request in small_ports() + every_way(from_to(0, 299), crowded_port) {
    (all, gap) = (model.choices(request), request.conditions.channel.gap_minutes)
    for effort in [1, 500] {
      schedule = planned(request, plans.plan(request, effort))
      if request.max_departures == schedule.size { continue }
      for choice in all.filter(each => not model.order(schedule).has(each.ship)) {
        expect schedule.any(other => (other.minute - choice.minute).abs() < gap)
      }
    }
  }
}

test "with any effort, no ship could leave sooner with as much cargo and no other ship moved" {
  for request in small_ports() + every_way(from_to(0, 299), crowded_port) {
    (all, gap) = (model.choices(request), request.conditions.channel.gap_minutes)
    for effort in [1, 500, search.default_effort] {
      schedule = planned(request, plans.plan(request, effort))
      for given in schedule {
        others = schedule.filter(other => other.ship != given.ship)
        for sooner in all.filter(each => each.ship == given.ship and each.minute < given.minute) {
          expect sooner.gain < given.gain
            or others.any(other => (other.minute - sooner.minute).abs() < gap)
        }
      }
    }
  }
}

fn minutes_in(found: [Window]) -> List<Int> {
  found.flat_map(window => from_to(window.opens.minute, window.closes.minute))
}

test "each ship has the windows and the reason for staying that trying everything gives" {
  for request in small_ports() {
    (plan, all) = (plans.plan(request), model.choices(request))
    for at, vessel in request.ships {
      entry = plan.ships[at]
      minutes = from_to(0, last_minute)
      with_any_cargo = minutes.filter(minute => {
        cargoes_to_try().any(cargo => model.can_sail(request, vessel, minute, cargo))
      })

      expect minutes_in(entry.lightest_windows) == with_any_cargo
      expect minutes_in(entry.full_windows)
        == minutes.filter(minute => model.can_sail(request, vessel, minute, full_cargo))

      is_ready = all.any(choice => choice.ship == at)
      loads = cargoes_to_try().any(cargo => model.is_loaded(vessel, last_minute, cargo))
      expect match entry.outcome {
        :sails(_) | :passed_over(_) => is_ready
        :waits_for_cargo(_) => not is_ready and not with_any_cargo.is_empty()
        :too_deep => loads and with_any_cargo.is_empty()
        :not_loaded => not loads
      }
    }
  }
}

test "the small ports often have each thing that can happen" {
  var seen = Map<Text, Int>()
  for seed in 0..port_count {
    for entry in plans.plan(small_port(seed)).ships {
      seen.increment(match entry.outcome {
        :sails(sailing) => if sailing.forgone > 0 { "lightened" } else { "full" }
        :passed_over(_) => "passed over"
        :waits_for_cargo(_) => "waits"
        :too_deep => "too deep"
        :not_loaded => "not loaded"
      })
    }
  }

  expect seen.size == 6 and seen.all((_, count) => count >= 200)
}

test "the sailing shown for a ship that stays is its fullest once rounded, and then its earliest" {
  var seen = Map<Text, Int>()
  for request in small_ports() {
    for at, entry in plans.plan(request).ships {
      :passed_over(shown) | :waits_for_cargo(shown) = entry.outcome else continue
      vessel = request.ships[at]
      cargoes = from_to(0, last_minute)
        .map(minute => model.carried(request.conditions.tide, request, vessel, minute) else 0)
      expect cargoes.max() == shown.cargo and cargoes.find(shown.cargo) == shown.departs.minute

      is_round = shown.cargo % vessel.loading.step == 0
      if shown.forgone == 0 {
        if not is_round { seen.increment("full, and no multiple") }
      } else if model.can_sail(request, vessel, shown.departs.minute, shown.cargo + 1) {
        seen.increment(
          if is_round {
            "rounded to a multiple"
          } else if shown.cargo == vessel.minimum_cargo {
            "held at its minimum"
          } else {
            "held at what's aboard"
          }
        )
      }
    }
  }

  expect seen.size == 4 and seen.all((_, count) => count >= 20)
}

test "each ship has the cost of keeping and the later sailing that trying everything gives" {
  var seen = Map<Text, Int>()
  for request in small_ports() {
    for at, entry in plans.plan(request).ships {
      (vessel, looks_ahead) = (request.ships[at], not request.later_tides.is_empty())
      expect entry.cost_of_keeping
        == if looks_ahead { model.cost_of_keeping(request, vessel) } else { none }
      if not looks_ahead or entry.outcome is :sails(_) {
        expect entry.later_sailing is none and entry.stop_loading_at is none
      } else if model.later_sailing(request, vessel) is some(later) {
        sailing = entry.later_sailing else panic("a later sailing was missed")
        expect sailing.departs == Time { minute: later.minute } and sailing.cargo == later.cargo
        expect entry.stop_loading_at == sailing.cargo
        seen.increment("tide {later.number}")
        if model.later_sailings(request, vessel).count(each => each.price == later.price) > 1 {
          seen.increment("a tie")
        }
      } else {
        expect entry.later_sailing is none and entry.stop_loading_at == model.lightest(vessel)
        seen.increment("no later sailing")
      }
    }
  }

  expect seen.size == 5 and seen.all((_, count) => count >= 30)
}

test "each ship has the warnings that trying every other later tide gives" {
  var seen = Map<Text, Int>()
  for request in small_ports() {
    for at, entry in plans.plan(request).ships {
      cargo: Int? = if entry.outcome is :sails(sailing) { sailing.cargo } else { none }
      expect entry.warnings == model.warnings(request, request.ships[at], cargo)
      seen.increment("{cargo is none} {entry.later_sailing is none} {entry.warnings}")
    }
  }

  // Each ship sails or has no later sailing, with off_step or without, or has one and any warnings.
  expect seen.size == 8 and seen.all((_, count) => count >= 20)
}
