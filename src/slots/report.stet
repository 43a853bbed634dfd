// A plan as text, for a person to read.
import slots { Outcome, Plan, Sailing, ShipPlan, Time, Warning, Window }
import unicode

// Times are on the clock of `opens`, and have their date only if it's another day.
pub fn text(plan: Plan, opens: Time) -> Text {
  var sections: List<Text> = ["Departures from {opens}\n{sailing_order(plan, opens)}"]
  if not plan.is_best {
    sections.push("The search was cut short. This order is safe, but a better one may exist.\n")
  }

  if plan.sailing_order.size < plan.ships.size { sections.push("Staying\n{staying(plan)}") }
  if plan.ships.any(entry => entry.cost_of_keeping is not none) {
    sections.push("Later tides\n{later_table(plan, opens)}")
  }

  if not plan.ships.is_empty() { sections.push("Windows\n{window_table(plan, opens)}") }
  if not plan.exporters.is_empty() { sections.push("Priority for later tides\n{priority(plan)}") }
  if plan.ships.any(entry => not entry.warnings.is_empty()) {
    sections.push("Warnings\n{warnings(plan)}")
  }

  sections.join("\n")
}

fn sailing_order(plan: Plan, opens: Time) -> Text {
  if plan.sailing_order.is_empty() { return "No ship sails.\n" }

  var rows: List<List<Text>> = [
    ["departs", "ship", "exporter", "loaded by", "cargo", "forgone", "draft", "clearance"],
  ]

  for name in plan.sailing_order {
    entry = plan.ships.first_where(each => each.name == name) else panic("every ship has an entry")
    :sails(sailing) = entry.outcome else panic("a ship in the sailing order sails")
    rows.push([
      clock(sailing.departs, opens),
      entry.name,
      entry.exporter,
      clock(sailing.loaded_by, opens),
      tonnes(sailing.cargo),
      tonnes(sailing.forgone),
      "{sailing.draft} m",
      "{sailing.least_clearance} m",
    ])
  }

  unicode.format_table(rows, [:left, :left, :left, :left, :right, :right, :right, :right])
    + "Cargo forgone: {tonnes(plan.cargo_forgone)}\n"
}

fn staying(plan: Plan) -> Text {
  var rows = List<List<Text>>()
  for entry in plan.ships {
    if reason_to_stay(entry.outcome) is some(reason) {
      rows.push([entry.name, entry.exporter, reason])
    }
  }

  unicode.format_table(rows, [])
}

fn reason_to_stay(outcome: Outcome) -> Text? {
  match outcome {
    :sails(_) => none
    :passed_over(_) => "ready, but passed over"
    :waits_for_cargo(sailing) => "waits, as it would leave {tonnes(sailing.forgone)} behind"
    :not_loaded => "not loaded in time"
    :too_deep => "too deep for the water once it's loaded"
  }
}

fn later_table(plan: Plan, opens: Time) -> Text {
  var rows: List<List<Text>> = [["ship", "cost of keeping", "stop loading at", "later sailing"]]
  for entry in plan.ships {
    cost = entry.cost_of_keeping else panic("if one ship has a cost of keeping, they all do")
    var row: List<Text> = [entry.name, tonnes(cost)]
    if entry.stop_loading_at is some(stop) {
      row += [tonnes(stop), later_sailing(entry.later_sailing, opens)]
    }

    rows.push(row)
  }

  unicode.format_table(rows, [:left, :right, :right])
}

fn later_sailing(found: Sailing?, opens: Time) -> Text {
  sailing = found else return "no later tide can take it"
  (aboard, departs) = (clock(sailing.loaded_by, opens), clock(sailing.departs, opens))
  "aboard by {aboard}, departs {departs}, {tonnes(sailing.forgone)} forgone"
}

fn window_table(plan: Plan, opens: Time) -> Text {
  var rows: List<List<Text>> = [["ship", "full", "lightest", "at its lightest"]]
  for entry in plan.ships {
    rows.push([
      entry.name,
      spans(entry.full_windows, opens),
      tonnes(entry.lightest_cargo),
      spans(entry.lightest_windows, opens),
    ])
  }

  unicode.format_table(rows, [:left, :left, :right])
}

fn priority(plan: Plan) -> Text {
  var rows: List<List<Text>> = [["exporter", "departures owed"]]
  for exporter in plan.exporters { rows.push([exporter.name, "{exporter.owed}"]) }
  unicode.format_table(rows, [:left, :right])
}

// It's a table of one column, so that a name can't break a line here any more than in the others.
fn warnings(plan: Plan) -> Text {
  var rows = List<List<Text>>()
  for entry in plan.ships {
    for warning in entry.warnings { rows.push([sentence(entry, warning)]) }
  }

  unicode.format_table(rows, [])
}

fn sentence(entry: ShipPlan, warning: Warning) -> Text {
  stop = tonnes(entry.stop() else panic("a ship that has a warning has a stop"))
  match warning {
    :off_step => "{entry.name} must stop at exactly {stop}, which isn't a multiple of its step."
    :last_chance => "{entry.name} has one chance: at {stop}, no other later tide given can take it."
  }
}

fn spans(found: [Window], opens: Time) -> Text {
  if found.is_empty() { return "none" }
  found.map(window => "{clock(window.opens, opens)} to {clock(window.closes, opens)}").join(", ")
}

fn clock(time: Time, opens: Time) -> Text {
  written = "{time}"
  (date, hour_and_minute) = (written[..10], written[11..16])
  if "{opens}".starts_with(date) { hour_and_minute } else { "{date} {hour_and_minute}" }
}

fn tonnes(amount: Int) -> Text { "{amount.with_commas()} t" }
