// These tests run the real main on a simulated machine. They go from what it prints, through what
// it refuses, to how it ends when its input or output is lost.
import server/scenarios { CommandResult, run_command, start_command }
import ../example { exporter, falling, looking_ahead, morning, morning_json }

const morning_plan: Str = embed "../../examples/morning.txt"
const falling_json: Str = embed "../../examples/falling.json"
const falling_plan: Str = embed "../../examples/falling.txt"

// Runs a test's commands on a machine that has the example.
fn with_tool(scene: fn()) {
  scenarios.run(main, autostart: false, files: [("morning.json", morning_json)], scene)
}

fn expect_example_plan(request: Str) {
  with_tool(() => {
    expect run_command("", input: request) == CommandResult { stdout: morning_plan }
  })
}

fn expect_refusal(request: Str, message: Str) {
  with_tool(() => {
    expect run_command("", input: request)
      == CommandResult { exit_code: 1, stderr: "slots: {message}\n" }
  })
}

// --- What it prints ---

test "the example prints its plan" with scenarios {
  with_tool(() => {
    expect run_command("morning.json") == CommandResult { stdout: morning_plan }
  })
}

test "the example with falling tides prints its plan" with scenarios {
  expect json.decode_strict<Request>(falling_json) == falling()
  with_tool(() => {
    expect run_command("", input: falling_json) == CommandResult { stdout: falling_plan }
  })
}

test "the plan in JSON has the exporters as the next request needs them" with scenarios {
  with_tool(() => {
    plan = json.decode_strict<slots.Plan>(run_command("morning.json --json").stdout)
    expect plan.sailing_order == ["Pacific Tern", "Cape Dunlin", "Iron Heron"]
    mulga = plan.exporters.first_where(each => each.name == "Mulga") else panic("Mulga is missing")
    expect json.encode(mulga) == `{"name":"Mulga","share":20.00,"owed":1.000}`
  })
}

test "standard input is read if there's no file" with scenarios {
  with_tool(() => {
    expect run_command("", input: morning_json) == run_command("morning.json")
  })
}

test "a search that's cut short says so" with scenarios {
  with_tool(() => {
    expect run_command("morning.json --effort 1").stdout.contains("The search was cut short.")
  })
}

test "with no ships, the plan has none of the sections on ships" with scenarios {
  with_tool(() => {
    printed = run_command("", input: json.encode(Request { ..falling(), ships: [] }))
    expect printed.exit_code == 0 and printed.stdout == """
      Departures from 2027-01-09T05:00+08:00
      No ship sails.

      Priority for later tides
      exporter  departures owed
      Redrock             0.000
      Spinifex            0.000
      Mulga               0.400

      """
  })
}

test "an empty list of later tides changes nothing" with scenarios {
  request = morning_json.replace(`"weights"`, `"later_tides": [], "weights"`)
  with_tool(() => {
    expect run_command("", input: request) == CommandResult { stdout: morning_plan }
    expect run_command("--json", input: request) == run_command("morning.json --json")
  })
}

test "a step of 1 for every ship changes nothing" with scenarios {
  request = morning_json.replace(`"tonnes_per_hour"`, `"step": 1, "tonnes_per_hour"`)
  with_tool(() => {
    expect run_command("", input: request) == CommandResult { stdout: morning_plan }
    expect run_command("--json", input: request) == run_command("morning.json --json")
  })
}

// --- Mistakes in a request ---

// Each row changes the example in one way.
table Mistake      | right: Str                 | wrong: Str                 | message: Str {
  short_tide       | `"closes": "2027-01-09T12` | `"closes": "2027-01-09T14` | `"conditions": the tide's readings must run from opens until a ship that leaves at closes is out`
  backward         | `"closes": "2027-01-09`    | `"closes": "2027-01-08`    | `"conditions": closes is before opens`
  many_tides       | `"closes": "2027-01-09`    | `"closes": "2027-01-19`    | `"conditions": opens and closes are over 25 hours apart, so they aren't on one tide`
  unsorted_tide    | "T04:30"                   | "T03:30"                   | `"conditions.tide": must be in order of time, with no time repeated`
  no_offset        | "T04:30+08:00"             | "T04:30"                   | `"conditions.tide[1].time": must be a whole minute with its offset, such as 2027-01-09T06:30+08:00`
  no_gap           | `"gap_minutes": 30`        | `"gap_minutes": 0`         | `"conditions.channel.gap_minutes": must be 1 to 1500`
  high_minimum     | "165000"                   | "195000"                   | `"ships[0]": minimum_cargo is more than full_cargo`
  overloaded       | `"tonnes": 178000`         | `"tonnes": 178001`         | `"ships[0]": more is loaded than full_cargo`
  low_immersion    | "121.5"                    | "12.5"                     | `"ships[0]": tonnes_per_cm is so low that the empty ship would float above the water`
  misspelled       | "ships_waiting"            | "ship_waiting"             | `"ships[0]": line 49: ship_waiting isn't allowed here. Did you mean ships_waiting?`
  unknown_exporter | `"name": "Mulga"`          | `"name": "Mulgo"`          | "the ship Sea Curlew has an unknown exporter, Mulga"
  exporter_twice   | `"name": "Mulga"`          | `"name": "Redrock"`        | "the exporter Redrock is listed twice"
  ship_twice       | "Sea Curlew"               | "Iron Heron"               | "the ship Iron Heron is listed twice"
}

test "a mistake in the request is named, and nothing is planned" with scenarios {
  mistake = each(Mistake.all)
  expect_refusal(morning_json.replace(mistake.right, mistake.wrong), mistake.message)
}

// The example, with this step for Iron Heron.
fn with_heron_step(step: Str) -> Text {
  morning_json.replace(`"tonnes": 178000`, `"tonnes": 178000, "step": ` + step)
}

test "a step that isn't a whole number from 1 to 10,000 is refused" with scenarios {
  (step, rule) = each(
    ("0", "must be 1 to 10000"),
    ("-500", "must be 1 to 10000"),
    ("10001", "must be 1 to 10000"),
    ("2.5", "must be a whole number"),
  )

  expect_refusal(with_heron_step(step), `"ships[0].loading.step": ` + rule)
}

test "a step may be 10,000" with scenarios { expect_example_plan(with_heron_step("10000")) }

test "a debt that would outgrow its range is named, and nothing is planned" with scenarios {
  var request = morning()
  request.weights.priority = 0
  exporter(edit request, "Mulga").owed = 1_000_000
  expect_refusal(json.encode(request), "the exporter Mulga would be owed over a million departures")
}

test "a damaged request is planned or refused, without a panic" (position: u16, new_byte: u8?) {
  var input = copy morning_json.bytes
  index = Int(position) % input.size
  if new_byte is some(byte) { input[index] = byte } else { input.truncate(index) }
  request = json.decode_strict<Request>(input) catch _ { return }
  _ = slots.plan(request) catch _ { return }
}

// --- The spacing of the tide's readings ---

const too_sparse = "the tide's readings must be at most 30 minutes apart "
  + "from opens until a ship that leaves at closes is out"

const conditions_too_sparse = "\"conditions\": {too_sparse}"

// Replaces the items of the list in this field, which mustn't hold another list.
fn with_items(request: Str, field: Str, items: Str) -> Text {
  (head, some(rest)) = request.cut_text("\"{field}\": [") else panic("no such field")
  (_, some(tail)) = rest.cut(']') else panic("the list doesn't end")
  "{head}\"{field}\": [{items}]{tail}"
}

// The example, without the readings whose times hold any of these.
fn without_readings(times: [Str]) -> Text {
  morning_json.lines()
    .filter(line => not (line.contains("height") and times.any(time => line.contains(time))))
    .join("\n")
}

test "a tide of just the high waters is refused, even with no ships" with scenarios {
  high_waters = ["2027-01-08T21:05", "2027-01-09T09:30", "2027-01-09T21:55"].map(
    time => `{"time": "` + time + `+08:00", "height": 6.50}`
  )
  request = with_items(morning_json, "tide", high_waters.join(", "))
  expect_refusal(each(request, with_items(request, "ships", "")), conditions_too_sparse)
}

test "an hourly tide table is refused" with scenarios {
  expect_refusal(without_readings([":30+"]), conditions_too_sparse)
}

test "readings that are 31 minutes apart are refused" with scenarios {
  expect_refusal(morning_json.replace("T09:30+08:00", "T09:31+08:00"), conditions_too_sparse)
}

test "readings may be 30 minutes apart, whatever clock they're on" with scenarios {
  expect_example_plan(morning_json.replace("T09:30+08:00", "T01:30+00:00"))
}

// The example with no readings between 04:00 and 05:00, or between 14:00 and 15:00. A passage takes
// 2 hours and 10 minutes.
fn with_sparse_ends(opens: Str, closes: Str) -> Text {
  without_readings(["T04:30", "T14:30"])
    .replace(`"opens": "2027-01-09T05:00`, `"opens": "2027-01-09T` + opens)
    .replace(`"closes": "2027-01-09T12:00`, `"closes": "2027-01-09T` + closes)
}

test "readings may be far apart outside the stretch that a request uses" with scenarios {
  expect_example_plan(with_sparse_ends("05:00", "11:50"))
}

test "a stretch that begins a minute too soon for its readings is refused" with scenarios {
  expect_refusal(with_sparse_ends("04:59", "11:50"), conditions_too_sparse)
}

test "a stretch that ends a minute too late for its readings is refused" with scenarios {
  expect_refusal(with_sparse_ends("05:00", "11:51"), conditions_too_sparse)
}

test "a later tide with an hour between two readings is refused" with scenarios {
  var request = looking_ahead(morning(), [0, 0])
  request.later_tides[1].tide.retain(reading => reading.height != 6.50)
  expect_refusal(json.encode(request), "later tide 2: {too_sparse}")
}

// --- Mistakes in a later tide ---

test "a later tide whose readings end too soon is refused" with scenarios {
  var request = looking_ahead(morning(), [0, 0])
  request.later_tides[1].tide.truncate(21)
  expect_refusal(
    json.encode(request),
    "later tide 2: the tide's readings must run from opens until a ship that leaves at closes is out",
  )
}

test "a later tide may open a minute after this one closes, but no sooner" with scenarios {
  var request = morning()
  noon = request.conditions.closes
  request.later_tides.push(slots.LaterTide {
    opens: noon.with_minute(noon.minute + 1),
    closes: noon.with_minute(noon.minute + 30),
    tide: request.conditions.tide,
  })

  if each(true, false) {
    with_tool(() => {
      expect run_command("", input: json.encode(request)).exit_code == 0
    })
  } else {
    request.later_tides[0].opens = noon
    expect_refusal(
      json.encode(request),
      "later tide 1: it must open after the tide before it closes",
    )
  }
}

test "sixty-one later tides are refused" with scenarios {
  expect_refusal(
    json.encode(looking_ahead(morning(), List.filled(61, 0))),
    "later tide 61: a request may have at most 60 later tides",
  )
}

test "a later tide that can't be read is named by its number too" with scenarios {
  (wrong, message) = each(
    ("2027-01-10T04:00+08:00", `tide": must be in order of time, with no time repeated`),
    (
      "2027-01-10T05:20",
      `tide[1].time": must be a whole minute with its offset, such as 2027-01-09T06:30+08:00`,
    ),
  )

  expect_refusal(
    json.encode(looking_ahead(morning(), [0, 0])).replace("2027-01-10T05:20+08:00", wrong),
    `later tide 2: "later_tides[1].` + message,
  )
}

test "a later tide is named even if the rest of the message can't give a path" with scenarios {
  expect_refusal(
    json.encode(looking_ahead(morning(), [0, 0])).replace("2027-01-10T05:20+08:00", `\ud800`),
    `later tide 2: "*": has half of a surrogate pair`,
  )
}

// --- Unknown fields ---

test "an unknown field is refused, even if it's named like a later tide" with scenarios {
  expect_refusal(
    each(`{"later_tides[9223372036854775807]": 1}`, `{"later_tides[3]": 1}`),
    "line 1: the name at column 2 isn't allowed here. Did you mean later_tides?",
  )
}

// The places that an unknown field could be in. The example's objects begin with these fields, and
// `skipped` says how many that begin the same way come first.
table Place       | first_field: Str | skipped: Int | blame: Str {
  request         | "conditions"     | 0            | ""
  conditions      | "opens"          | 0            | ""
  loading         | "tonnes"         | 6            | ""
  first_tide      | "opens"          | 1            | "later tide 1: "
  second_tide     | "opens"          | 2            | "later tide 2: "
  second_readings | "time"           | 50           | "later tide 2: "
}

// The example with two later tides, and one more field in this place.
fn with_unknown_field(place: Place, name: Str) -> Text {
  (request, start) = (json.encode(looking_ahead(morning(), [0, 0])), "\{\"{place.first_field}\"")
  parts = request.split_text(start).map(part => "{part}")
  (head, tail) = (parts[..place.skipped + 1].join(start), parts[place.skipped + 1..].join(start))
  "{head}\{{json.quote(name)}:1,{start[1..]}{tail}"
}

test "an unknown field of any name is refused, and blamed on just the later tide that it's in" (
  place: Place,
  index: Int,
  rest: Text,
) with scenarios {
  with_tool(() => {
    for name in ["later_tides[{index}]", "later_tides[{index}].{rest}", "{rest}?"] {
      refusal = run_command("", input: with_unknown_field(place, name))
      expect refusal.exit_code == 1 and refusal.stdout == ""
      message = refusal.stderr.strip_prefix("slots: {place.blame}") else "no blame"
      expect message.contains("isn't allowed here") and not message.starts_with("later tide")
    }
  })
}

// --- Lost input and output ---

test "a missing file ends the command with 2" with scenarios {
  with_tool(() => {
    expect run_command("x")
      == CommandResult { exit_code: 2, stderr: "slots: \"x\": no such file or folder\n" }
  })
}

test "a reader that goes away ends the command with 141" with scenarios {
  with_tool(() => {
    process = start_command("morning.json")
    process.close_output()
    expect process.wait_for_exit(1m) == 141
  })
}
