// When a ship has each warning, and how that's printed.
import json
import slots { Plan, Request }
import ../example { alone, clock, entry_of, falling, looking_ahead, morning, sailing_of, ship }
import ../samples { later_tide }
import ../slots/report

// The lines of the printed plan's last section, if that's its warnings.
fn printed_warnings(request: Request) -> List<Text> {
  printed = report.text(slots.plan(request), request.conditions.opens)
  (_, some(section)) = printed.cut_text("\n\nWarnings\n") else return []
  section.lines().map(line => "{line}")
}

// The water takes 198,100 t at most, so the only multiple of her step is below her minimum.
fn dunlin_between_steps() -> Request {
  var request = alone("Cape Dunlin")
  ship(edit request, "Cape Dunlin").minimum_cargo = 198_050
  ship(edit request, "Cape Dunlin").loading.step = 1000
  request.weights.waiting = 4000
  request.conditions.tide = later_tide(request.conditions, 0, 60).tide
  request
}

// She's given no departure, and has one later tide, lower by this many centimetres.
fn dunlin_staying(drop: Int) -> Request {
  looking_ahead(Request { ..dunlin_between_steps(), max_departures: 0 }, [drop])
}

const dunlin_off_step =
  "Cape Dunlin must stop at exactly 198,050 t, which isn't a multiple of its step."

test "a ship that sails with a cargo that its loader can't hit has a warning" {
  dunlin = sailing_of(slots.plan(dunlin_between_steps()), "Cape Dunlin")
  expect clock(dunlin.departs) == "08:29" and dunlin.cargo == 198_050
  expect printed_warnings(dunlin_between_steps()) == [dunlin_off_step]
}

test "a stop that's a multiple of the step, or is aboard already, has no warning" {
  (minimum, aboard) = each((198_000, 168_000), (198_050, 198_050))
  var request = dunlin_between_steps()
  ship(edit request, "Cape Dunlin").minimum_cargo = minimum
  ship(edit request, "Cape Dunlin").loading.tonnes = aboard
  expect sailing_of(slots.plan(request), "Cape Dunlin").cargo == minimum
  expect printed_warnings(request).is_empty()
}

test "a ship that no later tide can take is still warned of a stop that its loader can't hit" {
  entry = entry_of(slots.plan(dunlin_staying(50)), "Cape Dunlin")
  expect entry.stop_loading_at == 198_050 and entry.later_sailing is none
  expect printed_warnings(dunlin_staying(50)) == [dunlin_off_step]
}

test "a ship's stop is its cargo if it sails, and otherwise where it's told to stop, if anywhere" {
  expect entry_of(slots.plan(falling()), "Cape Dunlin").stop() == 195_202
  expect entry_of(slots.plan(falling()), "Bulk Osprey").stop() == 180_385
  expect entry_of(slots.plan(morning()), "Bulk Osprey").stop() is none
}

test "a ship's name can't add a line to the warnings" {
  var request = dunlin_between_steps()
  ship(edit request, "Cape Dunlin").name = "Cape\nDunlin"
  expect printed_warnings(request) == [dunlin_off_step.replace("Cape ", "Cape\u{fffd}")]
}

test "an entry in JSON always has its warnings, and one from before there were any still reads" {
  expect json.encode(slots.plan(dunlin_between_steps())).contains(`"warnings":["off_step"]`)

  plan = slots.plan(alone("Cape Dunlin"))
  (head, some(tail)) = json.encode(plan).cut_text(`,"warnings":[]`) else panic("there's no list")
  expect json.decode_strict<Plan>("{head}{tail}") == plan
}

fn one_chance(name: Str, tonnes: Str) -> Text {
  "{name} has one chance: at {tonnes} t, no other later tide given can take it."
}

test "a later sailing on the last tide given is a last chance, which comes after off_step" {
  entry = entry_of(slots.plan(dunlin_staying(0)), "Cape Dunlin")
  expect entry.stop_loading_at == 198_050
  expect entry.later_sailing is some(later) and clock(later.departs) == "20:54"
  expect printed_warnings(dunlin_staying(0))
    == [dunlin_off_step, one_chance("Cape Dunlin", "198,050")]
}

test "as the tides fall, each ship that could be trapped by loading as told has a warning" {
  expect printed_warnings(falling()) == [
    one_chance("Ore Petrel", "176,000"),
    one_chance("Pacific Tern", "180,000"),
    one_chance("Bulk Osprey", "180,385"),
  ]
}

test "a ship has a second chance only if another tide can take all that it's told to load" {
  request = looking_ahead(morning(), [35, 35])
  expect not report.text(slots.plan(request), request.conditions.opens).contains("Warnings")
  expect printed_warnings(looking_ahead(morning(), [35, 36]))
    == [one_chance("Bulk Osprey", "180,385")]
}

test "a second chance needn't be on the next tide, and a lighter sailing before is none" {
  expect printed_warnings(looking_ahead(morning(), [35, 200, 35])).is_empty()

  var request = looking_ahead(alone("Bulk Osprey"), [70, 70, 0])
  request.weights.waiting = 0
  expect printed_warnings(request) == [one_chance("Bulk Osprey", "181,000")]
}
