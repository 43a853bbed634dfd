// What each exporter is owed once the departures are awarded.
import slots
import ../example { alone, departures, exporter, falling, on_the_day }
import ../samples { owed }

test "an exporter with a share of 0 spends what it's owed, even with the channel to itself" {
  var request = alone("Sea Curlew")
  edit mulga = exporter(edit request, "Mulga")
  mulga.share = 0
  mulga.owed = 1.7
  plan = slots.plan(request)
  expect departures(plan) == ["Sea Curlew at 07:52 with 172000"]
  expect owed(plan) == "Redrock 0.000, Spinifex 0.000, Mulga 0.700"
}

// With Cape Dunlin, who leaves at 07:34, Redrock is owed nothing and the others 0.200 each.
test "a tide that's planned again doesn't count the departure that was already made" {
  var request = falling()
  request.ships.retain(vessel => vessel.name != "Cape Dunlin")
  request.conditions.opens = on_the_day("08:04")
  plan = slots.plan(request)
  expect departures(plan) == [
    "Iron Heron at 08:04 with 178000",
    "Golden Plover at 08:34 with 206000",
    "Sea Curlew at 09:04 with 172000",
  ]

  expect owed(plan) == "Redrock 0.500, Spinifex 0.000, Mulga 0.000"
}
