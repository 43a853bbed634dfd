// Which ships sail, and when.
import slots
import ../example { clock, entry_of, morning, sailing_of, ship }
import ../samples { owed }

test "a loaded ship isn't held while the channel is free" {
  var request = morning()
  ship(edit request, "Ore Petrel").full_draft = 16.50
  ship(edit request, "Golden Plover").full_draft = 16.00
  ship(edit request, "Bulk Osprey").full_draft = 15.50
  ship(edit request, "Bulk Osprey").loading.tonnes = 150_000
  plan = slots.plan(request)
  expect plan.is_best and plan.sailing_order.size == 6 and plan.cargo_forgone == 0
  expect entry_of(plan, "Pacific Tern").outcome is :passed_over(_)
  expect owed(plan) == "Redrock 0.000, Spinifex 0.800, Mulga 0.000"

  (petrel, osprey) = (sailing_of(plan, "Ore Petrel"), sailing_of(plan, "Bulk Osprey"))
  expect clock(petrel.departs) <= "06:40" and clock(osprey.departs) <= "09:31"
}
