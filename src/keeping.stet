// What it costs to keep a ship for a later tide, and how it would sail then.
import ./requests { Request }
import ./sailings { Sailing }
import ./ship { Ship }
import ./windows { DraftTable }

pub data Keeping {
  cost: Int,  // in tonnes, so it's also the most that the ship will leave behind to sail now
  sailing: Sailing?,  // none if no later tide can take the ship
}

// Finds the ship's cheapest later sailing. `later` has a table for each later tide, in order.
pub fn cheapest(request: Request, later: [DraftTable], vessel: Ship) -> Keeping {
  usual_cost = request.weights.usual_cost(vessel)
  if later.is_empty() { return Keeping { cost: usual_cost, sailing: none } }

  // Until a tide can take it, the ship is priced as leaving at its lightest after the last one.
  var best = Keeping {
    cost: usual_cost * (later.size + 1) + vessel.full_cargo - vessel.lightest_cargo(),
    sailing: none,
  }

  for at, drafts in later {
    sailing = sailings.fullest(drafts, vessel) else continue
    price = usual_cost * (at + 1) + sailing.forgone
    if best.sailing is none or price < best.cost { best = Keeping { cost: price, sailing } }
  }

  best
}
