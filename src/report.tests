import ./requests { Request }
import ./samples { loaded_ship, loading_ship, open_from, usual_weights }
import ./shares { Exporter }

test "a tide on which nothing sails says why, and dates the times after midnight" {
  var conditions = open_from(0, 600)
  conditions.opens.offset = -120
  plan = plans.plan(Request {
    conditions,
    weights: usual_weights,
    exporters: [Exporter { name: "x", share: 1 }],
    ships: [loaded_ship("a", "x", 18.00), loading_ship("b", "x", 18.10, 90_000)],
  })

  expect text(plan, conditions.opens) == """
    Departures from 1969-12-31T22:00-02:00
    No ship sails.

    Staying
    a  x  too deep for the water once it's loaded
    b  x  waits, as it would leave 4,000 t behind

    Windows
    ship  full   lightest  at its lightest
    a     none  100,000 t  none
    b     none   90,000 t  1970-01-01 01:30 to 1970-01-01 03:30

    Priority for later tides
    exporter  departures owed
    x                   0.000

    """
}
