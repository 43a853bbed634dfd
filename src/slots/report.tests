import slots { Conditions, Exporter, Request }
import ../samples { double_peak, loaded_ship, loading_ship, lower_by, open_from, usual_weights }

test "a tide on which nothing sails says why, and dates the times after midnight" {
  var conditions = open_from(0, 600)
  conditions.opens.offset = -120
  plan = slots.plan(Request {
    conditions,
    weights: usual_weights,
    exporters: [Exporter { name: "x", share: 1 }],
    ships: [loaded_ship("a", "x", 18.00), loading_ship("b", "x", 18.10, 90_000)],
  })

  expect text(plan, conditions.opens) == """
    Departures from 1969-12-31T22:00-02:00
    No ship sails.

    Staying
    a  x  too deep for the water once it's loaded
    b  x  waits, as it would leave 4,000 t behind

    Windows
    ship  full   lightest  at its lightest
    a     none  100,000 t  none
    b     none   90,000 t  1970-01-01 01:30 to 1970-01-01 03:30

    Priority for later tides
    exporter  departures owed
    x                   0.000

    """
}

test "times given on other clocks are printed on that of opens, with each of a ship's windows" {
  var conditions = Conditions { ..open_from(0, 600), tide: double_peak() }
  conditions.opens.offset = 480
  conditions.closes.offset = -60
  var vessel = loaded_ship("a", "x", 16.50)
  vessel.loading.time.offset = 330
  plan = slots.plan(Request {
    conditions,
    weights: usual_weights,
    exporters: [Exporter { name: "x", share: 1 }],
    ships: [vessel],
  })

  expect text(plan, conditions.opens) == """
    Departures from 1970-01-01T08:00+08:00
    departs  ship  exporter  loaded by      cargo  forgone    draft  clearance
    10:30    a     x         08:00      100,000 t      0 t  16.50 m     1.00 m
    Cargo forgone: 0 t

    Windows
    ship  full                             lightest  at its lightest
    a     10:30 to 11:10, 13:50 to 14:30  100,000 t  10:30 to 11:10, 13:50 to 14:30

    Priority for later tides
    exporter  departures owed
    x                   0.000

    """
}

test "later tides give every ship's cost, and tell each one that stays where to stop" {
  conditions = open_from(0, 600)
  plan = slots.plan(Request {
    conditions,
    weights: usual_weights,
    exporters: [Exporter { name: "x", share: 1 }],
    ships: [
      loaded_ship("a", "x", 18.00),
      loading_ship("b", "x", 17.80, 0),
      loaded_ship("c", "x", 17.00),
    ],
    later_tides: lower_by(conditions, [50, 0]),
  })

  expect text(plan, conditions.opens).contains("""
    Later tides
    ship  cost of keeping  stop loading at  later sailing
    a             9,000 t        100,000 t  no later tide can take it
    b             7,000 t         99,000 t  aboard by 16:30, departs 1970-01-02 05:20, 1,000 t forgone
    c             3,000 t

    """)
}
