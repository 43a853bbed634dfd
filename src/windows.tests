import random
import sim
import tasks
import ./samples { double_peak, loaded_ship, loading_ship, one_reach, open_from, reading }

fn spans(conditions: Conditions, vessel: Ship, cargo: Tonnes) -> List<(Int, Int)> {
  DraftTable(conditions)
    .windows(vessel, cargo)
    .map(window => { (Int(window.opens.minute), Int(window.closes.minute)) })
}

test "a window lies around high water" {
  expect spans(open_from(0, 600), loaded_ship("a", "x", 17.00), 100_000) == [(200, 340)]
  expect spans(open_from(0, 600), loaded_ship("a", "x", 17.70), 100_000) == [(270, 270)]
  expect spans(open_from(0, 600), loaded_ship("a", "x", 17.71), 100_000).is_empty()
}

test "a window stays within the hours that the channel is open" {
  expect spans(open_from(250, 300), loaded_ship("a", "x", 17.00), 100_000) == [(250, 300)]
}

test "a lighter load widens the window at both ends" {
  vessel = loading_ship("a", "x", 17.00, 75_000)
  expect spans(open_from(0, 600), vessel, 100_000) == [(250, 340)]
  expect spans(open_from(0, 600), vessel, 95_000) == [(200, 390)]
  expect spans(open_from(0, 600), vessel, 90_000) == [(150, 440)]
  expect spans(open_from(0, 600), vessel, 89_999).is_empty()
}

test "a tide with a double peak gives two windows" {
  conditions = Conditions { ..open_from(0, 600), tide: double_peak() }
  expect spans(conditions, loaded_ship("a", "x", 16.50), 100_000) == [(150, 190), (350, 390)]
}

// Whether a caller gets a table from what `make` builds. Conditions that break a rule stop it.
fn gets_table(make: concurrent fn() -> Conditions) -> Bool {
  _ = tasks.isolated(() => DraftTable(make())) catch _ { return false }
  true
}

test "a tide is refused just when a minute in use lies between readings over 30 minutes apart" {
  sim.allow_panics(1000)
  var accepted = 0, refused = 0
  for seed in 0..2000 {
    var rng = random.new(u64(seed)), times: List<Int> = [0]
    for at in 0..4 {
      times.push(times[at] + [1, 29, 30, 30, 31, 745][rng.below(6)])
    }

    // The stretch begins and ends at a reading, or a minute to either side of one.
    first = times[rng.below(4)] + rng.below(3) - 1
    last = times[1 + rng.below(4)] + rng.below(3) - 1
    if not (0 <= first < last <= min(times[4], first + units.longest_tide)) { continue }
    var passage = one_reach()
    passage.reaches[0].minutes = 1 + rng.below(last - first)

    is_close_enough = every minute in first..last {
      any at in 0..4 { times[at] <= minute < times[at + 1] <= times[at] + 30 }
    }

    expect is_close_enough == gets_table(() => Conditions {
      opens: Time { minute: first },
      closes: Time { minute: last - passage.reaches[0].minutes },
      channel: passage,
      tide: times.map(minute => reading(minute, 1.00)),
    })

    if is_close_enough { accepted += 1 } else { refused += 1 }
  }

  expect accepted >= 300 and refused >= 300
}

type Change = reading_removed | closes_later | slower_passage

test "conditions can't be edited so that their readings are too far apart" {
  // The stretch ends at minute 700, and the next reading is an hour later.
  var close_enough = open_from(0, 640)
  close_enough.tide.push(reading(760, 0.00))
  expect gets_table(() => close_enough)

  sim.allow_panics(1)
  change = each(Change.all)
  expect not gets_table(() => {
    var conditions = close_enough
    match change {
      :reading_removed => _ = conditions.tide.remove(10)
      :closes_later => conditions.closes.minute += 1
      :slower_passage => conditions.channel.reaches[0].minutes += 1
    }

    conditions
  })
}
