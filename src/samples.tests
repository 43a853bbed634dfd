// A small port for the tests, with numbers that are easy to work out by hand.
import ./channel { Channel, Reach }
import ./tide { Reading, Tide }
import ./units { Level, Minute, Time }

pub fn reading(minute: Minute, height: Level) -> Reading {
  Reading { time: Time { minute }, height }
}

// Rises a centimetre a minute to 3 m at minute 300, and falls as fast.
pub fn one_tide() -> Tide { [reading(0, 0.00), reading(300, 3.00), reading(700, -1.00)] }

// With `one_tide`, the deepest draft is 15 m plus a centimetre a minute until minute 270, and then
// falls a centimetre a minute.
pub fn one_reach() -> Channel {
  Channel {
    reaches: [Reach { name: "cut", depth: 16.00, minutes: 60 }],
    clearance: 1.00,
    gap_minutes: 30,
  }
}
