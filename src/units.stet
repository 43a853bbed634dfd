// The quantities that a plan is made of. Their ranges are far beyond any real port, and are there
// so that no arithmetic can overflow.
import time

// A length or a height, to the centimetre. `.units` counts the centimetres.
pub type Metres = Decimal(2)

// A height above the chart's datum, or a depth below it.
pub type Level = Metres where -1000 <= it <= 1000

// A distance that can't be negative, such as a draft or a clearance.
pub type Depth = Metres where 0 <= it <= 1000

pub type Tonnes = Int where 0 <= it <= 10_000_000

// High water comes at least once in a lunar day, which is just under 25 hours.
// `LaterTide.keeps_rules` states this limit for itself, so a proof fails if the two differ.
pub const longest_tide = 25 * 60

// A length of time within one tide.
pub type Minutes = Int where 0 <= it <= longest_tide
pub type PositiveMinutes = Int where 1 <= it <= longest_tide

// Minutes since 1970 began in UTC, in the years 1 to 9998.
pub type Minute = Int where -1_035_593_280 <= it < 4_222_846_080

// A whole minute. The offset from UTC only says how to print it, so compare times by `minute`.
pub data Time { minute: Minute, offset: time.Offset = 0 }

// Returns another minute, to be printed on the same clock as this one.
pub fn Time.with_minute(self, minute: Minute) -> Time { Time { minute, offset: @offset } }

pub Time is Shown {
  fn text(self) -> Text {
    full = time.Timestamp.of(Moment.from_seconds(@minute * 60)).format_with_offset(@offset)
    "{full[..16]}{full[19..]}"
  }
}

pub Time is FromText {
  misfit = "must be a whole minute with its offset, such as 2027-01-09T06:30+08:00"

  // Reads a time such as 2027-01-09T06:30+08:00, which may also have :00 for its seconds. The
  // offset is required, since a tide table in UTC beside a schedule in local time would ground a
  // ship.
  fn read(text: Str) -> Time? {
    (clock, rest) = (try text.slice(0, 16), try text.slice(16, text.size))
    (stamp, offset) = time.Timestamp.parse_zoned("{clock}:00{rest.trim_prefix(":00")}") catch _ {
      return none
    }

    (seconds, nanoseconds) = stamp.to_parts()
    if nanoseconds != 0 { return none }
    Time { minute: try Minute.of(seconds / 60), offset }
  }
}
