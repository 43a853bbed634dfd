// A slow model of the search, for more ships than trying every schedule can manage. It fills in a
// table for every set of ships at every minute, with no bounds and nothing dropped.
import ../search { Worth }

// A set of ships is a number, with a bit for each.
pub fn has_ship(set: Int, ship: Int) -> Bool { (set >> ship) & 1 == 1 }

// Returns the most that each set of ships is worth if all of them sail, or none if they can't.
// `worths` has a row for each ship, with its worth at each minute.
pub fn worth_of_each_set(worths: [List<Worth?>], minutes: Int, gap: Int) -> List<Int?> {
  // `by_minute[set][end]` is the most if all of the set leave before minute `end`.
  var by_minute: List<List<Int?>> = [List.filled_by(minutes + 1, _ => 0)]
  for set in 1..(1 << worths.size) {
    var row = List<Int?>.filled(minutes + 1, none)
    for last, own in worths {
      if not has_ship(set, last) { continue }
      others = by_minute[set - (1 << last)]
      if others[minutes] is none { continue }
      for minute in 0..minutes {
        if own[minute] is some(worth) and others[max(0, minute - gap + 1)] is some(earlier) {
          row[minute + 1] = max(row[minute + 1] else 0, earlier + worth)
        }
      }
    }

    for end in 1..=minutes {
      if row[end - 1] is some(sooner) { row[end] = max(row[end] else 0, sooner) }
    }

    by_minute.push(row)
  }

  by_minute.map(row => row[minutes])
}
