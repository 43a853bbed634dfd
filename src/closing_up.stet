// Closes up the order that the search found, so that it leaves no opening that a ship could use,
// and holds no ship while the channel is free for it. Both are true at any effort.
part of search

// Openings are filled first, so that no ship moves into one that another needs. If the search was
// cut short, moving ships may then leave new ones.
fn Contest.close_up(self, take awards: List<Award>) -> List<Award> {
  proved require @allows(awards)
  claim @allows(result) and @leaves_no_opening(result) and @holds_no_ship(result)

  @fill_openings(@bring_forward(@fill_openings(awards)))
}

// Of orders with the same worth, the search may pick one that keeps a ship behind others for
// nothing. This moves each ship to the first free minute at which it's worth as much. One pass is
// enough, since the ships that are still to move are a gap or more behind it.
fn Contest.bring_forward(self, awards: [Award]) -> List<Award> {
  proved require @allows(awards)
  claim @allows(result) and @holds_no_ship(result)

  var moved = List<Award>()
  for done, award in awards {
    // No ship moves later, so each that's still to move can at worst keep its minute.
    invariant every ahead in moved {
      every at in done..awards.size {
        ahead.bid != awards[at].bid and ahead.minute + @gap <= awards[at].minute
      }
    }

    sooner = @soonest(moved, award)
    moved.insert(moved.partition_point(ahead => ahead.minute < sooner.minute), sooner)
  }

  moved
}

// Returns the award at the first minute that's worth as much, and is a gap clear of the others.
fn Contest.soonest(self, others: [Award], award: Award) -> Award {
  proved require @is_open(others, award.bid, award.minute)
  claim result.bid == award.bid and result.minute <= award.minute
  claim @is_open(others, result.bid, result.minute) and not @is_held(others, result)

  worths = @bids[award.bid].worths
  awarded = worths[award.minute] else panic("a ship has a worth at the minute that it's awarded")
  for minute in 0..award.minute {
    if worths[minute] is not some(worth) or worth < awarded { continue }
    if others.any(other => (other.minute - minute).abs() < @gap) { continue }
    return Award { bid: award.bid, minute }
  }

  award
}

// A search that's cut short may have left the channel free when another ship could use it.
fn Contest.fill_openings(self, take awards: List<Award>) -> List<Award> {
  proved require @allows(awards)
  claim @allows(result) and @leaves_no_opening(result)
  claim if @holds_no_ship(old awards) { @holds_no_ship(result) }

  while awards.size < @max_departures {
    opening = @best_opening(awards) else break
    awards.insert(awards.partition_point(award => award.minute < opening.minute), opening)
  }

  awards
}

// An award that fits among the others, and what it would add to their worth.
data Opening { award: Award, gain: Worth }

// Returns the award that would add most to these without moving any, or none if none fits.
fn Contest.best_opening(self, awards: [Award]) -> Award? {
  claim if result is some(award) {
    @is_open(awards, award.bid, award.minute) and not @is_held(awards, award)
  } else {
    @leaves_no_opening(awards)
  }

  var best: Opening? = none
  for bid, each in @bids {
    if awards.any(award => award.bid == bid) { continue }
    sailed = awards.count(award => @bids[award.bid].exporter == each.exporter)
    for minute, own in each.worths {
      invariant if best is some(opening) {
        @is_open(awards, opening.award.bid, opening.award.minute)
          and not @is_held(awards, opening.award)
      } else {
        (every tried in 0..bid {
          every other in 0..@bids[tried].worths.size { not @is_open(awards, tried, other) }
        }) and every earlier in 0..minute { not @is_open(awards, bid, earlier) }
      }

      invariant every earlier in 0..minute {
        if @is_open(awards, bid, earlier) and each.worths[earlier] is some(tried) {
          best is some(opening)
            and @bonuses.get(each.exporter)?.get(sailed) is some(bonus)
            and tried + bonus <= opening.gain
        }
      }

      gain = (own else continue) + @bonuses[each.exporter][sailed]
      if awards.any(award => (award.minute - minute).abs() < @gap) { continue }
      if best is some(found) and found.gain >= gain { continue }
      best = Opening { award: Award { bid, minute }, gain }
    }
  }

  best?.award
}

// Whether no other ship could be given a departure, unless one of these gave way.
pub spec fn Contest.leaves_no_opening(self, awards: [Award]) -> Bool {
  awards.size == @max_departures or every bid, each in @bids {
    every minute in 0..each.worths.size { not @is_open(awards, bid, minute) }
  }
}

// Whether this ship could leave at this minute, as well as those that have awards.
spec fn Contest.is_open(self, awards: [Award], bid: Int, minute: Int) -> Bool {
  @bids.get(bid) is some(each)
    and each.worths.get(minute) is some(some(_))
    and every award in awards { award.bid != bid and (award.minute - minute).abs() >= @gap }
}

// Whether no ship could leave sooner at as much worth, with no other ship moved.
pub spec fn Contest.holds_no_ship(self, awards: [Award]) -> Bool {
  every award in awards { not @is_held(awards, award) }
}

// Whether the ship is worth as much at an earlier minute that's a gap clear of the others.
spec fn Contest.is_held(self, awards: [Award], award: Award) -> Bool {
  any minute in 0..award.minute {
    @is_as_good(award, minute) and every other in awards {
      other.bid == award.bid or (other.minute - minute).abs() >= @gap
    }
  }
}

// Whether the ship is worth at least as much at this minute as at the one that it's awarded.
spec fn Contest.is_as_good(self, award: Award, minute: Int) -> Bool {
  @bids.get(award.bid) is some(bid)
    and bid.worths.get(award.minute) is some(some(awarded))
    and bid.worths.get(minute) is some(some(worth))
    and worth >= awarded
}
