// Each exporter's share of a tide's departures, and the priority that it carries to later tides.
part proofs/shares

import json { Json }

// A number of departures. A share of a few is seldom whole, so `.units` counts thousandths.
pub type Departures = Decimal(3)

pub type Owed = Departures where 0 <= it <= 1_000_000

// Only the proportions matter, so shares may be percentages or yearly tonnages.
pub type Share = Decimal(2) where 0 <= it <= 1_000_000_000

pub data Exporter is Json { name: Text, share: Share, owed: Owed = 0 }

pub data TooMuchOwed { exporter: Text }

pub TooMuchOwed is Shown {
  fn text(self) -> Text {
    "the exporter {@exporter} would be owed over a million departures"
  }
}

// Whether these are the dues. Some exporters are served in full, with a departure for each ship
// that's ready. The others split what's left in proportion to their shares, rounded down, and at
// that rate each of those that were served would have had at least as much.
pub spec fn is_division(
  exporters: [Exporter],
  ready: [Int],
  departures: Int,
  dues: [Departures],
) -> Bool {
  if ready.size != exporters.size or dues.size != exporters.size { return false }
  is_served = range_list(0, dues.size).map(at => dues[at].units == ready[at] * 1000)
  left = (departures - ships_served(ready, is_served)) * 1000
  shares = shares_unserved(exporters, is_served)
  left >= 0 and every at, due in dues {
    (share, usable) = (exporters[at].share.units, ready[at] * 1000)
    due.units
      == if share == 0 {
        0
      } else if shares <= 0 {
        usable
      } else {
        min(usable, left * share / shares)
      }
  }
}

spec fn ships_served(ready: [Int], is_served: [Bool]) -> Int {
  range_list(0, ready.size).sum(at => if is_served.get(at) == true { ready[at] } else { 0 })
}

spec fn shares_unserved(exporters: [Exporter], is_served: [Bool]) -> Int {
  range_list(0, exporters.size)
    .sum(at => if is_served.get(at) == true { 0 } else { exporters[at].share.units })
}

// Divides the departures in proportion to the shares. No exporter is due more departures than it
// has ships `ready`, and what it can't use goes to the others. Each is rounded down.
pub fn divide(exporters: [Exporter], ready: [Size], departures: Size) -> List<Departures> {
  require ready.size == exporters.size
  claim result.size == exporters.size
  claim every at, due in result { 0 <= due.units <= ready[at] * 1000 }
  claim is_division(exporters, ready, departures, result)

  holders = holders_in_turn(exporters, ready)
  var dues = List.filled(exporters.size, Departures.units(0))
  var left = departures * 1000, shares_left = exporters.sum(exporter => exporter.share.units)
  spec var is_served = exporters.map(_ => false)
  for turn, at in holders {
    invariant is_left(exporters, ready, departures, is_served, left, shares_left)
    invariant every place, each in holders {
      (share, usable) = (exporters[each].share.units, ready[each] * 1000)
      if place < turn {
        has_had_turn(share, usable, left, shares_left, is_served[each], dues[each].units)
      } else {
        not is_served[each]
      }
    }

    (share, usable) = (exporters[at].share.units, ready[at] * 1000)
    proof serving_one(exporters, ready, is_served, at)
    portion = Int(i128(left) * share / shares_left)
    prove (usable <= portion) == (usable * shares_left <= left * share) and portion <= left
    dues[at] = Departures.units(min(usable, portion))
    if usable <= portion {
      proof surplus_raises_rate(exporters, ready, holders[..turn], at, left, shares_left)
      left -= usable
      shares_left -= share
      spec is_served = is_served.with_item_at(at, true)
    }
  }

  proof turns_make_division(exporters, ready, departures, dues, is_served, left, shares_left)
  dues
}

// Returns the positions of the exporters that have a share. Those with the fewest ships for their
// share come first, so that their surplus is passed on.
fn holders_in_turn(exporters: [Exporter], ready: [Size]) -> List<Int> {
  require ready.size == exporters.size
  claim every at in result { 0 <= at < exporters.size and exporters[at].share > 0 }
  claim every at, exporter in exporters {
    if exporter.share > 0 { result.has(at) }
  }

  claim every turn, b in result {
    every earlier in 0..turn {
      a = result[earlier]
      a != b and ready[a] * exporters[b].share.units <= ready[b] * exporters[a].share.units
    }
  }

  var holders = List.filled_by(exporters.size, at => at).filter(at => exporters[at].share > 0)
  holders.sort_with((a, b) => {
    i128(ready[a]) * exporters[b].share.units < i128(ready[b]) * exporters[a].share.units
  })

  holders
}

// Returns how far short the exporter still is, once it has been given `sailed` departures. This is
// its claim on one more, and at the end of the tide it's what the exporter is owed.
internal fn Exporter.shortfall(self, due: Departures, sailed: Size) -> Departures {
  claim result.units == max(0, @owed.units + due.units - sailed * 1000)

  Departures.units(max(0, @owed.units + due.units - sailed * 1000))
}

// Whether each exporter is owed what it was before, plus its due, less the departures that it got.
pub spec fn is_settled(before: [Exporter], ready: [Int], sailed: [Int], after: [Exporter]) -> Bool {
  after.size == before.size and sailed.size == before.size and any dues: List<Departures> {
    is_division(before, ready, sailed.sum(), dues) and every at, exporter in before {
      after[at].owed.units == max(0, exporter.owed.units + dues[at].units - sailed[at] * 1000)
    }
  }
}

// Returns the exporters as they stand after a tide on which each had `ready` ships that could have
// left, and `sailed` that did.
pub fn settle(exporters: [Exporter], ready: [Size], sailed: [Size]) -> List<Exporter> {
  require ready.size == exporters.size, sailed.size == exporters.size
  claim if succeeds { result.size == exporters.size }
  claim if succeeds { is_settled(exporters, ready, sailed, result) }
  claim if fails {
    any at, exporter in exporters {
      exporter.owed.units + (ready[at] - sailed[at]) * 1000 > 1_000_000 * 1000
    }
  }

  claim if succeeds {
    every at, after in result {
      before = exporters[at]
      after.name == before.name
        and after.share == before.share
        and after.owed.units <= max(0, before.owed.units + (ready[at] - sailed[at]) * 1000)
    }
  }

  dues = divide(exporters, ready, sailed.sum())
  var settled = List<Exporter>()
  for at, exporter in exporters {
    owed = Owed.of(exporter.shortfall(dues[at], sailed[at]))
      else fail TooMuchOwed { exporter: exporter.name }
    settled.push(Exporter { ..exporter, owed })
  }

  settled
}
