// Each exporter's share of a tide's departures, and the priority that it carries to later tides.
import json { Json }

// A number of departures. A share of a few is seldom whole, so `.units` counts thousandths.
pub type Departures = Decimal(3)

pub type Owed = Departures where 0 <= it <= 1_000_000

// Only the proportions matter, so shares may be percentages or yearly tonnages.
pub type Share = Decimal(2) where 0 <= it <= 1_000_000_000

pub data Exporter is Json { name: Text, share: Share, owed: Owed = 0 }

pub data TooMuchOwed { exporter: Text }

pub TooMuchOwed is Shown {
  fn text(self) -> Text {
    "the exporter {@exporter} would be owed over a million departures"
  }
}

// Divides the departures in proportion to the shares. No exporter is due more departures than it
// has ships `ready`, and what it can't use goes to the others. Each is rounded down.
pub fn divide(exporters: [Exporter], ready: [Size], departures: Size) -> List<Departures> {
  require ready.size == exporters.size
  claim result.size == exporters.size
  claim every at, due in result { due.units <= ready[at] * 1000 }

  // Those with the fewest ships for their share come first, so that their surplus is passed on.
  var holders = List.filled_by(exporters.size, at => at).filter(at => exporters[at].share > 0)
  holders.sort_with((a, b) => {
    i128(ready[a]) * exporters[b].share.units < i128(ready[b]) * exporters[a].share.units
  })

  var dues = List.filled(exporters.size, Departures.units(0))
  var left = departures * 1000, shares_left = exporters.sum(exporter => exporter.share.units)
  for at in holders {
    (share, usable) = (exporters[at].share.units, ready[at] * 1000)
    portion = Int(i128(left) * share / shares_left)
    dues[at] = Departures.units(min(usable, portion))
    if usable <= portion {
      left -= usable
      shares_left -= share
    }
  }

  dues
}

// Returns how far short the exporter still is, once it has been given `sailed` departures. This is
// its claim on one more, and at the end of the tide it's what the exporter is owed.
pub fn Exporter.shortfall(self, due: Departures, sailed: Size) -> Departures {
  claim result.units == max(0, @owed.units + due.units - sailed * 1000)

  Departures.units(max(0, @owed.units + due.units - sailed * 1000))
}

// Returns the exporters as they stand after a tide on which each had `ready` ships that could have
// left, and `sailed` that did.
pub fn settle(exporters: [Exporter], ready: [Size], sailed: [Size]) -> List<Exporter> {
  require ready.size == exporters.size, sailed.size == exporters.size
  claim if succeeds { result.size == exporters.size }
  claim if succeeds {
    every at, after in result {
      before = exporters[at]
      after.name == before.name
        and after.share == before.share
        and after.owed.units <= max(0, before.owed.units + (ready[at] - sailed[at]) * 1000)
    }
  }

  dues = divide(exporters, ready, sailed.sum())
  var settled = List<Exporter>()
  for at, exporter in exporters {
    owed = Owed.of(exporter.shortfall(dues[at], sailed[at]))
      else fail TooMuchOwed { exporter: exporter.name }
    settled.push(Exporter { ..exporter, owed })
  }

  settled
}
