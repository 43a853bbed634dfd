// Why giving each exporter one turn divides the departures by share.
part of shares

// Whether `left` thousandths of a departure and `shares` remain for those that aren't served.
spec fn is_left(
  exporters: [Exporter],
  ready: [Int],
  departures: Int,
  is_served: [Bool],
  left: Int,
  shares: Int,
) -> Bool {
  is_served.size == exporters.size
    and left == (departures - ships_served(ready, is_served)) * 1000
    and left >= 0
    and shares == shares_unserved(exporters, is_served)
}

// What's true of an exporter after its turn, while `left` thousandths remain for `shares`.
spec fn has_had_turn(
  share: Int,
  usable: Int,
  left: Int,
  shares: Int,
  is_served: Bool,
  due: Int,
) -> Bool {
  is_served == (usable * shares <= left * share)
    and if is_served {
      due == usable
    } else {
      shares > 0 and due == left * share / shares and due < usable
    }
}

// If the exporter `at` can be served in full, so could those with fewer ships for their share, and
// they still could at the rate that's left.
proof fn surplus_raises_rate(
  exporters: [Exporter],
  ready: [Int],
  earlier: [Int],
  at: Int,
  left: Int,
  shares: Int,
) {
  require ready.size == exporters.size, 0 <= at < exporters.size

  spec share = exporters[at].share.units
  spec usable = ready[at] * 1000

  require 0 < share <= shares, usable * shares <= left * share
  require every each in earlier {
    0 <= each < exporters.size
      and exporters[each].share > 0
      and ready[each] * share <= ready[at] * exporters[each].share.units
  }

  claim every each in earlier {
    ready[each] * 1000 * shares <= left * exporters[each].share.units
      and ready[each] * 1000 * (shares - share) <= (left - usable) * exporters[each].share.units
  }
}

proof fn serving_one(exporters: [Exporter], ready: [Int], is_served: [Bool], at: Int) {
  require ready.size == exporters.size, is_served.size == exporters.size
  require 0 <= at < exporters.size, not is_served[at]

  spec after = is_served.with_item_at(at, true)
  claim ships_served(ready, after) == ships_served(ready, is_served) + ready[at]
  claim shares_unserved(exporters, after)
    == shares_unserved(exporters, is_served) - exporters[at].share.units
  claim shares_unserved(exporters, after) >= 0
}

proof fn turns_make_division(
  exporters: [Exporter],
  ready: [Int],
  departures: Int,
  dues: [Departures],
  is_served: [Bool],
  left: Int,
  shares: Int,
) {
  require ready.size == exporters.size, dues.size == exporters.size
  require is_left(exporters, ready, departures, is_served, left, shares)
  require every at, exporter in exporters {
    if exporter.share == 0 {
      dues[at].units == 0 and not is_served[at]
    } else {
      has_had_turn(
        exporter.share.units,
        ready[at] * 1000,
        left,
        shares,
        is_served[at],
        dues[at].units,
      )
    }
  }

  claim is_division(exporters, ready, departures, dues)

  spec is_full = range_list(0, dues.size).map(at => dues[at].units == ready[at] * 1000)
  prove ships_served(ready, is_full) == ships_served(ready, is_served)
  prove shares_unserved(exporters, is_full) == shares
}
