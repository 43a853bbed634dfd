// A ship at its berth: how much it can have aboard by a given time, and how deep that makes it sit.
import ./units { Depth, Minutes, Time, Tonnes }

// A loader pours in batches, so it stops at a multiple of this many tonnes.
pub type Step = Int where 1 <= it <= 10_000

// The latest report from the berth. For a ship that has finished, `time` is when it did. A rate of
// 0 means that no more ore is coming.
pub data Loading { tonnes: Tonnes, time: Time, tonnes_per_hour: Tonnes = 0, step: Step = 1 }

// Whether this cargo can be aboard by this minute, going by the report.
internal spec fn Loading.is_aboard(self, cargo: Int, minute: Int) -> Bool {
  minute >= @time.minute and (cargo - @tonnes) * 60 <= (minute - @time.minute) * @tonnes_per_hour
}

// Returns the first minute by which this cargo is aboard.
internal fn Loading.minute_of(self, cargo: Tonnes) -> Int {
  require cargo == @tonnes or (cargo > @tonnes and @tonnes_per_hour > 0)
  claim @is_aboard(cargo, result) and not @is_aboard(cargo, result - 1)

  if cargo == @tonnes { return @time.minute }
  @time.minute + ((cargo - @tonnes) * 60).ceil_div(@tonnes_per_hour)
}

// The cargo that sinks a ship by one centimetre.
pub type Immersion = Decimal(2) where 0 < it <= 10_000

pub data Ship {
  name: Text,
  exporter: Text,
  full_cargo: Tonnes,
  minimum_cargo: Tonnes,  // the least that its contract allows
  full_draft: Depth,      // with the full cargo aboard
  tonnes_per_cm: Immersion,
  loading: Loading,
  minutes_to_leave: Minutes,  // from the end of loading to the start of the channel
  ships_waiting: u16 = 0,     // how many are queued for its berth
}
  where minimum_cargo <= full_cargo, "minimum_cargo is more than full_cargo",
    loading.tonnes <= full_cargo, "more is loaded than full_cargo",
    full_cargo * 100 <= full_draft.units * tonnes_per_cm.units,
    "tonnes_per_cm is so low that the empty ship would float above the water"

// Ore doesn't come back out at an export berth, so what's aboard is a floor as the contract is.
internal fn Ship.lightest_cargo(self) -> Tonnes { max(@minimum_cargo, @loading.tonnes) }

// Whether the ship sits no deeper than `draft` centimetres with this cargo.
internal spec fn Ship.floats_within(self, cargo: Int, draft: Int) -> Bool {
  (@full_draft.units - draft) * @tonnes_per_cm.units <= (@full_cargo - cargo) * 100
}

// The draft with this cargo, rounded up to a centimetre.
internal spec fn Ship.draft_in_cm(self, cargo: Int) -> Int {
  claim every draft: Int { @floats_within(cargo, draft) == (result <= draft) }

  @full_draft.units - ((@full_cargo - cargo) * 100).floor_div(@tonnes_per_cm.units)
}

// Returns the draft with this cargo, rounded up to a centimetre.
internal fn Ship.draft_with(self, cargo: Tonnes) -> Depth {
  require cargo <= @full_cargo
  claim @floats_within(cargo, result.units) and not @floats_within(cargo, result.units - 1)

  Depth.units(@full_draft.units - (@full_cargo - cargo) * 100 / @tonnes_per_cm.units)
}

// Whether the ship can have this cargo aboard, and be at the channel by `departure`.
internal spec fn Ship.can_load(self, cargo: Int, departure: Int) -> Bool {
  @loading.tonnes <= cargo <= @full_cargo
    and @loading.is_aboard(cargo, departure - @minutes_to_leave)
}

// Returns the most that can be aboard for this departure, or none if the ship can't be at the
// channel by then with a cargo that it may sail with.
internal fn Ship.most_loaded(self, departure: units.Minute) -> Tonnes? {
  minutes = departure - @minutes_to_leave - @loading.time.minute
  if minutes < 0 { return none }
  cargo = min(@full_cargo, @loading.tonnes + minutes * @loading.tonnes_per_hour / 60)
  if cargo >= @minimum_cargo { cargo } else { none }
}

// Returns the most that the ship can sail with at this minute, if the channel takes `draft`
// centimetres. Returns none if no cargo that it may sail with is both aboard and light enough.
internal fn Ship.most_cargo(self, departure: units.Minute, draft: Int) -> Tonnes? {
  claim if result is some(cargo) {
    cargo >= @minimum_cargo and @can_load(cargo, departure) and @floats_within(cargo, draft)
  }

  // No tonne is left behind that could have sailed, and no chance to sail is missed.
  claim every cargo: Int {
    if cargo >= @minimum_cargo and @can_load(cargo, departure) and @floats_within(cargo, draft) {
      result is some(most) and most >= cargo
    }
  }

  too_deep_by = max(0, @full_draft.units - draft)
  afloat = @full_cargo - (too_deep_by * @tonnes_per_cm.units).ceil_div(100)
  cargo = min(afloat, try @most_loaded(departure))
  if cargo >= @lightest_cargo() { cargo } else { none }
}

// Whether a plan may stop the loader at this cargo. Multiples count from an empty ship.
internal spec fn Ship.is_stop(self, cargo: Int) -> Bool {
  cargo == @full_cargo
    or cargo == max(@minimum_cargo, @loading.tonnes)
    or cargo.floor_mod(@loading.step) == 0
}

// Returns where the loader stops if the ship could carry `most`. That's a multiple of its step,
// unless the ship would be full, or the multiple is less than it may sail with.
internal fn Ship.round_down(self, most: Tonnes) -> Tonnes {
  require @lightest_cargo() <= most <= @full_cargo
  claim @is_stop(result) and every cargo in result + 1..=most { not @is_stop(cargo) }
  claim result >= @minimum_cargo and result >= @loading.tonnes
  claim most - @loading.step < result <= most

  if most == @full_cargo { return most }
  max(most - most % @loading.step, @lightest_cargo())
}
