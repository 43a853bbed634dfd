# Notes

## Open questions about the spec
SPEC.md is a brief, so each of these was decided here. The owner may want another answer.

1. **How do shares, blocked berths and cargo weigh against each other?** All three are priced in
   tonnes of cargo, by weights that the planner supplies. There are no default weights.
2. **When is a ship "ready"?** When it could have sailed on this tide with the channel to itself, at
   a load worth sailing with. So a ship that's still loading can be ready. One that's too deep for
   the tide isn't, and nor is one that would rather wait than leave so much cargo behind.
3. **Does every ship that's passed over earn priority?** No. Its exporter earns only what it fell
   short of its share, or else berthing more ships would buy more departures than the contract gives.
4. **Do shares count over a year, or tide by tide?** Tide by tide. Catching up on a year's share
   would give priority to an exporter that had no ship ready, which the spec forbids.
5. **Do ships differ in speed?** No. All take the same time over a reach, so a gap at the start of
   the channel is the same gap all along it. One tide curve serves the whole channel.
6. **Should tide readings that are far apart be refused?** They aren't. If a low water is missing,
   the straight line runs above the real tide, and a ship is planned through water that isn't there.
   A greatest interval would stop that, but would refuse a table of just the high and low waters.
7. **Should the search's memory be capped?** It isn't, so that 17 ships are searched in full on any
   tide. That can take gigabytes, as README.md says. A cap would cut some of those searches short.

## Rules that must always hold
1. No ship has less than the required clearance under it, anywhere in the channel, at any moment of
   its passage.
2. No two ships are closer than the required gap, anywhere in the channel, and no more sail than
   `max_departures`.
3. No ship sails with less than its contract minimum.
4. No ship is planned with ore that it can't have loaded in time, or without ore that's already aboard.
5. An exporter earns priority only when its ship was ready and was passed over.
6. Every ship is accounted for once: it sails, or the plan says why it stays.
7. A ship's windows hold every minute at which it could leave with that cargo, and no other.
8. No ready ship stays if a departure is still allowed and the channel is free when it could go.

## Other rules
- A request is one tide, so `opens` and `closes` are at most 25 hours apart. If they span two high
  waters, those are shared out as one.
- The channel is taken to be free from `opens`. If another ship has just left, the planner sets
  `opens` a gap after it.
- The clearance is all that's allowed for squat, swell and heel. The planner includes those in it.
- Rounding favours safety: the tide is rounded down to a centimetre, a draft up to a centimetre, and
  cargo down to a tonne. `loaded_by` is rounded up to a minute, so the loader has to stop at `cargo`,
  and not at that time.
- A ship that can't sail full on any tide waits until its cost of waiting covers the cargo forgone.
  To send it, the planner lowers its `full_cargo` and `full_draft`, or raises the weights.
- The plan doesn't say when a ship that stays should stop loading, since it knows only this tide.
- Of two orders that are worth the same, the one with more ships wins. Any other tie goes the same
  way each time for the same request. The best order's ships leave as early as its worth allows.
- If the search is cut short, any opening that it left goes to the ship that adds most, and no other
  ship is moved to make room.
- What an exporter is due is rounded down to a thousandth of a departure, and what its priority adds
  to a departure's worth is rounded down to a tonne.
- Priority doesn't expire. An exporter with a share of 0 never earns any, and its ships compete on
  their own worth and on what it's already owed. Each of its departures spends that, even on a tide
  with room for every ship.
- A request is refused if it has an unknown field, a repeated name, an unknown exporter, or a ship
  whose `tonnes_per_cm` would lift it out of the water when it's empty.
- Numbers have ranges far beyond any real port, such as 10 million tonnes, and a refusal names the
  range. A plan that would leave an exporter owed over a million departures is refused too.
