# Notes

## Open questions about the spec
None.

## Rules that must always hold
1. No ship has less than the required clearance under it, anywhere in the channel, at any moment of
   its passage.
2. No two ships that sail are closer than the required gap, anywhere in the channel, and no more sail
   than `max_departures`. A later sailing isn't a booking, so neither limits it.
3. No ship sails with less than its contract minimum.
4. No ship is planned with ore that it can't have loaded in time, or without ore that's already aboard.
5. An exporter earns priority only when its ship was ready on this tide and was passed over.
6. Every ship is accounted for once: it sails, or the plan says why it stays.
7. A ship's windows hold every minute at which it could leave with that cargo, and no other.
8. No ready ship stays if a departure is still allowed and the channel is free when it could go.
9. No plan, window or later sailing rests on water that was guessed across more than 30 minutes.
10. A request whose readings are close enough over the stretch that it uses, from `opens` until a
    ship that leaves at `closes` is out, is never refused for their spacing. That goes for each later
    tide too.
11. A ship that stops loading where the plan says can make its later sailing, with the required
    clearance throughout the channel.
12. No ship is told to stop below its contract minimum or what's already aboard, or above its full
    cargo.
13. Rounding to a step never adds to what a ship could carry at that minute, and takes less than one
    step from it. A full cargo is never rounded.
14. With every step 1 or left out, the plan is exactly what it would be with no rounding to steps.
15. No request makes the command panic.
16. No ship waits for cargo that isn't coming.
17. At any effort, no ship that sails could leave sooner with as much cargo and no other ship moved.
18. A ship has each warning just when README.md's rule for it applies. Warnings change no decision
    or figure, nor the exit code.

## Other rules
- Shares, blocked berths and cargo are all priced in tonnes of cargo, by weights that the planner
  supplies. There are no default weights.
- A ship is "ready" when it could have sailed on this tide with the channel to itself, at a load
  worth sailing with. So a ship that's still loading can be ready. One that's too deep for the tide
  isn't, and nor is one that would rather wait than leave so much cargo behind.
- Not every ship that's passed over earns priority. Its exporter earns only what it fell short of
  its share, or else berthing more ships would buy more departures than the contract gives.
- Shares count tide by tide. Catching up on a year's share would give priority to an exporter that
  had no ship ready, which the spec forbids.
- All ships take the same time over a reach, so a gap at the start of the channel is the same gap
  all along it. One tide curve serves the whole channel.
- The search's memory isn't capped, so that up to 17 ready ships are searched in full on any tide at
  the default effort. That can take gigabytes, and README.md has to say what it can cost.
- A request shares out one tide, so `opens` and `closes` are at most 25 hours apart, as each later
  tide's are. If they span two high waters, those count as one.
- A later tide's number is its place in the list, however long after this tide it comes. So a tide
  that's left out of the list costs nothing to wait through.
- If several later tides are at fault, the refusal names one of them. With over 60, that's the 61st.
  A refusal names a later tide only for a mistake that's in it, whatever an unknown field is called.
- No option turns off the limit of 30 minutes between the tide's readings.
- The channel is taken to be free from `opens`. If another ship has just left, the planner sets
  `opens` a gap after it.
- The clearance is all that's allowed for squat, swell and heel. The planner includes those in it.
- Rounding favours safety: the tide is rounded down to a centimetre, a draft up to a centimetre, and
  cargo down to the ship's step. `loaded_by` is rounded up to a minute, so the loader has to stop at
  `cargo`, and not at that time.
- A ship that rounding would take below its lightest cargo stops at its lightest, with the warning
  `off_step`. It isn't held for the next multiple, which could take away its only sailing.
- A ship's lightest cargo is never rounded: in its windows, in where it's to stop, or in the cost of
  keeping a ship that no later tide can take.
- With no later tides, a ship whose loader is running, but that can't sail full on any tide, waits
  until its usual cost covers the cargo forgone. To send it, the planner gives later tides, reports
  its loader as finished, lowers its `full_cargo` and `full_draft`, or raises the weights.
- The plan says where a ship that stays should stop loading only if the request has later tides.
- A ship that's only too slow for the later tides is told to stop at its lightest cargo, since there
  will be a fresh plan before it gets there.
- With later tides but no ships, the printed plan has no "Later tides", as it has no "Windows".
- Of two orders that are worth the same, the one with more ships wins. Any other tie goes the same
  way each time for the same request. If two ships could move up to the same free minute, the one
  that the search had leaving first gets it.
- If the search is cut short, any opening that it left goes to the ship that adds most, before any
  ship moves up into it. So does any that's left by ships moving up. No ship is delayed to make room.
- What an exporter is due is rounded down to a thousandth of a departure, and what its priority adds
  to a departure's worth is rounded down to a tonne.
- Priority doesn't expire. An exporter with a share of 0 never earns any, and its ships compete on
  their own worth and on what it's already owed. Each of its departures spends that, even on a tide
  with room for every ship.
- A request is refused if it has an unknown field, a repeated name, an unknown exporter, or a ship
  whose `tonnes_per_cm` would lift it out of the water when it's empty.
- Numbers have ranges far beyond any real port, such as 10 million tonnes, and a refusal names the
  range. A plan that would leave an exporter owed over a million departures is refused too.
