# Notes

## Open questions about the spec
None.

## Rules that must always hold
1. No ship has less than the required clearance under it, anywhere in the channel, at any moment of
   its passage.
2. No two ships that sail are closer than the required gap, anywhere in the channel, and no more sail
   than `max_departures`. A later sailing isn't a booking, so neither limits it.
3. No ship sails with, or is told to stop at, less than its contract minimum or what's already aboard,
   or more than its full cargo. None is planned with ore that it can't have loaded in time.
4. An exporter earns priority only when its ship was ready on this tide and was passed over.
5. Every ship is accounted for once: it sails, or the plan says why it stays.
6. A ship's windows hold every minute at which it could leave with that cargo, and no other.
7. No ready ship stays if a departure is still allowed and the channel is free when it could go.
8. At any effort, no ship that sails could leave sooner with as much cargo and no other ship moved.
9. No ship waits for cargo that isn't coming.
10. No plan, window or later sailing rests on water that was guessed across more than 30 minutes, and
    no option turns that limit off. Readings are refused for their spacing only over the stretch that
    their tide uses, from `opens` until a ship that leaves at `closes` is out.
11. A ship that stops loading where the plan says can make its later sailing, with the required
    clearance throughout the channel.
12. Rounding never gives more than there is. The tide goes down to a centimetre, and a draft up. An
    exporter's due goes down to a thousandth of a departure, and what its priority adds goes down to
    a tonne. Cargo goes down to the ship's step, and loses less than one step. A full cargo is never
    rounded, and nor is a ship's lightest, wherever it's used. `loaded_by` goes up to a minute, so the
    loader has to stop at `cargo`, and not at that time.
13. A ship has each warning just when README.md's rule for it applies. Warnings change no decision
    or figure, nor the exit code.
14. No request makes the command panic.

## Other rules
- Shares count tide by tide. Catching up on a year's share would give priority to an exporter that
  had no ship ready, which the spec forbids.
- Priority doesn't expire. An exporter with a share of 0 never earns any, and its ships compete on
  their own worth and on what it's already owed. Each of its departures spends that, even on a tide
  with room for every ship.
- Of two orders that are worth the same, the one with more ships wins. Any other tie goes the same
  way each time for the same request. If two ships could move up to the same free minute, the one
  that the search had leaving first gets it.
- If the search is cut short, any opening that it left goes to the ship that adds most, before any
  ship moves up into it. So does any that's left by ships moving up. No ship is delayed to make room.
- The search's memory isn't capped, so that up to 17 ready ships are searched in full on any tide at
  the default effort. That can take gigabytes, and README.md has to say what it can cost.
- With no ships, the printed plan has no "Windows", and no "Later tides" even if some were given.
- A request is refused if it has an unknown field, or a ship whose `tonnes_per_cm` would lift it out
  of the water when it's empty. Numbers have ranges far beyond any real port, such as 10 million
  tonnes, and a refusal names the range.
- If several later tides are at fault, the refusal names one of them. With over 60, that's the 61st.
  A refusal names a later tide only for a mistake that's in it, whatever an unknown field is called.
