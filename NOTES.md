# Notes

## Open questions about the spec
SPEC.md is a brief, so each of these was decided here. The owner may want another answer.

1. **How do shares, blocked berths and cargo weigh against each other?** All three are priced in
   tonnes of cargo, by weights that the planner supplies. There are no default weights.
2. **When is a ship "ready"?** When it could have sailed on this tide with the channel to itself, at
   a load worth sailing with. So a ship that's still loading can be ready. One that's too deep for
   the tide isn't, and nor is one that would rather wait than leave so much cargo behind.
3. **Does every ship that's passed over earn priority?** No. Its exporter earns only what it fell
   short of its share, or else berthing more ships would buy more departures than the contract gives.
4. **Do shares count over a year, or tide by tide?** Tide by tide. Catching up on a year's share
   would give priority to an exporter that had no ship ready, which the spec forbids.
5. **Do ships differ in speed?** No. All take the same time over a reach, so a gap at the start of
   the channel is the same gap all along it. One tide curve serves the whole channel.

## Rules that must always hold
1. No ship has less than the required clearance under it, anywhere in the channel, at any moment of
   its passage.
2. No two ships are closer than the required gap, anywhere in the channel.
3. No ship sails with less than its contract minimum.
4. No ship is planned with ore that it can't have loaded in time, or without ore that's already aboard.
5. An exporter earns priority only when its ship was ready and was passed over.
6. Every ship is accounted for once: it sails, or the plan says why it stays.
