# Reviews

## 2027-01-09, at 5b3716e

**No bug found.**

### What was tried
- 3,000 random ports against a new model of README.md's rules, with up to 8 ships at real tonnages,
  steps, later tides, double peaks, twin ships, shares of 0 and mixed offsets. Windows, sailings,
  later sailings, the order's worth, earliest minutes and priority all agreed, as did the printed
  rows for sailings and later sailings.
- 3,000 more with numbers at the ends of their ranges. Each was planned or refused, with no panic.
- Odd requests: too many decimals, repeated fields, odd times, control characters in names, a file
  cut short or given twice, and a plan piped back in. Also wrong options, and a full disk.
- 300 tides in a row, carrying priority on. Shares of 50, 30 and 20 got 299, 179 and 122 departures.
- 200 ships at a gap of 5 minutes (18 seconds), and a year of readings by the minute (0.2 seconds).
- The library from another project: requests and plans through JSON and back, edited requests, and
  `DraftTable.windows` at the edges of a ship's cargo.

### For the owner to decide
These all follow the written rules, but could hurt a user. The worst are first.

1. **Following "stop loading at" can trap ships, with no warning.** A later sailing isn't a booking.
   In examples/falling.json, Ore Petrel, Pacific Tern and Bulk Osprey are shown leaving at 20:46,
   20:50 and 20:54, though the gap is 30 minutes. Load them as told and plan that tide: only Pacific
   Tern sails, and the other two are too deep for the tide after it. Bulk Osprey was told to load on
   to 180,385 t, which left her a window of one minute. Should the plan warn when later sailings
   clash, or stop such a ship lighter?
2. **A stop that isn't a round figure isn't marked** (the open question in NOTES.md). In
   examples/morning.json, keep only Cape Dunlin, with a `minimum_cargo` of 198,050 t and a step of
   1,000. Set `waiting` to 4,000, and lower the heights by 0.60 m. She sails with 198,050 t and
   1.20 m of clearance. Her loader can't hit that: 198,000 t breaks the contract, and 199,000 t
   leaves 1.13 m. With the minimum raised to 199,000 t, as README.md suggests, she can't sail.
3. **A trapped ship can lose to one that could wait.** In examples/falling.json with `max_departures`
   of 1, Cape Dunlin sails, though the next tide could take her. Golden Plover stays, and no later
   tide can take her. Being trapped is priced as just one more tide than those given.
4. **A fresh report can cost a finished ship its tide.** `minutes_to_leave` counts from the report's
   `time`, even if the ship was full long before. In examples/morning.json, report Iron Heron's
   178,000 t at 08:00 in place of 02:10. She's then "too deep for the water once it's loaded", and
   isn't ready. Only a comment in src/ship.stet says to give the time at which loading finished.
5. **A stop may already have been passed,** since a request doesn't say what time it is now. Take
   Pacific Tern alone, with 170,000 t aboard at 03:00 and loading at 9,000 t an hour, `max_departures`
   of 0, and later tides 1.50 m and 1.80 m lower. She's told to stop at the 170,000 t of 03:00.
6. **The search can cost over ten times what README.md's table shows.** For later tides that are too
   low and slow loaders, it gives 0.4 seconds and 75 MB at a gap of 30 minutes. Twenty such ships
   took 4.6 seconds and 810 MB, and 11 seconds and 1.4 GB at a gap of 20. They were those of
   `make_request(20, gap, 0)` in test/busy_port.py, 1 m shallower, at 140 t per cm, and loading from
   their minimum at 3,000 t an hour, with the later tides of test/to_neaps.py 5 m lower.
