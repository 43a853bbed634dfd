# Reviews

## 2027-01-09, at 5b3716e

**No bug found.**

### What was tried
- 3,000 random ports against a new model of README.md's rules, with up to 8 ships at real tonnages,
  steps, later tides, double peaks, twin ships, shares of 0 and mixed offsets. Windows, sailings,
  later sailings, the order's worth, earliest minutes and priority all agreed, as did the printed
  rows for sailings and later sailings.
- 3,000 more with numbers at the ends of their ranges. Each was planned or refused, with no panic.
- Odd requests: too many decimals, repeated fields, odd times, control characters in names, a file
  cut short or given twice, and a plan piped back in. Also wrong options, and a full disk.
- 300 tides in a row, carrying priority on. Shares of 50, 30 and 20 got 299, 179 and 122 departures.
- 200 ships at a gap of 5 minutes (18 seconds), and a year of readings by the minute (0.2 seconds).
- The library from another project: requests and plans through JSON and back, edited requests, and
  `DraftTable.windows` at the edges of a ship's cargo.

### For the owner to decide
These all follow the written rules, but could hurt a user. The worst are first.

1. **Following "stop loading at" can trap ships, with no warning.** A later sailing isn't a booking.
   In examples/falling.json, Ore Petrel, Pacific Tern and Bulk Osprey are shown leaving at 20:46,
   20:50 and 20:54, though the gap is 30 minutes. Load them as told and plan that tide: only Pacific
   Tern sails, and the other two are too deep for the tide after it. Bulk Osprey was told to load on
   to 180,385 t, which left her a window of one minute. Should the plan warn when later sailings
   clash, or stop such a ship lighter?
2. **A stop that isn't a round figure isn't marked** (the open question in NOTES.md). In
   examples/morning.json, keep only Cape Dunlin, with a `minimum_cargo` of 198,050 t and a step of
   1,000. Set `waiting` to 4,000, and lower the heights by 0.60 m. She sails with 198,050 t and
   1.20 m of clearance. Her loader can't hit that: 198,000 t breaks the contract, and 199,000 t
   leaves 1.13 m. With the minimum raised to 199,000 t, as README.md suggests, she can't sail.
3. **A trapped ship can lose to one that could wait.** In examples/falling.json with `max_departures`
   of 1, Cape Dunlin sails, though the next tide could take her. Golden Plover stays, and no later
   tide can take her. Being trapped is priced as just one more tide than those given.
4. **A fresh report can cost a finished ship its tide.** `minutes_to_leave` counts from the report's
   `time`, even if the ship was full long before. In examples/morning.json, report Iron Heron's
   178,000 t at 08:00 in place of 02:10. She's then "too deep for the water once it's loaded", and
   isn't ready. Only a comment in src/ship.stet says to give the time at which loading finished.
5. **A stop may already have been passed,** since a request doesn't say what time it is now. Take
   Pacific Tern alone, with 170,000 t aboard at 03:00 and loading at 9,000 t an hour, `max_departures`
   of 0, and later tides 1.50 m and 1.80 m lower. She's told to stop at the 170,000 t of 03:00.
6. **The search can cost over ten times what README.md's table shows.** For later tides that are too
   low and slow loaders, it gives 0.4 seconds and 75 MB at a gap of 30 minutes. Twenty such ships
   took 4.6 seconds and 810 MB, and 11 seconds and 1.4 GB at a gap of 20. They were those of
   `make_request(20, gap, 0)` in test/busy_port.py, 1 m shallower, at 140 t per cm, and loading from
   their minimum at 3,000 t an hour, with the later tides of test/to_neaps.py 5 m lower.

## 2027-01-09, a second review, at 7ae82ed

**One bug found.** It delays a ship, and no plan was unsafe because of it.

### The bug: a loaded ship is held for hours while the channel is free
- **Input.** In examples/morning.json, set `full_draft` to 16.50 for Ore Petrel, 16.00 for Golden
  Plover and 15.50 for Bulk Osprey. Set Bulk Osprey's `loading.tonnes` to 150,000.
- **The right answer.** Ore Petrel has left by 06:40. She's full from 01:30, her window opens at
  06:33, and no ship enters the channel between Golden Plover at 06:10 and Iron Heron at 08:01.
  Leaving at 06:40 moves no other ship, and changes no cargo, worth or priority. README.md says that
  ships "leave as early as they can", and NOTES.md that the best order's ships "leave as early as
  its worth allows".
- **What the program did.** She leaves at 09:31, which is 171 minutes later, and `is_best` is true.
  An `--effort` of 1000000000 gives the same. Take out Pacific Tern, who doesn't sail anyway, and
  Ore Petrel leaves at 06:40.
- **How often.** In 22 of 828 random ports of 9 to 20 ships, a ship could have left 24 to 164
  minutes sooner with the same cargo and no other ship moved.

NOTES.md could be read as meaning just "as early as it can in the order that was chosen", which is
what src/model.tests checks. I count it as a bug since the wait gains nothing for anyone.

### What was tried
- Those 828 ports against a new exact solver, with steps, later tides, limits on departures and
  weights of 0. Every order had the greatest worth, even the two whose search was cut short.
- 27 ports of 20 to 40 ships, at gaps of 10 to 30 minutes: at most 13 seconds and 250 MB.
- 400 ports with changes that shouldn't matter: running again, dates from 1969 to the 9600s, another
  datum, a reach split in two, and shares scaled up. None changed the sailings.
- A byte order mark, CRLF, UTF-16, nulls, exponents, deep nesting, wide and quoted names, and offsets
  of part of an hour. Also links, a folder, a slow pipe, and closed input and output.
- One input panics, but no planner would write it: `{"later_tides[9223372036854775807]": 1}` ends
  with an overflow and exit code 101, where an unknown field should be refused with 1.

### For the owner to decide
These follow the written rules, and are besides the six above. The worst are first.

1. **Planning a tide again after a ship has left gives the wrong priority.** A request can't say
   which departures were already made. In examples/falling.json, take out Cape Dunlin once she has
   left, and set `opens` to 08:04, as NOTES.md says to. The other three sail as planned, but Redrock
   is now owed 0.500 and not 0.000, and Spinifex and Mulga each lose their 0.200. Passing in the
   first plan's `exporters` doesn't mend it. The same in examples/morning.json, at 08:25, also gives
   Iron Heron's departure to Sea Curlew.
2. **A ship can be passed over for ever.** Priority goes to the exporter, and nothing counts how long
   a ship has waited. Plan examples/morning.json 60 times, carrying priority on, and replace each
   ship that sails with one like it. Ore Petrel and Golden Plover are full and ready, and never sail.
3. **With no later tides, a ship waits for cargo that isn't coming.** In examples/morning.json, keep
   only Iron Heron, with 172,000 t aboard and her rate of 0. She has a window of nearly two hours,
   but "waits, as it would leave 6,000 t behind", and blocks her berth. NOTES.md gives ways round
   this, but README.md and the plan don't. It can also strand a ship that stopped loading where an
   earlier plan told it to, if the next request has no later tides.
4. **Across two high waters, a wait of twelve hours costs nothing.** Extend examples/morning.json to
   `closes` at 00:25 on 10 January, with the same tide again 745 minutes later. Iron Heron is full
   from 02:10 and has a ship queued for her berth, but leaves at 21:17. Ore Petrel has the same
   exporter and no queue, and leaves at 07:55.
