# Notes

## Open questions
SPEC.md is a brief, so these are decisions that the owner may want to change.

- **How close is "close enough"?** Within 0.2 Hz and 10° of the grid. A dead grid has no speed or
  phase to match, so the first generator only has to turn at 49 to 51 Hz.
- **Which way does priority run?** Priority 1 matters most, and goes dark last. A tie would state no
  order, so a script that has one is refused.
- **When does supply "fall short"?** When the lamps want more than the valves can give, and the
  rotors have slowed below 48.5 Hz. A brief shortage is ridden out on the rotors' momentum. A dead
  grid, or a load above 150% of the connected generators' ratings, trips at once.
- **Do districts come back?** The brief doesn't say. They do, by themselves, most important first.
- **Should a starved generator leave the grid sooner?** While it's connected, its friction counts
  against the supply. Shut the valve of a 1,000 W machine beside a healthy 50 W one, and a 7 W
  district trips before the large machine does. A 10,000 W one never counts as driven, and both
  stall. Tripping a starved machine before any district would keep the town lit, but would change
  rules 3 and 8.
- **Should `--watch` take over the terminal?** It doesn't, so Ctrl-C leaves nothing to restore. But
  pressing Enter or narrowing the window leaves scraps of an old panel among the log's lines.
- **Are there limits?** The brief gives none. A rating stops at 10,000 W and a station at 10,000
  generators, so that the grid's sums fit in 64 bits. A district stops at 10,000 houses, since each
  is stored and drawn.

## Rules that must always hold
1. A generator's switch never closes unless its speed and phase are close to the grid's, and it isn't
   refused when they are.
2. No district is dark while a less important one is connected.
3. No district is cut off while there's enough supply for it and those that matter more, and a
   shortage that has slowed the grid never outlasts its tick.
4. Every trip is logged once, with the tick at which it happened and its true cause.
5. Connected machines pull each other into step, and the pull makes no power of its own.
6. The inner loop never allocates.
7. The same script and seed always give the same log, however often the dials are drawn.
8. A generator trips when it's below 40 Hz, or has been driven for 2 s in a row with its valve under
   10%, and at no other time.
9. Every order is obeyed once, at its tick.

## Other rules that a user would notice
- Within a tick, orders go first, then generators trip, then waiting ones join, and then districts
  trip or reconnect. So a waiting generator can take over a grid that dies, with no blackout.
- The priority order is strict. A district with no lamps on still trips in its turn, and a small one
  stays dark behind a more important one that the supply can't carry.
- Several districts can trip on one tick, each with its own line, until the rest can be carried.
- The grid's speed and phase are the connected machines' means, weighted by their ratings.
- A generator counts as driven while the others give it more than 1% of its rating. One tick's break,
  or one with its valve at 10% or more, starts the 2 s again. If it has also stalled, that's the cause.
- A generator that has tripped stays off until the script closes or syncs it again.
- The panel suggests a valve that settles 0.05 to 0.2 Hz from the grid, unless the present one does,
  and first 100% for a rotor that's too slow and below 49 Hz. It suggests none for a dead grid, or one
  below about 48.8 Hz, which no valve holds. Following it joins a steady grid within 90 s.
- A refused `close` doesn't call off a `sync`.
- Each house chooses afresh once in 4 s, so a `lamps` order takes that long to reach them all. Houses
  go on choosing while they're dark. Their choices depend on the seed and the district's priority.
- Figures are rounded to the nearest, but one that has broken a limit is never printed as the limit.
- A name is one word without `#` or control characters. Case matters, and no two things share a name.
- A script needs a generator, but no district. An order after the end is a mistake.
- The dials are also drawn at the end. `--watch` ignores `--dials`, draws 20 times a second, and cuts
  the panel to the window's size.
