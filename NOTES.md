# Notes

## Open questions
None.

## Rules that must always hold
1. A generator's switch never closes unless its speed and phase are close to the grid's, and it isn't
   refused when they are.
2. No district is dark while a less important one is connected.
3. No district is cut off while there's enough supply for it and those that matter more, and a
   shortage that has slowed the grid never outlasts its tick.
4. Every trip is logged once, with the tick at which it happened and its true cause.
5. Connected machines pull each other into step, and the pull makes no power of its own.
6. Running the station never allocates, with or without `when` and `once` lines.
7. The same script and seed always give the same log, answers included, however often the dials are
   drawn.
8. A generator trips when it's below 40 Hz, or has been driven for 2 s in a row with its valve under
   10%, and at no other time.
9. Every `at` order is obeyed once, at its tick, unless an answered `end` has made an earlier tick
   the last.
10. An answer is given exactly once, at the tick that it's due, and never without its event. One
    that's due after the last tick is dropped silently.
11. An answer does just what an `at` order would. Writing a run's answers as `at` lines gives the same
    log, apart from the `WHEN` lines and `the run ends`.
12. A swap never changes the priority of a district that it doesn't name, and no two districts ever
    share one.
13. An order or an event never goes with a different district from the one that it names.
14. A visitor who follows the panel gets a generator onto a steady grid of 48.85 Hz or more within
    90 s, whatever its valve was. That includes leaving the valve alone when the panel suggests none.
15. At any one moment, a speed reads the same wherever it's printed, and no figure that has broken a
    limit is printed as the limit.
16. A swap of a connected district with a dark one is refused, with a line in the log, and changes
    nothing. It would break rule 2.

## Other rules that a user would notice
- Close enough to join is within 0.2 Hz and 10° of the grid. A dead grid has no speed or phase to
  match, so the first generator only has to turn at 49 to 51 Hz.
- Priority 1 matters most, and goes dark last. A script that has a tie is refused.
- Supply falls short when the lamps want more than the valves can give, and the rotors have slowed
  below 48.5 Hz. A dead grid, or a load above 150% of the connected ratings, trips at once.
- Districts come back by themselves, most important first.
- A starved generator leaves the grid only by rule 8, and until then its friction counts against the
  supply. Shut the valve of a 1,000 W machine beside a healthy 50 W one, and a 7 W district trips
  before the large machine does. A 10,000 W one never counts as driven, and both stall.
- A rating stops at 10,000 W, a station at 10,000 generators and a district at 10,000 houses. There's
  no limit on `when` and `once` lines.
- Within a tick, `at` orders go first, and then answers in the order of their lines. Then generators
  trip, waiting ones join, and districts trip or reconnect. So a waiting generator can take over a
  grid that dies, with no blackout. Speeds are read last.
- A line ignores events from its own event until its order is given. So on that tick it misses what
  `at` orders and earlier lines cause, and hears what its own order, later lines and relays cause.
- A speed crosses when it's strictly beyond the figure, unrounded, and wasn't on the tick before. One
  that crossed while its line was ignoring events has to come back and cross again.
- The grid crosses only if it's live at both readings, whichever machines carry it. `the grid` has
  only a speed, so `the grid joins` and `the grid trips` are mistakes.
- Every answered `end` on the last tick is logged, even if the run would have ended there anyway.
- The priority order is strict. A district with no lamps on still trips in its turn, and a small one
  stays dark behind a more important one that the supply can't carry.
- Whether a `swap` is refused goes by the switches as its order is given, before that tick's relays.
  A refused one leaves the 2 s wait running, and isn't tried again.
- Each swap that changes the next district to be connected starts the 2 s wait again, even on the tick
  that it would have ended, or if another swap undoes it on the same tick.
- Several districts can trip on one tick, each with its own line, until the rest can be carried.
- The grid's speed and phase are the connected machines' means, weighted by their ratings.
- A generator counts as driven while the others give it more than 1% of its rating. One tick's break,
  or one with its valve at 10% or more, starts the 2 s again. If it has also stalled, that's the cause.
- A generator that has tripped stays off until the script closes or syncs it again.
- The panel suggests a valve that settles 0.05 to 0.2 Hz from the grid, unless the present one does,
  and first 100% for a rotor that's too slow and below 49 Hz. One that settles within 0.0005 Hz of the
  0.2 limit only counts if there's no other. Just under 49 Hz it suggests 10%, which may settle as
  little as 0.02 Hz away.
- It suggests no valve for a dead grid, or one below about 48.82 Hz, which no valve holds. In the last
  0.0004 Hz above that edge, its 10% may only join a rotor that comes from below.
- A refused `close` doesn't call off a `sync`.
- Each house chooses afresh once in 4 s, so a `lamps` order takes that long to reach them all. Houses
  go on choosing while they're dark. Their choices depend on the seed and the priority on the
  district's own line, whatever is swapped later.
- Figures are rounded to the nearest, except by rule 15. A speed just below 40, 48.5 or 49 Hz, or just
  above 51 Hz, prints as 39.99, 48.49, 48.99 or 51.01, on or off the grid, and with the grid live or
  dead. A difference that's just beyond its limit prints as 0.21 Hz or 10.1°.
- On the dial of a generator that's off the grid, a phase just beyond 10° prints as 11° or -11°.
  Needles and a connected generator's phase always go to the nearest.
- A name is one word without `#` or control characters. Case matters, and no two things share a name.
  No name is reserved.
- A script needs a generator, but no district. An `at` order after `at TIME end` is a mistake.
- The dials are also drawn at the end. `--watch` ignores `--dials`, draws 20 times a second, and cuts
  the panel to the window's size.
- `--watch` doesn't take over the terminal, so Ctrl-C leaves nothing to restore. Pressing Enter or
  narrowing the window leaves scraps of an old panel among the log's lines.
