# Notes

## Open questions
None.

## Rules that must always hold
1. A generator's switch never closes unless its speed and phase are close to the grid's, and it isn't
   refused when they are.
2. No district is dark while a less important one is connected, and no two ever share a priority. So a
   swap of a connected district with a dark one is refused, with a line in the log, and changes nothing.
3. No district is cut off while there's enough supply for it and those that matter more, and a
   shortage that has slowed the grid never outlasts its tick.
4. Every trip is logged once, with the tick at which it happened and its true cause.
5. Connected machines pull each other into step, and the pull makes no power of its own.
6. Running the station never allocates.
7. The same script and seed always give the same log, however often the dials are drawn.
8. A generator trips when it's below 40 Hz, or has been driven for 2 s in a row with its valve under
   10%, and at no other time.
9. Every `at` order is obeyed once, at its tick, and so is every answer, at the tick that it's due,
   unless the run has ended. No answer comes without its event.
10. An answer does just what an `at` order would. Writing a run's answers as `at` lines gives the same
    log, apart from the `WHEN` lines and `the run ends`.
11. An order or an event never goes with a different district from the one that it names, and a swap
    never changes the priority of a district that it doesn't name.
12. A visitor who follows the panel gets a generator onto a steady grid of 48.85 Hz or more within
    90 s, whatever its valve was. That includes leaving the valve alone when the panel suggests none.
13. At any one moment, a speed reads the same wherever it's printed. A figure is rounded to the nearest,
    but never onto a limit that it has broken. So a speed just below 40, 48.5 or 49 Hz, or just above
    51 Hz, always prints as 39.99, 48.49, 48.99 or 51.01. A difference that's just beyond its limit
    prints as 0.21 Hz or 10.1°, and as 11° or -11° on the dial of a generator that's off the grid.

## Other rules that a user would notice
### Scripts
- A name is one word without `#` or control characters. Case matters, and no two things share a name.
  No name is reserved.
- A script needs a generator, but no district. A tie in priority is a mistake, and so is an `at` order
  after `at TIME end`. `the grid` has only a speed, so `the grid joins` and `the grid trips` are too.
- Only one mistake is reported. Declarations and lines with an unknown first word are checked first,
  then that there's a generator, then the end, and then the other `at`, `when` and `once` lines. Within
  each of those groups, the earliest line goes first.

### The station
- Within a tick, generators trip, then waiting ones join, and then districts trip or reconnect. So a
  waiting generator can take over a grid that dies, with no blackout.
- A generator counts as driven while the others give it more than 1% of its rating. One tick's break,
  or one with its valve at 10% or more, starts the 2 s again. If it has also stalled, that's the cause.
- A generator that has tripped stays off until the script closes or syncs it again.
- A refused `close` doesn't call off a `sync`.
- The priority order is strict. A district with no lamps on still trips in its turn, and a small one
  stays dark behind a more important one that the supply can't carry.
- A `swap` goes by the switches as its order is given, before that tick's relays. A refused one leaves
  the 2 s wait running, and isn't tried again. One that restarts the wait does so even on the tick that
  it would have ended, or if another swap undoes it on the same tick.
- Each house chooses afresh once in 4 s, so a `lamps` order takes that long to reach them all. Houses
  go on choosing while they're dark. Their choices depend on the seed and the priority on the
  district's own line.

### Answers
- On the tick of its answer, a line misses what `at` orders and earlier lines cause, and hears what its
  own order, later lines and relays cause. A speed that crossed while its line was ignoring events has
  to come back and cross again.
- The grid's speed can cross a figure on the tick that other machines take the grid over.
- Every answered `end` on the last tick is logged, even if the run would have ended there anyway.

### The panel
- It suggests a valve that settles 0.05 to 0.2 Hz from the grid, unless the present one does, and first
  100% for a rotor that's too slow and below 49 Hz. One that settles within 0.0005 Hz of the 0.2 limit
  only counts if there's no other. Just under 49 Hz it suggests 10%, which may settle as little as
  0.02 Hz away.
- It suggests no valve for a dead grid, or one below about 48.82 Hz, which no valve holds. In the last
  0.0004 Hz above that edge, its 10% may only join a rotor that comes from below.
- The dials are also drawn at the end. `--watch` ignores `--dials`, draws 20 times a second, and cuts
  the panel to the window's size.
- `--watch` doesn't take over the terminal, so Ctrl-C leaves nothing to restore. Pressing Enter or
  narrowing the window leaves scraps of an old panel among the log's lines.
