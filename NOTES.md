# Notes

## Open questions
SPEC.md is a brief, so these are decisions that the owner may want to change.

- **How close is "close enough"?** Within 0.2 Hz and 10° of the grid. A dead grid has no speed or
  phase to match, so the first generator only has to turn at 49 to 51 Hz.
- **Which way does priority run?** Priority 1 matters most, and goes dark last. A tie would state no
  order, so a script that has one is refused.
- **When does supply "fall short"?** When the lamps want more than the valves can give, and the
  rotors have slowed below 48.5 Hz. A brief shortage is ridden out on the rotors' momentum. A dead
  grid, or a load above 150% of the connected generators' ratings, trips at once.
- **Do districts come back?** The brief doesn't say. They do, by themselves, most important first.

## Rules that must always hold
1. A generator's switch never closes unless its speed and phase are close to the grid's, and it isn't
   refused when they are.
2. No district is dark while a less important one is connected.
3. No district is cut off while there's enough supply for it and those that matter more, and a
   shortage that has slowed the grid never outlasts its tick.
4. Every trip is logged once, with the tick at which it happened and its true cause.
5. Connected machines pull each other into step, and the pull makes no power of its own.
6. The inner loop never allocates.
7. The same script and seed always give the same log, however often the dials are drawn.
