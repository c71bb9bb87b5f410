# Reviews

## 2027-01-08, at 4e4d35f
One small bug, in the panel's figures. I found no wrong closing, trip, swap or answer, and no panic.

### Bug: the dials print a figure that has broken a limit as the limit

    generator G 30W
    at 0s valve G 100%
    at 4.817s close G
    at 4.817s end

**Right answer:** the dial reads 48.99 Hz, as the refusal does. NOTES.md says that a figure "that has
broken a limit is never printed as the limit", and makes no exception for dials.

**What it did:** the panel gives one rotor two speeds, and the dial's is one at which it could join.

    G         ├────●────┼─────────┤ 49.00 Hz                             100%      -
              open: at 48.99 Hz, and a dead grid needs 49 to 51 Hz

The phase does the same. `examples/evening.txt --dials 50ms` has this at 20.050 s:

    Hekla     ├──────●──┼─────────┤ 49.35 Hz  ├───────●┼────────┤  -10°   12%      -
              waiting: 10.4° behind (limit 10)

It's minor: the switch does the right thing, and the log and the line under the dial are right.

### For the owner to decide
README.md or NOTES.md names each of these gaps, so I don't count them as bugs. I ran each one.

1. **A swap is refused just when it would matter most.** Take a 30 W generator, and Harbour (priority 1)
   and Suburb (2) with 20 houses each at `lamps 100%`. `at 20s swap Harbour Suburb` is refused, and
   Suburb stays dark for the whole run. That's the ticket's own story, and the ticket has no such
   exception. The two are never both connected, so the visitor would have to black out Harbour first.
   A swap is also refused with supply to spare, while districts are still being connected one by one.
   This is the open question in NOTES.md.
2. **One starved large machine can keep the town dark for good.** Join a 10,000 W and a 50 W generator
   at 100%, with a 7 W Hospital, and turn the large one down at 20 s.
   - At 0%, Hospital trips at tick 22276, and both machines stall at 30461.
   - At 9%, Hospital trips at 33306, and **neither machine ever trips**. An hour later the grid is at
     44.52 Hz, and the small one still spends all its 45 W on turning the large one. The panel only
     says "the supply is 0 W". The documents describe the shut valve, but not this case.
   - With 1,000 W at 0%, Hospital is dark for 2 s, though the small machine alone could carry it.
3. **A standby line that watches the grid's speed misses a sudden blackout.** With `when the grid falls
   below 49Hz then valve Standby 100%`, `open` the only connected generator. The town goes dark, and
   the standby never starts. A script needs a `trips` line too.

### What I tried
- 3,000 random scripts with swaps, `when` and `once` lines, shuffled lines, and names such as `swap`,
  `then` and `the`. A checker of my own followed the names and priorities in the log and the panel, the
  order of trips and reconnections, that none came within 2 s of a restart of the wait, and the answers
  to joins and trips. Each script was also compared with other dials, with its answers as `at` lines,
  and with its swaps left out, for the houses' choices.
- Swaps on and beside a reconnection's tick and on the last tick. The largest priority, time, delay and
  `--dials`, the lowest seed, malformed numbers, and Icelandic, Persian and emoji names.
- Scripts through links and pipes, cut short, doubled, with CRLF or CR, and in UTF-16. The program's
  output as its input, and output that can't be written.
- Following the panel's advice in 204 runs, with loads from 1 W to just over the supply. The slowest
  joined in 26 s.
- `--watch` in tiny windows, resized, and stopped and resumed. Its log matched `--log-only`.
- A whole day, 10,000 generators with 20,000 `when` lines and a million houses, 10,000 stalls at once,
  and a blackout of 1,000 districts. The slowest took 11 s.

## 2027-01-08, second review, at 5f4a265
I looked where the review above didn't, and found one more bug, in the panel's advice. The code hasn't
changed since that review, so its bug and its three questions still stand.

### Bug: a generator waits for ever beside a steady grid, and the panel suggests nothing

    generator Geysir 30W
    generator Hekla 30W
    district Town 10 houses priority 1
    at 0s lamps Town 100%
    at 0s valve Geysir 100%
    at 0s sync Geysir
    at 10s valve Geysir 50%
    at 20s valve Hekla 100%
    at 30s valve Hekla 13%
    at 30s sync Hekla
    at 3600s end

**Right answer:** the panel adds `try the valve at 12%`, as it does if Hekla's valve is at 10% or 14%.
With 12%, Hekla joins at tick 35966. NOTES.md says that the panel suggests a valve unless the present
one settles 0.05 to 0.2 Hz from the grid, and that following it "joins a steady grid within 90 s".

**What it did:** Hekla never joins, even in a whole day, and no panel from 30 s on suggests a valve.
The last one still says that it's too fast:

    Grid      ├─────●───┼─────────┤ 49.27 Hz  10 W of lamps on 12 W of supply
    Geysir    ├─────●───┼─────────┤ 49.27 Hz  ├────────●────────┤    0°   50%   10 W
    Hekla     ├──────●──┼─────────┤ 49.47 Hz  ├─●──────┼────────┤ -145°   13%      -
              waiting: 0.21 Hz fast (limit 0.2) and 144.9° behind (limit 10)

It's rare, and the switch is right to stay open. I ran 437 settings that settle very near the 0.2 Hz
limit, and 19 did this. Another is a 50 W Geysir at 70% with 5 houses, and Hekla at 54%. In none of them
was the valve the one that the panel would have suggested for that grid.

### What else I tried
- The advice with loads just over the supply, from 48.5 to 49 Hz. Each suggestion joined within 16 s.
  One is a little outside what NOTES.md says, which does no harm: at 48.98 Hz (883 lamps on a 980 W
  machine) it suggests 10%, which settles 0.04 Hz away.
- 1,000 random stations of 1 W to 10,000 W machines, half of them with a valve pumped to make them
  swing. In every panel, the needles matched their figures, `gives` added up to the load, the lit lamps
  and the supply were right, and no row passed 80 columns. Connected phases never spread beyond 34°.
- `rises above` and `falls below` in 40 of those, against the dials at every tick. None of the 331
  crossings was false, and none was missed, as far as two decimals can show.
- Options before the script, repeated or malformed, and fractions for `--dials`. File names with spaces,
  wildcards or bad UTF-8, a folder, and a closed standard input.
- Soft hyphens, no-break and zero-width spaces, direction marks and combining accents in names, and
  generators named `end` and `after`.
- 40 seeds with 30 districts each. No two districts' houses chose alike.
- `--watch` with 10,000 generators, and with a million houses. Both kept to real time.
- README.md's first sample, and the standby's log lines, against the examples' real output.
