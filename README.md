# Tabletop Power Station

This program simulates an exhibit at an Icelandic geothermal station, where visitors run a miniature
power grid. Toy steam turbines drive generators, and the generators light a model town. You write a
script that sets the steam valves and works the switches, while the houses turn their lamps on and
off. The program plays it, draws the dials and the lamps, and logs the reason for any blackout.

These words are used throughout:

- A **tick** is one millisecond of the station's time. The log gives the tick of everything that happens.
- The **grid** is all the generators whose switches are closed. If there are none, it's **dead**.
- A generator's **rating** is its size in watts. Its **speed** is how many turns its rotor makes in a
  second, which is normally about 50 Hz.
- Its **phase** is where its rotor points within a turn, in degrees ahead of the grid or behind it. A
  generator can only **join** the grid when both its speed and its phase are close to the grid's.
- A **district** is a group of houses that are connected or cut off together. Its **priority** says how
  much it matters, and the least important one goes dark first.
- A **trip** is when an automatic switch, called a **relay**, cuts off a district that the grid can't
  carry, or a generator that has failed.

## A first run

This script is [examples/joining.txt](examples/joining.txt). One generator starts the grid, and a
second is brought into step with it.

```
# Geysir lights the town, and then Hekla joins it.
generator Geysir 30W
generator Hekla  30W
district Town 20 houses priority 1

at 0s  valve Geysir 100%
at 0s  sync  Geysir       # Close its switch as soon as it's up to speed.
at 1s  valve Hekla 100%
at 11s valve Hekla 24%    # The panel suggests this at 10 s.
at 11s sync  Hekla
at 17s valve Hekla 100%   # It has joined by now, and can take its share.
at 20s end
```

Build the program, and run the script:

    stet build -o tmp/powerstation
    tmp/powerstation examples/joining.txt

It prints the log, with a panel of dials every 10 s. Hekla is too fast at 10 s, and joins at tick 16410.

```
tick 0      Geysir: valve set to 100%
tick 0      Geysir: waiting to match the grid
tick 1000   Hekla: valve set to 100%
tick 4818   Geysir: switch closed, and the grid is live
tick 6818   Town: connected

── 10.000 s ────────────────────────────────────────────────────────────────────
          48        50        52          behind   0    ahead       valve  gives
Grid      ├─────────●─────────┤ 50.04 Hz  12 W of lamps on 27 W of supply
Geysir    ├─────────●─────────┤ 50.04 Hz  ├────────●────────┤    0°  100%   12 W
Hekla     ├─────────┼───●─────┤ 50.80 Hz  ├────────┼●───────┤   18°  100%      -
          open: 0.76 Hz fast; try the valve at 24%

Town      █ █ · █ █ · █ · █ █ █ █ · · · █ █ · █ ·                           12 W

tick 11000  Hekla: valve set to 24%
tick 11000  Hekla: waiting to match the grid
tick 16410  Hekla: switch closed, 0.12 Hz fast and 10.0° behind
tick 17000  Hekla: valve set to 100%

── 20.000 s ────────────────────────────────────────────────────────────────────
          48        50        52          behind   0    ahead       valve  gives
Grid      ├─────────┼─●───────┤ 50.41 Hz  13 W of lamps on 54 W of supply
Geysir    ├─────────┼─●───────┤ 50.41 Hz  ├────────●────────┤    0°  100%    6 W
Hekla     ├─────────┼─●───────┤ 50.41 Hz  ├────────●────────┤    0°  100%    6 W

Town      · · · █ · █ █ · █ █ █ █ · █ █ █ █ · █ █                           13 W
```

### Reading the dials

- **The left dial is speed,** from 48 to 52 Hz. `●` is the needle, and `◀` or `▶` means that it's off
  the scale.
- **The right dial is phase.** Its middle cell is the 10° on either side of the grid in which a switch
  may close. A generator that's faster than the grid drifts to the right, and comes round again.
- **`valve`** is how far the steam valve is open, and **`gives`** is the power that the generator gives
  the grid. That's negative if the others are driving it as a motor.
- **The `Grid` row** compares the lamps that are lit with the supply, which is the most that the
  connected generators can give with their valves as they are.
- **Each district** has a mark for every house. A lamp is `█` when it's bright, and flickers through
  `▓▒░` as the grid slows or its machines swing. `·` is switched off, and `_` has no power.
- **A line under a row** says why that generator is off the grid, or why that district is dark. It may
  also suggest a valve setting.

### Other ways to run it

    tmp/powerstation examples/evening.txt              # a turbine fails, and districts go dark
    tmp/powerstation examples/standby.txt              # a standby machine saves the town by itself
    tmp/powerstation examples/evening.txt --watch      # in real time, on a terminal
    tmp/powerstation examples/evening.txt --dials 250ms
    tmp/powerstation examples/evening.txt --log-only --seed 7

`--dials` sets the time between panels, and `--log-only` leaves them out. Another `--seed` makes the
houses choose differently. A script named `-` is read from standard input. The exit code is 0 even after
a blackout, 1 for a mistake in the script, and 2 for a wrong option or a script that can't be read.

## Writing a script

```
generator Geysir 30W                    # up to 10,000 of these, of 1W to 10000W each
district Hospital 10 houses priority 1  # priority 1 goes dark last
district Harbour  25 houses priority 2  # up to 10,000 houses, each with a 1 W lamp

at 0s    valve Geysir 100%
at 0s    sync  Geysir
at 12.5s lamps Harbour 100%             # more than Geysir can carry
at 20s   end
```

| Order | What it does |
|-|-|
| `valve NAME 40%` | Sets a generator's steam valve, which starts shut. |
| `close NAME` | Closes its switch now if it matches the grid, and otherwise says why not. |
| `sync NAME` | Closes its switch on the first tick that it matches. It leaves the valve to you. |
| `open NAME` | Opens its switch, or calls off a `sync`. |
| `lamps NAME 90%` | Sets how likely a district's houses are to want light, which starts at 60%. |
| `swap NAME NAME` | Trades two districts' priorities, if both are connected or both are dark. |
| `end` | Ends the run. Every script has one `at TIME end`. |

Lines may come in any order, and orders for one tick run as they're written.

## Trading priorities

What matters most changes through the day. After `at 20s swap Harbour Suburb`, those two have each
other's priority numbers until another swap. Later trips and reconnections follow the new numbers, and
the panel lists the districts by them.

```
tick 20000  Harbour: priority set to 4, and Suburb's to 2
tick 25000  REFUSED Suburb: can't swap while it's connected and Harbour is dark
```

- **A swap moves no switch.** So it's refused if just one of the two is connected, since a district
  would be left dark while a less important one is lit. Swap before a shortage, or once both are back.
- **If it changes which district is next to be connected,** the 2 s wait starts again.
- **A district keeps** its houses, its lamps and its `lamps` setting, and its houses choose just as they
  would have. Orders, events and log lines go with its name.

## Answering what happens

You needn't guess when things will happen. A script can have any number of these lines, anywhere:

```
when Suburb trips then sync Hekla                      # every time, one tick later
when Hekla joins then after 2.5s valve Hekla 100%      # or as long after as you say, from 0.001s up
once the grid falls below 49Hz then valve Hekla 100%   # only the first time
```

Any order can follow `then`, even `end`. [examples/standby.txt](examples/standby.txt) uses a few such
lines to run up a standby machine, join it and relight the town.

| Event | When it happens |
|-|-|
| `NAME joins` | A generator's switch closes, by whatever order, or a district is connected. |
| `NAME trips` | A generator or a district trips, for any cause. `open` isn't a trip. |
| `NAME rises above 49.5Hz` | A generator, on or off the grid, is faster than that, and wasn't on the tick before. |
| `NAME falls below 49.5Hz` | It's slower than that, and wasn't on the tick before. |

- **Speeds** go from 1Hz to 60Hz, with up to two decimals, and `the grid` may stand for NAME. They're
  read unrounded, once each tick's switching is done. Nothing crosses at tick 0, and the grid only
  crosses if it's live at both readings, so a grid that dies hasn't fallen below anything. A
  standby therefore needs a `trips` line too, such as `when Hospital trips then valve Hekla 100%`.
- **A `when` line on a generator's speed also fires while it's on the grid,** so a standby's trim needs
  `once`. Take `when Hekla rises above 49.5Hz then valve Hekla 15%`. It helps Hekla to join, but fires
  again when the whole grid passes 49.5 Hz. That starves Hekla of steam, and the district that it came
  to save trips again and stays dark.
- **On an answer's tick,** `at` orders go first, then answers in the order of their lines, and then
  the relays. What an answer causes can be answered in turn.
- **From its event until its order is given,** a line ignores further events.
- **An answered `end`** makes its tick the last, and the rest of that tick still happens. The script
  still needs its `at TIME end`. An answer that's due after the last tick is dropped silently.

The log says why each answer came, with the script's line and the event's tick:

```
tick 33985  WHEN Hekla joins (line 26, tick 33984)
tick 33985  Hekla: valve set to 100%
```

## How the station behaves

- **Turbines** take about 5 s to spin up. Friction takes a tenth of the rating, so a 50 W machine
  supplies 45 W with its valve wide open, and 20 W with it half open. A governor throttles the steam
  between 49 and 51 Hz, so the grid slows as lamps come on.
- **To join,** a generator has to be within 0.2 Hz and 10° of the grid, or at 49 to 51 Hz if the
  grid is dead. An unloaded one settles at 49 Hz with a 10% valve, 50 Hz with 20% and 50.8 Hz with
  100%. Run it up at 100%, trim the valve as the panel suggests, `sync`, and open the valve once it
  has joined. Its speed has to differ a little from the grid's, or its phase never comes round.
- **Districts trip,** least important first, when their lamps want more than the supply and the grid
  is below 48.5 Hz. They trip at once if the load is above 150% of the connected ratings, or the
  grid is dead. They come back one at a time, after 2 s of enough supply at 49 Hz or more.
- **A generator trips** below 40 Hz, or once the others have driven it for 2 s with its valve under
  10%.
- **A machine with its valve shut is a burden** until it leaves the grid. Its friction counts against
  the supply, so districts may trip before it does. A very large one may never count as driven, and
  drags the others down until they all stall. With its valve nearly shut, it can keep the town dark
  without ever tripping, until it's opened. So `open` a very large machine first, and then shut its
  valve.

## What's proved

These hold for every script that's accepted, unless a check at run time stops the program. They're about
the station itself. The next section says where the proofs stop.

**Joining**
- A switch closes only within 0.2 Hz and 10° of the grid, or at 49 to 51 Hz if the grid is dead.
- Within those limits `close` is never refused, and a `sync` never waits another tick.
- For a generator that can't yet join a grid at 48.85 to 50.8 Hz, take the valve that's advised, or the
  present one if none is. Either it's 100%, for a rotor that's too slow and below 49 Hz, or any speed at
  which its steam balances friction is 0.02 to 0.2 Hz from the grid's.

**The grid**
- Its rating and supply are the connected machines' totals.
- Its speed is their mean, weighted by rating. So is its phase, while theirs span less than half a turn.
- The pulls that are worked out between the machines cancel, to within 0.006% of the grid's rating, so
  they make no power of their own.

**Trips**
- A district trips only when supply has fallen short as described above, and trips go on within that
  tick until it no longer has. None trips while the supply covers the connected districts' lamps.
- The next district comes back as soon as the grid has had enough supply to add it, at 49 Hz or more,
  for 2 s in a row, and no sooner.
- A generator trips on the tick that it's below 40 Hz, or has been driven for 2 s in a row with its
  valve under 10%, and at no other time. Ticks, orders and relays keep its valve and that count right.

**Priorities and swaps**
- No district is dark while a less important one is connected, and no two ever share a priority.
- A district keeps the number that was read from its line until a `swap` names it.
- A swap is refused if one of the two is connected and the other is dark. Any other swap trades their
  numbers, and changes nothing else about any district.
- A swap restarts the 2 s wait if it changes which district is next, and otherwise leaves it running.
- Swaps never make an order, a join or a trip go with the wrong district.
- As an order or an event is read, one district's name is never taken for another's.

**Orders and answers**
- Each `at` order is obeyed once, at its tick, unless the run has ended.
- A line hears each join, trip or speed crossing that it listens for, unless it still owes an answer, or
  is a `once` that has given one.
- It answers exactly once, at the tick that's due, unless the run has ended, and never without its
  event. The answer is obeyed as an `at` order is.
- Within a tick, `at` orders go first, then answers in the order of their lines, and then the relays.
  Speeds are read after that switching.

**The log**
- Every switch that moves, and every district that's connected or cut off, gives one entry with its
  tick, even on the last tick.
- A trip's entry has its true cause and figures. A closing or a refused `close` has the true speed and
  phase.
- Without `--watch`, each entry is printed once, in order, and an answer's comes just after its `WHEN`
  line.

**Memory**
- Running the station never allocates or frees memory, though reading the script and printing do.

## What's only tested

Tests check each of these on examples, and no proof covers them.

**Reading the script**
- Scripts and options are read correctly, including which generator a name stands for.
- A district's name is recognized as one, and still means the same district once they're all put in
  priority order.

**Printing**
- The log has the right names, figures and words.
- The panel is drawn correctly, and prints the advice that was chosen.
- `--watch` shows the same log and panel, in real time.

**The physics**
- The sine table, the turbines and the strength of the pull agree with plain floating-point versions.
  That includes how a pull changes a rotor's speed.
- Connected machines fall into step, and stay within half a turn of each other.
- Houses choose to light their lamps as often as they should.
- A rotor gets to the speed that the advice expects. Following the panel gets a generator onto a steady
  grid of 48.85 Hz or more within 90 s.

**Whole runs**
- Generated scripts give the same log as a plain station, which is in src/model.tests.
- The log is the same however often the dials are drawn.
- One tick's `at` orders run as they're written, and its relays act in the right order.
- Nothing but ticks, orders and relays changes a valve, or the count of how long a machine is driven.
- Writing a run's answers as `at` lines gives the same log, apart from the `WHEN` lines and
  `the run ends`.
- A run ends, and doesn't fail one of the checks below.

## What's checked at run time

Overflow, indexes and ranges are checked where the compiler can't rule them out, and so is that a
rotor stays below 500 Hz.

## Speed

A simulated day with two generators takes about 3 s, and 10,000 generators run about ten times faster
than real time. Each line that watches a speed adds about 3 ns to a tick, so 10,000 of those still run
about thirty times faster than real time. Other `when` lines cost nothing until a switch moves. A swap
takes the same time however many districts there are.
