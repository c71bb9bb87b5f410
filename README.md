# Tabletop Power Station

Script the steam valves and switches of a few toy turbines, match them in speed and phase, and keep
a model town lit. The program prints dials, flickering lamps, and the tick and cause of every trip.

```
tick 38000  Hekla: valve set to 0%
tick 38411  TRIP Suburb: supply short, 41 W for 66 W of lamps, at 48.49 Hz
tick 38411  TRIP OldTown: supply short, 41 W for 50 W of lamps, at 48.49 Hz

── 40.000 s ────────────────────────────────────────────────────────────────────
          48        50        52          behind   0    ahead       valve  gives
Grid      ├───────●─┼─────────┤ 49.54 Hz  28 W of lamps on 41 W of supply
Geysir    ├───────●─┼─────────┤ 49.54 Hz  ├────────●────────┤    9°  100%   31 W
Hekla     ├───────●─┼─────────┤ 49.54 Hz  ├───────●┼────────┤  -12°    0%   -3 W

Hospital  █ █ █ █ █ █ █ █ █ █                                               10 W
Harbour   █ █ █ █ █ █ █ █ █ █ █ █ █ █ █ █ █ █                               18 W
OldTown   _ _ _ _ _ _ _ _ _ _ _ _ _ _ _ _ _ _ _ _ _ _                          -
          dark: it would take 50 W in all, and the supply is 41 W
Suburb    _ _ _ _ _ _ _ _ _ _ _ _ _ _ _ _ _ _ _ _                              -
          dark: OldTown comes first

tick 40411  TRIP Hekla: out of steam, and driven as a motor by the others
```

## Running it

    stet build -o tmp/powerstation
    tmp/powerstation examples/evening.txt              # the log, with dials every 10 s
    tmp/powerstation examples/evening.txt --watch      # in real time, on a terminal
    tmp/powerstation examples/evening.txt --dials 250ms
    tmp/powerstation examples/evening.txt --log-only --seed 7
    tmp/powerstation examples/standby.txt              # a standby machine saves the town by itself

A script named `-` is read from standard input. The exit code is 0 even after a blackout, 1 for a
mistake in the script, and 2 for a wrong option or a script that can't be read.

## Writing a script

```
generator Geysir 30W                    # up to 10,000 of these, of 1W to 10000W each
district Hospital 10 houses priority 1  # priority 1 goes dark last
district Harbour  25 houses priority 2  # up to 10,000 houses, each with a 1 W lamp

at 0s    valve Geysir 100%
at 0s    sync  Geysir
at 12.5s lamps Harbour 100%             # more than Geysir can carry
at 20s   end
```

| Order | What it does |
|-|-|
| `valve NAME 40%` | Sets a generator's steam valve, which starts shut. |
| `close NAME` | Closes its switch now if it matches the grid, and otherwise says why not. |
| `sync NAME` | Closes its switch on the first tick that it matches. It leaves the valve to you. |
| `open NAME` | Opens its switch, or calls off a `sync`. |
| `lamps NAME 90%` | Sets how likely a district's houses are to want light, which starts at 60%. |
| `swap NAME NAME` | Trades two districts' priorities, if both are connected or both are dark. |
| `end` | Ends the run. Every script has one `at TIME end`. |

A tick is a millisecond. Lines may come in any order, and orders for one tick run as they're written.

## Trading priorities

What matters most changes through the day. After `at 20s swap Harbour Suburb`, those two have each
other's priority numbers until another swap. Later trips and reconnections follow the new numbers, and
the panel lists the districts by them.

```
tick 20000  Harbour: priority set to 4, and Suburb's to 2
tick 25000  REFUSED Suburb: can't swap while it's connected and Harbour is dark
```

- **A swap moves no switch.** So it's refused if just one of the two is connected, since a district
  would be left dark while a less important one is lit. Swap before a shortage, or once both are back.
- **If it changes which district is next to be connected,** the 2 s wait starts again.
- **A district keeps** its houses, its lamps and its `lamps` setting, and its houses choose just as they
  would have. Orders, events and log lines go with its name.

## Answering what happens

You needn't guess when things will happen. A script can have any number of these lines, anywhere:

```
when Suburb trips then sync Hekla                      # every time, one tick later
when Hekla joins then after 2.5s valve Hekla 100%      # or as long after as you say, from 0.001s up
once the grid falls below 49Hz then valve Hekla 100%   # only the first time
```

Any order can follow `then`, even `end`. [examples/standby.txt](examples/standby.txt) uses a few such
lines to run up a standby machine, join it and relight the town.

| Event | When it happens |
|-|-|
| `NAME joins` | A generator's switch closes, by whatever order, or a district is connected. |
| `NAME trips` | A generator or a district trips, for any cause. `open` isn't a trip. |
| `NAME rises above 49.5Hz` | A generator, on or off the grid, is faster than that, and wasn't on the tick before. |
| `NAME falls below 49.5Hz` | It's slower than that, and wasn't on the tick before. |

- **Speeds** go from 1Hz to 60Hz, with up to two decimals, and `the grid` may stand for NAME. They're
  read unrounded, once each tick's switching is done. Nothing crosses at tick 0, and the grid only
  crosses if it's live at both readings, so a grid that dies hasn't fallen below anything. A
  standby therefore needs a `trips` line too, such as `when Hospital trips then valve Hekla 100%`.
- **On an answer's tick,** `at` orders go first, then answers in the order of their lines, and then
  the relays. What an answer causes can be answered in turn.
- **From its event until its order is given,** a line ignores further events.
- **An answered `end`** makes its tick the last, and the rest of that tick still happens. The script
  still needs its `at TIME end`. An answer that's due after the last tick is dropped silently.

The log says why each answer came, with the script's line and the event's tick:

```
tick 33985  WHEN Hekla joins (line 26, tick 33984)
tick 33985  Hekla: valve set to 100%
```

## How the station behaves

- **Turbines** take about 5 s to spin up. Friction takes a tenth of the rating, so a 50 W machine
  supplies 45 W with its valve wide open, and 20 W with it half open. A governor throttles the steam
  between 49 and 51 Hz, so the grid slows as lamps come on.
- **To join,** a generator has to be within 0.2 Hz and 10° of the grid, or at 49 to 51 Hz if the
  grid is dead. An unloaded one settles at 49 Hz with a 10% valve, 50 Hz with 20% and 50.8 Hz with
  100%. Run it up at 100%, trim the valve as the panel suggests, `sync`, and open the valve once it
  has joined. Its speed has to differ a little from the grid's, or its phase never comes round.
- **Districts trip,** least important first, when their lamps want more than the supply and the grid
  is below 48.5 Hz. They trip at once if the load is above 150% of the connected ratings, or the
  grid is dead. They come back one at a time, after 2 s of enough supply at 49 Hz or more.
- **A generator trips** below 40 Hz, or once the others have driven it for 2 s with its valve under
  10%.
- **A machine with its valve shut is a burden** until it leaves the grid. Its friction counts against
  the supply, so districts may trip before it does. A very large one may never count as driven, and
  drags the others down until they all stall. With its valve nearly shut, it can keep the town dark
  without ever tripping, until it's opened. So `open` a very large machine first, and then shut its
  valve.
- **Lamps** are `█` when bright, and flicker through `▓▒░` as the grid slows or its machines swing.
  `·` is switched off, and `_` has no power.

## What's proved

These hold for every script that's accepted, unless a check at run time stops the program. They're about
the station itself. Reading your script, and putting what happened into words and figures, are only
tested, except where a rule says otherwise.

- **Closing.** A switch closes only within 0.2 Hz and 10° of the grid, or at 49 to 51 Hz if the grid is
  dead. Within those limits `close` is never refused, and a `sync` never waits another tick.
- **The grid.** Its rating and supply are the connected machines' totals, and its speed is their mean,
  weighted by rating. So is its phase, as long as their phases span less than half a turn.
- **Priority.** No district is dark while a less important one is connected, and no two ever share a
  priority. A district keeps the number that was read from its line until a `swap` names it.
- **Swaps.** A swap is refused if one of the two is connected and the other is dark. Any other swap
  trades their numbers, and changes nothing else about any district. It restarts the 2 s wait if it
  changes which district is next to be connected, and otherwise leaves the wait running.
- **Names.** Swaps never make an order, a join or a trip go with the wrong district. One district's name
  in an order or an event is never read as another's. That it's recognized as a district's name at all,
  and still means the same one once the districts are put in priority order, is only tested.
- **Districts.** One trips only when supply has fallen short as described above, and trips go on within
  that tick until it no longer has. None trips while the supply covers the connected districts' lamps.
  The next in line comes back as soon as the grid has had enough supply to add it, at 49 Hz or more,
  for 2 s in a row, and no sooner.
- **Generators.** One trips on the tick that it's below 40 Hz, or has been driven for 2 s in a row with
  its valve under 10%, and at no other time. Ticks, orders and relays are each proved to keep its valve
  and the count of those 2 s right. That no other code changes them is only tested.
- **Orders.** Each `at` order is obeyed once, at its tick and before that tick's answers and relays,
  unless the run has ended.
- **Answers.** A line hears each join, trip or speed crossing that it listens for, unless it still owes
  an answer, or is a `once` that has given one. It answers exactly once, at the tick that's due, unless
  the run has ended, and never without its event. A tick's answers go in the order of their lines and
  before the relays, and each is obeyed as an `at` order is. Speeds are read after a tick's switching.
- **The log.** Every switch that moves, and every district that's connected or cut off, gives one entry
  with its tick, even on the last tick. A trip's entry has its true cause and figures, and a closing or
  a refused `close` has the true speed and phase. Without `--watch`, each entry is printed once, in
  order, and an answer's comes just after its `WHEN` line.
- **The pull.** The pulls that are worked out between the machines cancel, to within 0.006% of the
  grid's rating, so they make no power of their own. How a pull then changes a rotor's speed is only
  tested.
- **Advice.** For a generator that can't yet join a grid at 48.85 to 50.8 Hz, take the valve that's
  suggested, or the present one if none is. Either it's 100%, for a rotor that's too slow and below
  49 Hz, or any speed at which its steam balances friction is 0.02 to 0.2 Hz from the grid's. That the
  panel prints this advice, and that the rotor then gets there and joins, are only tested.
- **Memory.** Running the station, orders and answers included, never allocates or frees memory.
  Reading the script and printing do.

## What's only tested

- The rest of the physics: the sine table, the turbines and the strength of the pull against plain
  floating-point versions, and that machines fall into step and stay within half a turn of each other.
- That the log is the same however often the dials are drawn, that one tick's `at` orders run as they're
  written, and which relay goes first within a tick. Generated scripts are compared with a plain
  station in src/model.tests.
- That writing a run's answers as `at` lines gives the same log, apart from the `WHEN` lines and
  `the run ends`.
- Reading scripts and options, including which generator a name stands for.
- The names, figures and wording that the log prints, the panel, and all of `--watch`.
- How houses choose.
- That following the panel's advice gets a generator onto a steady grid of 48.85 Hz or more within 90 s.
- That a run ends, and doesn't fail one of the checks below.

## What's checked at run time

Overflow, indexes and ranges are checked where the compiler can't rule them out, and so is that a
rotor stays below 500 Hz.

## Speed

A simulated day with two generators takes about 3 s, and 10,000 generators run about ten times faster
than real time. Each line that watches a speed adds about 3 ns to a tick, so 10,000 of those still run
about thirty times faster than real time. Other `when` lines cost nothing until a switch moves. A swap
takes the same time however many districts there are.
