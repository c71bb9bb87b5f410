# A winter evening: two turbines light the town, until one loses its steam.

generator Geysir 50W
generator Hekla  40W

district Hospital 10 houses priority 1
district Harbour  18 houses priority 2
district OldTown  22 houses priority 3
district Suburb   20 houses priority 4

# Geysir starts the grid. Hekla runs up beside it.
at 0s  valve Geysir 100%
at 0s  sync  Geysir
at 5s  valve Hekla 100%

# Far too fast to join. Trim its valve, and let it wait for its moment.
at 15s close Hekla
at 15s valve Hekla 12%
at 17s sync  Hekla
at 25s valve Hekla 100%

# Night falls.
at 26s lamps Harbour 95%
at 26s lamps OldTown 75%
at 26s lamps Suburb  95%

# Hekla's well runs dry, and later recovers.
at 33s valve Hekla 0%
at 41s valve Hekla 100%
at 42s valve Hekla 11%
at 42s sync  Hekla
at 50s valve Hekla 100%

at 60s end
