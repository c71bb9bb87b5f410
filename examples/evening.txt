# A winter evening: two turbines light the town, until one loses its steam.

generator Geysir 50W
generator Hekla  40W

district Hospital 10 houses priority 1
district Harbour  18 houses priority 2
district OldTown  22 houses priority 3
district Suburb   20 houses priority 4

# Geysir starts the grid, and Hekla runs up beside it.
at 0s  valve Geysir 100%
at 0s  sync  Geysir
at 5s  valve Hekla 100%

# Hekla is far too fast to join. Trim its valve, and let it wait for its moment.
at 13s close Hekla
at 13s valve Hekla 12%
at 13s sync  Hekla
at 32s valve Hekla 100%

# Night falls.
at 32s lamps Hospital 100%
at 32s lamps Harbour  100%
at 32s lamps OldTown  100%
at 32s lamps Suburb   90%

# Hekla's well runs dry, and later recovers.
at 38s valve Hekla 0%
at 43s valve Hekla 100%
at 44s valve Hekla 17%
at 44s sync  Hekla
at 58s valve Hekla 100%

at 65s end
