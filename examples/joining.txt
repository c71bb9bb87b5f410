# Geysir lights the town, and then Hekla joins it.
generator Geysir 30W
generator Hekla  30W
district Town 20 houses priority 1

at 0s  valve Geysir 100%
at 0s  sync  Geysir       # Close its switch as soon as it's up to speed.
at 1s  valve Hekla 100%
at 11s valve Hekla 24%    # The panel suggests this at 10 s.
at 11s sync  Hekla
at 17s valve Hekla 100%   # It has joined by now, and can take its share.
at 20s end
