# A standby machine runs up, joins and relights the town. No order for it goes by the clock.

generator Geysir 40W
generator Hekla  30W  # the standby

district Hospital 20 houses priority 1
district Suburb   25 houses priority 2

# Geysir can carry the town by day.
at 0s lamps Hospital 100%
at 0s lamps Suburb   30%
at 0s valve Geysir   100%
at 0s sync  Geysir

# Night falls, and the Suburb wants more than Geysir has.
at 15s lamps Suburb 100%

# When the Suburb goes dark, run Hekla up, and let it wait for its moment.
once Suburb trips then valve Hekla 100%
once Suburb trips then sync  Hekla

# Trim its valve to just under the grid's speed, so that its phase comes round.
once Hekla rises above 49.5Hz then valve Hekla 15%

# Once it has joined, give it all its steam. The Suburb comes back by itself.
when Hekla joins then valve Hekla 100%
when Hekla joins then after 10s end

# The run ends here if Hekla never joins.
at 90s end
