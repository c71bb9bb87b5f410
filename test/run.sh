#!/bin/sh
# Runs the built program, $PROGRAM, at full size: the largest station, a whole day, many rules and swaps.
set -eu

expect_count() {
  found=$(grep -c -- "$2" "$1" || true)
  [ "$found" = "$3" ] || { echo "expected $3 lines with '$2' in $1, but found $found"; exit 1; }
}

# As many generators as a script may have, and districts of the largest size.
awk 'BEGIN {
  for (i = 1; i <= 10000; i++) {
    print "generator G" i " 10000W\nat 0s valve G" i " 100%\nat 0s sync G" i "\nat 12s open G" i
  }
  for (i = 3; i >= 1; i--) print "district D" i " 10000 houses priority " i
  print "at 13s end"
}' > largest
"$PROGRAM" largest > largest.out
expect_count largest.out 'switch closed' 10000
grep TRIP largest.out > trips
diff - trips <<END
tick 12000  TRIP D3: no generator on the grid
tick 12000  TRIP D2: no generator on the grid
tick 12000  TRIP D1: no generator on the grid
END

# Two unlike machines carry exactly what their valves allow, all day. Rounding mustn't trip them.
cat > day <<END
generator Geysir 50W
generator Hekla 30W
district Town 57 houses priority 1
at 0s lamps Town 100%
at 0s valve Geysir 100%
at 0s valve Hekla 100%
at 0s sync Geysir
at 0s sync Hekla
at 10s valve Hekla 50%
at 86400s end
END
"$PROGRAM" day --dials 1h > day.out
expect_count day.out TRIP 0
expect_count day.out '^Grid .* 49.0. Hz  57 W of lamps on 57 W of supply' 24

# Every generator of the largest station joins, and is then opened, by rules of its own.
awk 'BEGIN {
  for (i = 1; i <= 10000; i++) {
    print "generator G" i " 10000W\nat 0s valve G" i " 100%"
    print "once G" i " rises above 30Hz then sync G" i "\nwhen G" i " joins then after 3s open G" i
  }
  print "district D 10000 houses priority 1\nwhen D trips then end\nat 60s end"
}' > ruled
"$PROGRAM" ruled --log-only > ruled.out
expect_count ruled.out 'WHEN G.* rises above 30Hz' 10000
expect_count ruled.out '^tick 7818 .*switch open' 10000
expect_count ruled.out '^tick 7819 .*the run ends' 1

# There's no limit on rules. Each of these is due at a tick of its own, the last line's first.
awk 'BEGIN {
  print "generator G 30W\nat 0s valve G 100%\nat 5s close G\nat 205s end"
  for (i = 200001; i >= 1; i--) printf "when G joins then after %.3fs valve G 100%%\n", i / 1000
}' > many
"$PROGRAM" many --log-only > many.out
awk '$3 == "WHEN" && $2 == 5000 + ++answers && $7 + 0 == 200006 - answers' many.out > in_turn
expect_count many.out WHEN 200000
expect_count in_turn WHEN 200000

# There's no limit on districts or swaps. D1 trades with each in turn, and ends up last.
awk 'BEGIN {
  print "generator G 30W\nat 0s valve G 100%\nat 0s sync G\nat 7s end"
  for (i = 1; i <= 100000; i++) print "district D" i " 1 house priority " i
  for (i = 2; i <= 100000; i++) print "at 1s swap D1 D" i
}' > swaps
"$PROGRAM" swaps > swaps.out
awk '$3 == "D1:" && $7 + 0 == ++swaps + 1 && $11 == swaps' swaps.out > traded
expect_count traded 'priority set to' 99999
expect_count swaps.out '^tick 6818 *D2: connected' 1
awk '/^D/ && $1 == "D" (++rows % 100000 + 1)' swaps.out > listed
expect_count listed D 100000
