#!/bin/sh
# Runs 5,000-row schedules through the built program, $PROGRAM.
set -eu

# Writes the rows from the last to the first. Row i is fed by the row that the argument names.
write_schedule() {
  awk 'BEGIN {
    print "table ducts: outlet, length"
    for (i = 5000; i > 1; i--) print "r" i " from r" ('"$1"') ": " i " [cfm], 2 [ft]"
    print "r1: 1 [cfm], 2 [ft]\nend"
  }' > schedule
  cat >> schedule <<'END'
diameter(a) = sqrt(4 * a / pi)
ducts.flow = downstream(outlet)
ducts.run = upstream(length)
ducts.d = diameter(flow / 1000 [fpm])
ducts.speed = flow / (pi * d^2 / 4)
ducts.loss = (0.02 * length / d + 0.5) * 1.2 [kg/m^3] * speed^2 / 2
ducts.drop = upstream(loss)
ducts.damper = max(ducts.drop) - drop
ducts.share = downstream(loss) / sum(ducts.loss)
show ducts: flow in [cfm], run in [ft], d in [in], drop, damper, share
show ducts.r1.flow in [cfm]
show max(ducts.run) in [ft]
END
}

# Each takes about a second. The limit leaves room for a slow machine.
expect_longest_run() {
  timeout 30 "$PROGRAM" --digits 10 schedule > out
  printf 'ducts.r1.flow = 12502500 [cfm]\nmax(ducts.run) = %s [ft]\n' "$1" > expected
  tail -n 2 out | diff expected -
  [ "$(wc -l < out)" -eq 5003 ]
}

# One chain, one trunk that feeds all the others, and a tree
write_schedule 'i - 1'
expect_longest_run 10000
write_schedule '1'
expect_longest_run 4
write_schedule 'int(i / 2)'
expect_longest_run 26

# A chain with one odd cell, which spoils every sum above it
write_schedule 'i - 1'
sed 's/ 4000 \[cfm\]/ 4000 [fpm]/' schedule > mixed
code=0
timeout 30 "$PROGRAM" mixed > out 2> err || code=$?
[ "$code" = 1 ]
[ ! -s out ]
grep -q '^mixed:1002:.*need the same dimension' err

# Each of 5,000 ducts picks from 1,000 sizes, which are listed largest first.
awk 'BEGIN {
  print "table stock: d, price"
  for (i = 1000; i > 0; i--) print "s" i ": " 5 * i " [mm], " i
  print "end\ntable ducts: need"
  for (i = 1; i <= 5000; i++) print "r" i ": " i " [mm]"
  print "end\nducts.price = pick(need, stock.d, stock.price)\nshow sum(ducts.price)"
}' > picks
timeout 30 "$PROGRAM" --digits 10 picks > out
echo 'sum(ducts.price) = 2502500' | diff - out
