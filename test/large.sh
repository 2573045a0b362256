#!/bin/sh
# Runs very long and very deep worksheets through the built program, $PROGRAM.
set -eu

expect_result() {
  actual=$("$PROGRAM" "$1")
  [ "$actual" = "$2" ] || { echo "$1: expected '$2', but got '$actual'"; exit 1; }
  "$PROGRAM" --check "$1" > /dev/null
}

# A sum of 200,000 terms
awk 'BEGIN { printf "a = 0 [m]"; for (i = 0; i < 200000; i++) printf " + 1.5 [in]"; print "" }' > sum
echo 'show a in [ft]' >> sum
expect_result sum 'a = 25000 [ft]'

# 100,000 values, each defined by the one below it
awk 'BEGIN { for (i = 100000; i > 0; i--) print "v" i " = v" (i - 1) " + 1 [mm]" }' > values
printf 'v0 = 0 [ft]\nshow v100000\n' >> values
expect_result values 'v100000 = 100 [m]'

# The deepest calls that are allowed
awk 'BEGIN { for (i = 2; i <= 1000; i++) print "f" i "(x) = f" (i - 1) "(x) + 1 [in]" }' > calls
printf 'f1(x) = x + 1 [in]\nshow f1000(0 [m]) in [in]\n' >> calls
expect_result calls 'f1000(0 [m]) = 1000 [in]'

# A mismatch at the bottom of them lists every call.
echo 'show f1000(1 [s])' >> calls
code=0
"$PROGRAM" calls > out 2> err || code=$?
[ "$code" = 1 ]
[ ! -s out ]
[ "$(grep -c 'in the call' err)" = 1000 ]

# The same depth, checked from the top with no real call, and with an exponent to pass on
awk 'BEGIN { for (i = 2; i < 1000; i++) print "f" i "(x, n) = f" (i - 1) "(x, n) + x^n" }' > powers
printf 'f1(x, n) = x^n\ntop(x) = f999(x, 2)\nshow 1\n' >> powers
expect_result powers '1 = 1'

# The deepest nesting that's allowed
awk 'BEGIN {
  for (i = 0; i < 200; i++) { left = left "("; right = right ")" }
  print "a = " left "1 [" left "m" right "]" right "\nshow a"
}' > nested
expect_result nested 'a = 1 [m]'
