# Notes

## Open questions
- The spec doesn't mention Celsius or Fahrenheit. `10 [degC]` could be a thermometer reading or a
  rise in temperature, and a wrong guess would pass the dimension check. So both are refused, with
  advice to use `K` or `degR`. Someone who declares `unit degF = [degR]` gets rises only, so their
  `70 [degF]` is 38.9 K. Should readings get a notation of their own?
- Should a formula that nothing calls be refused, or warned of, if it can't be checked in full?
  `f(n) = (1 [m])^n + 1 [s]` can never work, but is accepted until a named value or a `show` line
  leads to it. It can't affect a result. Refusing all such formulas would refuse good ones too.
- Should a result that's only rounding error be flagged? `sqrt(2)^2 - 2` gives 2.7e-16, and
  `sqrt(1 [in]) - 1 [in^0.5]` isn't zero either. Such a remainder can be divided by, or rounded up
  to a whole step. Flagging it would take an error bound on every value.
- Should a ratio of two values with units count as an exact exponent? `volume^(cp/cv)` is refused,
  and the ratio has to be written as a number. Allowing it means calculating such values during the
  check.
- Should `[3/4 in]` be refused? It means 3 per 4 inches, as `[1/100 ft]` means 1 per 100 feet, so
  someone who meant a length finds out only from the dimension.

## Rules that must always hold
1. Changing the units that I write a value in, or ask for a result in, never changes the physical
   answer.
2. If my worksheet has a dimension mismatch anywhere, nothing is calculated and no result is printed.
   The one exception is an unused formula that can't be checked in full.
3. A mismatch points to the operator responsible, and shows both dimensions and the calls that led
   there.
4. A formula works with any dimensions that make sense for it, whatever other calls pass to it.
5. Fractional powers are exact: three cube roots of a length make a length, and `^0.333` isn't a
   cube root.
6. I never get a made-up number. A calculation with no answer, such as a division by zero, stops the
   run and says where.

## Other rules
- Only the first mistake is reported. Syntax comes first, then names, then the dimensions of values,
  of `show` lines and of formulas on their own, and then calculation.
- A formula that no arguments could suit is refused even if nothing calls it. A power whose exponent
  is a parameter, or grows past 1,000 bits through calls, is checked in full only at a real call.
- Every named value is calculated, whether or not it's shown. If one has no answer, no result is
  printed.
- Zero needs its unit, as in `max(x, 0 [Pa])`.
- `3/4 [in]`, `10^3 [g/kg]`, `2 [m]^2` and `[m^1/2]` could each be read in two ways, so they're
  refused.
- A parameter hides a value or a formula of the same name. Nothing may be defined twice, and a
  built-in name or unit can't be redefined.
- Arithmetic is on exact fractions, and so is a root or a fractional power whose answer is one.
  Other roots and powers, logarithms, `exp` and `pi` are rounded once, to the nearest 64-bit float.
  So is a fraction with a part longer than 1,000 bits, which then no longer counts as an exact
  exponent.
- A fractional power of a unit is refused if its size can't be split into primes, since rule 1 rests
  on that. It always can be if each number in it has at most 18 significant digits.
- A nonzero value outside a float's normal range, about 1e-308 to 1e308 in SI, is an error. So is a
  unit whose exact size takes more than 100,000 bits to write.
- A negative number has no fractional power, though `cbrt` accepts one. `0^0` is 1, and `-2^2` is
  -4.
- `round_up` and `round_down` treat a value as a whole number of steps if it differs from one by
  less than a trillionth of itself. The step has to be above zero.
- Expressions may nest 200 deep, and formulas may call one another 1,000 deep, so that a deeper one
  gets a message and not a stack overflow.
- Lines end with LF or CR LF. A CR alone counts as a space, and doesn't end a comment.
