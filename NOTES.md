# Notes

## Open questions
None.

## Rules that must always hold
1. Changing the units that I write a value in, or ask for a result in, never changes the physical
   answer.
2. If my worksheet has a dimension mismatch anywhere, nothing is calculated and no result is
   printed. The report points to the operator responsible, and shows both dimensions and the calls
   that led there. The one exception is an unused formula that can't be checked in full.
3. A formula works with any dimensions that make sense for it, whatever other calls pass to it.
4. Fractional powers are exact: three cube roots of a length make a length, and `^0.333` isn't a
   cube root.
5. I never get a made-up number. A calculation with no answer, such as a division by zero, stops the
   run and says where. A nonzero result is rounded to 0 only if it's too close to zero for the
   range.
6. A printed number is the calculated one, rounded to the nearest, with a half going away from zero.
7. Each cell is what I'd get by writing it out as a named value, and a column's cells share one
   dimension.
8. A sum counts each row that it covers exactly once, and no other.
9. Reordering a table's rows never changes a number.
10. What `pick` gives is always a cell of the column that I asked for, from a row that's big enough.
11. The kind of line ends in my worksheet never changes a result or a report.

## Other rules

### Reports
- Only the first mistake is reported. Syntax comes first, then a `pick` that isn't given one or two
  columns of one table, then undefined names, then the dimensions of columns, of values and cells,
  of `show` lines and of formulas on their own, and then calculation.
- A column whose cells differ is reported at the first that differs from the top row's, or at its
  calculated column. A cell that a mismatch leaves with no dimension isn't compared. Of two such
  columns, one that the other is worked out from comes first.
- A mismatch or a missing answer in a cell also names its row.
- Every named value and every cell is calculated, whether or not it's shown. If one has no answer,
  no result is printed.

### Names and expressions
- Nothing may be defined twice, and a built-in name or unit can't be redefined. A table or a column
  can't have a built-in name either, such as `pi` or `max`, but a row may have any name. `table`,
  `end`, `from`, `sum`, `upstream`, `downstream` and `pick` aren't reserved.
- A parameter hides a value or a formula of the same name. A parameter or a column doesn't hide a
  table.
- Zero needs its unit, as in `max(x, 0 [Pa])`.
- `10^3 [g/kg]`, `2 [m]^2` and `[m^1/2]` could each be read in two ways, so they're refused.
- A power whose exponent is a parameter, or grows past 1,000 bits through calls, is checked in full
  only at a real call.
- Expressions may nest 200 deep, and formulas may call one another 1,000 deep, so that a deeper one
  gets a message and not a stack overflow.

### Numbers and units
- Arithmetic is on exact fractions, and so is a root or a fractional power whose answer is one.
  Other roots and powers, logarithms, `exp` and `pi` are rounded once, to the nearest 64-bit float.
  So is a fraction with a part longer than 1,000 bits, which then no longer counts as an exact
  exponent.
- A negative number has no fractional power, though `cbrt` accepts one. `0^0` is 1, and `-2^2` is
  -4.
- `round_up` and `round_down` treat a value as a whole number of steps if it differs from one by
  less than a trillionth of itself. The step has to be above zero.
- A fractional power of a unit is refused if its size can't be split into primes, since rule 1 rests
  on that. It always can be if each number in it has at most 18 significant digits.
- A unit whose exact size takes more than 100,000 bits to write is refused as out of range.

### Tables
- `upstream` and `downstream` take just the name of a column of the same table.
- A sum is rounded to 0 as it goes, as `a + b + c` would be, whenever the total so far is too close
  to zero.
- `pick` depends on every cell of its columns, so none of those can be worked out from its result.
- For a negative need, `pick` forgives less than a trillionth of its size. For zero, it forgives
  nothing.
- A schedule's widths are counted in terminal columns, so a wide letter takes two.
