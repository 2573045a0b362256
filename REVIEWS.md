# Reviews

## 2027-01-06, at 22a6f25

**No bug was found.**

### What was tried
- 6,000 generated worksheets with tables, sums, formulas and `pick`, against a separate model in
  exact fractions. They had ties, zero and negative needs, mixed units, statements in any order, and
  names such as `end`, `sum` and `pick`. Every number agreed to 15 digits, and so did every refusal.
- 22,500 damaged or cut-off copies of those. None crashed, hung, or printed a result with an error.
- 5,000 sets of general formulas. No formula that was refused on its own passed at any of 12 calls.
- By hand: both sides of `pick`'s trillionth, wrong things in a column's place, circles, mixed
  columns, huge and tiny numbers, wide letters, CR LF, a byte-order mark, UTF-16, a link, a pipe, a
  folder, a full disk, and the program's own output as its input.
- Size. Schedules of 5,000 rows take 1 to 3 s, even with ten rounds of Colebrook's formula in each
  row, or a pick from 5,000 sizes. A chain of 100,000 rows takes 11 s and 1.6 GB, and 5,000 rows of
  200 columns take 15 s and 2.4 GB.

### For the owner to decide
Each of these could be what you want, but could also mislead someone. None gives a warning.

1. **Of rows that tie, `pick` takes the first by name, and not the top one.** This catalogue is
   smallest first, and by hand you'd get 3.2 kg/m. The program gives 5 kg/m. NOTES.md asks about it.

       table stock: d, weight
         light: 250 [mm], 3.2 [kg/m]
         heavy: 250 [mm], 5 [kg/m]
       end
       show pick(240 [mm], stock.d, stock.weight)

2. **If the compared column doesn't rise, `pick` can pass over the first row that's big enough.**
   That can happen in a catalogue that's smallest first. Here the 6 in box carries 393 cfm, so by
   hand you'd take it. The program gives 8 in, whose 349 cfm is nearer. NOTES.md asks about it too.

       table boxes: inlet, limit
         small: 6 [in], 2000 [fpm]
         medium: 8 [in], 1000 [fpm]
       end
       boxes.capacity = limit * pi * inlet^2 / 4
       show pick(300 [cfm], boxes.capacity, boxes.inlet) in [in]

3. **A file whose lines end with CR alone is ignored from its first comment on.** So
   `# my sheet<CR>show 1 [m] + 1 [s]<CR>` prints nothing and exits with 0, despite its mismatch.
   NOTES.md gives that rule. Should such a file be refused?
4. **A result that's exactly halfway may be printed up or down, depending on its unit.** With
   `--digits 3`, `show 0.125 [in] in [mm], [cm]` prints `3.17 [mm] = 0.318 [cm]`. It's exactly
   3.175 mm, which by hand is 3.18. No page says how a half is rounded.

Two gaps that you've already settled are as README.md says. Rounding error can become a whole step,
so `round_up(sqrt(2)^2 * 1 [in] - 2 [in], 1 [in])` gives 1 in. And `f(n) = (1 [m])^n + 1 [s]` passes
while nothing calls it.

## 2027-01-06, at 4a44eec

**No bug was found.** This review looked where the one above didn't.

### What was tried
- 10,000 generated units, with nested parentheses, counts, fractional powers and `unit` lines,
  against a separate model with 80 digits. Each agreed to 15 digits. Results that were printed in SI
  could be pasted back as the same quantity.
- 20,000 roots, powers, logarithms and `exp`s against that model, with huge and tiny numbers and
  ones very near 1. Each agreed to 15 digits.
- 8,000 sets of nested formulas, with Greek names, tabs, and comments inside statements, against a
  model of dimensions. All 1,277 mismatches at real calls gave the right operator, both dimensions,
  and every call. In the 6,482 that passed, what `--check` listed agreed with every real call. The
  rest were refused for an unused formula.
- By hand: odd numerals and symbols, the ends of the range, names that hide one another, a `pick`
  inside a `pick`, bad and repeated options, odd file names, and closed input and output.
- Size. Circles and mismatches in 50,000 rows, 5,000 tables, 50,000 `show` lines, a 100,000-digit
  number, formulas iterated 16,384 times, and both sides of the limits on nesting and calls. None
  took over 4 s.

### For the owner to decide
1. **A unit after a division goes below the line, with no warning unless the top is a bare number.**
   `20/2 [g/kg]` is refused as unclear. But `show (12 + 8)/2 [g/kg] in [g/kg]` prints
   `1e+07 [g/kg]`, where someone averaging two humidity ratios means 10. It's the reading that
   `flow / 1000 [fpm]` needs, but `g/kg` has no dimension, so no mismatch gives the slip away.
   Should it be refused too when the top is made of plain numbers?
2. **A term that decays to almost nothing stops the whole run.** After a day at 40 air changes an
   hour, `show 400 + 600 * exp(-40 [1/h] * 24 [h])` is 400. The program says "this number is too
   large, or too close to zero", though it prints 400 for 17 hours. NOTES.md gives that range.
3. **Rounding error can stop a worksheet that has an answer.** Here no pressure is left over, so the
   speed is 0. The program says that a negative number has no square root. With 20 Pa in both
   places, it prints `6.21491e-08 [m/s]`. README.md says that rounding error isn't flagged, but not
   that it can stop a run.

       speed(p) = sqrt(2 * p / (1.2 [kg/m^3]))
       used = 1.2 [kg/m^3] * speed(10 [Pa])^2 / 2
       show speed(10 [Pa] - used)
