# Reviews

## 2027-01-06, at 22a6f25

**No bug was found.**

### What was tried
- 6,000 generated worksheets with tables, sums, formulas and `pick`, against a separate model in
  exact fractions. They had ties, zero and negative needs, mixed units, statements in any order, and
  names such as `end`, `sum` and `pick`. Every number agreed to 15 digits, and so did every refusal.
- 22,500 damaged or cut-off copies of those. None crashed, hung, or printed a result with an error.
- 5,000 sets of general formulas. No formula that was refused on its own passed at any of 12 calls.
- By hand: both sides of `pick`'s trillionth, wrong things in a column's place, circles, mixed
  columns, huge and tiny numbers, wide letters, CR LF, a byte-order mark, UTF-16, a link, a pipe, a
  folder, a full disk, and the program's own output as its input.
- Size. Schedules of 5,000 rows take 1 to 3 s, even with ten rounds of Colebrook's formula in each
  row, or a pick from 5,000 sizes. A chain of 100,000 rows takes 11 s and 1.6 GB, and 5,000 rows of
  200 columns take 15 s and 2.4 GB.

### For the owner to decide
Each of these could be what you want, but could also mislead someone. None gives a warning.

1. **Of rows that tie, `pick` takes the first by name, and not the top one.** This catalogue is
   smallest first, and by hand you'd get 3.2 kg/m. The program gives 5 kg/m. NOTES.md asks about it.

       table stock: d, weight
         light: 250 [mm], 3.2 [kg/m]
         heavy: 250 [mm], 5 [kg/m]
       end
       show pick(240 [mm], stock.d, stock.weight)

2. **If the compared column doesn't rise, `pick` can pass over the first row that's big enough.**
   That can happen in a catalogue that's smallest first. Here the 6 in box carries 393 cfm, so by
   hand you'd take it. The program gives 8 in, whose 349 cfm is nearer. NOTES.md asks about it too.

       table boxes: inlet, limit
         small: 6 [in], 2000 [fpm]
         medium: 8 [in], 1000 [fpm]
       end
       boxes.capacity = limit * pi * inlet^2 / 4
       show pick(300 [cfm], boxes.capacity, boxes.inlet) in [in]

3. **A file whose lines end with CR alone is ignored from its first comment on.** So
   `# my sheet<CR>show 1 [m] + 1 [s]<CR>` prints nothing and exits with 0, despite its mismatch.
   NOTES.md gives that rule. Should such a file be refused?
4. **A result that's exactly halfway may be printed up or down, depending on its unit.** With
   `--digits 3`, `show 0.125 [in] in [mm], [cm]` prints `3.17 [mm] = 0.318 [cm]`. It's exactly
   3.175 mm, which by hand is 3.18. No page says how a half is rounded.

Two gaps that you've already settled are as README.md says. Rounding error can become a whole step,
so `round_up(sqrt(2)^2 * 1 [in] - 2 [in], 1 [in])` gives 1 in. And `f(n) = (1 [m])^n + 1 [s]` passes
while nothing calls it.
