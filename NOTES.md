# Notes

## Open questions
- The spec doesn't mention Celsius or Fahrenheit. `10 [degC]` could be a thermometer reading or a
  rise in temperature, and a wrong guess would pass the dimension check. So both are refused, with
  advice to use `K` or `degR`. Should readings get a notation of their own?

## Rules that must always hold
1. Changing the units that I write a value in, or ask for a result in, never changes the physical
   answer.
2. If my worksheet has a dimension mismatch anywhere, nothing is calculated and no result is printed.
3. A mismatch points to the operator responsible, and shows both dimensions and the calls that led
   there.
4. A formula works with any dimensions that make sense for it, whatever other calls pass to it.
5. Fractional powers are exact: three cube roots of a length make a length, and `^0.333` isn't a
   cube root.
6. I never get a made-up number. A calculation with no answer, such as a division by zero, stops the
   run and says where.
