# Notes

## Open questions
- **Is an input already a float?** The spec doesn't say. By default an input is any real number in its range, and rounding it to the precision counts as error, because that bound holds under either reading. `is_exact` says that it's already a float.
- **Is the constant 0.1 one tenth?** Here it's the F64 that a program would hold for it, so it has no error in double precision. One tenth is `1 / 10`. Likewise, `1e-999` is 0.
- **Is a subtraction to blame for what it cancels?** Here a share goes to the operation whose rounding made the error. Subtracting nearly equal numbers is itself exact, so the blame falls on whatever rounded its operands.
- **Where in a wide range is the blame measured?** Here each term of a sum counts for the most that it matters anywhere. So in `sqrt(x + y)`, with x from 0 to 1 and y from 0 to 1e-10, y gets as much blame as x, though it hardly matters where the error is largest. Splitting the ranges would show that, and remove many false warnings, at the cost of many analyses for each call.
- **Should a part that's reused cost only once?** The spec says a tree, so here it's read each time it occurs. 24 steps of Newton's method, built in a loop, take about 5 seconds and 4 GB, and each further step doubles that. Avoiding it would take named intermediate values in `Formula`.
- **Should a name that `parse` can't read be refused?** Here an input's name is any text, but only one made of ASCII letters, digits and `_`, not starting with a digit, reads back. So twice an input named `a + b` prints as `a + b * 2`. Refusing such names would also refuse `v[0]` and `θ`.

## Rules that always hold
1. For inputs within their ranges, the true error never exceeds the reported bound, and the true value is in the reported range.
2. If a formula can overflow, divide by zero or take the root of a negative number, I get a warning, and no finite bound. With no warning, the bound is finite.
3. A rewrite has the same mathematical value as my formula, everywhere in my ranges.
4. A rewrite's bound is strictly smaller than my formula's.
5. The blame accounts for the whole bound, with the largest share first.
6. A range or a constant that makes no sense is refused, and never gets a bound.

## Other rules
- A part that occurs several times gets one warning, and one entry in the blame for all its occurrences. Equal shares are listed in the order of calculation.
- There's no blame when the bound is zero or infinite.
- A warning names the operation where the trouble starts. Operations above it may have trouble of their own that only shows once that's mended.
- A true value or an error bound that may pass the largest F64 is reported as overflow.
- A formula that's undefined for some inputs is never rewritten into one that's defined there, so `x / x` stays as it is if x may be zero. One that only overflows, or only divides by zero through rounding, can be rewritten. But a true divisor that may be below the smallest F64 counts as zero, so `x / (x * x)` isn't rewritten for x from 1e-200.
- Constants are merged only if the result is exactly an F64.
- A rewrite has at most four times as many nodes as the original. In a long sum or product, terms are only paired within about eight places of each other.
- An exact input's ends needn't be floats. Only the floats between them count, for the range, the warnings and what a rewrite has to equal.
- A range for a name that the formula doesn't use is checked, and otherwise ignored.
