# Reviews

## 2027-01-09, at 9f89b7e
One bug. No bound was too small, no rewrite was unequal, and nothing panicked.

### What I tried
All of it went through a separate program that imports the package.
- About 73,000 random formulas through all four calls, in each precision, near overflow and underflow too. I compared bounds, ranges, pieces, bad inputs, rewrites and summaries with exact fractions, worked out without the package or its tests' model.
- Close bounds against ranges that I cut by hand, and textbook formulas such as Heron's, the quadratic and the law of cosines.
- Sums, products, polynomials and continued fractions of 3,000 terms, formulas a million levels deep, and a million pieces.
- Odd text for `parse`, each refusal of a range or a limit, and the numbers in README.md's examples.

### Bug: a close analysis can gain nothing at any limit, when a range spans zero
**Input:** `analyze_closely` of `x * x / (x * x + y)`, single, with x from -1000 to 1000 and y from 1 to 2. Neither is exact.

**The right answer** is a bound near 5e-7, and a range near 0 to 1. The same call on each half of x's range gives that, even with only 100 pieces, so 200 are enough for the whole. README.md says to use the close analysis where a name occurs twice over a wide range, and to raise the limit if the bound is far above the bad input's error. The owner's ticket (7dbdb1c) asks for the pieces to be spent on lowering the largest bound.

**What it did:** it gave the plain analysis's answer, to three digits. That's a million times too large, and makes a good formula look useless.

| x | Limit | Range | Error bound | Worst error, at least |
|-|-|-|-|-|
| -1000 to 1000 | plain `analyze` | 0 to 1.00e6 | 4.49e-1 | |
| -1000 to 1000 | 1,000 | 0 to 1.00e6 | **4.49e-1** | 8.58e-8 |
| -1000 to 1000 | 1,000,000 | 0 to 1.00e6 | **4.49e-1** | 9.28e-8 |
| -1000 to 0 | 100 | 0 to 1.38e0 | 4.94e-7 | 8.26e-8 |
| 0 to 1000 | 100 | 0 to 1.38e0 | 4.94e-7 | 7.93e-8 |
| -100 to 1000 | 1,000 | 0 to 1.45e0 | 4.77e-7 | 8.81e-8 |

With a million pieces, the first still has x from -1000 to 1000, with y from 1.000000000060516 to 1.000000000060517. No piece's x is less than 500 wide.

It also happens in double precision (8.36e-10, against 8.87e-16 for each half), with exact inputs (2.11e-1), and with x from -999 to 1000 (1.13e-1). `improve_closely` then judges by those bounds: it offers `x / (x * x + y) * x` as 3.91e-1 against 4.49e-1, where both are below 5e-7. Other formulas, all in single precision:

| Formula | x | y | Close bound, and its limit | With x cut by hand |
|-|-|-|-|-|
| `x / sqrt(x * x + y * y)` | -1000 to 1000 | 1 to 2 | 2.69e-4 at 1,000,000 | 3.00e-7 in 200 pieces |
| `x / (x * x + y)` | -100 to 100 | 1 to 1e6 | 3.36e-5 at 5,000 | 3.28e-7 in 24 pieces |
| `x * y / (x * x + 1)` | -100 to 100 | 0.001 to 1000 | 4.27e-2 at 5,000 | 4.12e-4 in 24 pieces |

### Known gaps, for the owner to decide
README.md or NOTES.md names each of these, and none is counted as a bug.
- **`improve` can offer a less accurate formula.** For `(x * x + x) / (x * x + y) + x`, single, with x from 1 to 1e6 and y from 0 to 1000, the error is at most 6.26e-2. It offers `(x / (x * x + y) + 1 / (x * x + y) + 1) * x`, whose error reaches 9.37e-2. `improve_closely` rightly offers nothing.
- **In double precision, the worst error leaves out the inputs' own rounding.** `x - y`, both from 1 to 2, has `error bound: 2.23e-16` and `worst error: at least 0` at 1,000 pieces. The bound is tight, but README.md's advice would have the user go on raising the limit.
- **A name with a line break can forge a line of a summary.** Three times an input named `x`, a line break and `error bound: 0` has a summary that ends with the line `error bound: 0 * 3`. That matters only where names come from other people.
- **A step that's used twice doubles the cost.** 22 steps of Newton's method took 1.3 seconds and 0.9 GB. At that rate, 27 would need about 30 GB, and nothing refuses them.
- **A summary needn't be short.** `1 / x0 / x1 / …` with 3,000 divisors from 0 to 1 has one of 33 MB, since each warning prints its part in full.

NOTES.md also says that an unused range is ignored, but it changes the bad input. Listing one first in README.md's close example moves the worst error from 6.12e-2 to 6.34e-2. Both are true.

## 2027-01-09, at a01a9d0
One new bug. The one above is still open, since no code has changed. No bound was too small, no warning was missing, and no call panicked.

### What I tried
It all went through a separate program that imports the package, and was aimed at what the last review left out.
- Close bounds against ranges that I cut by hand, with no range spanning zero: about 300,000 random formulas of 2 to 8 inputs, and 38 that I wrote out, many with false warnings.
- The blame, against what each rounding can cause by itself, on 64,000 random formulas with subtraction among their operations.
- Relative bounds, bounds and missing warnings, at every half-precision float of a range and halfway between them. That was 25,000 formulas and 30 million points, rounded by Python and compared with 120 digits.
- Changing one argument: a narrower range, an exact input or double precision, on 1.6 million formulas.
- The close search on 230,000 formulas. I printed and read back the rewrites of 60,000, and looked in the rest for one that ruins a small result at the ends of the ranges. None did.
- Many unused ranges, many warnings, deep formulas in four tasks at once, `==` on deep formulas, and a release of a program that imports the package.

### Bug: a few plain terms in a sum keep a close analysis from cutting the input that matters
**Input:** `analyze_closely` of `a + b + c + d + 1 / (r - 0.5)`, single, with a, b, c and d from 0 to 100, and r from 1 to 1e6. None is exact. Unlike the bug above, no range spans zero and no name occurs twice.

**The right answer** is a bound below 1e-4. Two pieces are enough: cut r at 100, and the plain analysis gives at most 8.42e-5. The owner's ticket (7dbdb1c) asks for the pieces to be spent on lowering the largest bound, "also where a range spans many powers of ten". README.md says to raise the limit if the bound is far above the bad input's error.

**What it did:** after a million pieces and 24 seconds, it gave the plain analysis's bound to three digits, which is 1,500 times too large. The first piece still has r from 1 to 1e6, though its own blame gives r 99.96%, and a, b, c and d have been cut to widths of about 3 or less. So the summary names r, whose rounding is a small part of the true error.

| r | Limit | Error bound | Worst error, at least |
|-|-|-|-|
| 1 to 1e6 | 1 | 1.34e-1 | 2.85e-5 |
| 1 to 1e6 | 1,000 | **1.34e-1** | 6.07e-5 |
| 1 to 1e6 | 1,000,000 | **1.34e-1** | 6.89e-5 |
| 1 to 100 | 1 | 8.42e-5 | 2.20e-5 |
| 100 to 1e6 | 1 | 7.19e-5 | 2.56e-5 |

With just `a + b` before the fraction, 10 pieces give 2.34e-5, which is tight. With `a + b + c`, 100,000 pieces gain nothing, and a million do. Double precision has it too: 2.33e-10 at 100,000 pieces, against 1.57e-13 with r cut by hand.

It can be much larger, and it misleads `improve_closely`. `(p - q) / n + a + b + c`, single, with p and q from 0 to 1, n from 1 to 1e9 and the rest from 0 to 100, gets **3.21e1** at 100,000 pieces. Cutting n at 100 and 10,000 gives 4.21e-5. The close search offers `p / n - q / n + a + b + c` at 3.85e-5, which looks 800,000 times better, though both formulas have an error that reaches 3.79e-5.

### Known gaps, for the owner to decide
README.md or NOTES.md touches on each of these, and none is counted as a bug.
- **A narrower range can get a far looser plain bound.** `2 / (y * y + x)`, half, with x from 0.001 to 1000, gets 2.52e0 for y from 1e-6 to 1e-3, and 5.00e5 for y from 1e-6 to 1e-4. NOTES.md allows for it in a piece, but README.md says that narrower ranges help. It was rare, I only saw it in half precision, and the close analysis gives 1.48e0.
- **The plain blame can name a harmless rounding, even where each name occurs once.** `sqrt(a - b)`, single, with a from 1 to 2 and b from 0 to 1, has `largest share: a - b`, at 40% of 3.87e-4. That rounding can cause under 1e-7, and NOTES.md says that the blame falls on the operands. The close analysis rightly names `a`. In about 1 random formula in 200, the part that the plain blame put first could cause under 1% of what another could.
- **Unused ranges slow a close analysis.** README.md's close example takes 0.008 seconds, and 2.9 with 10,000 unused ranges. README.md gives the time by the formula's size alone, which matters if one table of ranges serves many formulas.
