# Reviews

## 2027-01-09, at 9f89b7e
One bug. No bound was too small, no rewrite was unequal, and nothing panicked.

### What I tried
All of it went through a separate program that imports the package.
- About 73,000 random formulas through all four calls, in each precision, near overflow and underflow too. I compared bounds, ranges, pieces, bad inputs, rewrites and summaries with exact fractions, worked out without the package or its tests' model.
- Close bounds against ranges that I cut by hand, and textbook formulas such as Heron's, the quadratic and the law of cosines.
- Sums, products, polynomials and continued fractions of 3,000 terms, formulas a million levels deep, and a million pieces.
- Odd text for `parse`, each refusal of a range or a limit, and the numbers in README.md's examples.

### Bug: a close analysis can gain nothing at any limit, when a range spans zero
**Input:** `analyze_closely` of `x * x / (x * x + y)`, single, with x from -1000 to 1000 and y from 1 to 2. Neither is exact.

**The right answer** is a bound near 5e-7, and a range near 0 to 1. The same call on each half of x's range gives that, even with only 100 pieces, so 200 are enough for the whole. README.md says to use the close analysis where a name occurs twice over a wide range, and to raise the limit if the bound is far above the bad input's error. The owner's ticket (7dbdb1c) asks for the pieces to be spent on lowering the largest bound.

**What it did:** it gave the plain analysis's answer, to three digits. That's a million times too large, and makes a good formula look useless.

| x | Limit | Range | Error bound | Worst error, at least |
|-|-|-|-|-|
| -1000 to 1000 | plain `analyze` | 0 to 1.00e6 | 4.49e-1 | |
| -1000 to 1000 | 1,000 | 0 to 1.00e6 | **4.49e-1** | 8.58e-8 |
| -1000 to 1000 | 1,000,000 | 0 to 1.00e6 | **4.49e-1** | 9.28e-8 |
| -1000 to 0 | 100 | 0 to 1.38e0 | 4.94e-7 | 8.26e-8 |
| 0 to 1000 | 100 | 0 to 1.38e0 | 4.94e-7 | 7.93e-8 |
| -100 to 1000 | 1,000 | 0 to 1.45e0 | 4.77e-7 | 8.81e-8 |

With a million pieces, the first still has x from -1000 to 1000, with y from 1.000000000060516 to 1.000000000060517. No piece's x is less than 500 wide.

It also happens in double precision (8.36e-10, against 8.87e-16 for each half), with exact inputs (2.11e-1), and with x from -999 to 1000 (1.13e-1). `improve_closely` then judges by those bounds: it offers `x / (x * x + y) * x` as 3.91e-1 against 4.49e-1, where both are below 5e-7. Other formulas, all in single precision:

| Formula | x | y | Close bound, and its limit | With x cut by hand |
|-|-|-|-|-|
| `x / sqrt(x * x + y * y)` | -1000 to 1000 | 1 to 2 | 2.69e-4 at 1,000,000 | 3.00e-7 in 200 pieces |
| `x / (x * x + y)` | -100 to 100 | 1 to 1e6 | 3.36e-5 at 5,000 | 3.28e-7 in 24 pieces |
| `x * y / (x * x + 1)` | -100 to 100 | 0.001 to 1000 | 4.27e-2 at 5,000 | 4.12e-4 in 24 pieces |

### Known gaps, for the owner to decide
README.md or NOTES.md names each of these, and none is counted as a bug.
- **`improve` can offer a less accurate formula.** For `(x * x + x) / (x * x + y) + x`, single, with x from 1 to 1e6 and y from 0 to 1000, the error is at most 6.26e-2. It offers `(x / (x * x + y) + 1 / (x * x + y) + 1) * x`, whose error reaches 9.37e-2. `improve_closely` rightly offers nothing.
- **In double precision, the worst error leaves out the inputs' own rounding.** `x - y`, both from 1 to 2, has `error bound: 2.23e-16` and `worst error: at least 0` at 1,000 pieces. The bound is tight, but README.md's advice would have the user go on raising the limit.
- **A name with a line break can forge a line of a summary.** Three times an input named `x`, a line break and `error bound: 0` has a summary that ends with the line `error bound: 0 * 3`. That matters only where names come from other people.
- **A step that's used twice doubles the cost.** 22 steps of Newton's method took 1.3 seconds and 0.9 GB. At that rate, 27 would need about 30 GB, and nothing refuses them.
- **A summary needn't be short.** `1 / x0 / x1 / …` with 3,000 divisors from 0 to 1 has one of 33 MB, since each warning prints its part in full.

NOTES.md also says that an unused range is ignored, but it changes the bad input. Listing one first in README.md's close example moves the worst error from 6.12e-2 to 6.34e-2. Both are true.
