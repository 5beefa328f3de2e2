# Notes

## Open questions
None.

## Rules that always hold
The first six hold for the close analysis and search too. Rules 1 and 8 hold for the numbers as a summary prints them too.
1. For inputs within their ranges, the true error never exceeds the reported bound, and the true value is in the reported range.
2. If a formula can overflow, divide by zero or take the root of a negative number, I get a warning, and no finite bound. With no warning, the bound is finite.
3. A rewrite has the same mathematical value as my formula, everywhere in my ranges.
4. A rewrite's bound is strictly smaller than my formula's.
5. The blame accounts for the whole bound, with the largest share first.
6. A range or a constant that makes no sense is refused, and never gets a bound.
7. Every combination of inputs that my ranges allow lies in some piece, and its true error is within that piece's bound.
8. The bad input, with its remainders, is within my ranges, and its true error is at least the number reported. No input's relative error exceeds the relative bound.
9. Raising the limit on pieces never loosens the bound or widens the range, and the same call always gives the same answer.
10. Each number in a summary is within 1% of the one that it stands for, however large or small that is.
11. A summary leaves out no warning.
12. Adding, moving or removing an acceptable range that the formula doesn't use changes nothing in any answer but that name's own entries.

## Other rules
- Blame goes to the operation whose rounding made the error. Subtracting nearly equal numbers is itself exact, so the blame falls on whatever rounded its operands.
- Where a root is taken of a sum or a difference that may be near zero, or of its negation, that sum's own rounding isn't blamed as if the root magnified it. Near zero means that it can be under 1/16 of each term's largest magnitude, or under 1/1024 of its own.
- An input's name is any text, but only one made of ASCII letters, digits and `_`, not starting with a digit, reads back. So twice an input named `a + b` prints as `a + b * 2`.
- A part that occurs several times gets one warning, and one entry in the blame for all its occurrences. Equal shares are listed in the order of calculation.
- There's no blame when the bound is zero or infinite.
- A warning names the operation where the trouble starts. Operations above it may have trouble of their own that only shows once that's mended.
- A true value or an error bound that may pass the largest F64 is reported as overflow.
- A formula that's undefined for some inputs is never rewritten into one that's defined there, so `x / x` stays as it is if x may be zero. One that only overflows, or only divides by zero through rounding, can be rewritten. But a true divisor that may be below the smallest F64 counts as zero, so `x / (x * x)` isn't rewritten for x from 1e-200.
- Constants are merged only if the result is exactly an F64.
- A rewrite has at most four times as many nodes as the original. In a long sum or product, terms are only paired within about eight places of each other.
- An exact input's ends needn't be floats. Only the floats between them count, for the range, the warnings and what a rewrite has to equal.
- A range for a name that the formula doesn't use is still checked. In a close analysis, it has its whole range in each piece, and its lowest allowed value in the bad input.

In a close analysis or search:
- A limit below 1 is refused. There's at least one piece and no more than the limit, with the largest bound first.
- The cuts needn't be the best. But a range that spans zero, or the input of a fraction among any number of plain terms, gets about as tight a bound as cutting it by hand would give.
- Cutting stops short of the limit if the bound is zero, or no piece can be cut. Pieces aren't spent on the range or the relative bound.
- A piece never has a larger bound than the one that it was cut from, so its bound can be below what the plain analysis gives for its ranges.
- With a limit of 1, the range, bound, blame and warnings are those of the plain analysis.
- A piece has a range for every input, within mine. An exact input has a float in every piece, and the gaps between its floats needn't be covered. An input that the formula doesn't use is never cut.
- The bound is the largest of the pieces', the warnings are those that some piece still has, each once, and the blame is measured in the first piece. Warnings are in the order of calculation, and a part can get two kinds from different pieces.
- There's no relative bound if there's a warning, the true value may be zero, or no finite one is found.
- There's a bad input exactly when there's no warning. It has a value and a remainder for every input. The input is their exact sum, which rounds to the value in double precision. The remainder is 0 for an exact input, an unused one, and in the other precisions. It's also 0 below about 1e-307, where it would be too small for an F64. The number reported can fall well short of the true error, down to 0, where errors almost cancel or a step's error is near the smallest F64.
- A rewrite is offered only if its close bound is strictly smaller than my formula's at that limit. If the plain search's rewrite would qualify, one at least as good is offered. Only one version is judged, which is picked over the whole ranges. Where those give a false warning that the formula is undefined, only the parts below it are rewritten.

In a summary:
- The lines are the range, the error bound, the relative bound, the worst error, the largest share and the warnings, in that order, with no line break after the last. The first two are always there, and say `unknown` for no range and `none` for an infinite bound. The rest are left out if the analysis doesn't have them.
- A number has three significant digits, as in `-1.50e1` and `1.79e-6`. Either zero is `0`, and an infinite end of a range is `inf` or `-inf`.
- A number isn't rounded to the nearest, which would break rules 1 and 8. The bounds and the range's high end go up, and the low end and the worst error go down.
- What's rounded is the F64's exact value. The F64 written `0.1` is just above one tenth, so a range that ends there ends at `1.01e-1`.
- A part prints in full, however long it is. An input's name is printed as it is, even if it has a line break.
