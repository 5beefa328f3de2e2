# Notes

## Open questions
None.

## Rules that always hold
These hold for the plain and the close calls alike. Rules 1 and 7 hold for the numbers as a summary prints them too.
1. For inputs within their ranges, the true error never exceeds the reported bound, and the true value is in the reported range. No input's relative error exceeds the relative bound.
2. If a formula can overflow, divide by zero or take the root of a negative number, I get a warning, and no finite bound. With no warning, the bound is finite.
3. A rewrite has the same mathematical value as my formula everywhere in my ranges, and a strictly smaller bound.
4. The blame accounts for the whole bound, with the largest share first. There's none if the bound is zero or infinite.
5. A range or a constant that makes no sense is refused, and never gets a bound.
6. Every combination of inputs that my ranges allow lies in some piece, and its true error is within that piece's bound.
7. The bad input, with its remainders, is within my ranges, and its true error is at least the number reported.
8. Raising the limit on pieces never loosens the bound or widens the range, and the same call always gives the same answer.
9. A summary leaves out no warning, and each of its numbers is within 1% of the one that it stands for, however large or small that is.
10. Adding, moving or removing an acceptable range that the formula doesn't use changes nothing in any answer but that name's own entries.

## Other rules
These are the ones that neither SPEC.md nor README.md gives.

Inputs:
- An input's name is any text, but only one made of ASCII letters, digits and `_`, not starting with a digit, reads back. So twice an input named `a + b` prints as `a + b * 2`.
- An exact input's ends needn't be floats, and a rewrite only has to be equal at the floats between them. Every piece has one of those floats, and the gaps between them needn't be covered.
- An unused input is never cut, so it has its whole range in each piece. The bad input has its lowest allowed value, with a remainder of 0.

Blame and warnings:
- Blame goes to the operation whose rounding made the error. Subtracting nearly equal numbers is itself exact, so the blame falls on whatever rounded its operands.
- A root doesn't magnify the own rounding of a sum or a difference that may be near zero, even through a negation. Near zero means that it can be under 1/16 of each term's largest magnitude, or under 1/1024 of its own.
- A part that occurs several times gets one warning, and one entry in the blame for all its occurrences. In a close analysis, it can get two kinds of warning from different pieces.
- Warnings, and equal shares of the blame, are listed in the order of calculation.
- A warning names the operation where the trouble starts. Operations above it may have trouble of their own that only shows once that's mended.
- A true value or an error bound that may pass the largest F64 is reported as overflow.

Rewrites:
- A formula that's undefined for some inputs is never rewritten into one that's defined there, so `x / x` stays as it is if x may be zero. One that only overflows, or only divides by zero through rounding, can be rewritten. But a true divisor that may be below the smallest F64 counts as zero, so `x / (x * x)` isn't rewritten for x from 1e-200.
- Constants are merged only if the result is exactly an F64.
- A rewrite has at most four times as many nodes as the original. In a long sum or product, terms are only paired within about eight places of each other.
- The close search judges only one version, which is picked over the whole ranges. Where those give a false warning that the formula is undefined, only the parts below it are rewritten.

Pieces and bad inputs:
- The cuts needn't be the best. But a range that spans zero, or the input of a fraction among any number of plain terms, gets about as tight a bound as cutting it by hand would give.
- Cutting stops short of the limit if the bound is zero, or no piece can be cut.
- A piece never has a larger bound than the one that it was cut from, so its bound can be below what the plain analysis gives for its ranges.
- A remainder is 0 below about 1e-307, where it would be too small for an F64.
- The number reported for a bad input can fall well short of its true error, down to 0, where errors almost cancel or a step's error is near the smallest F64.

Summaries:
- Either zero prints as `0`, and an infinite end of a range as `inf` or `-inf`.
