# Notes

## Rules that must always hold
1. Every pivot record, of rows or of columns, names each exactly once.
2. Nothing outside my view is changed. Nothing outside it affects my answer, and nor does anything in a row of weight 0 or in that row's b.
3. A product of any shape matches a plain triple loop, within rounding.
4. I'm told that a solve or a fit succeeded only if the x that I got meets my tolerance against the matrix and the weights that I gave, whatever was scaled and whichever factors were used.
5. I pay for a factoring in double precision only if single precision got nowhere, and the account says which one I got.
6. The error estimate doesn't tell me that a bad answer is good, in any units, however small the entries or the answer, and however far the points lie from a fit. The one exception is a matrix that's built to match the probes.
7. A guess that's good enough comes back untouched.
8. If the balanced matrix is well conditioned, and the exact answer meets my tolerance once it's rounded to doubles, I'm not told that the solve stalled.

## Other rules
These are the ones that neither SPEC.md nor README.md gives.

### Arguments and failures
- Empty matrices are allowed everywhere.
- Solves, fits and factorings refuse infinities and NaNs. Products pass them on, as a triple loop would, even with a scale of 0. Adding a product that has no terms changes nothing, whatever the scale is.
- A tolerance has to be above 0 and below 1. `backward_error` includes a margin for rounding, and a tolerance that doubles can't meet, margin and all, fails with `:stalled`, which holds the backward error that was reached.
- An unknown that's too small for a double fails with `:stalled`, if the tolerance can't be met without it. An unknown, a residual's length or a requested standard error that's too large for one fails with `:overflow`.
- One fault is reported at a time, in this order: the matrix's shape, the number of weights, a bad weight, the matrix's entries and its rank, b's rows, the tolerance, b's entries, the number of entries in the guess, and those entries. A weight of -0.0 is 0.
- A small residual isn't enough. A matrix that's singular to double precision, once it's scaled, is refused, even if b is zero or in its range. `factor` accepts one, and leaves a zero or tiny pivot.

### Factors
- Of equally large pivots, the first is chosen. For the last try, that's the first in the first row that has one.
- Solves and fits give up single precision after a zero pivot, a failed probe or a stall, and the account says which. Factors that fail the probes can't give an honest estimate, so they're neither used nor kept, even if the caller's b would have passed.
- If one of many b's stalls in single precision, they all move to double. The account gives the most corrections that any took. A solve refines them in batches of 64, and a fit refines each by itself.
- A solve's probes are two right-hand sides that are refined once for each factoring.
- Factors have grown if an entry is more than 16 times the matrix's size, where its scaled entries are about 1. If grown factors in double precision have a zero pivot, fail a probe, or stall above 2.2e-16, the solve makes one last try. No other solve does. If that fails too, the reason is its own.
- In a solve, single precision takes an entry of the scaled matrix or its factors for zero if it's below `2^-52`, and one of an answer or a correction if it's below about `2^-116` of x's largest. So an unknown that's far too small to count may come back as 0. Double precision drops nothing.

### Scaling in a solve
- The size of a row or a column is the e for which its largest magnitude is at least `2^(e - 1)` and below `2^e`. A subnormal counts as -1022, and a row's scale stays between `2^-1022` and `2^1022`.
- Rows are badly balanced if their sizes differ by more than 3. Each is then multiplied by `2^-size`, and otherwise they all get the largest row's scale.
- Columns go first if, with the rows' sizes and the columns' each sorted, some column is more than 8 below the row at its place, and no row is as far below its column. Then column j is multiplied by `c[j] = 2^-size`. Otherwise the columns' sizes are taken with the rows scaled, and if any is below -3, each `c[j]` is `2^-size`. Once columns are scaled, the rows are judged afresh, and the account says what was found then.
- The balanced matrix is `B[i, j] = A[i, j] * c[j]`, and the balanced answer is `y[j] = x[j] / c[j]`, where c is all ones if no columns are scaled. `backward_error` is the larger of x's error against A and y's against B, and `condition` estimates the largest row sum of `|inverse of B| * |B|`. Scaling rows changes neither.

### Corrections in a solve
- Refinement stops as soon as the tolerance is met, and has no limit on its steps.
- Where columns are scaled, the balanced system is refined first. If either measure is then still short, only the rows that aren't well within the tolerance are corrected, for as long as each step halves their largest residual, or the largest entry of some x. If that falls short with factors in double precision, the answer is worked out with exact sums and rounded once. The account counts all three kinds of correction.
- The error estimate is the larger of what the condition allows and twice the correction that would come next. That correction isn't worked out if no columns are scaled, three or more were made, and each was 32 times smaller than the condition allows.
- Where columns are scaled, both parts of the estimate are found for y, and multiplied by `max c[j] * max |y[j]| / max |x[j]|`, since any unknown could hold the error. So the estimate can be infinite.

### Guesses
- A guess is good enough if its `backward_error` meets the tolerance. The account then names the factors that the estimate came from.
- A guess is worse than zeros if a residual that's to be corrected has an entry above `2^size` of b, with the rows scaled, or if a correction leaves x's largest entry under half of the guess's. Both are in the balanced units if columns are scaled. A guess leads nowhere if refinement from it stalls.
- Replacing a dropped guess counts as one correction, whatever was tried on it. The solve otherwise goes just as it would with no guess.

### Fits
Here the rows of weight 0 are left out, and each other row and its b are multiplied by the square root of its weight.
- A b of zeros has a `backward_error` of 0. So does a matrix with no columns, whose `condition` is 1.
- A fit is `:singular` if fewer rows count than there are columns, or if its factors in double precision have a zero pivot or fail a probe. A condition over 1e15 counts as a failed probe, in either precision.
- A fit's probes are two wrong answers for a b of zeros. Each correction has to leave at most a quarter of their error, until 1e-9 of it is left.
- Meeting the tolerance doesn't end a fit's refinement. It ends when a correction changes x by no more than the tolerance, both in your units and with each unknown weighed by its column's length. It also ends when a step halves neither that change in your units nor the distance from `A x` to the best fit's. It has stalled if the x that it ends with doesn't meet the tolerance.
- The error estimate comes from that distance, measured for the x that's returned, plus what rounding could hide in it, which grows with the residual and the condition's square. If x is all zeros, it's 0 where that's exactly the best fit, and otherwise infinite.
- Asking for standard errors doesn't move a Fitter to double precision.
- Below about 1e-26 of the s in its `backward_error`, a residual's length may be mostly rounding, and so may the standard errors.
