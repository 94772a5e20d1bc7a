# Notes

## Rules that must always hold
1. Every pivot record, of rows or of columns, names each exactly once.
2. Nothing outside my view is changed, and nothing outside it affects my answer.
3. A product of any shape matches a plain triple loop, within rounding.
4. I'm told that a solve succeeded only if the x that I got meets my tolerance against the matrix that I gave, whatever was scaled and whichever factors were used.
5. I pay for a factoring in double precision only if single precision got nowhere, and the account says which one I got.
6. The error estimate doesn't tell me that a bad answer is good, in any units, however small the entries or the answer. The package doesn't defend this against a matrix that's built to match its probes, which stay fixed so that results repeat.
7. I'm told that a fit succeeded only if the x that I got meets my tolerance for my own rows and weights, whatever was scaled inside.
8. A fit's estimate doesn't call a bad fit good, however far the points lie from it.
9. Nothing in a row of weight 0, or in its b, affects my fit.
10. A guess that's good enough comes back untouched.
11. If I never give a guess, guesses cost me nothing: no answer, refusal or account is different, and no call is slower.
12. If the balanced matrix is well conditioned, and the exact answer meets my tolerance once it's rounded to doubles, I'm not told that the solve stalled.

## Other rules
- Each row has to meet the tolerance by itself. An answer's error against a matrix A is the largest, over the rows, of `|b[i] - (A x)[i]| / (sum of |A[i, j]| * max |x[j]| + |b[i]|)`, plus a margin for rounding. If no columns are scaled, that's `backward_error`, and `condition` estimates the largest row sum of `|inverse of A| * |A|`.
- If column j is multiplied by `c[j]`, the balanced matrix is `B[i, j] = A[i, j] * c[j]`, and the balanced answer is `y[j] = x[j] / c[j]`. Then `backward_error` is the larger of x's error against A and y's against B, and `condition` estimates the largest row sum of `|inverse of B| * |B|`. Scaling rows changes neither.
- The size of a row or a column is the e for which its largest magnitude is at least `2^(e - 1)` and below `2^e`. A subnormal counts as -1022, and a row's scale stays between `2^-1022` and `2^1022`.
- Rows are badly balanced if their sizes differ by more than 3. Each is then multiplied by `2^-size`, and otherwise they all get the largest row's scale.
- Columns go first if, with the rows' sizes and the columns' each sorted, some column is more than 8 below the row at its place, and no row is as far below its column. Then each `c[j]` is `2^-size`. Otherwise the columns' sizes are taken with the rows scaled, and if any is below -3, each `c[j]` is `2^-size`. Once columns are scaled, the rows are judged afresh, and the account says what was found then.
- Single precision takes an entry of the scaled matrix or its factors for zero if it's below `2^-52`, and one of an answer or a correction if it's below about `2^-116` of x's largest. So an unknown that's far too small to count may come back as 0. Double precision drops nothing.
- Single precision is given up after a zero pivot, a failed probe or a stall, and the account says which. The probes are two right-hand sides that are refined once for each factoring. Factors that fail them can't give an honest estimate, so they aren't used even if the caller's b would have passed.
- Refinement has stalled when a step fails to halve the error. It stops as soon as the tolerance is met, and has no limit on its steps.
- Where columns are scaled, the balanced system is refined first. If either measure is then still short, only the rows that aren't well within the tolerance are corrected, for as long as each step halves their largest residual, or the largest entry of some x. If that falls short with factors in double precision, the answer is worked out with exact sums and rounded once. The account counts all three kinds of correction.
- The error estimate is the larger of what the condition allows and twice the correction that would come next. That correction isn't worked out if three or more were made, and each was 32 times smaller than the condition allows.
- Where columns are scaled, that correction is always worked out. Both parts are found for y, and multiplied by `max c[j] * max |y[j]| / max |x[j]|`, since any unknown could hold the error. So the estimate can be infinite.
- Where columns are scaled, an unknown that's too small for a double fails with `:stalled`, if it counts in the balanced units.
- A tolerance has to be above 0 and below 1. One that doubles can't meet, margin and all, fails with `:stalled`, which holds the backward error that was reached.
- Once a Solver has moved to double precision it stays there, even if the solve that moved it failed. It keeps the last try's factors in the same way. Factors that fail the probes are never kept.
- `solve_many` succeeds only if every column does, and reports the errors of the worst. Columns are refined 64 at a time, and the account gives the most corrections that any of those batches took.
- A small residual isn't enough. A matrix that's singular to double precision, once it's scaled, is refused, even if b is zero or in its range. `factor` accepts one, and leaves a zero or tiny pivot.
- Of equally large pivots, the first is chosen. For the last try, that's the first in the first row that has one.
- Factors have grown if an entry is more than 16 times the matrix's size, where its scaled entries are about 1. If grown factors in double precision have a zero pivot, fail a probe, or stall above 2.2e-16, the solve makes one last try, with complete pivoting. No other solve does. If that fails too, the reason is its own.
- Solves and factorings refuse infinities and NaNs. Products pass them on, as a triple loop would. But they add in another order, so terms near 1e308 that cancel in a triple loop can overflow, and give an infinity or a NaN.
- Empty matrices are allowed everywhere.

## Other rules of guesses
- A guess is good enough if its `backward_error` meets the tolerance, margin and all, and in both sets of units if columns are scaled. The account then names the factors that the estimate came from.
- A guess that isn't good enough is dropped if refinement from it stalls, or if it's worse than zeros. That's when a residual that's to be corrected has an entry above `2^size` of b, with the rows scaled, or a correction leaves x's largest entry under half of the guess's. Both are in the balanced units if columns are scaled. The solve then goes just as it would with no guess, so a guess is never the reason for a stall, an overflow or another factoring.
- Replacing a dropped guess counts as one correction, whatever was tried on it. So the account gives 0 corrections only if x is the guess.
- Faults are reported in this order: the matrix's shape, its entries and its rank, b's rows, the tolerance, b's entries, the number of entries in the guess, and those entries.

## Other rules of fits
Here the rows of weight 0 are left out, and each other row and its b are multiplied by the square root of its weight.
- A fit's `backward_error` is the largest, over the columns, of `|column · residual| / (column's length * s)`, plus a margin for rounding. s is b's length, plus each column's length times the magnitude of its unknown. A b of zeros has an error of 0, and so does a matrix with no columns.
- The balanced matrix has each column divided by its length. `condition` estimates its largest singular value over its smallest, and is 1 if there are no columns. Columns are always balanced and rows never are, and the account says so.
- A fit is `:singular` if fewer rows count than there are columns, or if its factors in double precision have a zero pivot, give a condition over 1e15, or fail a probe. Single precision is given up for the same three reasons, or after a stall, and the account calls too high a condition a failed probe.
- A fit's probes are two wrong answers for a b of zeros. Each correction has to leave at most a quarter of their error, until 1e-9 of it is left.
- Meeting the tolerance doesn't end a fit's refinement. It ends when a correction changes x by no more than the tolerance, both in your units and with each unknown weighed by its column's length. It also ends when a step halves neither that change in your units nor the distance from `A x` to the best fit's. It has stalled if the x that it ends with doesn't meet the tolerance.
- The error estimate comes from that distance, measured for the x that's returned, plus what rounding could hide in it, which grows with the residual and the condition's square. If x is all zeros, it's 0 where that's exactly the best fit, and otherwise infinite.
- Each b is refined by itself, so it gets the same answer alone as among others, from the same factors. If one stalls in single precision, they all move to double. The account gives the most corrections that any took.
- A Fitter that has moved to double precision stays there, even if the fit that moved it failed. Asking for standard errors doesn't move it.
- The residual's length is that of the x that's returned. Below about 1e-26 of s it may be mostly rounding, and so may the standard errors. If it, an unknown or a standard error that was asked for is too large for a double, the fit fails with `:overflow`. An unknown that's too small for a double fails with `:stalled`, if the tolerance can't be met without it.
- A weight of -0.0 is 0. Faults are reported in this order: the matrix's shape, the number of weights, a bad weight, the matrix's entries and its rank, b's rows, the tolerance, and b's entries.
