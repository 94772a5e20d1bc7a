# Notes

## Open questions about the spec
- **What does the tolerance measure?** The spec says "the residual against the original matrix", and gives no norm. Here every row has to pass by itself: `|b[i] - (A x)[i]| <= tolerance * (sum of |A[i, j]| * max |x[j]| + |b[i]|)`. One norm over all rows would let a large row hide a small row's error, and the spec cares about badly balanced rows.
- **Should columns be scaled too?** The spec only asks for rows, so they aren't. But the measure above pairs a row's largest entries with x's largest, so if columns differ in units it passes answers that plain LU in doubles would far outdo. With one column of 20 in units of 1e-9, x gets 6 digits where that gets 15. README.md's cubic gets 1 where that gets 14, and its residual is 6e-4 of b. The estimate does warn. The alternative is to scale columns as well, and measure in those units, which changes what `backward_error` and `condition` mean. It should also end the refusal of regular matrices whose columns are 1e20 or more apart.
- **Is a small residual enough for success?** The spec makes it necessary. Here it isn't sufficient: a matrix that's singular to double precision is refused, since a huge and meaningless answer can have a small residual.
- **Whose refinement has to stall?** The spec moves to double "only when refinement stalls". Here that includes refinement on two probe right-hand sides, which are solved once for each factoring, and a zero pivot, with which it can't start. Factors that fail the probes can't give an honest error estimate, so double is used even if the caller's own b would have passed. The account says which it was.
- **Can a matrix come from an adversary?** The probes that find singular matrices start from fixed numbers, so that results repeat. An ordinary matrix is very unlikely to match them, but one can be built to, and that breaks rule 6. The rows `[-127179, 346000, 86500, 0, 0]`, `[0, 8, 2, 0, 0]`, `[-3, 0, 0, 0, 0]`, `[0, 0, 0, 1000, 999]` and `[0, 0, 0, 999, 1001]` are singular. With their sums as b, they get one of their many answers, which meets the tolerance, and an estimate of 2e-14. The alternative is to seed the probes from a hash of every entry, which each factoring would pay for.

## Rules that must always hold
1. Every pivot record, of rows or of columns, names each exactly once.
2. Nothing outside my view is changed, and nothing outside it affects my answer.
3. A product of any shape matches a plain triple loop, within rounding.
4. I'm told that a solve succeeded only if its residual, against the matrix that I gave, meets my tolerance.
5. I pay for a factoring in double precision only if single precision got nowhere, and the account says which one I got.
6. The error estimate doesn't tell me that a bad answer is good.

## Other rules
- Rows are badly balanced if the binary exponents of their largest entries differ by more than 3. They're scaled by powers of two.
- Refinement has stalled when a step fails to halve the error. It stops as soon as the tolerance is met, and has no limit on its steps.
- The error estimate is the larger of what the condition allows and twice the correction that would come next. That correction isn't worked out if three or more were made, and each was 32 times smaller than the condition allows.
- A tolerance has to be above 0 and below 1. One that doubles can't meet fails with `:stalled`, which holds the backward error that was reached.
- Once a Solver has moved to double precision it stays there, even if the solve that moved it failed. It keeps the last try's factors in the same way. Factors that fail the probes are never kept.
- `solve_many` succeeds only if every column does, and reports the errors of the worst. Columns are refined 64 at a time, and the account gives the most corrections that any of those batches took.
- A singular matrix that wasn't built against the probes is refused, even if b is zero or in its range. `factor` accepts one, and leaves a zero or tiny pivot.
- Of equally large pivots, the first is chosen. For the last try, that's the first in the first row that has one.
- Factors have grown if an entry is more than 16 times the matrix's size, where its scaled entries are about 1. If grown factors in double precision have a zero pivot, fail a probe, or stall above 2.2e-16, the solve makes one last try, with complete pivoting. No other solve does. If that fails too, the reason is its own.
- Solves and factorings refuse infinities and NaNs. Products pass them on, as a triple loop would. But they add in another order, so terms near 1e308 that cancel in a triple loop can overflow, and give an infinity or a NaN.
- Empty matrices are allowed everywhere.
