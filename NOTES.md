# Notes

## Open questions about the spec
- **What does the tolerance measure?** The spec says "the residual against the original matrix", and gives no norm. Here every row has to pass by itself: `|b[i] - (A x)[i]| <= tolerance * (sum of |A[i, j]| * max |x[j]| + |b[i]|)`. One norm over all rows would let a large row hide a small row's error, and the spec cares about badly balanced rows.
- **Is a small residual enough for success?** The spec makes it necessary. Here it isn't sufficient: a matrix that's singular to double precision is refused, since a huge and meaningless answer can have a small residual.

## Rules that must always hold
1. A pivot record names every row exactly once.
2. Nothing outside my view is changed, and nothing outside it affects my answer.
3. A product of any shape matches a plain triple loop, within rounding.
4. I'm told that a solve succeeded only if its residual, against the matrix that I gave, meets my tolerance.
5. I pay for a factoring in double precision only if single precision got nowhere, and the account says which one I got.
6. The error estimate doesn't tell me that a bad answer is good.
