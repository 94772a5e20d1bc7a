# Reviews
Bugs 1 to 3 and gap 6 have since been mended, and the owner has accepted gap 5. The other gaps stand.

## 2027-01-09, at 93fb0e4
Two bugs. Neither gives a wrong answer without warning.

### What I tried
All of it went through an optimized program that imports the package, with NaNs around views in both orders.
- About 115,000 small solves, 765,000 guesses and 150,000 weighted fits, against exact fractions: dense, sparse, triangular and nearly singular, in many units, at tolerances from 2e-16 to 0.99. No estimate or backward error was too low, no singular matrix was accepted, and no guess caused a failure.
- 136,000 solves and as many fits with entries from 5e-324 to the largest double. Nothing panicked.
- About 10 million solves of well conditioned matrices with their columns in other units, looking for refusals.
- 1,100 kept Solvers of sizes 15 to 530 with known answers, each given many b's, guesses and a failing solve. Fits of up to 18,000 rows.
- 1,800 products with sides from 0 to 4,130, and the factors of their left operands, with many ties and zero columns.
- Times for a dozen kinds of structured matrix, and bench/steps.stet, which bears out README.md's savings.

### Bug 1: a well conditioned triangular system is refused as `:stalled`
Input, at the default tolerance, by `solve` or a Solver:
```
A = [ 6e-8,  0,      0,    0   ]    b = [0, 0, 0, 1]
    [ 6e-8,  1e-12,  0,    0   ]
    [ 1e-8,  5e-12,  7e4,  0   ]
    [-6e-8, -9e-12, -2e4,  5e11]
```
**Right answer:** `[0, 0, 0, 2e-12]`, by forward substitution. Only the columns' units differ, the balanced condition is 16, and README.md says "You needn't rescale anything". NOTES.md gives `:stalled` for a tolerance that doubles can't meet, or an unknown that's too small for one. Neither holds: given that x as a guess, the package itself accepts it, with a backward error of 1e-17.

**What it did:** failed with "refinement stalled at a backward error of 2.731070773214165e-10, above the tolerance". Without the powers of ten, it solves the system.

Two more:
- The rows `[9e-6, 0, 0, 0]`, `[-5e-6, 1e-15, 0, 0]`, `[-8e-6, -5e-15, 70, 0]` and `[-1e-6, -7e-15, 20, 6e4]`, with b = `[9e-6, -4.999999999e-6, 69.99999199999999, 60019.999999]`, stall at 2.2e-14. The answer is `[1, 1.000000321264849, 1, 1]`, which is accepted as a guess.
- With the rows `[9e-7, 0, 0, 0]`, `[-7e-7, 5e-11, 0, 0]`, `[1e-7, 4e-11, 1e6, 0]` and `[5e-7, -9e-11, 1e6, 5e20]`, `solve_many` for the identity stalls at 0.013, though `solve` succeeds for each of its columns.

It's rare: at most about one solve in 1,500 of small matrices with zeros, whose units were drawn from a range of 1e40. I also saw it on sparse and bordered matrices of sizes up to 120, and never on one with no zeros.

### Bug 2: a matrix whose entries fade away from the diagonal takes 20 times as long
Input: size 20,000, entry (i, j) is `exp(-|i - j| / 200)`, and b is random. That's an ordinary covariance matrix.

**Right answer:** about the time of any other solve of that size, since it too needs just one factoring in single precision and a few corrections. README.md gives 7 s, and a random matrix took 12 s here.

**What it did:** took **253 s**, and reported single precision with 3 corrections. `factor`, which is in double precision, took 20 s on the same matrix.

It shows at smaller sizes too. These times are from four Intel cores with AVX-512.

| Call | Size n | Entry (i, j), where d is `abs(i - j) / n` | Time | Random matrix |
|-|-:|-|-:|-:|
| `solve` | 2,000 | `exp(-100 d)` | 0.32 s | 0.025 s |
| `solve` | 8,000 | `exp(-100 d)` | 16 s | 0.8 s |
| `solve` | 8,000 | `exp(-10 d)` | 0.7 s | 0.8 s |
| `solve` | 8,000 | `exp(-(12 d)^2)`, plus 0.1 on the diagonal | 9.4 s | 0.8 s |
| `solve_many`, for an inverse | 4,000 | `exp(-100 d)` | 60 s | 5.7 s |

### Gaps for the owner to decide
README.md or NOTES.md names each of these, at least in part.
1. **The limits on units reach further than README.md lists.** A bordered matrix suffers too, with only its columns in different units. Take n on the diagonal, ones in the rest of row 0 and column 0, and `b[i] = 1 + i`, which has a condition of 3. With n = 30 and column j multiplied by `8^j`, it's refused as `:singular`. With n = 60 and `2^j`, the estimate is 0.06 for an error of 1e-14.
2. **A singular matrix that's built to match the probes is accepted.** The rows `[-127179, 346000, 86500, 0, 0]`, `[0, 8, 2, 0, 0]`, `[-3, 0, 0, 0, 0]`, `[0, 0, 0, 1000, 999]` and `[0, 0, 0, 999, 1001]`, with their sums as b, still get one of many answers, with an estimate of 2e-14.
3. **Standard errors come from the rounded x's residual, and not the best fit's.** They're too large if the points lie almost exactly on an ill conditioned fit. Fit the rows `[0.0007231711477782541, 1.4463422955565084]`, `[132247.8052493926, 264495742.74659047]` and `[6392116.928737408, 12784246641.708672]` to `[0.00046256041385336444, 53116.26380291967, -1435823.2709158917]`. The residual's length is 3.8e-4 where the best fit's is 2.8e-4, so the standard errors are 35% above the best fit's. The condition is 2e8, where README.md promises four digits.
4. **A guess can leave a small unknown stale.** For the identity and b = `[1, 5e-16]`, the guess `[1, 0]` comes back as it is, while with no guess the second unknown has 8 digits. The ticket asks for this, and the estimate is honest.
5. **With factors in double precision, a close guess costs time,** 30 to 40% here. This is NOTES.md's open question.
6. **The estimate can be a little low if all of x is subnormal.** The rows `[1, -0.8609146108889809]` and `[1, 0]`, with b = `[5e-324, 0]` and a tolerance of 0.9999, get 0.10 for an error of 0.16.
7. **Products near 1e308 depend on the order of storage.** Two rows of 64 entries that alternate between 1e308 and -1e308, times a column of ones, give zeros in one order and NaNs in the other.

## 2027-01-09, a second look, at bdf6caa
One slow case, which may be Bug 2 over again, and no wrong answer. The code hasn't changed since the review above, so its bugs and gaps stand.

### What I tried
I looked where that review didn't, through a project that imports the package.
- 13,100 systems from real problems, such as circuits, decay chains, Markov chains, beams, splines and saddle points, and 240,000 small ones with tiny entries among ordinary ones, against 160-digit arithmetic. No estimate was too low. None was refused whose condition in the caller's own units was under 1e10.
- 17,500 fits of polynomials, dummies, peaks and ridge rows, with fading, pinning or zero weights. Their digits, estimates, residuals and standard errors held.
- 400,000 solves with no guess, across a double's range, against the package as it was before guesses (ea9db65). Every answer, refusal and account was the same, and bench/load.stet's time was the same within the noise.
- 500,000 solves and fits at tolerances from 1.12e-16 to 1e-15. None stalled.
- Extreme shapes: products and factorings with a side of up to 30 million, 10 million b's at once, a fit of 100 million rows, and empty views and fits.
- The same calls on one, three and four cores, without AVX-512, and in a development build. The results had the same bits, as did those from copies of a Solver in eight tasks.
- Misuse: the compiler refuses a product whose target is its own operand, and an edit of a matrix that a Solver still needs. `stet prove deps` passes for an importer.
- Times for banded, sparse and singular matrices, and for 11 kinds of fit.

### Bug 3: a sparse matrix with a strong diagonal takes 10 to 15 times as long
Input: start with n = 20,000 and 1.003 on the diagonal. In each row i, subtract 0.001 from the entries in columns `(i + 1) % n`, `(7 i + 1) % n` and `(31 i + 2) % n`. b is random. That's one small implicit time step of diffusion on a network.

**Right answer:** about the time of any other solve of that size, since it needs just one factoring in single precision and 2 corrections. README.md gives 7 s, and a random matrix took 11 s here.

**What it did:** took **119 s**. `factor`, which is in double precision, took 33 s on the same matrix.

It looks like Bug 2, but no entry here is below 0.001 unless it's 0, so try any cure for that one on this input too. These times for `solve` are from four Intel cores with AVX-512.

| Size | Matrix | Time | Random matrix |
|-:|-|-:|-:|
| 8,000 | The one above | 11 to 13 s | 0.8 s |
| 8,000 | The same, with 1.03 and 0.01 | 7.6 s | 0.8 s |
| 8,000 | The same, with 1.000003 and 0.000001 | 0.9 to 1.3 s | 0.8 s |
| 3,000 | The identity, plus random entries from 0 to 1e-20 | 5.7 s | 0.07 s |

### More gaps for the owner to decide
README.md's limits on units name both, at least in part. In each, a caller who reads the estimate would throw a good answer away.

8. **Changing only a row's units can spoil the estimate.** The rows `[1, 0]` and `[1, 0.001]`, with b = `[1, 3]`, give `[1, 2000]` with an estimate of 4e-17. Multiply the second row and its b by 1e-20, and x is the same, but the estimate is **32**, which means no correct digits. The condition is given as 1. README.md warns of entries that are far smaller than their neighbors, and here a factor of 1,000 is enough.
9. **One zero is enough for the limit on matrices with zeros.** Take a kriging system: `s * exp(-|i - j| / 3)` for i and j below 10, bordered by a row and a column of ones, with 0 in the corner. b is `s * exp(-|i - 4.75| / 3)`, and then 1. s is just the data's variance, so it depends on their units. With s = 1e-12 the estimate is 0.007 for an error of 6e-14, with 1e-17 it's 10 for an error of 8e-16, and with 1e-22 the system is refused as `:singular`. Plain elimination got 15 digits down to 1e-24. Dividing the first ten rows and their b's by s mends it, as README.md says.
