// Compares a call's time with that of the same call on a random matrix.

import densolve { Matrix }
import random
import ./checks { check }

// Other work on the machine can only add time, so each side's best is what counts.
const least_rounds = 2
const most_rounds = 20

// A quick call is repeated for this long, so that the clock can see it.
const least_time = 1ms

pub fn ordinary(size: Size) -> Matrix {
  var rng = random.new(size)
  Matrix.filled_by(size, size, (_, _) => rng.normal())
}

// Checks that `call` takes at most twice as long as `usual`.
pub fn check_time<E>(name: Str, usual: fn() fails E, call: fn() fails E) {
  var of_usual = F64.infinity(), of_call = F64.infinity()
  for round in 1..=most_rounds {
    of_usual = min(of_usual, seconds(usual))
    of_call = min(of_call, seconds(call))
    if round >= least_rounds and of_call <= 2.0 * of_usual { return }
  }

  check(false, "the time for {name}, which is {(of_call / of_usual).to_fixed(1)} times the usual")
}

fn seconds<E>(call: fn() fails E) -> F64 fails E {
  start = Clock.monotonic()
  var calls = 0

  // allow(may-not-terminate): The clock moves on.
  while calls == 0 or Clock.monotonic() - start < least_time {
    call()
    calls += 1
  }

  (Clock.monotonic() - start).float_seconds() / F64(calls)
}
