// What the benchmarks share.

// Prints the best of three times, beside what the work says about itself.
pub fn time<E>(name: Str, work: fn() -> Text fails E) fails E {
  var best = F64.infinity(), remark = ""
  for _ in 0..3 {
    start = Clock.monotonic()
    remark = work()
    best = min(best, (Clock.monotonic() - start).float_seconds())
  }

  Console.print("  {name.pad_end(24)}{(best * 1e3).to_fixed(2).pad_start(9)} ms  {remark}")
}

pub type NotASize { argument: Text }

pub NotASize is Shown {
  fn text(self) -> Text { "{@argument} isn't a size of 2 or more" }
}

pub fn parse_size(argument: Str) -> Size fails NotASize {
  if argument.to_int() is some(size) and size >= 2 { size } else { fail NotASize { argument } }
}
