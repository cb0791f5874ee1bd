// Searches over a range of numbers, of which those that pass a test come first.

// A binary search, which returns `end` if they all pass.
pub inline fn first_failing(start: Int, end: Int, passes: fn(Int) -> Bool) -> Int {
  var at = start, count = end - start
  while count > 0 {
    half = count >> 1
    at = if passes(at + half) { at + count - half } else { at }
    count = half
  }

  at
}

// The same, but quicker when the answer is near the start.
pub inline fn gallop(start: Int, end: Int, passes: fn(Int) -> Bool) -> Int {
  var at = start, step = 1
  while at + step <= end and passes(at + step - 1) {
    at += step
    step *= 2
  }

  first_failing(at, min(at + step - 1, end), n => passes(n))
}
