// Searches over a range of numbers, of which those that pass a test come first. For the proof, the
// caller says what the answer will be.
//
// A function with claims has to be right for whatever its closure captures. So the searches have
// none, and each caller's proof follows them.

// A binary search, which returns `end` if they all pass.
internal inline fn first_failing(
  start: Int,
  end: Int,
  answer: ProofOnly<Int>,
  passes: fn(Int) -> Bool,
) -> Int {
  var range = Range.new(start, end, answer)
  while range.count > 0 { range.halve(passes(range.middle())) }
  range.at
}

// The same, but quicker when the answer is near the start.
internal inline fn gallop(
  start: Int,
  end: Int,
  answer: ProofOnly<Int>,
  passes: fn(Int) -> Bool,
) -> Int {
  var range = Range.new(start, end, answer)
  while range.step <= range.count {
    if not range.skip(passes(range.end_of_step())) { break }
  }

  while range.count > 0 { range.halve(passes(range.middle())) }
  range.at
}

// The part of a range that's left to search, which always has the answer.
type Range {
  at: Int,
  count: Int,
  step: Int = 1,  // How many numbers a gallop tries to skip next.
  start: ProofOnly<Int>,
  answer: ProofOnly<Int>,
  end: ProofOnly<Int>,
}
  claim 0 <= @start <= @at <= @answer <= @at + @count <= @end <= 1 << 56 and @step > 0

inline fn Range.new(start: Int, end: Int, answer: ProofOnly<Int>) -> Range {
  proved require 0 <= start <= answer <= end <= 1 << 56

  Range { at: start, count: end - start, start: proof_only(start), answer, end: proof_only(end) }
}

inline fn Range.middle(self) -> Int { @at + (@count >> 1) }

inline fn Range.halve(edit self, does_middle_pass: Bool) {
  proved require @count > 0 and does_middle_pass == (@middle() < @answer)

  half = @count >> 1
  @at = if does_middle_pass { @at + @count - half } else { @at }
  @count = half
}

inline fn Range.end_of_step(self) -> Int {
  proved require @step <= @count

  @at + @step - 1
}

// Drops the first `step` numbers if the last of them passes, and otherwise drops the rest.
inline fn Range.skip(edit self, does_last_pass: Bool) -> Bool {
  proved require @step <= @count and does_last_pass == (@end_of_step() < @answer)

  if does_last_pass {
    @at += @step
    @count -= @step
    @step *= 2
  } else {
    @count = @step - 1
  }

  does_last_pass
}
