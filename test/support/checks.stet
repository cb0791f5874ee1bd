// What the scripts use to check answers, and to measure time and memory.
import skipscan { Row }
import unix { Process }

// A script fails with this. The title says which answer, time or peak was wrong.
pub data Mismatch { title: Text }

pub fn values_of(rows: [Row<Int>]) -> List<Int> { rows.map(row => copy row.value) }

// The least time that any of a few runs reports, so that one pause of the machine doesn't count.
// Each run is given its number, from 0.
pub fn quickest<E>(runs: Int, timed_run: fn(Int) -> Duration fails E) -> Duration fails E {
  var best = timed_run(0)
  for run in 1..runs { best = min(best, timed_run(run)) }
  best
}

// The most memory that the program has had so far, in bytes.
pub fn peak_memory() -> Int {
  :ok(_, _, peak) = Process.resource_usage() else panic("a process can read its own usage")
  peak
}
