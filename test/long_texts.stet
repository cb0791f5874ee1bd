// Renames values in 200,000 keys that share a text of 10,000 bytes, and checks the peak memory.
import skipscan { Column, CompoundMap, Value, on }
import ./support/checks { Mismatch, peak_memory }

const visits = 200_000
const page = Value.text("x".repeat(10_000))

fn all_visits() -> CompoundMap<Int> {
  var map = CompoundMap<Int>.new([
    Column { name: "page", kind: :text },
    Column { name: "visit", kind: :int },
    Column { name: "day", kind: :int },
  ])

  var key: List<Value> = [page, :missing, :int(1)]
  for visit in 0..visits {
    key[1] = :int(visit)
    _ = map.put(key, visit)
  }

  map
}

fn check_peak(title: Str, start: MonotonicTime) {
  time = Clock.monotonic() - start
  peak = peak_memory()
  Console.print("{title}: {time}, with a peak of {peak / 1_000_000} MB")
  if peak >= 100_000_000 { fail Mismatch { title: "the memory for {title}" } }
}

fn check_rename(column: Str, old_value: Value, new_value: Value) {
  var map = all_visits()
  start = Clock.monotonic()
  if map.rename(column, old_value, new_value) != visits { fail Mismatch { title: column } }
  check_peak("renaming the {column}", start)
  if map.query([on(column, :equals(new_value))]).items.size != visits {
    fail Mismatch { title: "the new {column}" }
  }
}

fn check_refusal() {
  var map = all_visits()
  for visit in [199_999, 150_000] { _ = map.put([page, :int(visit), :int(2)], -1) }
  start = Clock.monotonic()
  changed = map.rename("day", :int(1), :int(2)) catch :key_taken(key) {
    check_peak("a refusal", start)
    on_day_one = map.query([on("day", :equals(:int(1)))]).items.size
    if key == [page, :int(150_000), :int(2)] and map.size() == visits + 2 and on_day_one == visits {
      return
    }

    0
  }

  fail Mismatch { title: "a refusal, where {changed} keys changed" }
}

fn main() {
  check_rename("page", page, :text("short"))
  check_rename("day", :int(1), :int(2))
  check_refusal()
}
