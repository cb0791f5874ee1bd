// Renames values among a million entries, checks what the map then holds, and prints the times.
import skipscan { CompoundMap, Value, first_per }
import ./support/checks { Mismatch, quickest }
import ./support/large_map { full_map, key_of, size }

fn timed_rename(
  edit map: CompoundMap<Int>,
  column: Str,
  was: Int,
  now: Int,
  count: Int,
) -> Duration {
  start = Clock.monotonic()
  changed = map.rename(column, :int(was), :int(now))
  time = Clock.monotonic() - start
  if changed != count { fail Mismatch { title: "renaming {column} {was}" } }
  Console.print("{column} {was} to {now}: {changed} keys in {time}")
  time
}

fn check_first_of_each_day(map: CompoundMap<Int>) {
  found = map.query([], groups: first_per("day", 1))
  if found.items.size != 10_000
      or found.seeks != 10_001
      or found.items.any(row => row.key()[2] != :int(0))
      or found.items[9999].key() != [:int(20), :int(501), :int(0)] {
    fail Mismatch { title: "each day's first" }
  }
}

// Only the last of the product's keys is in the way.
fn check_refusal(edit map: CompoundMap<Int>) {
  taken: List<Value> = [:int(20), :int(501), :int(101)]
  _ = map.put(taken, -1)
  changed = map.rename("product", :int(8), :int(101)) catch :key_taken(key) {
    if key == taken and map.remove(taken) == -1 { return }
    0
  }

  fail Mismatch { title: "a refusal, where {changed} keys changed" }
}

fn check_every_entry(map: CompoundMap<Int>) {
  if map.size() != size { fail Mismatch { title: "the size" } }
  for n in 0..size {
    var key = key_of(n)
    if key[0] == :int(3) { key[0] = :int(21) }
    if key[1] == :int(250) { key[1] = :int(501) }
    if key[2] == :int(7) { key[2] = :int(0) }
    if map.get(key) != n { fail Mismatch { title: "{key}" } }
  }
}

fn main() {
  start = Clock.monotonic()
  var map = full_map()
  filling = Clock.monotonic() - start
  Console.print("{size} puts in {filling}")

  // The day goes back and forth, so that one pause of the machine can't fail the comparison.
  best = quickest(5, run => {
    (was, now) = if run % 2 == 0 { (250, 501) } else { (501, 250) }
    timed_rename(edit map, "day", was, now, 2000)
  })

  if best > filling / 20 { fail Mismatch { title: "the time to rename a day" } }

  _ = timed_rename(edit map, "product", 7, 0, 10_000)
  check_first_of_each_day(map)
  check_refusal(edit map)
  _ = timed_rename(edit map, "region", 3, 21, 50_000)
  check_every_entry(map)
}
