// A text costs a rename no more memory for being long, wherever it is. This makes every kind of
// rename with short texts and then with long ones, and compares the peaks.
import skipscan { Column, CompoundMap, Value }
import ./support/checks { Mismatch, peak_memory }

const key_count = 20_000
const long_size = 10_000

// A copy of a long text for one key in twenty would take more than this.
const slack = 8_000_000

// The columns "page" and "site" hold texts, and "visit" has a different number in each key.
const layouts: List<List<Text>> = [
  ["page", "site", "day", "visit"],
  ["site", "visit", "page", "day"],
  ["visit", "day", "site", "page"],
]

// Half of the keys are of each site.
fn key_of(names: [Text], visit: Int, text_size: Size) -> List<Value> {
  names.map(name => match name {
    "page" => Value.text("p".repeat(text_size))
    "site" => :text("s".repeat(text_size) + "{visit % 2}")
    "day" => :int(1)
    else => :int(visit)
  })
}

fn full_map(names: [Text], text_size: Size) -> CompoundMap<Int> {
  var map = CompoundMap<Int>.new(names.map(name => {
    Column { name, kind: if name is "page" | "site" { :text } else { :int } }
  }))

  for visit in 0..key_count { _ = map.put(key_of(names, visit, text_size), visit) }
  map
}

// Renames the last key's value in a column and back, and then is refused by a key that's in its
// way.
fn rename_each_way(edit map: CompoundMap<Int>, last: [Value], at: Size, new_value: Value) {
  name = copy map.columns[at].name
  changed = map.rename(name, last[at], new_value)
  if changed == 0 or map.rename(name, new_value, last[at]) != changed {
    fail Mismatch { title: "renaming the {name}" }
  }

  var taken = copy last
  taken[at] = new_value
  _ = map.put(taken, -1)
  _ = map.rename(name, last[at], new_value) catch :key_taken(key) {
    if key == taken and map.remove(taken) == -1 { return }
    0
  }

  fail Mismatch { title: "refusing the {name}" }
}

// Returns the program's peak memory so far.
fn rename_everything(text_size: Size) -> Int {
  for names in layouts {
    var map = full_map(names, text_size)
    last = key_of(names, key_count - 1, text_size)
    for at, value in last {
      other: Value = if value is :text(text) { :text(text + "!") } else { :int(-1) }
      for new_value in [other, :missing] { rename_each_way(edit map, last, at, new_value) }
    }
  }

  peak = peak_memory()
  Console.print("texts of {text_size} bytes: a peak of {peak / 1_000_000} MB")
  peak
}

fn main() {
  usual = rename_everything(10)
  if rename_everything(long_size) > usual + slack {
    fail Mismatch { title: "the memory for long texts" }
  }
}
