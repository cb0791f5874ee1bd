import ./columns { Column }

fn two_numbers() -> List<Dictionary> {
  ["a", "b"].map(name => Dictionary.new(Column { name, kind: :int }))
}

// Each value is a copy of its key.
fn leaf_of(keys: [[Code; 2]]) -> Leaf<[Code; 2]> {
  var leaf = Leaf<[Code; 2]>.new(keys[0])
  for key in keys {
    (slot, is_there) = leaf.search(key, two_numbers())
    if not is_there { leaf.insert(slot, key, key) }
  }

  leaf
}

fn check_holds(leaf: Leaf<[Code; 2]>, keys: [[Code; 2]]) {
  expect leaf.values == keys
  for slot, key in keys {
    expect [leaf.code(slot, 0), leaf.code(slot, 1)] == key
    expect leaf.search(key, two_numbers()) == (slot, true)
  }
}

test "a leaf is narrow until a key has another stem" {
  expect leaf_of([[1, 7], [1, 65_535], [1, 0]]).keys
    == :narrow(stem: [1, 0], offsets: [0, 7, 65_535])
  expect leaf_of([[1, -1]]).keys == :narrow(stem: [1, -65_536], offsets: [65_535])
  expect leaf_of([[1, 7], [1, 65_536]]).keys == :wide(width: 2, codes: [1, 7, 1, 65_536])
  expect leaf_of([[1, 7], [0, 7]]).keys == :wide(width: 2, codes: [0, 7, 1, 7])
}

test "a wide leaf is split between two stems, and its halves become narrow" {
  var leaf = leaf_of([[1, 1], [1, 2], [1, 3], [1, 4], [2, 1], [2, 2]])
  expect leaf.split().keys == :narrow(stem: [2, 0], offsets: [1, 2])
  expect leaf.keys == :narrow(stem: [1, 0], offsets: [1, 2, 3, 4])
}

test "entries stay in order through inserts, a split and removals" (picks: List<(Bool, i8)>) {
  var keys: List<[Code; 2]> = [[0, 0], [0, 1]] + picks.map(pick => [Int(pick.0), Int(pick.1)])
  var leaf = leaf_of(keys)
  keys.sort()
  keys.dedup()
  check_holds(leaf, keys)

  later = leaf.split()
  expect leaf.size() > 0 and later.size() > 0
  check_holds(later, keys.split_off(leaf.size()))
  while keys.size > 0 {
    check_holds(leaf, keys)
    expect leaf.remove(keys.size / 3) == keys.remove(keys.size / 3)
  }
}
