import random

fn check_holds(index: Index, ids: [LeafId]) {
  expect index.first() == ids.first() and index.last() == ids.last()
  for at, id in ids {
    expect index.previous(id) == ids.get(at - 1) and index.next(id) == ids.get(at + 1)
  }
}

test "ids stay in order as several blocks fill and empty" {
  var rng = random.new(1), index = Index.new(), ids = List<LeafId>()
  var weights = List.filled(2000, 0)
  for turn in 0..6000 {
    if turn % 250 == 0 { check_holds(index, ids) }

    // It grows, empties and grows again.
    is_growing = turn / 2000 != 1
    weight = if is_growing { rng.below(100_000) } else { weights[ids[rng.below(ids.size)]] }
    at = ids.partition_point(id => weights[id] <= weight)
    gap = index.gap_after(proof_only(at), id => weights[id] <= weight)
    expect index.before(gap) == ids.get(at - 1) and index.after(gap) == ids.get(at)
    if is_growing {
      id = index.insert(gap)
      weights[id] = weight
      ids.insert(at, id)
    } else {
      index.remove_before(gap)
      ids.remove(at - 1)
    }
  }

  check_holds(index, ids)
  expect index.blocks.size > 3
}
