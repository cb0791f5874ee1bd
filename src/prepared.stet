// Lets the pages of a query share the work of planning it.
part of compound_map

// A query's plan, with the arguments and the columns that it was made from. It holds nothing of a
// map's entries, so an edit can't make it stale.
pub type Prepared {
  pub readonly wanted: List<Condition>,
  pub readonly direction: Direction,
  pub readonly groups: Groups?,
  columns: List<Column>,
  plan: Plan,
}
  claim @plan.is_for(@columns, @wanted, @direction, @groups)

// Checks and sorts a query's conditions once, where `query` and `scan` do that on every call. Call
// it before a paging loop, and the pages won't pay for the length of a list of values.
pub fn CompoundMap.prepare(
  self,
  take wanted: List<Condition>,
  direction: Direction = :forward,
  take groups: Groups? = none,
) -> Prepared fails Problem {
  claim succeeds == @can_read(old wanted, old groups, none)
  claim if fails Problem(problem) { @is_true_of_read(problem, old wanted, old groups, none) }
  claim if succeeds {
    result.wanted == old wanted and result.direction == direction and result.groups == old groups
  }

  claim never panics
  claim terminates

  planned = Plan.new(@columns, wanted, direction, groups)
  Prepared { wanted, direction, groups, columns: @columns, plan: planned }
}

// Gives just what the map's `query` would, for the arguments that were prepared and these options.
pub fn Prepared.query<V: Owned>(
  self,
  map: CompoundMap<V>,
  after: [Value]? = none,
  limit: Int? = none,
) -> Results<Row<V>> fails Problem {
  from map
  claim succeeds == (map.can_read(@wanted, @groups, after) and options.limit_fits(limit))
  claim if fails Problem(problem) {
    map.is_true_of_query(problem, @wanted, @groups, after, limit)
  }

  claim if succeeds {
    map.has_rows(result, @wanted, @direction, @groups, after, limit)
  }

  claim if succeeds { map.has_seeks(result, @wanted, @direction, @groups, after) }
  claim if succeeds { Cursor.seek.calls.size <= result.seeks }
  claim never panics
  claim terminates

  rows = @scan(map, after)
  options.check_limit(limit)
  scan.read_page(rows, limit)
}

// The same for the map's `scan`.
pub fn Prepared.scan<V: Owned>(self, map: CompoundMap<V>, after: [Value]? = none) -> Scan<V>
    fails Problem {
  from map
  claim succeeds == map.can_read(@wanted, @groups, after)
  claim if fails Problem(problem) { map.is_true_of_read(problem, @wanted, @groups, after) }
  claim if succeeds { map.is_read_by(result, @wanted, @direction, @groups, after) }
  claim if succeeds { Cursor.seek.calls.size == result.seeks <= 1 }
  claim never panics
  claim terminates

  // The plan is only right for the columns that it was made for.
  if map.columns != @columns { return map.scan(@wanted, @direction, @groups, after) }
  options.check_place(map.columns, after)
  scan.open(map.store, map.columns, @plan, after)
}
