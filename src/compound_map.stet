// The map that the package offers, and what it promises.
//
// Whoever imports a package has to prove each `proved require` of its `pub` functions again. So
// the map is here beside its helpers, and any of those that has one is `internal`.
part prepared, proofs/laws, proofs/pages, proofs/renames

import ./coding
import ./columns { Column, Value }
import ./conditions { Condition, Direction }
import ./cursor { Cursor }
import ./matcher { Results, Row }
import ./options { Grouping, Groups, is_ahead }
import ./plan { Plan }
import ./problems { Problem }
import ./renames { Moving }
import ./scan { Scan }
import ./store { Entry, Store }

// A map from keys to values of type V. A key is a list with one Value for each column.
pub type CompoundMap<V: Owned> { pub readonly columns: List<Column>, store: Store<V> }
  claim @columns.size > 0 and columns.have_distinct_names(@columns)
  claim @store.is_valid() and @store.key_columns == @columns
  claim every pub method except [get] { @columns == old @columns }

// Returns an empty map. It needs at least one column, and each needs a name of its own.
pub fn CompoundMap.new(take key_columns: List<Column>) -> CompoundMap<V> fails Problem {
  claim succeeds == (old key_columns.size > 0 and columns.have_distinct_names(old key_columns))
  claim if fails Problem(problem) { columns.is_true_of_columns(problem, old key_columns) }
  claim if succeeds { result.columns == old key_columns and result.size() == 0 }
  claim never panics
  claim terminates

  columns.check_columns(key_columns)
  CompoundMap { store: Store.new(key_columns), columns: key_columns }
}

// The number of entries.
pub fn CompoundMap.size(self) -> Size { @store.size }

// Sets the value of a key. Returns the value that it replaces, or none if the key is new.
pub fn CompoundMap.put(edit self, key: [Value], take value: V) -> V? fails Problem {
  claim succeeds == columns.fits(@columns, key)
  claim if fails Problem(problem) { columns.is_true_of_key(problem, @columns, key) }
  claim if fails { identical(self, old self) }
  claim if succeeds {
    identical(@get(key), some(old value)) and identical(result, (old self).get(key))
  }

  claim if succeeds {
    @size() == old @size() + if result is none { 1 } else { 0 }
  }

  claim every other: List<Value> {
    if succeeds and other != key and @get(other) returns now and (old self).get(other) returns was {
      identical(now, was)
    }
  }

  claim never panics except [store.out_of_room]
  claim terminates

  columns.check_key(@columns, key)
  @store.put(key, value)
}

// Returns the value of a key, to read or to edit in place, or none if the key isn't in the map.
pub fn CompoundMap.get(self, key: [Value]) -> edit V? fails Problem {
  columns.check_key(@columns, key)
  @store.value_at(try @store.location_of(key))
}

// Removes a key and returns its value, or returns none if the key isn't in the map.
pub fn CompoundMap.remove(edit self, key: [Value]) -> V? fails Problem {
  claim succeeds == columns.fits(@columns, key)
  claim if fails Problem(problem) { columns.is_true_of_key(problem, @columns, key) }
  claim if fails { identical(self, old self) }
  claim if succeeds { @get(key) is none and identical(result, (old self).get(key)) }
  claim if succeeds {
    @size() == old @size() - if result is none { 0 } else { 1 }
  }

  claim every other: List<Value> {
    if succeeds and other != key and @get(other) returns now and (old self).get(other) returns was {
      identical(now, was)
    }
  }

  claim never panics
  claim terminates

  columns.check_key(@columns, key)
  @store.remove(key)
}

// Gives each key that has `old_value` in a column `new_value` there instead, and returns how many
// keys changed. Each keeps what's stored under it. If one would become a key that's already in the
// map, the whole rename is refused.
pub fn CompoundMap.rename(edit self, column: Str, old_value: Value, new_value: Value) -> Size
    fails Problem {
  spec before = old @store
  spec position = renames.position(old @columns, column)

  claim succeeds
    == (renames.fits(@columns, column, old_value, new_value) and every key: List<Value> {
      not renames.is_taken(before, key, position, old_value, new_value)
    })

  claim if fails Problem(problem) {
    if problem is :key_taken(key) {
      renames.is_taken(before, key, position, old_value, new_value)
    } else {
      renames.is_true_of(problem, @columns, column, old_value, new_value)
    }
  }

  claim if fails or result == 0 { identical(self, old self) }
  claim if succeeds {
    result
      == if old_value == new_value {
        0
      } else {
        before.keys.count(key => key.get(position) == old_value)
      }
  }

  claim @size() == old @size()
  claim every key: List<Value> {
    if succeeds and @get(key) returns now {
      identical(now, renames.value_after(before, key, position, old_value, new_value))
    }
  }

  // Each key is removed before its new one is put, so even a full map has room.
  claim never panics except [store.out_of_room]
  claim store.out_of_room never called
  claim terminates

  at = renames.check(@columns, column, old_value, new_value)
  if old_value == new_value { return 0 }

  // A failure undoes nothing, so every new key is checked before any entry moves.
  moving = @keys_with(at, old_value)
  if renames.first_taken(@store, moving, at, new_value) is some(key) { fail :key_taken(key) }
  renames.move_all(edit @store, moving, at, proof_only(old_value), new_value)
  moving.coded_keys.size
}

fn CompoundMap.keys_with(self, at: Size, value: Value) -> Moving {
  proved require at < @columns.size and @columns[at].can_hold(value)
  claim renames.are_all_with(result.keys, @store, at, value)
    and result.keys.size == @store.keys.count(key => key.get(at) == value)
  claim coding.spell_all(@store.columns, result.coded_keys, result.keys)

  wanted = [Condition { column: @columns[at].name, test: :equals(value) }]
  proof matches_have_the_value(self, wanted, at, value)
  proof @store.keys_fit()
  keys: ProofOnly<List<List<Value>>> =
    proof_only(@filtered(wanted, :forward).map(entry => entry.key))
  levels = plan.levels(@columns, wanted, :forward) else return Moving { coded_keys: [], keys }
  proof filter_same(
    @store.entries(),
    entry => plan.allow(levels, @columns, :forward, entry.key),
    entry => conditions.key_passes(@columns, wanted, entry.key),
  )
  Moving { coded_keys: renames.read_codes(@store, Frozen.of(levels)), keys }
}

// Returns the entries whose keys pass all of the conditions, in key order or its reverse. A column
// may have any number of conditions. The options apply after those, in this order:
// - `groups` keeps only the first rows of each group.
// - `after` keeps only the rows that come after a place, which is a key or its first values.
// - `limit` keeps at most that many rows, and `has_more` says whether another would have followed.
pub fn CompoundMap.query(
  self,
  wanted: [Condition],
  direction: Direction = :forward,
  groups: Groups? = none,
  after: [Value]? = none,
  limit: Int? = none,
) -> Results<Row<V>> fails Problem {
  from self
  claim succeeds == (@can_read(wanted, groups, after) and options.limit_fits(limit))
  claim if fails Problem(problem) { @is_true_of_query(problem, wanted, groups, after, limit) }
  claim if succeeds { @has_rows(result, wanted, direction, groups, after, limit) }
  claim if succeeds { @has_seeks(result, wanted, direction, groups, after) }
  claim if succeeds { Cursor.seek.calls.size <= result.seeks }
  claim never panics
  claim terminates

  rows = @scan(wanted, direction, groups, after)
  options.check_limit(limit)
  scan.read_page(rows, limit)
}

// Like `query`, but finds each row only when it's asked for, so that the caller can stop early.
pub fn CompoundMap.scan(
  self,
  wanted: [Condition],
  direction: Direction = :forward,
  groups: Groups? = none,
  after: [Value]? = none,
) -> Scan<V> fails Problem {
  from self
  claim succeeds == @can_read(wanted, groups, after)
  claim if fails Problem(problem) { @is_true_of_read(problem, wanted, groups, after) }
  claim if succeeds { @is_read_by(result, wanted, direction, groups, after) }
  claim if succeeds { Cursor.seek.calls.size == result.seeks <= 1 }
  claim never panics
  claim terminates

  planned = Plan.new(@columns, wanted, direction, groups, after)
  scan.open(@store, @columns, planned, after)
}

// Returns the distinct values of the first column, in key order or its reverse. That takes one seek
// for each value, and one more. `:missing` counts as a value.
pub fn CompoundMap.leading_values(self, direction: Direction = :forward) -> Results<Value> {
  claim result.seeks == result.items.size + 1
  claim matcher.are_leading(result.items, @store.entries())
  claim matcher.are_in_order(result.items, @columns[0], direction)
  claim never panics
  claim terminates

  matcher.leading_values(@store, direction)
}

// Whether a query found what the conditions and the options leave, and knows if more follow.
pub spec fn CompoundMap.has_rows(
  self,
  found: Results<Row<V>>,
  wanted: [Condition],
  direction: Direction,
  groups: Groups?,
  after: [Value]?,
  limit: Int?,
) -> Bool {
  all = @selected(wanted, direction, groups, after)
  matcher.are_rows_of(found.items, options.cut(all, limit))
    and found.has_more == (found.items.size < all.size)
}

// Whether it counted the model's seeks, or no more than those if its limit stopped it.
pub spec fn CompoundMap.has_seeks(
  self,
  found: Results<Row<V>>,
  wanted: [Condition],
  direction: Direction,
  groups: Groups?,
  after: [Value]?,
) -> Bool {
  require @can_read(wanted, groups, after)

  in_all = @seeks_with(wanted, direction, groups, after)
  if found.has_more { found.seeks <= in_all } else { found.seeks == in_all }
}

// Whether a new scan will give those rows, and count those seeks.
pub spec fn CompoundMap.is_read_by(
  self,
  rows: Scan<V>,
  wanted: [Condition],
  direction: Direction,
  groups: Groups?,
  after: [Value]?,
) -> Bool {
  require @can_read(wanted, groups, after)

  identical(rows.remaining(), @selected(wanted, direction, groups, after))
    and rows.is_new()
    and rows.seeks_in_all() == @seeks_with(wanted, direction, groups, after)
}

// What filtering every entry would give.
pub spec fn CompoundMap.filtered(
  self,
  wanted: [Condition],
  direction: Direction,
) -> List<Entry<V>> {
  matcher.entries_of(@store, direction)
    .filter(entry => conditions.key_passes(@columns, wanted, entry.key))
}

// What's left of that after keeping each group's first rows, and dropping those up to the place.
pub spec fn CompoundMap.selected(
  self,
  wanted: [Condition],
  direction: Direction,
  groups: Groups?,
  after: [Value]?,
) -> List<Entry<V>> {
  claim if groups is none and after is none { identical(result, @filtered(wanted, direction)) }

  grouping = options.grouping_of(@columns, groups)
  options.applied(@filtered(wanted, direction), @columns, direction, grouping, after)
}

// One seek to start, and one for each jump that the model in src/walk.stet makes. But a read that
// nothing can match takes none.
pub spec fn CompoundMap.seeks_with(
  self,
  wanted: [Condition],
  direction: Direction,
  groups: Groups?,
  after: [Value]?,
) -> Int {
  require @can_read(wanted, groups, after)

  grouping = options.grouping_of(@columns, groups)
  levels = plan.levels(@columns, wanted, direction, grouping) else return 0
  scan.seeks_for(@store, levels, @columns, direction, grouping, after)
}

pub spec fn CompoundMap.can_read(
  self,
  wanted: [Condition],
  groups: Groups?,
  after: [Value]?,
) -> Bool {
  conditions.all_fit(@columns, wanted)
    and options.groups_fit(@columns, groups)
    and options.place_fits(@columns, after)
}

// Whether a problem says what's wrong with the first of these arguments that doesn't fit.
pub spec fn CompoundMap.is_true_of_query(
  self,
  problem: Problem,
  wanted: [Condition],
  groups: Groups?,
  after: [Value]?,
  limit: Int?,
) -> Bool {
  if not @can_read(wanted, groups, after) {
    return @is_true_of_read(problem, wanted, groups, after)
  }

  options.is_true_of_limit(problem, limit)
}

pub spec fn CompoundMap.is_true_of_read(
  self,
  problem: Problem,
  wanted: [Condition],
  groups: Groups?,
  after: [Value]?,
) -> Bool {
  if not conditions.all_fit(@columns, wanted) {
    conditions.is_true_of_conditions(problem, @columns, wanted)
  } else if not options.groups_fit(@columns, groups) {
    options.is_true_of_groups(problem, @columns, groups)
  } else {
    options.is_true_of_place(problem, @columns, after)
  }
}
