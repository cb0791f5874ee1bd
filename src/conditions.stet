// What a query may ask of a column.
import ./columns { Column, Value }
import ./problems { Problem }

// `equals` and `one_of` may ask for `:missing`. The rest are ranges, which never match a missing
// value. A range compares the values themselves, so it means the same in a descending column.
pub type Test =
  | equals(Value)
  | one_of(List<Value>)
  | between(Value, Value)  // Both ends are included, and the lesser comes first.
  | at_least(Value)
  | greater_than(Value)
  | at_most(Value)
  | less_than(Value)
  | is_present

pub data Condition { column: Text, test: Test }

pub type Direction = forward | backward

pub fn check_conditions(key_columns: [Column], conditions: [Condition]) fails Problem {
  claim if columns.have_distinct_names(key_columns) { succeeds == all_fit(key_columns, conditions) }
  claim if fails Problem(problem) { is_true_of_conditions(problem, key_columns, conditions) }

  for condition in conditions {
    column = key_columns.first_where(column => column.name == condition.column)
      else fail :unknown_column(condition.column)
    check_test(column, condition.test)
  }
}

fn check_test(column: Column, test: Test) fails Problem {
  claim succeeds == test.fits(column)
  claim if fails Problem(problem) { is_true_of_test(problem, column, test) }

  match test {
    :equals(value) => column.check_value(value)
    :one_of(values) => for value in values { column.check_value(value) }
    :between(low, high) => {
      check_bound(column, low)
      check_bound(column, high)
    }
    :at_least(bound) | :greater_than(bound) | :at_most(bound) | :less_than(bound) =>
      check_bound(column, bound)
    :is_present => {}
  }
}

// A range with a missing end might mean "no limit" or "nothing", so it's refused.
fn check_bound(column: Column, bound: Value) fails Problem {
  if bound is :missing { fail :missing_bound(column.name) }
  column.check_value(bound)
}

// What the conditions mean, for claims.

pub spec fn Test.passes(self, value: Value) -> Bool {
  match self {
    :equals(wanted) => value == wanted
    :one_of(wanted) => wanted.has(value)
    :between(low, high) => (value == low or columns.is_less(low, value))
      and (value == high or columns.is_less(value, high))
    :at_least(low) => value == low or columns.is_less(low, value)
    :greater_than(low) => columns.is_less(low, value)
    :at_most(high) => value == high or columns.is_less(value, high)
    :less_than(high) => columns.is_less(value, high)
    :is_present => value is not :missing
  }
}

pub spec fn value_passes(column: Column, conditions: [Condition], value: Value) -> Bool {
  every condition in conditions {
    if condition.column == column.name { condition.test.passes(value) }
  }
}

pub spec fn key_passes(key_columns: [Column], conditions: [Condition], key: [Value]) -> Bool {
  key.size == key_columns.size
    and every at, column in key_columns { value_passes(column, conditions, key[at]) }
}

pub spec fn Test.fits(self, column: Column) -> Bool {
  match self {
    :equals(value) => column.can_hold(value)
    :one_of(values) => every value in values { column.can_hold(value) }
    :between(low, high) => can_bound(column, low) and can_bound(column, high)
    :at_least(bound) | :greater_than(bound) | :at_most(bound) | :less_than(bound) =>
      can_bound(column, bound)
    :is_present => true
  }
}

pub spec fn can_bound(column: Column, bound: Value) -> Bool {
  bound is not :missing and column.can_hold(bound)
}

// Whether each condition names a column, and suits it.
pub spec fn all_fit(key_columns: [Column], conditions: [Condition]) -> Bool {
  every condition in conditions {
    any column in key_columns {
      column.name == condition.column and condition.test.fits(column)
    }
  }
}

// Whether a problem says what's wrong with one of the conditions.
pub spec fn is_true_of_conditions(
  problem: Problem,
  key_columns: [Column],
  conditions: [Condition],
) -> Bool {
  any condition in conditions { is_true_of_condition(problem, key_columns, condition) }
}

spec fn is_true_of_condition(
  problem: Problem,
  key_columns: [Column],
  condition: Condition,
) -> Bool {
  if problem is :unknown_column(name) {
    name == condition.column and every column in key_columns { column.name != name }
  } else {
    any column in key_columns {
      column.name == condition.column and is_true_of_test(problem, column, condition.test)
    }
  }
}

spec fn is_true_of_test(problem: Problem, column: Column, test: Test) -> Bool {
  match problem {
    :wrong_kind(name) => name == column.name
      and any value in test.values() { not column.can_hold(value) }
    :missing_bound(name) =>
      name == column.name and test is not :equals(_) | :one_of(_) and test.values().has(:missing)
    else => false
  }
}

spec fn Test.values(self) -> List<Value> {
  match self {
    :one_of(values) => values
    :between(low, high) => [low, high]
    :equals(value)
      | :at_least(value)
      | :greater_than(value)
      | :at_most(value)
      | :less_than(value) => [value]
    :is_present => []
  }
}
