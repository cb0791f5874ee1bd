import ./columns { Value }

// Why a map refused some columns, a key, a condition, an option or a rename. A Text is the name of
// the column at fault.
pub type Problem =
  | no_columns
  | repeated_column(Text)
  | wrong_key_size(expected: Size, given: Size)
  | wrong_kind(Text)
  | unknown_column(Text)
  | missing_bound(Text)
  | wrong_place_size(most: Size, given: Size)
  | count_below_one(Int)
  | limit_below_one(Int)
  | key_taken(List<Value>)  // A rename would make this key, which is already in the map.

Problem is Shown {
  fn text(self) -> Text {
    match self {
      :no_columns => "a key needs at least one column"
      :repeated_column(name) => "two columns are named {name}"
      :wrong_key_size(expected, given) =>
        "a key needs {expected.with_noun("value", "values")}, not {given}"
      :wrong_kind(name) => "the column {name} can't hold that kind of value"
      :unknown_column(name) => "no column is named {name}"
      :missing_bound(name) => "a range on the column {name} can't end at a missing value"
      :wrong_place_size(most, given) =>
        "a place needs at least one value and at most {most}, not {given}"
      :count_below_one(count) => "a group's count has to be at least 1, not {count}"
      :limit_below_one(limit) => "a limit has to be at least 1, not {limit}"
      :key_taken(key) => "a rename would make the key {key}, which is already in the map"
    }
  }
}
