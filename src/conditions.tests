fn check(column: Str, test: Test) {
  day = Column { name: "day", kind: :int }
  check_conditions(
    [day],
    [Condition { column: "day", test: :is_present }, Condition { column, test }],
  )
}

test "a condition that doesn't fit the columns is refused" {
  check("day", :one_of([:int(1), :missing]))
  expect check("week", :is_present) fails :unknown_column("week")
  expect check("day", :equals(:text("1"))) fails :wrong_kind("day")
  expect check("day", :one_of([:int(1), :text("2")])) fails :wrong_kind("day")
  expect check("day", :between(:int(1), :text("2"))) fails :wrong_kind("day")
  expect check("day", :less_than(:text("2"))) fails :wrong_kind("day")
  expect check("day", :between(:missing, :int(1))) fails :missing_bound("day")
  expect check("day", :at_most(:missing)) fails :missing_bound("day")
}
