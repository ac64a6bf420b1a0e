import ./line_model

fn any_cell() -> Text? {
  if each(true, false) { return none }
  each("0", "1", "5", "6", "05", "+5", "-1", "999999994", "999999995", "1000000000", "x")
    + each("", "m", "mm", "MM")
}

fn any_amount() -> Amount {
  Amount { number: each(0, 5, 999_999_999), unit: each("", "mm") }
}

test "each comparison agrees with the model" {
  cell = any_cell()
  amount = any_amount()
  comparison = each(Comparison.at_least(amount), Comparison.at_most(amount), Comparison.equal("5"))
  expect comparison.passes(cell) == line_model.passes(comparison, cell)
}

test "each sum and difference agrees with the model" {
  cell = any_cell()
  amount = any_amount()
  change = each(Change.add(amount), Change.subtract(amount))
  expect change.work_out(cell) == line_model.changed(change, cell)
}

test "each append and take agrees with the model, on every short value" {
  var text = ""
  for _ in 0..each(0..=5) { text.add(each("a", "é", "-", ",")) }
  cell: Text? = if text.is_empty() { none } else { text }
  changes: List<Change> = [
    :append("a"),
    :append("é,a,é"),
    :remove(none),
    :remove("a"),
    :remove("aé"),
    :remove("--"),
  ]
  for change in changes {
    expect change.work_out(cell) == line_model.changed(change, cell)
  }
}
