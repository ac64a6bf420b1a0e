expect parse("12") == Amount { number: 12, unit: "" }
expect parse("0mm") == Amount { number: 0, unit: "mm" }
expect parse("999999999az") == Amount { number: 999_999_999, unit: "az" }

expect parse(each("", "-", "mm", "+5", "-0", "00", "07mm", "1.5m", "1_000", "1,2")) is none
expect parse(each("5M", "5m2", "5µm", "5`", "5\{", "٥")) is none
expect parse(each("1000000000", "18446744073709551617mm")) is none

test "an amount reads back" (number: Number) {
  amount = Amount { number, unit: each("", "mm") }
  expect parse(amount.text()) == amount
}

expect number_in(none, "mm") == 0
expect number_in("600mm", "mm") == 600
expect number_in(each("600", "600m", "600mmm", "0", "sold"), "mm") is none
expect number_in("0mm", "") is none
