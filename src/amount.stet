// Lengths and counts, such as `600mm` and `12`.

pub type Number = Int where 0 <= it <= 999_999_999
pub type Unit = Text where it.bytes.all(letter => 'a' <= letter <= 'z')
pub data Amount { number: Number, unit: Unit }

const digits = ascii_set("0123456789")

// The cell counts as this many of the unit.
pub spec fn holds(cell: Str?, number: Int, unit: Unit) -> Bool {
  0 <= number <= 999_999_999
    and if cell is some(text) { text == decimal(number) + unit } else { number == 0 }
}

pub fn parse(text: Str) -> Amount? {
  claim if result is some(amount) { holds(text, amount.number, amount.unit) }
  claim every amount: Amount {
    if holds(text, amount.number, amount.unit) { result == amount }
  }

  end = text.skip(0, digits)

  // A number has just one spelling, and an amount's digits end where its unit begins.
  proof one_decimal(text[..end])
  prove every amount: Amount {
    if holds(text, amount.number, amount.unit) {
      text[..end] == decimal(amount.number)
        and text[end..] == amount.unit
        and text[..end].parse_digits(10) == amount.number
        and (end == 1 or text[0] != '0')
    }
  }

  if end > 1 and text[0] == '0' { return none }
  number = try text[..end].parse_digits(10)
  Amount { number: try Number.of(number), unit: try Unit.of(text[end..]) }
}

pub fn Amount.text(self) -> Text {
  claim holds(result, @number, @unit)

  "{@number}{@unit}"
}

// How many of this unit a cell holds, which is none if it holds something else.
pub fn number_in(cell: Str?, unit: Unit) -> Number? {
  claim every number: Int { holds(cell, number, unit) == (result == number) }

  text = cell else return 0
  held = try parse(text)
  if held.unit == unit { held.number } else { none }
}
