// Lengths and counts, such as `600mm` and `12`.

pub type Number = Int where 0 <= it <= 999_999_999
pub type Unit = Text where it.bytes.all(letter => 'a' <= letter <= 'z')
pub data Amount { number: Number, unit: Unit }

const digits = ascii_set("0123456789")

pub fn parse(text: Str) -> Amount? {
  end = text.skip(0, digits)
  if end > 1 and text[0] == '0' { return none }
  number = try text[..end].parse_digits(10)
  Amount { number: try Number.of(number), unit: try Unit.of(text[end..]) }
}

pub fn Amount.text(self) -> Text { "{@number}{@unit}" }

// How many of this unit a cell holds, which is none if it holds something else.
pub fn number_in(cell: Str?, unit: Unit) -> Number? {
  text = cell else return 0
  held = try parse(text)
  if held.unit == unit { held.number } else { none }
}
