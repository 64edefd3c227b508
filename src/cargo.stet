// What a scenario ships, and what that weighs.
import big
import json { Json }
import unicode

pub type Item = Text
  where is_plain_name(it), "can't be empty, begin or end with a space, or have control characters"

pub type Quantity = Int where it >= 0, "can't be negative"
pub type Kilograms = Decimal(3) where it >= 0, "can't be negative"

// One item's figures.
pub data Line is Json { quantity: Quantity, unit_kg: Kilograms }

// All that a scenario ships.
pub type Cargo = Map<Item, Line>

// Two names that differ only by a stray space would look like one in a report.
pub fn is_plain_name(text: Str) -> Bool {
  not text.is_empty()
    and unicode.trim(text) == text
    and not text.chars.any(c => c.is_unsafe_to_print())
}

// Weights are big integers, so that no quantity is too large to report.
pub fn Line.grams(self) -> big.Integer {
  claim result.value() == @quantity * @unit_kg.units

  big.Integer.from_int(@quantity).mul_int(@unit_kg.units)
}

pub fn total_grams(cargo: Cargo) -> big.Integer {
  claim result.value() == cargo.values().sum(line => line.quantity * line.unit_kg.units)

  var total = big.Integer.from_int(0)
  for _, line in cargo { total = total.add(line.grams()) }
  total
}

// Writes a weight in kilograms, with three places.
pub fn kilograms_text(grams: big.Integer) -> Text {
  digits = grams.abs().decimal().pad_start(4, '0')
  sign = if grams.negative { "-" } else { "" }
  "{sign}{digits[..digits.size - 3]}.{digits.last_bytes(3)}"
}
