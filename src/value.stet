// The value of a property.
import json

// A number is kept as it was written, so that the simulator gets every digit of it.
pub type Value = number(Text) | text(Text) | flag(Bool) | list(List<Value>)

// Returns none unless `word` is a number in JSON's form that fits in a 64-bit float.
pub fn number(word: Str) -> Value? {
  if word.to_float() is none or json.RawJson.read_json(word) is none { return none }
  :number(word)
}

pub fn Value.json(self) -> Text {
  match self {
    :number(digits) => digits
    :text(text) => json.quote(text)
    :flag(flag) => "{flag}"
    :list(items) => "[" + items.map(item => item.json()).join(", ") + "]"
  }
}

expect number("9007199254740993")?.json() == "9007199254740993"
expect number("-2.5e-3")?.json() == "-2.5e-3"
expect number(each("", "+1", ".5", "1.", "01", "1e999", "nan", "1kg")) is none
