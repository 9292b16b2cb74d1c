// What a planner orders.
pub module

import unicode

// A name as somebody wrote it.
pub type Label = Text
  where not it.is_blank(), "can't be blank",
    not it.chars.any(char => char.is_unsafe_to_print()), "can't have control characters"

// The name of an order, a reel, a color, a gauge or an applicator. Names are compared byte by byte,
// so there's just one way to store each.
pub type Name = Label
  where unicode.trim_where(it, is_blank).size == it.size,
    it.chars.all(char => char == ' ' or not char.is_space()),
    it == unicode.nfc(it)

// Drops the spaces around a label, makes those inside it plain, and joins accents to their letters.
pub fn to_name(label: Label) -> Name {
  var spaced = ""
  for char in unicode.trim_where(label, is_blank).chars {
    spaced.push_char(if char.is_space() { ' ' } else { char })
  }

  Name.of(unicode.nfc(spaced)) else panic("composing accents adds no space or control character")
}

// Any kind of space, even one with no width.
pub fn is_blank(char: Char) -> Bool {
  char.is_space() or char is '\u{200b}'..='\u{200d}' | '\u{2060}' | '\u{feff}'
}

// A gauge that's a decimal is stored in its short form, so that 1.0 and 1 can't be two gauges.
pub type Gauge = Name where not (it.ends_with("0") and is_decimal(it))

// Drops the zeros at a decimal's end, and then its point if that's last.
pub fn to_gauge(label: Label) -> Gauge {
  name = to_name(label)
  if Gauge.of(name) is some(gauge) { return gauge }
  Gauge.of(name.without_trailing_zeros()) else panic("a decimal's short form is a gauge")
}

// Just digits, with one point between them.
fn is_decimal(text: Str) -> Bool {
  (whole, some(fraction)) = text.cut('.') else return false
  is_digits(whole) and is_digits(fraction)
}

fn is_digits(text: Str) -> Bool {
  not text.is_empty() and text.bytes.all(byte => byte.is_digit())
}

pub type Millimeters = Int where it >= 0, "can't be negative"
pub type WireLength = Int where it >= 1, "must be at least 1"

// A kind of wire, as it comes on a reel.
pub data Stock { color: Name, gauge: Gauge }

// An end that has this in place of an applicator is left bare, and needs none.
pub const bare_end: Name = "none"

// The crimp applicators for a wire's two ends, as they're written.
pub data Tooling { left: Name, right: Name }

// One piece to cut. `number` is its place in its order, counted from 1.
pub data Wire { order: Name, number: Int, stock: Stock, tooling: Tooling, length: WireLength }
