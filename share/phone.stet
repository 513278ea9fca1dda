// A phone number is kept as it was typed, so long as a phone could dial it.

pub type Phone = Text where is_dialable(it), "Enter a phone number, such as 021 555 0123."

fn is_dialable(text: Str) -> Bool {
  text.size <= 40
    and 7 <= text.bytes.count(byte => byte.is_digit()) <= 15
    and Href.tel(text) is not none
}

expect is_dialable(each("021 555 0123", "+64 21 555 0123", "(03) 555-0123"))
expect not is_dialable(each("", "111", "ask Hemi", "021 555 0123 or 03 555 0123", "*21*5550123#"))

// Two numbers are the same if this is.
pub fn digits_of(number: Str) -> Text {
  bare = number.bytes.filter(byte => byte.is_digit() or byte == '+').utf8_lossy()
  if bare.strip_prefix("+64") is some(rest) { "0{rest}" } else { bare.replace("+", "") }
}

expect digits_of(each("03 555 0101", "(03) 555-0101", "03.555.0101")) == "035550101"
expect digits_of(each("+64 3 555 0101", " (+64) 3-555-0101", "+6435550101")) == "035550101"
expect digits_of(each("+61 3 555 0101", "61 3 555 0101")) == "6135550101"
expect digits_of("645 0164") == "6450164"
