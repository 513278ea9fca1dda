// A phone number is kept as it was typed, so long as a phone could dial it.

pub type Phone = Text where is_dialable(it), "Enter a phone number, such as 021 555 0123."

fn is_dialable(text: Str) -> Bool {
  text.size <= 40
    and 7 <= text.bytes.count(byte => byte.is_digit()) <= 15
    and Href.tel(text) is not none
}

expect is_dialable(each("021 555 0123", "+64 21 555 0123", "(03) 555-0123"))
expect not is_dialable(each("", "111", "ask Hemi", "021 555 0123 or 03 555 0123", "*21*5550123#"))
