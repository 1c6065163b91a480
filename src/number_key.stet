// Compares names that are only digits by their values, however many digits they have.

// How many digits are left without the leading zeros, and those digits.
pub type NumberKey = (Size, Text)

spec fn is_number(name: [u8]) -> Bool {
  every byte in name { '0' <= byte <= '9' }
}

// Returns none unless the name is made only of digits.
pub fn of(name: Str) -> NumberKey? {
  claim (result is not none) == is_number(name)

  if not name.bytes.all(byte => byte.is_digit()) { return none }
  digits = name.trim_start_chars("0")
  (digits.size, digits)
}

pub proof fn keys_sort_by_value(a: Str, b: Str) {
  claim if of(a) is some(a_key) and of(b) is some(b_key) {
    (a_key < b_key) == (value_of_digits(a, 10) < value_of_digits(b, 10))
  }

  if is_number(a) and is_number(b) {
    zeros_add_nothing(a, a.bytes.skip(0, "0"))
    zeros_add_nothing(b, b.bytes.skip(0, "0"))
    unpadded_digits_sort_by_value(a.bytes.trim_start_chars("0"), b.bytes.trim_start_chars("0"))
  }
}

proof fn zeros_add_nothing(digits: [u8], zeros: Int) {
  require 0 <= zeros <= digits.size, every i in 0..zeros { digits[i] == '0' }
  claim value_of_digits(digits[zeros..], 10) == value_of_digits(digits, 10)

  if digits.size > 0 {
    zeros_add_nothing(digits[..digits.size - 1], min(zeros, digits.size - 1))
  }
}

// With no leading zeros, the longer number is the greater, and those of one length sort as text.
proof fn unpadded_digits_sort_by_value(a: [u8], b: [u8]) {
  require is_number(a), is_number(b), a.first() != '0', b.first() != '0'
  claim (value_of_digits(a, 10) == value_of_digits(b, 10)) == (a == b)
  claim (value_of_digits(a, 10) < value_of_digits(b, 10))
    == (a.size < b.size or (a.size == b.size and a.less(b)))

  one_decimal(a)
  one_decimal(b)
  if a.size > 0 and b.size > 0 {
    unpadded_digits_sort_by_value(a[..a.size - 1], b[..b.size - 1])
  }
}
