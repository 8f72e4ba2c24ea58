// Lemmas about decimal digits, for the proof of `to_fixed`.
part of fraction

proof fn digits_split_at_the_point(whole: Int, part: Int, places: Int) {
  require whole >= 0 and places >= 1 and 0 <= part < pow10(places)
  decreases places
  claim zero_padded(part, places).size == places
  claim zero_padded(whole * pow10(places) + part, places + 1)
    == decimal(whole) + zero_padded(part, places)

  last_digit_splits_off(whole * pow10(places) + part, places)
  if places > 1 { digits_split_at_the_point(whole, part / 10, places - 1) }
}

proof fn last_digit_splits_off(n: Int, width: Int) {
  require n >= 0 and width >= 1
  claim zero_padded(n, width + 1) == zero_padded(n / 10, width) + decimal(n % 10)
}

proof fn digits_are_ascii(n: Int) {
  require n >= 0
  claim every digit in decimal(n) { digit < 0x80 }
}

proof fn ascii_takes_a_byte_each(text: [u8]) {
  require every byte in text { byte < 0x80 }
  claim text.char_count() == text.size
}
