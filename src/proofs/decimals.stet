// Why the text that value_text writes is worth what it was given.
part of decimals

spec fn with_point(digits: [u8], places: Int) -> [u8] {
  point = digits.size - places
  if 0 <= point < digits.size { digits[..point] + ['.'] + digits[point..] } else { digits }
}

proof fn padded_digits_read_back(number: Int, width: Int) {
  require number >= 0

  spec digits = zero_padded(number, width)
  claim signed_decimal(number).pad_start(width, '0') == digits and digits.size >= width
  claim (every byte in digits { '0' <= byte <= '9' }) and value_of_digits(digits, 10) == number

  digits_are_single_bytes(decimal(number))
}

proof fn digits_are_single_bytes(digits: [u8]) {
  require every byte in digits { '0' <= byte <= '9' }

  claim digits.char_count() == digits.size
}

proof fn point_reads_back(digits: [u8], places: Int) {
  require 0 <= places < digits.size and every byte in digits { '0' <= byte <= '9' }

  spec positive = with_point(digits, places)
  spec negative = ['-'] + positive
  claim digits_of(positive) == value_of_digits(digits, 10) and places_of(positive) == places
  claim digits_of(negative) == -value_of_digits(digits, 10) and places_of(negative) == places
}
