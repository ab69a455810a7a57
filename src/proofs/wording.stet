part of wording

proof fn decimal_reads_back(value: Int, places: Places) {
  require -(1 << 32) < value < 1 << 32

  spec text = of_decimal(value, places)
  spec point = text.size - places - 1

  claim point >= 1 and text[point] == '.' and parsed_int(text[..point] + text[point + 1..]) == value

  spec unit = Int(10).power(places)
  spec whole = decimal(value.abs() / unit)
  spec fraction = zero_padded(value.abs() % unit, places)
  number_reads_back(value.abs() % unit, places)
  prove fraction.size == places
  digits_join(whole, fraction)
}

proof fn digits_join(high: [u8], low: [u8]) {
  claim value_of_digits(high + low, 10)
    == value_of_digits(high, 10) * Int(10).power(low.size) + value_of_digits(low, 10)

  if low.size > 0 { digits_join(high, low[..low.size - 1]) }
}
