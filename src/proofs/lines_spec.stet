part of lines_spec

proof fn decimal_reads_back(value: Int, places: Places) {
  require -(1 << 32) < value < 1 << 32

  spec text = of_decimal(value, places)
  spec point = text.size - places - 1

  claim point >= 1 and text[point] == '.' and parsed_int(text[..point] + text[point + 1..]) == value

  spec unit = Int(10).power(places)
  spec whole = decimal(value.abs() / unit)
  spec fraction = zero_padded(value.abs() % unit, places)
  number_reads_back(value.abs() % unit, places)
  prove fraction.size == places
  digits_join(whole, fraction)
}

proof fn digits_join(high: [u8], low: [u8]) {
  claim value_of_digits(high + low, 10)
    == value_of_digits(high, 10) * Int(10).power(low.size) + value_of_digits(low, 10)

  if low.size > 0 { digits_join(high, low[..low.size - 1]) }
}

proof fn runs_read_back(bytes: [u8], before: u8, after: [u8]) {
  require 0 < bytes.size <= Size.max_items() and before != ']' and after.first() == ']'
  decreases bytes.size

  claim bytes_in([before] + of_runs(bytes) + after) == bytes

  spec run = bytes.find_where(byte => byte != bytes[0]) else bytes.size
  spec is_long = run > 16 and bytes[0] is 0 | 0xff
  spec rest = bytes[if is_long { run } else { 1 }..]
  spec tail = if rest.is_empty() { after } else { [u8(' ')] + of_runs(rest) + after }
  if not rest.is_empty() { runs_read_back(rest, ' ', after) }
  if is_long {
    prove [before] + of_runs(bytes) + after == [before] + of_run(run, bytes[0]) + tail
    run_reads_back(run, bytes[0], before, tail)
  } else {
    prove [before] + of_runs(bytes) + after == [before] + of_byte(bytes[0]) + tail
    byte_reads_back(bytes[0], before, tail)
  }
}

proof fn byte_reads_back(byte: u8, before: u8, after: [u8]) {
  require before != ']'

  claim bytes_in([before] + of_byte(byte) + after) == [byte] + bytes_in(after)
}

proof fn run_reads_back(size: Int, fill: u8, before: u8, after: [u8]) {
  require 0 <= size <= Size.max_items() and before != ']'

  claim bytes_in([before] + of_run(size, fill) + after)
    == range_list(0, size).map(_ => fill) + bytes_in(after)

  spec hex = of_byte(fill)
  spec digits = decimal_with_commas(size)
  spec text = [before] + of_run(size, fill) + after
  spec fill_at = 2 + digits.size + 10
  decimal_without_commas(size)
  number_reads_back(size, 0)
  prove hex.size == 2 and byte_in(hex) == fill
  prove text[1] == '(' and text[2..2 + digits.size] == digits and text[2 + digits.size] == ' '
  prove text[2..].find_where(c => c == ' ') == digits.size
  prove value_of_digits(digits.filter(c => c != ','), 10) == size
  prove text[fill_at..fill_at + 2] == hex and text[fill_at + 3..] == after
}

pub proof fn every_raw_line_is_counted(lines: [Expected]) {
  claim lines.all(line => line.raw_part is none) == are_counted(lines, RawCounts {})

  if not lines.is_empty() { every_raw_line_is_counted(lines[1..]) }
}
