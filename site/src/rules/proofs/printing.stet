part of printing

// How large a number is, by the length of its text.
proof fn digits_of(number: Int) {
  require number >= 0
  decreases number

  claim last_place(number) == 10.power(signed_decimal(number).size - 3)
  claim (number < 10) == (signed_decimal(number).size <= 1)
  claim (number < 100) == (signed_decimal(number).size <= 2)
  claim (number < 1000) == (signed_decimal(number).size <= 3)

  if number >= 10 { digits_of(number / 10) }
}

// `count` is the number in units of its third figure, to the nearest.
proof fn rounds_to_three_figures(number: Int, count: Int) {
  spec place = last_place(number)

  require number >= 0 and -place < 2 * (count * place - number) <= place

  claim min(number, 100) <= count <= 1000
  claim (count == 1000) == (2 * number >= 1999 * place)
  claim if count == 1000 { number >= 1000 }
}

proof fn commas_read_back(number: Int, fraction: [u8]) {
  claim parsed_int(decimal_with_commas(number).filter(c => c != ',')) == number
  claim decimal_with_commas(number).cut('.').0 == decimal_with_commas(number)
  claim decimal_with_commas(number).cut('.').1 is none
  claim (decimal_with_commas(number) + "." + fraction).cut('.').0 == decimal_with_commas(number)
  claim (decimal_with_commas(number) + "." + fraction).cut('.').1 == some(fraction)

  decimal_without_commas(number)
}

// The three forms of a printed volume: whole, in tenths and in hundredths.
proof fn decimal_reads_back(count: Int, exponent: Int) {
  claim hundredths_in(decimal_with_commas(count * 10.power(exponent)))
    == 100 * count * 10.power(exponent)
  claim if exponent >= 0 { 10.power(exponent + 2) == 100 * 10.power(exponent) }
  claim if count >= 0 {
    hundredths_in(decimal_with_commas(count / 10) + "." + zero_padded(count % 10, 1)) == 10 * count
  }

  claim if count >= 0 {
    hundredths_in(decimal_with_commas(count / 100) + "." + zero_padded(count % 100, 2)) == count
  }

  commas_read_back(count * 10.power(exponent), [])
}
