// What a decimal's digits, sign and point are, once it has been taken apart.
part of interval

proof fn parts_of_decimal(sign: [u8], whole: [u8], point: [u8], fraction: [u8]) {
  require sign == "".bytes or sign == "+".bytes or sign == "-".bytes
  require point == ".".bytes or (point.size == 0 and fraction.size == 0)
  require every c in whole { c.is_digit() }
  require every c in fraction { c.is_digit() }

  spec text = sign + whole + point + fraction
  claim digits_in(text) == whole + fraction and digits_in(fraction) == fraction
  claim text.has('-') == (sign == "-".bytes)
  claim text.cut('.').1 == if point.size == 0 { none } else { some(fraction) }

  filter_all(whole, c => c.is_digit())
}
