// The arithmetic that the proofs in fractions.stet need.
part of fractions

pub proof fn means_equal_fractions(text: Str, share: Fraction, parts: Int, whole: Int) {
  require means(text, share.top, share.bottom) and parts * share.bottom == share.top * whole
  claim means(text, parts, whole)

  if text.trim().strip_suffix("%") is some(percent) {
    number = Percent.read(percent.trim()) else return
    equals_both(share, parts, whole, number.units, 100_00)
  } else if text.cut('/') is (above, some(below)) {
    (some(top), some(bottom)) = (parsed_int(above.trim()), parsed_int(below.trim())) else return
    equals_both(share, parts, whole, top, bottom)
  }
}

proof fn equals_both(share: Fraction, parts: Int, whole: Int, top: Int, bottom: Int) {
  require parts * share.bottom == share.top * whole and share.top * bottom == top * share.bottom
  claim parts * bottom == top * whole

  prove parts * bottom * share.bottom == top * whole * share.bottom
}

proof fn remainder_adds_no_divisor(a: Int, b: Int) {
  require a > 0 and b > 0
  claim every divisor: Int {
    if divisor > 0 and b % divisor == 0 and a % b % divisor == 0 { a % divisor == 0 }
  } by {
    division_is_unique(a, divisor, a / b * (b / divisor) + a % b / divisor, 0)
  }
}

proof fn divides_multiples(divisor: Int, n: Int, factor: Int) {
  require divisor > 0 and n >= 0 and factor >= 0 and n % divisor == 0
  claim n * factor % divisor == 0

  division_is_unique(n * factor, divisor, n / divisor * factor, 0)
}
