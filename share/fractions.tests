fn parts_of(texts: [Str]) -> List<Parts> {
  to_parts(texts.map(text => parse(text) else panic("that's a share")))
}

test "shares are read as fractions or percentages, in any mix" {
  expect parts_of(["1/3", " 2 / 3 "]) == [1, 2]
  expect parts_of(["60%", "40 %"]) == [3, 2]
  expect parts_of(["37.5%", "1/8", "2/4"]) == [3, 1, 4]
  expect parts_of(["100%"]) == [1]
}

test "a share is more than nothing, and no more than everything" {
  expect parse(each("", "40", "0/3", "1/0", "4/3", "-1/-3", "0%", "-5%", "101%", "a third")) is none
}

test "shares that don't make a whole say how far off they are" {
  expect parts_of(["1/3", "1/2"]) fails e and e == :short("1/6")
  expect parts_of(["60%", "50%"]) fails e and e == :over("10%")
  expect parts_of(["33.33%", "33.33%", "33.33%"]) fails e and e == :short("0.01%")
  expect parts_of([]) fails e and e == :short("100%")
  expect parts_of(["1/999983", "1/999979"]) fails e and e is :too_fine
}

test "shares are written as people say them" {
  expect written(4, 6) == "2/3" and written(1, 2) == "1/2"
  expect written(3, 5) == "60%" and written(15, 40) == "37.5%" and written(1, 1) == "100%"
}

test "a share that's written out reads back the same" (a: u16, b: u16) {
  (parts, whole) = (Int(a) + 1, Int(a) + 1 + b)
  expect parse(written(parts, whole)) is some(share) and share.top * whole == parts * share.bottom
}

test "every percentage is read exactly, and reads back once it's written out" {
  for hundredths in 1..=100_00 {
    share =
      parse("{hundredths / 100}.{(hundredths % 100).zero_pad(2)}%") else panic("that's a share")
    expect share.top * 100_00 == hundredths * share.bottom
    expect parse(written(hundredths, 100_00)) == share
  }
}
