fn printed(near: Size, measured: Size, distant: Size) -> List<Quantity> {
  volume = PrintedVolume(Portions { near, measured, distant })
  Zone.all.map(zone => volume.in_zone(zone)) + [volume.total()]
}

test "a number is printed to three significant figures" {
  values = [0.0, 2.5, 0.073449, -1.2345, 9.996, 999.5, 12_345.0, 1.5e20, F64.infinity()]
  expected: List<Text> = ["0", "2.50", "0.0734", "−1.23", "10.0", "1,000", "12,300", "1.50e20", "∞"]
  expect values.map(it => significant(it)) == expected
}

test "a number of any size reads back to as many figures as it's given" (digits: i32, power: i8) {
  value = F64(digits) * 10.0.powi(power / 4)
  for (text, error) in [(significant(value), 5.001e-3), (precise(value), 5.001e-6)] {
    number = text.replace(",", "").replace("−", "-").to_float() else panic("not a number")
    expect number.is_near(value, error * value.abs())
  }
}

test "a precise number loses only the zeros that say nothing" {
  expect [100.0, 0.5, 1234.5678, 2e6, 1e20].map(precise)
    == ["100", "0.5", "1,234.57", "2,000,000", "1.00000e20"]
}

test "portions are printed in the total's unit, to the total's last place" {
  expect printed(3_270_011, 49_659_012, 15_127_220).map(it => it.text())
    == ["3.3 million m³", "49.7 million m³", "15.1 million m³", "68.1 million m³"]
  expect printed(40, 123_400, 5000).map(it => it.text())
    == ["0 m³", "123,000 m³", "5,000 m³", "128,000 m³"]
  expect printed(30_000_000, 2_000_000_000, 0).map(it => it.text())
    == ["0.03 km³", "2.00 km³", "0.00 km³", "2.03 km³"]
}

test "a volume changes its unit at a million m³ and at a km³, and the largest can be printed" {
  totals = [1, 999_499, 1_000_000, 999_499_999, 1_000_000_000, 300_000_000_000_000]
  expect totals.map(it => printed(0, it, 0)[3].text())
    == ["1 m³", "999,000 m³", "1.00 million m³", "999 million m³", "1.00 km³", "300,000 km³"]
}

test "printed strictly, a total that rounds up to a power of ten still has three figures" {
  totals = [0, 999, 9995, 999_500, 99_949_999, 99_950_000, 999_499_999, 999_500_000]
  expect totals.map(
    it => PrintedVolume.strictly(Portions { near: 0, measured: it, distant: 0 }).total().text()
  )
    == [
      "0 m³", "999 m³", "10,000 m³", "1.00 million m³", "99.9 million m³", "100 million m³",
      "999 million m³", "1.00 km³",
    ]

  volume = PrintedVolume.strictly(Portions {
    near: 104_900_000,
    measured: 594_800_000,
    distant: 300_000_000,
  })

  expect Zone.all.map(zone => volume.in_zone(zone).text()) == ["0.11 km³", "0.59 km³", "0.30 km³"]
}

test "the digits that are printed add up" (near: u32, measured: u32, distant: u32) {
  numbers = printed(near, measured, distant).map(it => it.number)
  places = numbers.map(it => it.cut('.').1?.size)
  digits =
    numbers.map(it => it.replace(",", "").replace(".", "").to_int() else panic("not a number"))
  expect places.all(it => it == places[0])
  expect digits[..3].sum() == digits[3]
}

test "a mass is given in tonnes" {
  expect mass(52_000).text() == "52.0 tonnes"
  expect mass(57_847_806_550).text() == "57.8 million tonnes"
  expect mass(2_000_000_000_000).text() == "2.00 billion tonnes"
}

test "a mass changes its unit at a million tonnes and at a billion" {
  expect [999_000_000, 1_000_000_000, 999_000_000_000, 1_000_000_000_000].map(it => mass(it).text())
    == ["999,000 tonnes", "1.00 million tonnes", "999 million tonnes", "1.00 billion tonnes"]
}

test "a list reads as a sentence" {
  expect listed(["5"]) == "5"
  expect listed(["5", "2", "1"]) == "5, 2 and 1"
}
