test "a limit is blank, or a √area from 0.001 to 100,000 km that can be read in only one way" {
  expect limit("") is none and limit("  ") is none
  for (typed, km) in [
    ("0.001", 0.001), (" 100000 ", 1e5), ("2,5", 2.5), ("1.200", 1.2), ("300 km", 300.0),
  ] {
    expect limit(typed) == km
  }

  for typed in [
    "0", "-5", "−5", "far", "0.00099", "100000.1", "NaN", "inf", "1e999", "1,200", "km",
  ] {
    expect limit(typed) fails Unreadable { .. }
  }
}

test "a rock density is a whole number from 2,000 to 3,300, with or without its comma" {
  for n in 2000..=3300 {
    for typed in ["{n}", n.with_commas(), " {n} kg/m³ "] { expect rock_density(typed) == n }
  }

  var refused: List<Text> = ["", "2500.5", "2.700", "27,00", "270,0", "2,7", "-2700", "basalt"]
  for step in 1..=10 {
    for n in [2000 - step, 3300 + step] { refused.extend(["{n}", n.with_commas(), " {n} kg/m³ "]) }
  }

  for typed in refused {
    expect rock_density(typed) fails Unreadable {
      problem: "The rock density has to be a whole number from 2,000 to 3,300 kg/m³.",
    }
  }
}

test "an ash density is a whole number from 100 to 3,000, in the digits of any script" {
  expect density("100") == 100 and density("3,000 kg/m³") == 3000
  for typed in ["1200", "1,200", " +1200 ", "１２００", "١٢٠٠"] { expect density(typed) == 1200 }
  for typed in ["99", "3001", "", "1.2", "1.200", "1,2", "pumice"] {
    expect density(typed) fails Unreadable {
      problem: "The ash density has to be a whole number from 100 to 3,000 kg/m³.",
    }
  }
}
