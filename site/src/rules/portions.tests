fn portions(near: Size, measured: Size, distant: Size) -> Portions {
  Portions { near, measured, distant }
}

test "three equal portions still make a hundred percent" {
  expect portions(7, 7, 7).percentages() == portions(34, 33, 33)
}

test "spare units go to the portions that were closest to earning them" {
  expect portions(13, 24, 33).in_units_of(10) == portions(1, 3, 3)
  expect portions(17, 26, 38).in_units_of(10) == portions(2, 2, 4)
}

test "an empty portion is never rounded up" {
  expect portions(0, 15, 15).in_units_of(10) == portions(0, 2, 1)
}

test "ordinary rounding is kept whenever it already adds up" (
  near: u16,
  measured: u16,
  distant: u16,
) {
  nearest = [near, measured, distant].map(part => (Int(part) + 50) / 100)
  rounded = portions(near, measured, distant).in_units_of(100)
  if nearest.sum() == rounded.total() {
    expect Zone.all.map(zone => rounded.in_zone(zone)) == nearest
  }
}
