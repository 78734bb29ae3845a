part of fit

// `places` is each different √area, in order.
proof fn limits_of(points: [Plotted], places: [F64]) {
  require places.size >= 4
  require every i in 0..places.size {
    every j in 0..i { places[j] < places[i] }
  }

  require every point in points {
    any place in places { place == point.x }
  }

  require every place in places {
    any point in points { place == point.x }
  }

  claim every x: F64 {
    can_break_at(points, x) == (places[1] <= x <= places[places.size - 2])
  }

  last = places.size - 1
  prove has_two_inside(points, places[1]) by { prove places[0] < places[1] }
  prove has_two_beyond(points, places[last - 1]) by { prove places[last - 1] < places[last] }
  prove every it in points { it.x == places[0] or it.x >= places[1] }
  prove every it in points { it.x == places[last] or it.x <= places[last - 1] }
  prove every x: F64 { has_two_inside(points, x) == (places[1] <= x) }
  prove every x: F64 { has_two_beyond(points, x) == (x <= places[last - 1]) }
}
