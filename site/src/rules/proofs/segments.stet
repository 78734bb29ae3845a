part of segments

// `places` is each different √area, in order.
proof fn stops_of(points: [Plotted], places: [F64]) {
  require places.size >= 4
  require every i in 0..places.size {
    every j in 0..i { places[j] < places[i] }
  }

  require every point in points {
    any place in places { place == point.x }
  }

  require every place in places {
    any point in points { place == point.x }
  }

  claim every x: F64 {
    can_break_at(points, x) == (places[1] <= x <= places[places.size - 2])
  }
}
