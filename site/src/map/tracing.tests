// Tracing a contour in Your own. Spots are in screen pixels, from the map's top left corner.
import test_tabs { BrowserTab, css, open_blank_tab }
import ../rules/geometry { Point, point }
import ../views/reader { figure }

with test_tabs

table Device | width: Int | pixels_per_km: F64 {
  desktop    | 1300       | 10.5
  phone      | 390        | 4.475
}

fn start_drawing(device: Device) -> BrowserTab {
  tab = open_blank_tab()
  if device == :phone { tab.add_touch_screen() }
  tab.resize(device.width, 900)
  tab.visit("/")
  tab.click("Your own")
  tab.click("Draw a contour")
  tab.type("New contour, in cm", "5")
  tab
}

fn draw(tab: BrowserTab, device: Device, stroke: [Point]) {
  map = css(".map")
  if device == :phone {
    tab.finger_down(map, stroke[0].x, stroke[0].y)
    for spot in stroke[1..] { tab.finger_move(map, spot.x, spot.y) }
    tab.finger_up()
  } else {
    tab.point_at(map, stroke[0].x, stroke[0].y)
    tab.pointer_down()
    for spot in stroke[1..] { tab.point_at(map, spot.x, spot.y) }
    tab.pointer_up()
  }
}

// It starts this many degrees round from a tip, and goes the other way if `step` is negative.
fn ellipse(length: F64, width: F64, from: F64, step: F64) -> List<Point> {
  List.filled_by((360.0 / step.abs()).to_int_clamped(3, 360) + 1, i => {
    angle = (from + step * F64(i)).to_radians()
    point(10.0 + length / 2.0 * (1.0 + angle.cos()), 90.0 + width / 2.0 * angle.sin())
  })
}

fn area(tab: BrowserTab) -> F64 {
  [shown] = tab.texts(figure(".contours", "Area inside the 5 cm contour"))
    else panic("there isn't one contour")
  shown.cut(' ').0.to_float() else panic("not a number")
}

test "a narrow ellipse has its whole area, from a tip or either side, and either way round" {
  set_time_limit(120s)
  tab = start_drawing(:desktop)
  draw(tab, :desktop, ellipse(200.0, 22.0, each(90.0, 270.0, 0.0), each(5.0, -5.0)))
  expect 30.4 <= area(tab) <= 32.3
}

test "so has one that's longer, or wider" {
  set_time_limit(120s)
  tab = start_drawing(:desktop)
  (length, width) = each((400.0, 20.0), (200.0, 40.0))
  draw(tab, :desktop, ellipse(length, width, each(90.0, 0.0), 6.0))
  expect 55.3 <= area(tab) <= 58.7
}

test "so has one that a finger traces on a phone" {
  set_time_limit(120s)
  tab = start_drawing(:phone)
  draw(tab, :phone, ellipse(100.0, 24.0, each(90.0, 0.0), 10.0))
  expect 91.3 <= area(tab) <= 96.9
}
