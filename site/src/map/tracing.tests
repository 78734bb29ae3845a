// Tracing a contour in Your own. Spots are in screen pixels, from the map's top left corner.
import test_tabs { BrowserTab, css, open_blank_tab }
import ../rules/geometry { Point, point }
import ../rules/strokes { Shape, any_stroke, enclosed }
import ../views/driver { start_drawing }
import ../views/reader { area_of }

with test_tabs

table Device | width: Int | pixels_per_km: F64 {
  desktop    | 1300       | 10.5
  phone      | 390        | 4.475
}

fn open_your_own(device: Device) -> BrowserTab {
  tab = open_blank_tab()
  if device == :phone { tab.add_touch_screen() }
  tab.resize(device.width, 900)
  tab.visit("/")
  tab.click("Your own")
  tab
}

fn draw(tab: BrowserTab, device: Device, stroke: [Point]) {
  map = css(".map")
  if device == :phone {
    tab.finger_down(map, stroke[0].x, stroke[0].y)
    for spot in stroke[1..] { tab.finger_move(map, spot.x, spot.y) }
    tab.finger_up()
  } else {
    tab.point_at(map, stroke[0].x, stroke[0].y)
    tab.pointer_down()
    for spot in stroke[1..] { tab.point_at(map, spot.x, spot.y) }
    tab.pointer_up()
  }
}

// It starts this many degrees round from a tip, and goes the other way if `step` is negative.
fn ellipse(length: F64, width: F64, from: F64, step: F64) -> List<Point> {
  List.filled_by((360.0 / step.abs()).to_int_clamped(3, 360) + 1, i => {
    angle = (from + step * F64(i)).to_radians()
    point(10.0 + length / 2.0 * (1.0 + angle.cos()), 90.0 + width / 2.0 * angle.sin())
  })
}

test "a narrow ellipse has its whole area, from a tip or either side, and either way round" {
  set_time_limit(120s)
  tab = open_your_own(:desktop)
  start_drawing(tab, "5")
  draw(tab, :desktop, ellipse(200.0, 22.0, each(90.0, 270.0, 0.0), each(5.0, -5.0)))
  expect 30.4 <= area_of(tab, "5 cm") <= 32.3
}

test "a traced ellipse that's 400 px long, or 40 px wide, has its whole area" {
  set_time_limit(120s)
  tab = open_your_own(:desktop)
  start_drawing(tab, "5")
  (length, width) = each((400.0, 20.0), (200.0, 40.0))
  draw(tab, :desktop, ellipse(length, width, each(90.0, 0.0), 6.0))
  expect 55.3 <= area_of(tab, "5 cm") <= 58.7
}

test "a narrow ellipse that a finger traces on a phone has its whole area" {
  set_time_limit(120s)
  tab = open_your_own(:phone)
  start_drawing(tab, "5")
  draw(tab, :phone, ellipse(100.0, 24.0, each(90.0, 0.0), 10.0))
  expect 91.3 <= area_of(tab, "5 cm") <= 96.9
}

fn expect_true_area(tab: BrowserTab, device: Device, stroke: [Point], zoom: F64 = 1.0) {
  draw(tab, device, stroke)
  right = enclosed(stroke) / (zoom * device.pixels_per_km).pow(2.0)
  expect area_of(tab, "5 cm").is_near(right, 0.03 * right)
}

test "a stroke of any shape that ends where it began has the area that it encloses" {
  set_time_limit(120s)
  (device, shape) = (each(Device.all), each(Shape.all))
  stroke = any_stroke(shape, 10 * Int(device) + Int(shape), longest: 180.0)
  spots = stroke.spots(if device == :phone { 32 } else { 48 })
  tab = open_your_own(device)
  start_drawing(tab, "5")
  expect_true_area(tab, device, spots.map(it => it + point(150.0, 112.0)))
}

test "a stroke that runs along the map's very edge has the area that it encloses" {
  set_time_limit(120s)
  spots = ellipse(200.0, 20.0, 0.0, 10.0).map(it => it - point(9.0, 79.0))
  tab = open_your_own(:desktop)
  start_drawing(tab, "5")
  expect_true_area(tab, :desktop, spots)
}

test "a stroke has its true area on a map that's zoomed in until a metre is several pixels" {
  set_time_limit(120s)
  tab = open_your_own(:desktop)
  tab.set_reduced_motion(true)
  tab.click("Paste readings")
  tab.paste(css("textarea"), "Hut, 0.5, 0.5, 9")
  tab.click("Use 1 reading")
  for _ in 0..2 { tab.press_in("Zoom in", "enter") }
  start_drawing(tab, "5")

  // The map is 0.62 km and 525 px high.
  expect_true_area(tab, :desktop, ellipse(800.0, 22.0, 0.0, 7.5), zoom: 4.0 * 525.0 / 0.62 / 10.5)
}

test "a stroke that's too small or narrow gets a message, and leaves nothing in the way" {
  set_time_limit(120s)
  tab = open_your_own(:desktop)
  start_drawing(tab, "5")
  (length, width) = each((8.0, 8.0), (200.0, 4.0))
  draw(tab, :desktop, ellipse(length, width, 90.0, 20.0))
  expect tab.has_text(css(".toasts"), "too small or narrow to follow")
  expect tab.stored(:local, "notebooks") is none and tab.count(css(".map .handle")) == 0
  expect_true_area(tab, :desktop, ellipse(20.0, 20.0, 0.0, 15.0))
}

test "a narrow contour can be traced in two strokes, and wait for its thickness" {
  set_time_limit(120s)
  tab = open_your_own(:desktop)
  start_drawing(tab, "")
  spots = ellipse(200.0, 22.0, 90.0, 10.0)
  draw(tab, :desktop, spots[..=18])
  tab.click("Take back a point")
  tab.click("Redo")
  draw(tab, :desktop, spots[18..] + spots[1..4])
  expect tab.has_text(css(".toasts"), "Give the contour’s thickness")
  tab.type("New contour, in cm", "5")
  tab.press("enter")
  expect 30.4 <= area_of(tab, "5 cm") <= 32.3
}

test "a short straight stroke is a click, and a longer one leaves points that Ctrl+Z takes back" {
  set_time_limit(120s)
  (moves, points) = each((6, 1), (20, 4))
  tab = open_your_own(:desktop)
  start_drawing(tab, "5")
  draw(tab, :desktop, List.filled_by(moves + 1, i => point(100.0 + 5.0 * F64(i), 90.0)))
  expect tab.count(css(".map .handle")) == points and not tab.is_visible("Dismiss")
  tab.press("ctrl+z")
  expect tab.count(css(".map .handle")) == points - 1 and tab.value("New contour, in cm") == "5"
}
