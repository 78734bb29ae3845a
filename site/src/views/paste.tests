import test_tabs { css, open_tab }
import ./driver { areas_field, open_eruption, open_with_areas }
import ./reader { answer, april_answer }

with test_tabs

test "areas pasted in any order give their volume" {
  tab = open_with_areas(["4\t324", "64\t4", "32\t16", "1\t1444", "16\t36", "2\t784"])
  expect tab.texts(css(".volume .big-sum .figure"))
    == ["3.3 million m³", "49.7 million m³", "15.1 million m³", "68.1 million m³"]
  expect answer(tab) == ["68.1 million m³", "27%"]
  tab.click("Paste areas")
  expect tab.value(areas_field) == "" and tab.is_disabled("Use 0 contours")
}

test "one bad line holds back the paste, and closing the dialog doesn't lose the text" {
  tab = open_tab("/")
  tab.click("Paste areas")
  tab.type(areas_field, "10; 50\n5; 1,200")
  expect tab.texts(css(".mistakes p"))
    == ["Line 2: “1,200” could be 1200 or 1.2000. Write one of those."]
  expect tab.is_disabled("Use 1 contour")
  tab.press("escape")
  expect answer(tab) == april_answer
  tab.click("Paste areas")
  expect tab.value(areas_field) == "10; 50\n5; 1,200"
}

test "the first four bad lines each get their own message, and all of them are counted" {
  tab = open_eruption("Your own")
  tab.click("Paste areas")
  tab.paste(areas_field, "20, 45\n0, 100\n5, 0\n5\n5, lots\n5, 1.200\n5;1,200")
  expect tab.texts(css(".mistakes p")) == [
    "Line 2: A thickness has to be from 0.001 to 100,000 cm.",
    "Line 3: An area has to be from 0.001 to 510 million km².",
    "Line 4: Give two numbers: a thickness, and then an area.",
    "Line 5: “lots” isn’t a number of km².",
    "In all, 6 lines can’t be read.",
  ]
  expect tab.is_disabled("Use 1 contour")
}

test "a German sheet's areas are held back until she says what they are" {
  tab = open_eruption("Your own")
  tab.click("Paste areas")
  tab.type(areas_field, "10;1.200\n5;3.400\n2;9.800")
  expect tab.count(css(".mistakes p")) == 3 and tab.is_disabled("Use 0 contours")
  (rows, volume) = each(
    ("10;1200\n5;3400\n2;9800", "739 million m³"),
    ("10;1.2000\n5;3.400\n2;9.800", "739,000 m³"),
    ("10;153.938\n5;437.435\n2;1485.451", "108 million m³"),
  )
  tab.type(areas_field, rows)
  tab.click("Use 3 contours")
  expect answer(tab)[0] == volume
}

test "a heading for other numbers holds back the paste until it's mended or deleted" {
  tab = open_eruption("Your own")
  tab.click("Paste areas")
  tab.type(areas_field, "Thickness (cm),Sqrt area (km)\n10,7\n5,14\n1,30")
  expect tab.texts(css(".mistakes p")) == [
    "Line 1: The columns have to be Thickness (cm), Area (km²), in that order. Nothing is "
      + "converted. If your numbers are already so, you can delete the heading.",
  ]
  expect tab.is_disabled("Use 3 contours")
  heading = each("Thickness (cm),Area (km2)\n", "thickness,area\n", "")
  tab.type(areas_field, "{heading}10,49\n5,196\n1,900")
  tab.click("Use 3 contours")
  expect answer(tab)[0] == "40.3 million m³"
}

test "a wrong heading over readings is answered with the readings' columns" {
  tab = open_eruption("Your own")
  tab.click("Paste readings")
  tab.type(css("textarea"), "Site,North,East,Depth\nSchool,6,3,14")
  expect tab.has_text(
    css(".mistakes"),
    "Line 1: The columns have to be Site, East (km), North (km), Depth (cm),",
  )
  expect tab.is_disabled("Use 1 reading")
}

test "pasted areas join the contours, unless they're to replace them" {
  (replaces, rows) = each((false, 9), (true, 2))
  tab = open_tab("/")
  tab.click("Paste areas")
  tab.type(areas_field, "0.5, 2900\n0.2, 4400")
  if replaces { tab.click("Replace the contours that are there") }
  tab.click("Use 2 contours")
  expect tab.count(css(".plot .dot")) == rows
  tab.click("Undo")
  expect tab.count(css(".plot .dot")) == 7
}

test "the contours that are there count toward the hundred, unless they're replaced" {
  tab = open_tab("/")
  tab.click("Paste areas")
  tab.paste(areas_field, "1, 1\n".repeat(94))
  expect tab.texts(css(".mistakes p")) == ["Line 94: The page has room for only 93 of these."]
  tab.click("Replace the contours that are there")
  expect not tab.is_disabled("Use 94 contours")
}

test "a break that she chose goes with the contours that are replaced" {
  replaces = each(false, true)
  tab = open_tab("/")
  tab.press_in("Break between the segments", "right")
  tab.click("Paste areas")
  tab.paste(areas_field, "64, 4\n32, 16\n4, 324\n2, 784")
  if replaces { tab.click("Replace the contours that are there") }
  tab.click("Use 4 contours")
  expect tab.is_visible("Let the page place it") == not replaces
}

test "pasted readings appear on the map, with north up and east to the right" {
  tab = open_eruption("Your own")
  tab.click("Paste readings")
  tab.type(css("textarea"), "Site,East,North,Depth\nSchool,6,3,14\nBridge,-2,-1,0.5")
  tab.click("Use 2 readings")
  expect tab.texts(css(".reading text")) == ["14", "0.5"]
  [school, bridge] =
    tab.bounding_boxes(css(".reading .halo")) else panic("two readings should show")
  expect school.x > bridge.x and (school.x - bridge.x).is_near(2.0 * (bridge.y - school.y), 0.1)
}

test "the largest pastes are drawn in full" {
  set_time_limit(120s)
  tab = open_with_areas(List.filled_by(100, i => "{200 - i}, {(i + 1) * (i + 1)}"))
  tab.click("Paste readings")
  tab.paste(css("textarea"), List.filled_by(2000, i => "S,{i % 50},{i / 50},3").join("\n"))
  tab.click(css("dialog .primary"))
  expect tab.count(css(".map .reading")) == 2000
  expect tab.count(css(".contours .contour-buttons")) == 100
    and tab.count(css(".trials .track")) == 104
  for fit in ["Power law", "Weibull"] {
    tab.click(fit)
    tab.click("Download the working")
    expect tab.count(css(".trials .track")) == 104
    expect tab.downloads().last()?.text().contains("Typical miss, with two segments") == true
    expect tab.downloads().last()?.text().contains("Total dense-rock volume") == true
    expect tab.count(css(".dense-rock .figure")) == 4
  }
}

test "extreme contours get a reason and not a broken page" {
  (text, reason) = each(
    ("100, 100|1, 100.0010", "inside the contours"),
    ("10, 100|9.9999, 10000", "thins so slowly"),
    ("100000, 0.001|0.001, 510000000", "inside the contours"),
    ("0.002, 0.001|0.001, 0.002", "a cubic metre"),
    ("5, 100|5, 400", "The line doesn’t thin"),
    ("5, 100|2, 100", "different areas"),
  )
  tab = open_with_areas(text.replace("|", "\n").lines().map(it => Text(it)))
  expect answer(tab) == [] and tab.has_text(css(".refusal"), reason)
}

test "rows that she has typed are still there after she draws a contour" {
  tab = open_tab("/")
  tab.click("Paste areas")
  tab.type(areas_field, "10, 50")
  tab.press("escape")
  tab.click("Draw a contour")
  tab.click("Cancel")
  tab.click("Paste areas")
  expect tab.value(areas_field) == "10, 50"
}
