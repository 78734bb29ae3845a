import test_tabs { css, open_tab }
import ../views/driver { open_eruption, replace_areas }

with test_tabs

test "correcting a thickness keeps the area that another tab corrected meanwhile" {
  (first, second) = (open_eruption("Phoned in"), open_eruption("Phoned in"))
  for tab in [first, second] { tab.click("Edit the 7 cm contour") }
  second.type("Area in km²", "800")
  second.click("Save")
  first.type("Thickness in cm", "0.7")
  first.click("Save")
  expect first.texts(css(".contours .figure"))[20..22] == ["0.7 cm", "800 km²"]
}

test "Start over can still be undone after another tab has changed another eruption" {
  (first, second) = (open_eruption("Phoned in"), open_eruption("Out to sea"))
  first.click("Drop the 7 cm contour")
  first.click("Start over")
  first.click("Discard and go on")
  second.click("Drop the 8 cm contour")
  first.click("Undo")
  expect first.count(css("tr.dropped")) == 1 and second.count(css("tr.dropped")) == 1
}

test "saving a dialog that she hasn't typed in changes nothing, whatever another tab has done" {
  set_time_limit(120s)
  (first, second) = (open_eruption("Phoned in"), open_eruption("Phoned in"))
  for contour in ["40, 14", "40, 9", "25, 20"] {
    first.click(css(".contours tbody tr:first-child button", text: "Edit"))
    replace_areas(second, [contour])
    theirs = second.stored(:local, "notebooks")
    first.click("Save")
    expect first.stored(:local, "notebooks") == theirs
  }
}

test "another tab's change ends the history of its own eruption, and of no other" {
  set_time_limit(120s)
  titles = ["The April eruption", "Out to sea", "Phoned in"]
  (first, second) = (open_tab("/"), open_tab("/"))
  toggle = css(".contours tbody tr:first-child .contour-buttons > :first-child")
  for title in titles {
    first.click(title)
    first.click(toggle)
  }

  for changed, their_title in titles {
    second.click(their_title)
    second.click(toggle)
    for i, title in titles {
      first.click(title)
      expect first.is_disabled("Undo") == (i <= changed)
    }
  }
}

test "she's told when her saved work can't be read, and only then" {
  tab = open_tab("/")
  tab.click("Drop the 2 cm contour")
  tab.reload()
  expect tab.count(css(".unread")) == 0
  tab.store(:local, "notebooks", `{"notebooks": {"own": {"study": {"density": -4}}}}`)
  tab.reload()
  expect tab.has_text(css(".unread"), "can’t be read")
}

test "a study's fit and limits are read and saved under the names that saved work has" {
  contours = `[{"id":1,"thickness":100,"extent":{"pasted":4}},`
    + `{"id":2,"thickness":1,"extent":{"pasted":400}}]`
  saved = `{"contours":` + contours + `,"method":"power_law","near_limit":0.5,"far_limit":200}`
  tab = open_eruption("Your own")
  tab.store(:local, "notebooks", `{"notebooks":{"own":{"study":` + saved + `}}}`)
  tab.reload()
  expect tab.texts(css(".limits .figure")) == ["0.5 km", "200 km"]
  tab.click("One segment")
  expect tab.stored(:local, "notebooks")?.contains(`"method":"one_segment"`) == true
}
