import test_tabs { css, open_tab }
import ./views/driver { keep_attempt, open_eruption, open_with_areas }
import ./views/reader { dense_rock, figure, millions }

with test_tabs

test "README.md's example runs as it's shown" {
  tab = open_with_areas(["20, 45", "10, 130", "5, 410", "2, 1200", "1, 2100"])
  expect tab.texts(css(".headline h2"))
    == ["About 100 million m³ of ash fell. 32% of it lies where nobody measured."]
  expect tab.count(css(".headline .caution")) == 0
  expect tab.texts(css(".volume .big-sum .figure")) == millions("13 68 19 100")
  expect tab.texts(figure(".fit", "The break between the segments")) == ["13.0 km"]
  expect tab.texts(css(".among-fits .figure")) == millions("97.2 155")

  tab.type("Density in kg/m³", "900")
  tab.press("enter")
  expect tab.texts(figure(".mass", "Total mass")) == ["90.4 million tonnes"]
  expect dense_rock(tab)[3] == "36.2 million m³"
}

test "each eruption has its own answer, or its own reason for none" {
  tab = open_tab("/")
  expect tab.texts(css(".headline h2"))
    == ["About 152 million m³ of ash fell. 42% of it lies where nobody measured."]
  tab.click("Phoned in")
  expect tab.texts(css(".headline h2")) == ["No volume can be given."]
  expect tab.has_text(css(".refusal"), "The outer segment doesn’t thin with distance.")
  tab.click("Last night")
  expect tab.has_text(css(".refusal"), "at least two contours")
}

test "level outer contours are the reason in the headline, the attempts and the download" {
  tab = open_with_areas(["40, 25", "20, 100", "10, 225", "2, 400", "2, 900"])
  reason = "The contours at or beyond the break, fitted by themselves, don’t thin with distance."
  expect tab.texts(css(".headline h2")) == ["No volume can be given."]
  expect tab.has_text(css(".refusal"), reason)
  keep_attempt(tab)
  expect tab.has_text(css(".attempts"), "No volume: its outer contours don’t thin")
  tab.click("Download the working")
  text = tab.downloads()[0].text()
  expect text.contains(reason) and text.contains("Break at 20.0 km")
}

test "nothing is cut off on a phone, a tablet or a desktop" {
  tab = open_tab("/")
  tab.resize(each(360, 820, 1280), 800)
  tab.click(each("Two segments", "Power law"))
  keep_attempt(tab)
  expect not tab.overflows_horizontally(css("html"))
  article = tab.bounding_box(css("article"))
  for box in tab.bounding_boxes(css("article button, article .track"))
      .filter(it => it.width > 0.0) {
    // A number's highlight reaches a little past its text.
    expect box.x + box.width <= article.x + article.width + 3.0
  }

  expect not tab.overflows_horizontally(css(".trials tbody tr:first-child td:has(.track)"))
}

test "a reload comes back to the same eruption" {
  tab = open_eruption("Out to sea")
  tab.reload()
  expect tab.has_text(css(".story"), "A gale")
}

test "the most extreme contours don't break the page under either curve" {
  set_time_limit(120s)
  tab = open_with_areas(
    each(
      ["100000, 0.001", "5, 0.002", "2, 500000000", "0.001, 510000000"],
      ["100000, 100", "10, 100.0001", "1, 100.0002", "0.001, 100.0003"],
      ["0.001, 100", "1, 100.0001", "10, 100.0002", "100000, 100.0003"],
    )
  )
  for fit in ["Power law", "Weibull"] {
    tab.click(fit)
    expect tab.count(css(".dot")) == 4 and tab.count(css(".plot .segment")) == 1
    expect tab.count(css(".plot .chart-note .figure")) > 0 and not tab.screen().contains("∞")
  }
}

test "random use never breaks the page" {
  set_time_limit(120s)
  tab = open_tab("/")
  tab.click(each("The April eruption", "Phoned in", "Your own"))
  tab.run_random_steps(60)
}
