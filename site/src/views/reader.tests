// Helpers for reading the page. The volumes that the page tests expect were worked out in another
// program, by Simpson's rule and not by the page's formulas.
import test_tabs { BrowserTab, css }
import ../rules/geometry { Point, point }

// The number with this title, in one part of the page.
pub fn figure(within: Str, title: Str) -> Text { css("{within} [aria-description='{title}']") }

pub fn sum_lines(tab: BrowserTab) -> List<Text> {
  tab.texts(css(".workings .sum, .workings .result"))
}

pub const april_answer: List<Text> = ["152 million m³", "42%"]

// The headline's volume and its extrapolated share, or nothing if there's no volume.
pub fn answer(tab: BrowserTab) -> List<Text> { tab.texts(css(".headline h2 .figure")) }

pub fn coordinate(tab: BrowserTab, target: Str, name: Str) -> F64 {
  tab.attribute(target, name)?.to_float() else panic("the attribute isn't a number")
}

pub fn corners_of(tab: BrowserTab, selector: Str) -> List<Point> {
  path = tab.attribute(css(selector), "d") else panic("no path")
  numbers = path[1..]
    .replace("Z", "")
    .replace("L", " ")
    .words()
    .list()
    .map(it => it.to_float() else panic("not a number"))
  List.filled_by(numbers.size / 2, i => point(numbers[2 * i], numbers[2 * i + 1]))
}

// In km², as the table of contours prints it. `name` is such as "5 cm".
pub fn area_of(tab: BrowserTab, name: Str) -> F64 {
  [shown] = tab.texts(figure(".contours", "Area inside the {name} contour"))
    else panic("there isn't one such contour")
  shown.strip_suffix(" km²")?.to_float() else panic("not a number of km²")
}

// Downloads the working.
pub fn downloaded_paragraphs(tab: BrowserTab) -> List<Text> {
  tab.click("Download the working")
  text = (tab.downloads().last() else panic("no download")).text()
  text.trim().split_text("\n\n").list().map(it => Text(it))
}

// The near, measured, distant and total dense-rock volumes, or nothing if there are none.
pub fn dense_rock(tab: BrowserTab) -> List<Text> { tab.texts(css(".dense-rock .figure")) }

// Gives each of these numbers the unit "million m³".
pub fn millions(numbers: Str) -> List<Text> { numbers.words().list().map(it => "{it} million m³") }
