// Helpers for reading the page. The volumes that the page tests expect were worked out in another
// program, by Simpson's rule and not by the page's formulas.
import test_tabs { BrowserTab, css }

// The number with this title, in one part of the page.
pub fn figure(within: Str, title: Str) -> Text { css("{within} [aria-description='{title}']") }

pub fn sum_lines(tab: BrowserTab) -> List<Text> {
  tab.texts(css(".workings .sum, .workings .result"))
}

pub const april_answer: List<Text> = ["152 million m³", "42%"]

// The headline's volume and its extrapolated share, or nothing if there's no volume.
pub fn answer(tab: BrowserTab) -> List<Text> { tab.texts(css(".headline h2 .figure")) }

pub fn coordinate(tab: BrowserTab, target: Str, name: Str) -> F64 {
  tab.attribute(target, name)?.to_float() else panic("the attribute isn't a number")
}
