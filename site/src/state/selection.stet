// The number whose arithmetic is showing, and what that lights up.
import ../explain/arithmetic
import ../explain/figures { Figure }
import ./desk

// The numbers that were followed to get to the selected one, which is the last.
var trail: List<Figure> = []

pub live selected = @trail.last()
pub live can_go_back = @trail.size > 1

pub live sources = @selected.map(it => arithmetic.sources(desk.current, it)) else []
pub live lit_contours = @selected.map(it => arithmetic.contours_behind(desk.current, it)) else Set()

// The contour whose own number is selected.
pub live contour = if @selected is some(:contour(id, _) | :strays(id)) {
  desk.study.contour(id)
} else {
  none
}

pub fn is_lit(figure: Figure) -> Bool { @selected == figure or @sources.has(figure) }

pub fn select(figure: Figure) { @trail = [figure] }

pub fn follow(source: Figure) { @trail.push(source) }

pub fn go_back() { @trail.pop() }

pub fn clear() { @trail.clear() }
