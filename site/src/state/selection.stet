// The number whose arithmetic is showing, and what that lights up.
import ../explain/arithmetic
import ../explain/figures { Figure }
import ../rules/study { Contour }
import ../rules/variants { Basis }
import ./desk

// The numbers that were followed to get to the selected one, which is the last. They all belong to
// one working.
var trail: List<Figure> = []
var trail_basis = Basis.current

pub live variant = desk.variant(@trail_basis)
pub live selected = @trail.last().map(it => up_to_date(it))
pub live can_go_back = @trail.size > 1

live sources: List<Figure> = if @variant is some(found) and @selected is some(figure) {
  arithmetic.sources(found.working, figure)
} else {
  []
}

pub live lit_contours = if @variant is some(found) and @selected is some(figure) {
  ids = arithmetic.contours_behind(found.working, figure)
  behind = found.working.study.contours.filter(it => ids.has(it.id) and is_on_page(it))
  Set.of(behind.map(it => it.id))
} else {
  Set<Int>()
}

// An attempt's contour may have been changed or replaced since it was kept.
fn is_on_page(kept: Contour) -> Bool {
  desk.study.contour(kept.id) is some(now)
    and now.thickness == kept.thickness
    and now.area() == kept.area()
}

// The contour whose own number is selected.
pub live contour = if @trail_basis == :current
    and @selected is some(:contour(id, _) | :strays(id)) {
  desk.study.contour(id)
} else {
  none
}

// A change is measured from the current total, even if that has moved since it was selected.
fn up_to_date(figure: Figure) -> Figure {
  if figure is :change(_) { :change(desk.current.cubic_metres()) } else { figure }
}

pub fn is_selected(figure: Figure, basis: Basis = :current) -> Bool {
  @trail_basis == basis and @selected == figure
}

pub fn is_source(figure: Figure, basis: Basis = :current) -> Bool {
  is_baseline = @selected is some(:change(_)) and basis == :current and figure == :total
  is_baseline or (@trail_basis == basis and @sources.has(figure))
}

pub fn is_lit(figure: Figure) -> Bool { is_selected(figure) or is_source(figure) }

pub fn select(figure: Figure, basis: Basis = :current) {
  (@trail, @trail_basis) = ([figure], basis)
}

pub fn follow(source: Figure) { @trail.push(source) }

pub fn go_back() { @trail.pop() }

pub fn clear() { @trail.clear() }
