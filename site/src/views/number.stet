import ../explain/figures { Figure, value_of }
import ../state/desk

// A number from the working.
pub view Number(figure: Figure) {
  value = value_of(desk.current, figure) else return

  <span class="figure">{value.shown.text()}</span>
}
