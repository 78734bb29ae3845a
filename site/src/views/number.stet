import ../explain/figures { Figure, value_of }
import ../state/desk
import ../state/selection

// A number from the working, which shows its arithmetic when it's selected.
pub view Number(figure: Figure, has_unit: Bool = true) {
  value = value_of(desk.current, figure) else return

  <button
    type="button"
    class="figure"
    class.source={selection.sources.has(figure)}
    aria-pressed={selection.selected == figure}
    aria-description={value.title}
    on.click={selection.select(figure)}
  >
    if has_unit { {value.shown.text()} } else { {value.shown.number} }
  </button>
}
