import ../explain/figures { Figure, value_of }
import ../rules/variants { Basis }
import ../state/desk
import ../state/selection

// A number from a working, which shows its arithmetic when it's selected. A `description` takes
// the place of its title, where nothing beside it says whose number it is.
pub view Number(
  figure: Figure,
  basis: Basis = :current,
  is_exact: Bool = false,
  description: Text? = none,
) {
  variant = desk.variant(basis) else return
  value = value_of(variant.working, figure) else return

  <button
    type="button"
    class="figure"
    class.source={selection.is_source(figure, basis: basis)}
    aria-pressed={selection.is_selected(figure, basis: basis)}
    aria-description={description else value.title}
    on.click={selection.select(figure, basis: basis)}
  >
    {if is_exact { value.exact.text() } else { value.shown.text() }}
  </button>
}
