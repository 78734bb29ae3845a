// A table of several workings, whose bars share one scale.
import extra/data_table { Column }
import ../explain/cautions { caution_in_brief }
import ../explain/refusals { reason_in_brief }
import ../rules/caution { Caution }
import ../rules/variants { Variant }
import ../state/desk
import ./headline { PortionBar }
import ./number { Number }
import ./tables { Entry, numbers, one_page, words }

// `other_cell` draws the "title" column, and any of `more_columns`.
pub view Comparison(
  label: Str,
  variants: [Variant],
  more_columns: [Column] = [],
  other_cell: view(Variant, Text),
) {
  live columns: List<Column> = [
    words("title", "Working"),
    words("bar", "Its portions"),
    numbers("volume", "Volume"),
    numbers("change", "Change"),
  ]
  live entries = List.filled_by(variants.size, position => Entry { id: position })
  live table =
    data_table.table(@entries, it => "{it.id}", @columns + more_columns, one_page(@entries))
  live largest = variants.filter_map(it => it.working.cubic_metres()).max() else 1

  <data_table.Table table={@table} label={label}>
    view cell(entry, field) {
      variant = variants.get(entry.id) else return
      match field {
        "bar" => <ScaledBar variant={variant} largest={@largest}/>
        "volume" => <Number figure={:total} basis={variant.basis}/>
        "change" => {
          if variant.basis != :current {
            <Number figure={:change(desk.current.cubic_metres())} basis={variant.basis}/>
          }
        }
        else => other_cell(variant, field)
      }
    }
  </data_table.Table>
}

pub view BriefCaution(caution: Caution?) {
  if caution is some(found) {
    <div class="caution">"Caution: {caution_in_brief(found)}"</div>
  }
}

view ScaledBar(variant: Variant, largest: Int) {
  match variant.working.outcome {
    :refused(refusal) => <span class="muted">"No volume: {reason_in_brief(refusal)}"</span>
    :volume(portions) => {
      <div class="track">
        <div class="scaled" style.width="{percent_of(portions.total(), largest)}%">
          <PortionBar portions={portions}/>
        </div>
        if desk.current.cubic_metres() is some(current) {
          <div class="benchmark" style.left="{percent_of(current, largest)}%"></div>
        }
      </div>
    }
  }
}

fn percent_of(part: Int, whole: Int) -> F64 { (100.0 * F64(part) / F64(whole)).round_to(2) }
