// The contours as a table, from the innermost to the outermost.
import fields
import extra/data_table
import ../explain/figures { ContourFact }
import ../state/desk
import ../state/selection
import ./contour_buttons { ContourButtons }
import ./number { Number }

// Each cell is a figure of the working, so a row needs only its contour's id.
pub data Entry { id: Int }
pub Entry is fields.Fields

fn column(fact: ContourFact, label: Str) -> data_table.Column {
  data_table.column(fact.name, label, numeric: true, has_data: false)
}

pub view ContourTable() {
  live columns = [
    column(:thickness, "Thickness"),
    column(:area, "Area inside"),
    column(:root_area, "√area"),
    column(:log_thickness, "ln(thickness)"),
    data_table.actions_column("Changes", width: 150),
  ]
  live entries = desk.study.outward().map(it => Entry { id: it.id })
  live table = data_table.table(@entries, it => "{it.id}", @columns, is_paged: false)

  <data_table.Table
    table={@table}
    label="Contours"
    empty="There are no contours yet."
    class="contours"
  >
    view row(index, row) {
      <data_table.TableRow
        table={@table}
        index={index}
        row={row}
        cell={Cell}
        class.lit={selection.lit_contours.has(row.record.id)}
        class.dropped={desk.study.contour(row.record.id)?.is_dropped else false}
      />
    }
  </data_table.Table>
}

view Cell(entry: Entry, field: Text) {
  contour = desk.study.contour(entry.id) else return

  if ContourFact.from_name(field) is some(fact) {
    <Number figure={:contour(entry.id, fact)}/>
  } else {
    <ContourButtons contour={contour}/>
  }
}
