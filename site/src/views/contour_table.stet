// The contours as a table, from the innermost to the outermost.
import extra/data_table
import ../explain/figures { ContourFact }
import ../rules/doubts
import ../rules/study { Contour }
import ../state/desk
import ../state/selection
import ./contour_buttons { ContourButtons }
import ./number { Number }
import ./tables { Entry, numbers, one_page, words }

pub view ContourTable() {
  live columns = [
    numbers(ContourFact.thickness.name, "Thickness"),
    numbers(ContourFact.area.name, "Area inside"),
    numbers(ContourFact.root_area.name, "√area", cell_class: "wide-only"),
    numbers(ContourFact.log_thickness.name, "ln(thickness)", cell_class: "wide-only"),
    words("check", "Check"),
    data_table.actions_column("Changes", width: 150),
  ]
  live entries = desk.study.outward().map(it => Entry { id: it.id })
  live table = data_table.table(@entries, it => "{it.id}", @columns, one_page(@entries))

  <data_table.Table
    table={@table}
    label="Contours"
    empty="There are no contours yet."
    class="contours"
  >
    view row(index, row) {
      <data_table.TableRow
        table={@table}
        index={index}
        row={row}
        cell={Cell}
        class.lit={selection.lit_contours.has(row.record.id)}
        class.dropped={desk.study.contour(row.record.id)?.is_dropped else false}
      />
    }
  </data_table.Table>
}

view Cell(entry: Entry, field: Text) {
  contour = desk.study.contour(entry.id) else return

  if ContourFact.from_name(field) is some(fact) {
    <Number figure={:contour(entry.id, fact)}/>
  } else if field == "check" {
    <Check contour={contour}/>
  } else {
    <ContourButtons contour={contour}/>
  }
}

view Check(contour: Contour) {
  if doubts.doubt_about(desk.study, contour.id) is some(doubt) {
    <strong class="check">{doubt.message}</strong>
  } else if doubts.strays(desk.study, contour) is some(strays) {
    if strays.is_empty() {
      <span class="check muted">"Agrees with the readings"</span>
    } else {
      <span class="check"><Number figure={:strays(contour.id)}/> " on the wrong side"</span>
    }
  }
}
