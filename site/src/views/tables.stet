// What the page's tables have in common.
import fields
import extra/data_table { Column, Query }

// Each cell is a figure of a working, so a row needs only a number to look its subject up by.
pub data Entry { id: Int }
pub Entry is fields.Fields

// The tables are part of an article, so they don't have pages or scroll by themselves.
pub fn one_page(entries: [Entry]) -> Query { Query { page_size: max(entries.size, 1) } }

pub fn words(field: Str, label: Str) -> Column {
  data_table.column(field, label, cell_class: "wrap", has_data: false)
}

pub fn numbers(field: Str, label: Str, cell_class: HtmlName? = none) -> Column {
  data_table.column(field, label, numeric: true, cell_class: cell_class, has_data: false)
}
