// The paging buttons, for a table that's usually short enough to do without them.
import fields
import extra/data_table

// They stay on a long table that's shown whole, so that smaller pages can be chosen again.
pub view Paging<T: fields.Fields + Owned + Copy>(table: data_table.table<T>) {
  if table.page_count > 1 or table.records.size > 25 { <data_table.Footer table={table}/> }
}
