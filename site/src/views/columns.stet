// A data table knows a column only by its field's name. This keeps what each one holds beside that.
import extra/data_table

pub data Column<Content> { content: Content, in_table: data_table.Column }

// It's none for a cell whose column has just gone.
pub fn content_of<Content: Copy>(columns: [Column<Content>], field: Str) -> Content? {
  columns.first_where(column => column.in_table.field == field)?.content
}
